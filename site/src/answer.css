.answer {
  display: flex;
  flex-wrap: wrap;
  align-items: center;
  gap: 1rem 2rem;
  padding: clamp(1rem, 3vw, 1.75rem);
  overflow-wrap: anywhere;
  background: linear-gradient(120deg, color-mix(in srgb, var(--primary) 12%, var(--card)), var(--card));
}

.summary { display: grid; flex: 1 1 18rem; justify-items: start; gap: 0.375rem }
.summary button { margin-top: 0.5rem }
h1 { font-size: 1.0625rem; letter-spacing: 0 }
h1, p { margin: 0 }
.verdict { font-size: clamp(2rem, 5vw, 3rem); font-weight: 750; letter-spacing: -0.03em; line-height: 1.1 }
.yours { flex-basis: 100%; padding-top: 1rem; border-top: 1px solid color-mix(in srgb, var(--primary) 25%, transparent) }
.hold { flex: 1 1 16rem; max-width: none }

.journey { display: grid; flex: 1 1 22rem; grid-template-columns: repeat(3, minmax(0, 1fr)); margin: 0; padding: 0; list-style: none }
.journey li { position: relative; display: grid; align-content: start; justify-items: center; margin: 0; padding-inline: 0.25rem; text-align: center }
.journey small { color: var(--muted-foreground) }

.journey :global(svg) {
  width: 2.75rem;
  height: 2.75rem;
  margin-bottom: 0.5rem;
  padding: 0.7rem;
  border-radius: 50%;
  background: color-mix(in srgb, var(--primary) 15%, var(--card));
  color: var(--primary-text);
}

/* The line that leads from one step to the next. */
.journey li + li::before {
  content: "";
  position: absolute;
  top: 1.375rem;
  inset-inline: calc(-50% + 1.75rem) calc(50% + 1.75rem);
  border-top: 2px dotted color-mix(in srgb, var(--primary) 45%, transparent);
}
