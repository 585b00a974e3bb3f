.tile {
  display: flex;
  align-items: center;
  gap: 0.25rem;
  min-height: 7.25rem;
  padding: 0.75rem;
  border: 1px solid var(--border);
  border-radius: var(--radius);
  background: var(--card);
}

.is-free { --state: var(--good) }
.is-running, .is-held { --state: var(--primary-text) }
.is-finished, .is-stopped { --state: var(--waiting) }
.is-broken { --state: var(--bad); border-style: dashed; background: none }
.mine { border-color: var(--primary-text); box-shadow: 0 0 0 1px var(--primary-text) }

.about { display: grid; flex: 1; justify-items: start; gap: 0.125rem; min-width: 0; overflow-wrap: anywhere }
h3, p { margin: 0; font-size: 0.875rem }
.state { color: var(--state); font-size: 1.25rem; font-weight: 650; line-height: 1.25 }

svg { flex: none; width: 3.75rem; margin-inline: 0.25rem 0.75rem }
.cabinet { fill: var(--card); stroke: var(--muted-foreground); stroke-width: 1.25; stroke-linecap: round }
.lamp { fill: var(--state) }
.door { fill: color-mix(in srgb, var(--state) 10%, transparent); stroke: var(--border); stroke-width: 4 }
.ring { fill: none; stroke: var(--state); stroke-width: 4 }
.clothes { fill: var(--state); opacity: 0.55; transform-origin: 28px 39px }
.is-free .clothes, .is-held .clothes, .is-broken .clothes, .is-broken .ring { display: none }
.is-broken svg { opacity: 0.55 }

@media (prefers-reduced-motion: no-preference) {
  .is-running .clothes { animation: tumble 4s linear infinite }
}

@keyframes tumble { to { rotate: 1turn } }
