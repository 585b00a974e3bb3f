.chart { display: grid; grid-template-columns: fit-content(30%) minmax(0, 1fr); align-items: center; gap: 0.5rem 0.75rem; font-size: 0.875rem }
.name { font-weight: 600 }
.track { position: relative; height: 2.25rem; border-radius: 0.5rem; background: var(--muted); line-height: 2.25rem; text-indent: 0.5rem }

.broken {
  background: repeating-linear-gradient(135deg, var(--muted) 0 6px, transparent 6px 12px);
  color: var(--muted-foreground);
}

/* A dryer can have two marks, which take a line each on a narrow phone. */
.marks { display: flex; flex-wrap: wrap; align-content: center; height: 100%; line-height: 1.2 }
.unemptied { color: var(--waiting) }

/* A load that's drying now is solid, and one that's only forecast is outlined. */
.bar {
  position: absolute;
  inset-block: 0;
  overflow: hidden;
  border-radius: 0.5rem;
  outline: 1px dashed var(--primary-text);
  outline-offset: -2px;
  background: color-mix(in srgb, var(--primary) 12%, var(--card));
  text-overflow: ellipsis;
  white-space: nowrap;
}

/* "Full" has a line of its own, where no forecast load can cover it. */
.full { height: 3.75rem }
.full .unemptied { display: block; line-height: 1.5rem }
.full .bar { top: 1.5rem }

.bar.drying { outline: 0; background: var(--primary); color: var(--primary-foreground) }
.bar.mine { outline: 2px solid var(--primary-text); font-weight: 650 }

.axis { position: relative; grid-column: 2; height: 1.25rem; color: var(--muted-foreground); font-size: 0.75rem }
.axis span { position: absolute; translate: -50%; white-space: nowrap }
.axis span::before { content: ""; position: absolute; bottom: 100%; left: 50%; height: 0.4rem; border-left: 1px solid }

.place { display: grid; flex: none; place-items: center; width: 1.75rem; height: 1.75rem; border-radius: 50%; background: var(--muted); font-weight: 600 }
.mine .place { background: var(--primary); color: var(--primary-foreground) }
.turn { flex-wrap: nowrap }
.turn .when { flex: none; max-width: 45%; text-align: end }
