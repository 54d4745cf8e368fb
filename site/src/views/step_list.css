.job {
  overflow: clip;
  border: 1px solid var(--border);
  border-inline-start: 4px solid var(--kind);
  border-radius: var(--radius);
  background: var(--card);
  overflow-wrap: anywhere;
}

.job header { display: grid; grid-template-columns: minmax(0, 1fr) auto; padding: 0.7rem 0.9rem 0.55rem }
.job header > * { grid-column: 1 }
.job header button { grid-area: 1 / 2 / span 2; align-self: center; margin-inline-start: 0.75rem }
.job h3 { font-size: 0.87rem; font-weight: 400; color: var(--muted-foreground) }
ol { margin: 0; padding: 0; list-style: none }
li { margin: 0; break-inside: avoid }
small { display: block; font-size: 0.83rem; font-weight: 400; color: var(--muted-foreground) }
.order { font-weight: 600 }

.step { display: flex; align-items: start; border-top: 1px solid var(--border); scroll-margin: 6rem }
.step[aria-current] { background: color-mix(in srgb, var(--primary) 12%, transparent) }

.step label {
  display: grid;
  flex: 1;
  grid-template-columns: auto 1.4rem minmax(0, 1fr);
  align-items: start;
  gap: 0.5rem;
  padding: 0.55rem 0.9rem;
  color: inherit;
  opacity: 1;
}

.step input { width: 1.3rem; height: 1.3rem; margin: 0.05rem 0 0 }
.position { text-align: end; white-space: nowrap; font-variant-numeric: tabular-nums; color: var(--muted-foreground) }
.temporary .order { color: var(--primary-text) }
.done .order { font-weight: 400; text-decoration: line-through; color: var(--muted-foreground) }

.downtime, .waiting, .skipped { display: grid; grid-template-columns: minmax(0, 1fr); gap: 0.6rem; margin-top: 0.75rem }
h2 { display: flex; align-items: center; gap: 0.5rem; font-size: 1.1rem }
.downtime h2 { color: var(--destructive) }
.risk { padding: 0.6rem 0.9rem; background: var(--muted) }
.reason { padding: 0.6rem 0.9rem; background: color-mix(in srgb, var(--destructive) 9%, transparent) }
.window li { padding: 0.55rem 0.9rem; border-top: 1px solid var(--border) }
