.editors {
  display: grid;
  grid-template-columns: minmax(0, 1.15fr) minmax(0, 1fr) 19rem;
  gap: 1.5rem;
  align-items: start;
  --code-min-height: max(16rem, 100dvh - 17rem);
  --code-max-height: max(16rem, 100dvh - 17rem);
}

.editor { display: grid; grid-template-columns: minmax(0, 1fr); gap: 0.6rem }
.editor header { display: flex; align-items: center; gap: 0.5rem }
.editor hgroup { flex: 1 }
h2 { font-size: 1.1rem }

.problems {
  margin: 0;
  padding: 0.6rem 0.9rem;
  list-style: none;
  font-size: 0.9rem;
  overflow-wrap: anywhere;
  border-inline-start: 3px solid var(--destructive);
  border-radius: 4px;
  background: color-mix(in srgb, var(--destructive) 9%, transparent);
}

.guide { display: grid; gap: 0.75rem; font-size: 0.9rem }
.guide dl { display: block; margin: 0 }
.guide dt { font: 0.82rem var(--mono); color: var(--primary-text) }
.guide dd { margin: 0.15rem 0 0.8rem; color: var(--muted-foreground) }

@media (width < 1100px) {
  .editors { grid-template-columns: repeat(2, minmax(0, 1fr)) }
  .guide { grid-column: 1 / -1 }
}

@media (width < 720px) {
  .editors { grid-template-columns: minmax(0, 1fr); --code-min-height: 14rem; --code-max-height: 14rem }
}
