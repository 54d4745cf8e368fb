@import "stet/look";

@palette { color: #0d8a80; gray: cool }

:root {
  --font-size: 15px;
  --radius: 10px;
  --mono: ui-monospace, "SF Mono", "Cascadia Mono", Menlo, Consolas, "DejaVu Sans Mono", monospace;
}

.app {
  max-width: 1560px;
  margin-inline: auto;
  padding: 0 clamp(0.75rem, 2vw, 1.75rem) 3rem;
}

.top {
  display: flex;
  flex-wrap: wrap;
  align-items: center;
  gap: 0.5rem 2rem;
  padding-block: 0.9rem;
  margin-bottom: 0.5rem;

  & h1 {
    display: flex;
    align-items: center;
    gap: 0.6rem;
    margin: 0;
    font-size: 1.15rem;
  }

  & > .row { margin-inline-start: auto; gap: 0.25rem }
}

/* The stages are numbered, since they're gone through in order. */
.top [role="tablist"] { counter-reset: stage; gap: clamp(0.8rem, 2vw, 1.8rem) }

.top [role="tab"]::before {
  counter-increment: stage;
  content: counter(stage) / "";
  margin-inline-end: 0.15rem;
  font: 600 0.78rem var(--mono);
  color: var(--muted-foreground);
}

.notice {
  display: flex;
  flex-wrap: wrap;
  align-items: center;
  gap: 0.5rem 0.75rem;
  margin-bottom: 1rem;
  padding: 0.55rem 0.9rem;
  border-radius: var(--radius);
  background: color-mix(in srgb, var(--primary) 11%, transparent);

  & > p { flex: 1 1 18rem }
}

.notice.lost { background: color-mix(in srgb, var(--destructive) 12%, transparent) }

.workbench {
  display: grid;
  grid-template-columns: minmax(0, 1fr) minmax(23rem, 30rem);
  gap: 1.5rem;
  align-items: start;
}

.side { display: grid; grid-template-columns: minmax(0, 1fr); gap: 1rem }
.summary { display: grid; gap: 0.75rem }
.cards { display: grid; grid-template-columns: minmax(0, 1fr); gap: 0.75rem; margin: 0; padding: 0; list-style: none }

.kind {
  font-size: 0.74rem;
  font-weight: 700;
  letter-spacing: 0.06em;
  text-transform: uppercase;
  color: var(--kind);
}

.kind-shifted { --kind: light-dark(#7c3aed, #b79cff) }
.kind-crossed { --kind: light-dark(#d61f4c, #ff7d95) }
.kind-misplaced { --kind: light-dark(#c2500a, #ffa057) }
.kind-missing { --kind: light-dark(#946800, #fadb4e) }
.kind-unplanned { --kind: light-dark(#1d63d8, #6db3ff) }
.kind-equivalent { --kind: light-dark(#15803d, #5fdd8f) }

h2 { font-size: 1.3rem; margin: 0 }
h3 { font-size: 1rem; margin: 0 }
p { margin: 0 }

.port-name { font-family: var(--mono); font-size: 0.86em; white-space: nowrap }

@media (width < 960px) {
  .workbench { grid-template-columns: minmax(0, 1fr) }
}

@media (width < 720px) {
  .top { gap: 0.5rem }
  .top h1 { font-size: 1rem }
  .top [role="tablist"] { order: 1; width: 100%; justify-content: space-between }

  /* The buttons keep their names for a screen reader. */
  .top > .row button { gap: 0; width: 2.5rem; height: 2.5rem; font-size: 0 }
  .top > .row svg { width: 1.1rem; height: 1.1rem }
}

@media print {
  .top, .screen-only { display: none !important }
  .workbench, .side { display: block }
  .side > * { margin-bottom: 0.75rem }
}
