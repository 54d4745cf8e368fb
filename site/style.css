@import "stet/look";

@palette { color: #0d8a80; gray: cool }

:root {
  --font-size: 15px;
  --radius: 10px;
  --mono: ui-monospace, "SF Mono", "Cascadia Mono", Menlo, Consolas, "DejaVu Sans Mono", monospace;
}

.app {
  max-width: 1560px;
  margin-inline: auto;
  padding: 0 clamp(0.75rem, 2vw, 1.75rem) 3rem;
}

.top {
  display: flex;
  flex-wrap: wrap;
  align-items: center;
  gap: 0.5rem 2rem;
  padding-block: 0.9rem;
  margin-bottom: 0.5rem;

  & h1 {
    display: flex;
    align-items: center;
    gap: 0.6rem;
    margin: 0;
    font-size: 1.15rem;
  }

  & > .row { margin-inline-start: auto; gap: 0.25rem }
}

h2 { font-size: 1.3rem; margin: 0 }
h3 { font-size: 1rem; margin: 0 }
p { margin: 0 }

.port-name { font-family: var(--mono); font-size: 0.86em; white-space: nowrap }

@media print {
  .top, .screen-only { display: none !important }
}
