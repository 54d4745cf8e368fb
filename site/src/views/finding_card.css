.finding {
  display: grid;
  grid-template-columns: minmax(0, 1fr);
  gap: 0.55rem;
  padding: 0.85rem 1rem;
  border: 1px solid var(--border);
  border-inline-start: 4px solid var(--kind);
  border-radius: var(--radius);
  background: var(--card);
  transition: box-shadow 0.15s;
}

.finding:hover, .finding:focus-within { box-shadow: 0 0 0 1px var(--kind) }
.finding h3 { font-size: 0.97rem; font-weight: 600; overflow-wrap: anywhere }
.finding p { font-size: 0.87rem }
.kinds { display: flex; flex-wrap: wrap; gap: 0.2rem 1rem }

footer { display: flex; flex-wrap: wrap; align-items: center; gap: 0.5rem }
footer .effect { margin-inline-start: auto }

footer button[aria-pressed="true"] {
  border-color: var(--primary);
  background: var(--primary);
  color: var(--primary-foreground);
}

.sketch {
  display: grid;
  grid-template-columns: minmax(0, max-content) minmax(2.5rem, 1fr) minmax(0, max-content);
  grid-template-rows: max-content;
  align-items: center;
  max-height: 20rem;
  overflow-y: auto;
  padding: 0.5rem 0.75rem;
  border-radius: 8px;
  background: var(--muted);
}

.sketch svg { width: 100%; overflow: visible }
.sketch path { fill: none; vector-effect: non-scaling-stroke }
.sketch .seen { stroke: var(--kind); stroke-width: 2.5 }
.sketch .planned { stroke: var(--muted-foreground); stroke-width: 1.25; stroke-dasharray: 4 4 }

/* The height of a port is row_height in finding_card.stet. */
.port-name { display: flex; align-items: center; gap: 0.4em; height: 24px }
.port-name span { overflow: hidden; text-overflow: ellipsis; color: var(--muted-foreground) }
.column:first-child .port-name { justify-content: end }

.column:first-child .port-name::after,
.column:last-child .port-name::before {
  content: "";
  flex: none;
  width: 10px;
  height: 10px;
  border: 1.5px solid var(--muted-foreground);
  border-radius: 2px;
  background: var(--card);
}
