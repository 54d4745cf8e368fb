/* The machine room is dark in either color scheme, so that the cables' colors stand out. */
.map {
  --up: #4ade80;
  --down: #ff6b6b;
  --spare: #2ee6d6;
  --plain: #66788c;
  --unsure: #b9a88a;
  position: sticky;
  top: 1rem;
  margin: 0;
  overflow: hidden;
  border: 1px solid #243040;
  border-radius: 14px;
  background: radial-gradient(120% 90% at 50% 0, #1a2735, #0c1219);
  color: #dbe5ee;
}

/* The padding keeps the zoom buttons off the last rack's name. */
svg { display: block; width: 100%; padding-bottom: 2.4rem; max-height: calc(100dvh - 17rem); min-height: 12rem }
text { font: 11.5px var(--mono); fill: #c5d2de }
figcaption { display: grid; grid-template-columns: minmax(0, 1fr); gap: 0.6rem; padding: 0.75rem 1rem; border-top: 1px solid #243040; color: inherit }

.frame { fill: #101821; stroke: #334355; stroke-width: 1.5 }
.server { fill: #1a2430 }
.lamp { fill: var(--health); opacity: 0.75; transition: fill 0.4s }
.rack { --health: #445365 }
.health-up { --health: var(--up) }
.health-partial { --health: #fadb4e }
.health-unsure, .health-partly_unsure { --health: var(--unsure) }
.health-down { --health: var(--down) }
.health-down .lamp { fill: #2b3644 }
.health-down .frame { stroke: #7d3a42 }
.rack-name { font: 700 15px var(--font-sans); fill: #eef4f9; text-anchor: middle }
.health { font: 12px var(--font-sans); fill: var(--health); text-anchor: middle }

.switch rect { fill: #273545; stroke: #44566b }
.switch circle { fill: var(--up); transition: fill 0.4s }
.switch.off circle { fill: var(--down) }
.switch.unsure circle { fill: transparent; stroke: var(--unsure) }
.no-core .switch circle { fill: #445365 }

.kind-none { --kind: var(--plain) }
.temporary, .proposed { --kind: var(--spare) }
.unchecked { --kind: var(--unsure) }

.jack rect { fill: #0a0f15; stroke: #44566b; transition: fill 0.3s, stroke 0.3s }
.jack text { fill: #8c9db0; text-anchor: middle }
.jack.spare rect { stroke: var(--spare); stroke-opacity: 0.6 }
.jack:is(.absent, .proposed) rect { stroke: var(--kind); stroke-dasharray: 3 2 }
.jack.unchecked rect { stroke: var(--kind); stroke-dasharray: 1 2 }
.jack:is(.present, .temporary) rect { fill: var(--kind); stroke: var(--kind) }
.jack:is(.present, .temporary) text { fill: #0a0f15; font-weight: 700 }
.jack.present.kind-none rect { fill: #55677b }
.jack.present.kind-none text { fill: #f2f6fa; font-weight: 400 }

.callout rect { fill: #0a0f15; stroke: #eef4f9; stroke-width: 1.5 }
.callout text { fill: #eef4f9; font-weight: 700; text-anchor: middle }
.callout.handled rect { fill: #eef4f9; filter: drop-shadow(0 0 4px #eef4f9) }
.callout.handled text { fill: #0a0f15 }

.cord { fill: none; stroke: var(--kind); stroke-width: 2.6; transition: opacity 0.2s, stroke 0.3s }
.cord.present.kind-none { stroke-width: 1.8 }
.cord:is(.absent, .proposed) { stroke-width: 1.3; stroke-dasharray: 4 5; opacity: 0.75 }
.cord.unchecked { stroke-width: 1.8; stroke-dasharray: 0 6; stroke-linecap: round }
.has-focus .cord:not(.lit, .temporary) { opacity: 0.5 }
.cord.lit { vector-effect: non-scaling-stroke; stroke-width: 3.5; filter: drop-shadow(0 0 5px var(--kind)) }
.cord.lit:is(.absent, .proposed) { stroke-width: 2.6; opacity: 1 }

/* Zooming does scale such a stroke, until it hides the ports beside it. */
.close-up .cord.lit { vector-effect: none }

.loose path { fill: none; stroke: var(--kind); stroke-width: 2.6 }
.loose rect { fill: #eef4f9 }

@media (prefers-reduced-motion: no-preference) {
  .cord.lit:is(.absent, .proposed) { animation: march 0.6s linear infinite }
}

@keyframes march { to { stroke-dashoffset: -9 } }

.legend { display: flex; flex-wrap: wrap; gap: 0.3rem 1.4rem; margin: 0; padding: 0; list-style: none; font-size: 0.83rem; color: #a9b8c7 }
.legend li { display: flex; align-items: center; gap: 0.45rem; margin: 0 }
.legend i { width: 1.6rem }
.key-right { border-top: 2px solid var(--plain) }
.key-wrong { height: 3px; background: linear-gradient(90deg, #b79cff, #ff7d95, #ffa057) }
.key-absent { border-top: 2px dashed #a9b8c7 }
.key-unchecked { border-top: 3px dotted var(--unsure) }
.legend .key-spare { width: 0.85rem; height: 0.85rem; border: 1px solid var(--spare); border-radius: 3px }

@media (width < 960px) {
  .map { position: static }
}
