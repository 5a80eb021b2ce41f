.solid { position: absolute; inset: 0; width: 100%; height: 100%; cursor: grab; touch-action: none }
.solid:active { cursor: grabbing }
.solid:focus { outline: none }
.solid:focus-visible { outline: 2px solid var(--gold); outline-offset: -4px }

path { fill: none; stroke-linecap: round; stroke-linejoin: round; vector-effect: non-scaling-stroke }
.pane { fill: #6ea8ff; fill-opacity: 0.055 }
.edges { stroke: #9cc3f5; stroke-opacity: 0.75; stroke-width: 1.4 }
.glow { stroke: var(--gold); stroke-opacity: 0.16; stroke-width: 12 }
.stretches { stroke: var(--gold); stroke-width: 3.5 }
.leaps { stroke: var(--leap); stroke-width: 3.5; stroke-dasharray: 0.1 8 }
.bead { stroke: #fff; stroke-width: 12 }
.terminus { stroke: var(--gold); stroke-width: 10 }

text {
  fill: var(--ink);
  stroke: var(--night);
  stroke-width: 0.25em;
  paint-order: stroke;
  font-family: var(--font-heading);
  font-style: italic;
  text-anchor: middle;
}
