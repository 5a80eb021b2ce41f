.draft { position: absolute; inset: 0; width: 100%; height: 100%; stroke-linecap: round; stroke-linejoin: round; touch-action: none; cursor: grab }
.draft:focus { outline: none }
.draft:focus-visible { outline: 2px solid color-mix(in srgb, var(--gold) 60%, transparent); outline-offset: -2px }

.start { fill: none }
.halo { fill: none; stroke: var(--gold); stroke-opacity: 0.5; stroke-width: 18 }
.ring { fill: var(--gold); fill-opacity: 0.18; stroke: var(--gold); stroke-width: 2.5; vector-effect: non-scaling-stroke }

.places, .handle path { vector-effect: non-scaling-stroke }
.places { stroke: var(--gold); stroke-opacity: 0.85; stroke-width: 11 }
.handle { stroke: #8a5a00 }
.handle.wide { cursor: ew-resize }
.handle.high { cursor: ns-resize }
.handle.deep { cursor: nesw-resize }
.stalk { stroke-width: 1.5; stroke-dasharray: 1 4 }
.rim { stroke-width: 17 }
.knob { stroke: var(--gold); stroke-width: 14 }

.flaw { stroke: var(--flaw); stroke-opacity: 0.5; stroke-width: 26; vector-effect: non-scaling-stroke }
.doorway { fill: var(--flaw); fill-opacity: 0.07; stroke: var(--flaw); stroke-width: 1.5; stroke-dasharray: 5 6; vector-effect: non-scaling-stroke }
