.stage { position: absolute; inset: 0; width: 100%; height: 100%; stroke-linecap: round; stroke-linejoin: round }

.dot { fill: var(--ink); opacity: 0.16 }
.face-near { fill: #d9a441; fill-opacity: 0.06 }
.face-side { fill: #3d2a10; fill-opacity: 0.12 }
.face-lid { fill: #d98f10; fill-opacity: 0.17 }
.note { font: italic 20px var(--font-heading); fill: var(--faded-ink); text-anchor: middle }

.wires { fill: none; color: var(--ink); --thickness: 4px; transition: color 140ms }
.wires.in_front { color: var(--front); --thickness: 6.5px }
.wires.behind { color: var(--behind); --thickness: 2px }
.gap { stroke: var(--paper); stroke-width: calc(var(--thickness) + 8px); stroke-linecap: butt }
.beams { stroke: currentColor; stroke-width: var(--thickness) }
.corners { stroke: currentColor; stroke-width: calc(var(--thickness) + 6px) }
.arrows { fill: currentColor; stroke: currentColor; stroke-width: calc(var(--thickness) - 2px); stroke-linejoin: miter }

.arch { fill: var(--night); stroke: var(--gold); stroke-width: 4 }
.stars { stroke: #fff; stroke-width: 2.5 }
.beacon { fill: var(--gold); opacity: 0.2; transform-origin: 0 -28px }

.spark path { fill: var(--gold); stroke: #8a5a00; stroke-width: 1.2; transition: opacity 400ms, scale 400ms }
.spark.found path { opacity: 0; scale: 3.5 }

.runner { fill: none }
.footprints { stroke: var(--gold); stroke-width: 3.5 }
.aura { fill: #ffd76a; opacity: 0.3 }
.outline { stroke: var(--paper); stroke-width: 7 }
.body { stroke: var(--ink); stroke-width: 3.8 }
.head { fill: var(--ink); stroke: var(--paper); stroke-width: 1.5 }
.scarf { stroke: #e89400; stroke-width: 3.2 }
.ripple { stroke: var(--ink); stroke-width: 2; opacity: 0; translate: 0 -22px }
.prompt path { fill: var(--ink); stroke: var(--paper); stroke-width: 2 }
.prompt text { fill: var(--paper); font: bold 14px var(--font-sans); text-anchor: middle }

@media (prefers-reduced-motion: no-preference) {
  .ripple { animation: ripple 420ms ease-out }
  .beacon { animation: beckon 2s ease-out infinite }
  .spark path { animation: twinkle 900ms ease-in-out infinite alternate }
}

@keyframes beckon { from { scale: 0.4; opacity: 0.55 } to { scale: 1; opacity: 0 } }
@keyframes twinkle { from { transform: scale(0.85) rotate(-8deg) } to { transform: scale(1.1) rotate(8deg) } }
@keyframes ripple { from { scale: 0.15; opacity: 0.6 } }
