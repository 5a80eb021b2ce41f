.workshop {
  --field: #fffaf0;
  --rule: 1px solid color-mix(in srgb, var(--ink) 16%, transparent);
  position: absolute;
  inset: 0;
  display: grid;
  grid-template: "bar bar" auto "easel aside" minmax(0, 1fr) / minmax(0, 1fr) 18rem;
}

.bar { grid-area: bar; display: flex; align-items: center; gap: 0.25rem 1.25rem; padding: clamp(0.3rem, 1.5vh, 0.9rem) clamp(0.75rem, 2vw, 2rem); border-bottom: var(--rule) }
.bar > div { display: flex; gap: 0.25rem }
.bar :global(svg) { width: 1.25rem; height: 1.25rem }
h1 { margin: 0; font: clamp(1.1rem, 3.2vh, 1.6rem) / 1.15 var(--font-heading) }
.name { flex: 1; min-width: 0; max-width: 26rem; margin-inline-end: auto; background: var(--field); font: italic 1.15rem var(--font-heading) }
.flip[aria-pressed="true"] { background: var(--front); color: #fff }
button { touch-action: manipulation }

.easel { grid-area: easel; position: relative; overflow: hidden }
.easel p { position: absolute; inset-inline: 1rem; width: fit-content; margin: 0 auto; pointer-events: none }
.invitation { top: 45%; color: var(--faded-ink); font: italic 1.4rem var(--font-heading) }
.refusal { top: 0.75rem; padding: 0.35rem 0.9rem; border-radius: 1rem; background: var(--ink); color: var(--paper) }
.refusal:empty { padding: 0 }

aside { grid-area: aside; display: flex; flex-direction: column; gap: 0.9rem; padding: 1rem; overflow-y: auto; border-inline-start: var(--rule) }
.additions { display: grid; grid-template-columns: repeat(4, 1fr); gap: 0.35rem }
.additions button { flex-direction: column; gap: 0.15rem; height: auto; padding: 0.5rem 0; background: var(--field) }
.additions :global(svg) { width: 1.25rem; height: 1.25rem }
.additions .lacking { border: 1.5px dashed var(--flaw); color: var(--flaw) }
.tally { margin: auto 0 0; color: var(--faded-ink); font-size: 0.8rem }
.tally:has(strong) { order: -1; margin: 0 }
strong { color: var(--front) }

@media (max-width: 900px) {
  h1 { position: absolute; clip-path: inset(50%) }
  .bar { column-gap: 0.5rem }
  .bar > div { gap: 0 }
  .terse { padding-inline: 0.55rem }
  .terse span { display: none }
}

@media (max-width: 640px) and (orientation: portrait) {
  .workshop { grid-template: "bar" auto "easel" minmax(0, 1fr) "aside" min(19.5rem, 42%) / 100% }
  aside { gap: 0.5rem; padding: 0.6rem 0.75rem; border-inline-start: 0; border-top: var(--rule) }
  .additions button { flex-direction: row; gap: 0.25rem }
}

@media (max-width: 640px) {
  .bar { display: grid; grid-template: "name name out" "edits trials trials" / auto 1fr auto }
  .name { grid-area: name; max-width: none; margin: 0 }
  .edits { grid-area: edits }
  .trials { grid-area: trials; justify-self: end }
  .ways-out { grid-area: out }
}
