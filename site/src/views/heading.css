/* drawing/frame.stet adds up these heights, to keep the runner below the heading. */
.heading {
  position: absolute;
  inset: 0 0 auto;
  display: grid;
  grid-template-columns: 1fr auto auto;
  align-items: start;
  gap: 0.25rem 1.5rem;
  padding: clamp(0.6rem, 3vh, 1.75rem) clamp(1rem, 4vw, 4rem);
  background: linear-gradient(var(--paper) 62%, transparent);
  pointer-events: none;
}

:global(.dark) .heading { background: none }
hgroup { min-width: 0 }
h1 { margin: 0; font: clamp(1.1rem, 3.2vh, 1.6rem) / 1.15 var(--font-heading); transition: font-size 500ms }
.cover h1 { font-size: clamp(1.6rem, min(4.6vw, 8vh), 4.5rem) }
.near { color: var(--front) }
.far { color: var(--behind) }
.caption { margin: 0.2rem 0 0; color: var(--faded-ink); font: italic 1.15rem var(--font-heading); white-space: nowrap; overflow-x: clip; text-overflow: ellipsis }
.showing { width: fit-content; margin-top: 0.4rem; padding: 0.2rem 0.7rem; border-radius: 1rem; background: var(--gold); color: var(--ink) }

.score { display: flex; align-items: center; gap: 0.5rem; height: 2.25rem; font: 1.25rem var(--font-heading) }
[role="timer"] { min-width: 3em; text-align: end; font-variant-numeric: tabular-nums }
.tools { display: flex; grid-column: 3; pointer-events: auto }
.tools :global(svg) { width: 1.25rem; height: 1.25rem }

.sparks { display: inline-flex; gap: 0.1em; color: var(--faded-ink) }
.sparks span { display: flex }
.lit :global(svg) { fill: var(--gold); stroke: #8a5a00 }

.legend {
  position: absolute;
  inset: auto 0 0;
  display: flex;
  flex-wrap: wrap;
  justify-content: center;
  gap: 0.5rem 2rem;
  margin: 0;
  padding: clamp(0.5rem, 2.5vh, 2rem) 0;
  background: linear-gradient(transparent, var(--paper) 35%);
  font: italic 1.15rem var(--font-heading);
}

li { display: flex; align-items: center; gap: 0.35rem; margin: 0 }

kbd {
  min-width: 2rem;
  padding: 0.3rem 0.55rem;
  border: 1.5px solid var(--ink);
  border-bottom-width: 3px;
  border-radius: 6px;
  background: #fffaf0;
  color: var(--ink);
  font: bold 0.9rem var(--font-sans);
  text-align: center;
}

kbd.flip { background: var(--front); color: #fff }

/* The camera allows for the heading's height, so the notice runs on under the toolbar. */
@media (width > 640px) {
  .showing { white-space: nowrap }
}

@media (max-width: 640px) {
  .heading { align-items: center; column-gap: 0 }
  hgroup { grid-column: 1 / -1 }
  .score { gap: 0; font-size: 1rem }
  .tools { margin-inline-end: -0.6rem }
}

/* A player's own figure has a sixth button, to edit it. */
@media (max-width: 420px) {
  .tools:has(> :nth-child(6)) button { width: 2.25rem; min-width: 0; padding-inline: 0 }
}

@media (pointer: coarse) {
  .legend { display: none }
}
