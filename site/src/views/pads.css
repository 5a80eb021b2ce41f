/* drawing/frame.stet has these sizes too, to keep the runner clear of the pads. */
.pads { position: absolute; inset: auto 1rem 1rem; display: none; align-items: end; gap: 0.6rem; pointer-events: none }
.pads > * { pointer-events: auto; touch-action: none; border: 1.5px solid var(--ink); border-radius: 50%; opacity: 0.8 }

.cross {
  display: grid;
  grid-template: ". up ." 1fr "left . right" 1fr ". down ." 1fr / 1fr 1fr 1fr;
  place-items: center;
  width: min(9.5rem, 38vmin);
  aspect-ratio: 1;
  margin-inline-end: auto;
  background: var(--paper);
  font-size: 1.6rem;
}

span { display: flex; pointer-events: none }
.up { grid-area: up }
.left { grid-area: left }
.right { grid-area: right }
.down { grid-area: down }

.pad { width: min(5rem, 20vmin); aspect-ratio: 1; background: var(--paper); font-weight: bold; text-align: center }
.pad:active { opacity: 1 }
.flip { background: var(--front); color: #fff }
.jump { margin-bottom: 2.5rem }

@media (pointer: coarse) {
  .pads { display: flex }
}
