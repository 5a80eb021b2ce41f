.all-figures, .help, .share { background: var(--paper); color: var(--ink) }
.all-figures { width: min(62rem, 94vw); max-width: none }
h2 { font: 1.6rem var(--font-heading); outline: none }
.front { color: var(--front) }
.behind { color: var(--behind) }
.flawed { color: var(--flaw) }

textarea { width: 100%; field-sizing: fixed; font-family: monospace; word-break: break-all; resize: none }

.plates { display: grid; grid-template-columns: repeat(auto-fill, minmax(min(13rem, 36vw), 1fr)); gap: 0.75rem }

.plate {
  display: grid;
  grid-template: 1fr auto / 100%;
  border: 1px solid color-mix(in srgb, var(--ink) 20%, transparent);
  border-radius: var(--radius);
}

.face { display: grid; grid-template: auto 1fr auto / 100%; gap: 0.35rem; padding: 0.85rem 0.85rem 0.2rem; text-align: start }
.deeds { display: flex; flex-wrap: wrap; padding: 0 0.3rem 0.3rem }
.deeds button { gap: 0.25rem; padding-inline: 0.5rem; color: var(--faded-ink) }

.plate:hover { background: color-mix(in srgb, var(--gold) 14%, transparent) }
.plate.current { border-color: var(--front) }
.name { font: italic 1rem var(--font-heading); white-space: pre-wrap; overflow-wrap: anywhere }
small { display: flex; align-items: center; gap: 0.5rem; color: var(--faded-ink) }
svg { width: 100%; height: 5.5rem; overflow: visible }
path { fill: none; stroke: currentColor; stroke-width: 0.8; vector-effect: non-scaling-stroke }
