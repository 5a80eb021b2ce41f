.choice { display: flex; gap: 0.25rem }
select { flex: 1; min-width: 0; background-color: var(--field) }

.measures { display: grid; grid-template-columns: repeat(auto-fill, minmax(6.6rem, 1fr)); gap: 0.35rem 0.5rem }
.stepper { display: grid; grid-template-columns: 1.9rem 1fr 1.9rem }
label { grid-column: 1 / -1; color: var(--faded-ink); font: italic 0.95rem var(--font-heading) }
.stepper button { min-width: 0; padding: 0; background: transparent; font-size: 1.1rem; touch-action: manipulation }
input { width: 100%; min-width: 0; padding-inline: 0; background: var(--field); text-align: center; appearance: textfield }
input::-webkit-inner-spin-button { display: none }

.verdict { display: grid; gap: 0.35rem; color: var(--faded-ink); font-size: 0.875rem }
p { margin: 0 }
.sound { display: flex; align-items: center; gap: 0.35rem; color: var(--ink) }
.flaws { display: grid; gap: 0.25rem; margin: 0; padding: 0; list-style: none }
li { margin: 0 }

li button {
  width: 100%;
  padding: 0.35rem 0.6rem;
  border-inline-start: 3px solid var(--flaw);
  border-radius: 0 var(--radius) var(--radius) 0;
  background: color-mix(in srgb, var(--flaw) 9%, transparent);
  color: var(--ink);
  text-align: start;
}
