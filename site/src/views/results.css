.results {
  position: absolute;
  inset: auto 0 0;
  display: flex;
  flex-wrap: wrap;
  align-items: center;
  justify-content: space-between;
  gap: 1rem 2.5rem;
  padding: 2rem clamp(1rem, 4vw, 4rem);
  background: linear-gradient(transparent, var(--night) 45%);
  animation: appear 600ms 500ms backwards;
}

h2 { margin: 0; font: clamp(1.35rem, 2.6vw, 2.2rem) / 1.2 var(--font-heading) }
em { color: var(--gold) }
p { margin: 0.4rem 0 0; color: var(--faded-ink) }
.leaps { color: var(--leap) }

.reason { flex-basis: 100%; margin: 0; text-align: end }

dl { display: flex; gap: 2rem; margin: 0 }
dl > div { display: block }
dt { color: var(--faded-ink); font-size: 0.8rem }
dd { margin: 0; font: 1.4rem var(--font-heading); white-space: nowrap }

@media (max-height: 500px) {
  .results { gap: 0.25rem 1.5rem; padding-block: 0.5rem }
  h2, dd { font-size: 1.05rem }
  dl { gap: 1rem }
  p:not(.reason) { display: none }
}

@keyframes appear { from { opacity: 0 } }
