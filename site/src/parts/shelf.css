/* The sizes are in ems, so that one shelf suits both a phone and a projector. */
.shelf { display: flex; flex-wrap: wrap; row-gap: 1.5em; justify-content: center; margin: 0; padding: 0 }
.shelf li { flex: 1 1 6em; max-width: 14em; margin: 0; list-style: none }
.spot { display: grid; justify-items: center; border-bottom: 0.4em solid #8a6234 }
.spot > * { grid-area: 1 / 1 }
.bottle { display: block; height: var(--bottle-height, 12em) }
.withdrawn .bottle { opacity: 0.35 }
.winner .spot { background: radial-gradient(closest-side at 50% 60%, #e2b96480, transparent) }
.lifted { opacity: 0; translate: 0 -70%; rotate: 8deg; pointer-events: none }

.caption { display: grid; align-content: start; min-height: var(--caption-height, 0); gap: 0.25em; justify-items: center; padding: 0.8em 0.4em 0; text-align: center; overflow-wrap: anywhere }
.identity, .mystery { font: 500 1.3em/1.15 var(--serif); font-variant-numeric: lining-nums }
.note { font-size: 0.82em; opacity: 0.85 }
.votes { color: var(--gold); font-size: 0.9em; font-weight: 600 }

@media (prefers-reduced-motion: no-preference) {
  .lifted { transition: translate 1.2s ease-in, rotate 1.2s ease-in, opacity 0.5s 0.7s }
  .identity, .note, .votes { animation: appear 0.8s 0.6s backwards }
}

@keyframes appear {
  from { opacity: 0 }
}
