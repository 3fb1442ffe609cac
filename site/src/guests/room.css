.room {
  display: grid;
  grid-template-columns: minmax(0, 1fr);
  gap: 1.3em;
  align-content: center;
  min-height: 100dvh;
  padding: 1.2em;
  font-size: clamp(14px, min(1.7vw, 2.6vh), 44px);
  text-align: center;
}

h1 { font-size: 2.8em }
.eyebrow { color: var(--gold); font-size: 0.8em; letter-spacing: 0.22em }
.lead { max-width: 30em; margin: 0 auto; font: 1.3em/1.45 var(--serif) }
.glasses { display: flex; gap: 1em; justify-content: center }
.glass { height: 11em }

.table-plan { display: grid; gap: 1.3em }
.places { display: flex; flex-wrap: wrap; gap: 0.5em; justify-content: center; margin: 0; padding: 0; font-size: 0.85em }
.places li { display: flex; flex-wrap: wrap; gap: 0.3em; align-items: center; margin: 0; padding: 0.45em 0.7em; border-radius: 0.6em; background: #ffffff14 }
.guest { margin-right: 0.3em; font: 1.2em var(--serif) }
.apology { color: var(--gold); font-size: 0.85em }

/* The captions have their room from the start, so the shelf stays still as the bags come off. */
.stage { --bottle-height: 14em; --caption-height: 7.5em; font-size: 1.15em }
.recap { --bottle-height: 8em; display: flex; flex-wrap: wrap; gap: 1.5em 3em; justify-content: center }

@media (max-width: 36rem) {
  .stage { font-size: 0.95em }
  .recap > * { font-size: 12px }
}
