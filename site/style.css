@import "stet/look";

@palette { color: #7b1e3a; gray: warm }

:root {
  --serif: "Iowan Old Style", "Palatino Linotype", Palatino, Georgia, "Liberation Serif", serif;
  --font-heading: var(--serif);
  --font-size: 16px;
  --radius: 10px;
  --paper: light-dark(#f6efe4, #1a1315);
  --sheet: light-dark(#fffcf7, #251c1e);
  --rule: light-dark(#e6dac8, #3d3033);
  --secondary: light-dark(#f1e8da, #3a2d30);
  --go: light-dark(#e5f0dc, #1f3320);
  --notice: light-dark(#fdf2d5, #3a2d14);
  --cellar: #34101d;
  --cream: #f8eedc;
  --gold: #e2b964;
}

html, body { background: var(--paper) }
h1, h2, h3 { margin: 0; font-family: var(--serif); font-variant-numeric: lining-nums }
h1 { font-size: clamp(1.9rem, 4vw, 2.6rem); font-weight: 500; line-height: 1.1; letter-spacing: -0.01em }
h2 { font-size: 1.4rem; font-weight: 600 }
h3 { font-size: 1.15rem; font-weight: 600 }

.page { display: grid; gap: 1.5rem; max-width: 76rem; margin: 0 auto; padding: 1.75rem 1.5rem 4rem }
.page > *, .pile > * { min-width: 0 }
.pile { display: grid; gap: 1.25rem; align-content: start; min-width: 0 }
.with-sidebar { display: grid; grid-template-columns: minmax(0, 1fr) 23rem; gap: 1.5rem; align-items: start }

.panel {
  display: grid;
  grid-template-columns: minmax(0, 1fr);
  gap: 1rem;
  align-content: start;
  padding: 1.25rem 1.5rem 1.5rem;
  border: 1px solid var(--rule);
  border-radius: 14px;
  background: var(--sheet);
  box-shadow: 0 1px 2px #3a1c0a0d;
}

.panel tr { --row-background: var(--sheet) }

.candlelit {
  background: radial-gradient(ellipse at 50% 38%, #59202f, #1c080f 85%);
  color: var(--cream);
}

.eyebrow {
  color: var(--primary-text);
  font-size: 0.78rem;
  font-weight: 700;
  letter-spacing: 0.12em;
  text-transform: uppercase;
}

.multi-select input { min-width: 7rem }
button.large { min-height: 3.1rem; padding-inline: 1.6rem; font-size: 1.05rem }
.field-pairs { display: grid; grid-template-columns: repeat(2, minmax(0, 1fr)); gap: 1rem; align-items: start }
.field-pairs .whole { grid-column: 1 / -1 }
.field-pairs :is(input, select) { width: 100% }

@media (max-width: 60rem) {
  .with-sidebar { grid-template-columns: minmax(0, 1fr) }
}

@media (max-width: 36rem) {
  .page { gap: 1rem; padding: 1rem 0.75rem 3rem }
  .panel { padding: 1rem }
  button.large { width: 100% }
}

/* The look only paints over the page behind a printed dialog, so a PDF would have the wines' names. */
@media print {
  body:has(.tags) :not(:has(.tags), .tags, .tags *) { display: none !important }
}
