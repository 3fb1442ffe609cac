.page { gap: 0.75rem; padding-top: 0.75rem; outline: none }

@media (min-width: 36rem) {
  .toolbar { scroll-margin-top: 5rem }
}

@media print {
  .toolbar { display: none }
}

/* In one column, what needs an answer comes before the prompt, and the chart comes last. */
@media (max-width: 60rem) {
  .with-sidebar { gap: 1rem }
  .with-sidebar > .pile { display: contents }
  .pile > :global(.due), .pile > :global(.open-ballot) { order: -1 }
  .pile > :global(.chart) { order: 1 }
}
