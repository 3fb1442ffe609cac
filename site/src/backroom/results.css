.named { display: flex; flex-wrap: wrap; gap: 0.2rem 0.6rem; align-items: center }
.named strong { font: 600 1.1rem var(--serif) }
.print { justify-self: start }

@media print {
  .print { display: none }
}
