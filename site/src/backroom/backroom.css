.page { gap: 0.75rem; padding-top: 0.75rem; outline: none }

@media print {
  .toolbar { display: none }
}
