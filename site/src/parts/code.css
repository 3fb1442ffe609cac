.code {
  position: relative;
  display: inline-block;
  flex: none;
  padding: 0.1em 0.5em;
  border-radius: 0.35em;
  color: #fff;
  font-family: var(--font-sans);
  font-weight: 700;
  font-variant-numeric: tabular-nums;
  letter-spacing: 0.04em;
  print-color-adjust: exact;
}

.void { filter: grayscale(1); text-decoration: line-through }
