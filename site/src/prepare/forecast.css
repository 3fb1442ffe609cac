.figures { display: flex; flex: 1 1 20rem; flex-wrap: wrap; gap: 0.75rem 2.5rem }
.figures dt { color: var(--muted-foreground); font-size: 0.85rem }
.figures dd { margin: 0; font: 1.8rem/1.2 var(--serif); font-variant-numeric: lining-nums }
.problems { flex: 1 1 20rem; margin: 0; font-weight: 600 }
