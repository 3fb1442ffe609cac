.cellar { padding: 1.1rem 1.25rem }
header { padding-bottom: 0.35rem; border-bottom: 1px solid var(--rule) }
.stock { margin-top: 0.6rem }
.heading { display: flex; gap: 0.6rem; align-items: center; font-size: 0.9rem }
.heading strong { flex: 1; font: 600 1.05rem/1.2 var(--serif); overflow-wrap: anywhere }
.bottle { display: flex; gap: 0.6rem; align-items: center; min-height: 2.2rem }
.level { flex: none; width: 2.55rem; height: 1.9rem }
.standing { flex: 1; font-variant-numeric: tabular-nums }
header button, .stock button { color: var(--primary-text) }
.another { margin-left: 0.5rem }
