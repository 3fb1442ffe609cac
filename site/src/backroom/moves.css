.new-order { margin: 0; padding: 0; list-style: none }
.new-order li { display: grid; grid-template-columns: minmax(0, 1fr) auto; align-items: baseline; padding: 0.45rem 1rem; border-radius: var(--radius) }
.chosen { background: var(--notice) }
.wines { grid-column: 1 / -1; overflow-wrap: anywhere }
