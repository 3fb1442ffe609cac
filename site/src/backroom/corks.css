.corks { margin: 0; padding: 0; font-size: 1.2rem }
.corks li { display: flex; gap: 0.8rem; align-items: center; margin: 0; padding-block: 0.7rem; border-top: 1px solid var(--rule) }
.corks div { display: grid; flex: 1; overflow-wrap: anywhere }
.corks strong { font-family: var(--serif); line-height: 1.25 }
.corks button { min-height: 2.75rem }

.due { gap: 0.6rem; padding-bottom: 0.5rem; border-color: var(--gold); background: var(--notice) }
.due h2 { font-size: 1.2rem }
.due .corks { font-size: 1rem }
