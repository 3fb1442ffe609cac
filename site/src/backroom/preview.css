.consequences { margin: 0; padding: 0.8rem 1rem 0.8rem 2rem; border-radius: var(--radius); background: var(--notice) }
.filled { padding: 0.8rem 1rem; border: 1px solid var(--rule); border-radius: var(--radius) }
.filled ul { margin: 0.4rem 0 0; padding-left: 1rem }
