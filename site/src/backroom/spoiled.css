.consequences { margin: 0; padding: 0.8rem 1rem 0.8rem 2rem; border-radius: var(--radius); background: var(--notice) }
