header button { border: 1px solid var(--rule); background: var(--sheet) }
hgroup { padding-block: 0.5rem }
hgroup p { max-width: 40rem; margin-top: 0.6rem; font-size: 1.05rem }
