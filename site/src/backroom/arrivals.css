.roster { display: flex; flex-wrap: wrap; gap: 0.4rem; margin: 0; padding: 0 }

.roster li {
  display: flex;
  gap: 0.3rem;
  align-items: center;
  max-width: 100%;
  margin: 0;
  padding: 0.15rem 0.15rem 0.15rem 0.75rem;
  border: 1px solid transparent;
  border-radius: var(--radius);
  background: var(--secondary);
  overflow-wrap: anywhere;
}

.roster li.gone { border: 1px dashed var(--input); background: none }
.gone span { text-decoration: line-through }
.roster button { flex: none; color: var(--primary-text) }
