.masthead {
  display: flex;
  gap: 0.25rem;
  align-items: center;
  min-height: 3.6rem;
  padding-inline: max(1.5rem, (100% - 73rem) / 2);
  background: var(--cellar);
  color: var(--cream);
}

.name { display: flex; gap: 0.5rem; align-items: center; margin-right: auto; font: 1.3rem var(--serif) }
.name :global(svg) { color: var(--gold) }
.masthead :is(a, button) { color: inherit }
.masthead :is(a, button):hover { background: #fff2 }
.masthead :focus-visible { outline-color: var(--gold) }

@media (max-width: 36rem) {
  .masthead { padding-inline: 0.75rem 0.25rem }
  .name { font-size: 1.1rem }
}

@media print {
  .masthead { display: none }
}
