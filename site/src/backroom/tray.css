.timing {
  display: flex;
  gap: 0.6rem;
  align-items: center;
  padding: 0.6rem 1rem;
  border-radius: var(--radius);
  background: var(--go);
  font-variant-numeric: tabular-nums;
}

.timing.waiting { background: var(--notice) }

.tray {
  display: flex;
  flex-wrap: wrap;
  gap: 1.25rem 0.25rem;
  justify-content: center;
  margin: 0;
  padding: 1.75rem 1rem 1.4rem;
  border: 7px solid #b98f4c;
  border-radius: 3.5rem;
  background: radial-gradient(ellipse at 50% 30%, #51413c, #261b1a);
  box-shadow: inset 0 0 0 2px #6d4f22, inset 0 6px 24px #000a, 0 8px 18px -8px #2a140899;
  color: var(--cream);
}

.tray li {
  display: flex;
  flex-direction: column;
  gap: 0.3rem;
  align-items: center;
  width: 6.6rem;
  margin: 0;
  font-size: 1.4rem;
}

.glass { height: 7.5rem }
.tray:has(li:nth-child(7)) .glass { height: 4.5rem }
.guest { font: 1.15rem/1.2 var(--serif); text-align: center; overflow-wrap: anywhere }

.by-bottle { margin: 0; padding: 0 }
.by-bottle li { display: flex; flex-wrap: wrap; gap: 0.1rem 0.8rem; align-items: baseline; margin: 0; padding-block: 0.5rem }
.by-bottle li + li { border-top: 1px solid var(--rule) }
.drinkers { flex: 1 1 10rem; overflow-wrap: anywhere }
.source { overflow-wrap: anywhere }

@media (prefers-reduced-motion: no-preference) {
  .tray { animation: arrive 0.35s ease-out }
}

@keyframes arrive {
  from { opacity: 0; scale: 0.96 }
}

@media (max-width: 36rem) {
  .tray { padding: 1rem 0.25rem; border-radius: 2rem }
  .tray li { width: 5.5rem; font-size: 1.2rem }
  .glass { height: 4.5rem }
}
