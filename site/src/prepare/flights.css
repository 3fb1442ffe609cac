.flight { gap: 0.5rem; padding-block: 1rem }
.wine { display: flex; flex: 1; gap: 0.8rem; align-items: center; min-width: 0 }
.bottle { flex: none; width: 1rem; height: 3rem }
.about { display: grid; flex: 1; min-width: 0; overflow-wrap: anywhere }
.wine-name { font: 600 1.12rem/1.3 var(--serif) }
.add-flight { min-height: 3rem; border: 1.5px dashed #b39f83; background: none; box-shadow: none }

@media (max-width: 36rem) {
  .wine { gap: 0.4rem }
  .bottle { display: none }
}
