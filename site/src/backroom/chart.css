.first { margin-left: 0.5rem }
.serving, .served { display: inline-flex; gap: 0.3rem; align-items: center }
.tick { width: 1rem; height: 1rem }
