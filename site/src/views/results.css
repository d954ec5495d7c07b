.layers { display: grid; grid-template-columns: minmax(0, 1fr); align-items: start }
.layers > * { grid-area: 1 / 1 }
.notice { position: sticky; top: 1rem; z-index: 2 }
.results[inert] { filter: blur(12px); opacity: 0.45 }

@media print { .results[inert] { display: none } }
