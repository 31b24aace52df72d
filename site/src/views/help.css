.help { width: 46rem; max-width: calc(100vw - 20px) }
h2:focus { outline: none }
.cupboard.evidence { grid-template-columns: minmax(0, 1fr); padding: 6px }
