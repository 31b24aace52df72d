.notebook { width: 46rem; max-width: calc(100vw - 20px) }
h2:focus { outline: none }
