/* It hangs from the top, so that its tabs keep still as the lists change length. */
.notebook { width: 46rem; max-width: calc(100vw - 20px); max-height: 88dvh; margin-top: 6dvh }
h2:focus { outline: none }
