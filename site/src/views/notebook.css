/* It hangs from the top, so that its tabs keep still as the lists change length. */
.notebook { width: 46rem; max-width: calc(100vw - 20px); max-height: 88dvh; margin-top: 6dvh }
h2:focus { outline: none }

/* A full list is several screens tall on a phone, so the way out stays in sight. */
.notebook { padding-bottom: 0; scroll-padding-bottom: 72px }
footer { position: sticky; bottom: 0; z-index: 3; padding-block: 12px 16px; background: inherit }
