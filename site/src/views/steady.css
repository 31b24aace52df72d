.steady { display: grid; grid-template-columns: minmax(0, 1fr) }
.steady > :global(*) { grid-area: 1 / 1; margin: 0 }
.copies { visibility: hidden }
