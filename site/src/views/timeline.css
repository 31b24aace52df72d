footer { display: grid; grid-template-columns: 1fr auto; grid-auto-rows: minmax(44px, auto); gap: 0 12px; place-items: center start }
footer :global(.steady) { place-items: center start }

@media (max-width: 460px) {
  footer { grid-template-columns: 1fr }
}
