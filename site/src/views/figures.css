.figures { display: flex; flex-wrap: wrap; align-content: start; gap: 4px 36px; margin: 0; padding-inline: 6px }
.figures div { display: flex; gap: 0 9px; align-items: baseline }
.orders { margin-left: auto }

dt, small { color: var(--muted-foreground); font: 0.9rem var(--font-sans) }
dd { margin: 0; font: 600 1.45rem/1.2 var(--font-heading); font-variant-numeric: lining-nums tabular-nums }

@media (max-width: 620px) {
  .figures { justify-content: space-between }
  .figures div { flex-direction: column }
  .figures .orders { flex-direction: row; justify-content: space-between; width: 100% }
  .orders dd { font-size: 1.05rem }
}
