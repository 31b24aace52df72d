svg { width: 100%; height: 78px; cursor: pointer }

rect { fill: var(--tint) }
i { background: var(--tint) }
.informative { --tint: #5c9c94 }
.closing { --tint: var(--fit) }
.wasted { --tint: #d6452f }
.slot { --tint: transparent }
.shown .slot, g:hover .slot { --tint: var(--rule) }

footer { display: grid; grid-template-columns: 1fr auto; grid-auto-rows: minmax(44px, auto); gap: 0 12px; place-items: center start }
footer :global(.steady) { place-items: center start }
.striking { min-height: 1lh }

@media (max-width: 460px) {
  footer { grid-template-columns: 1fr }
}

/* A high-contrast theme leaves the bars their colors, so the swatches keep theirs. */
@media (forced-colors: active) {
  i { forced-color-adjust: none }
  i.closing { border: 1px solid CanvasText }
  rect.closing { stroke: CanvasText; vector-effect: non-scaling-stroke }
}
