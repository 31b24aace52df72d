svg { width: 100%; height: 78px; cursor: pointer }

rect { fill: var(--tint) }
i { background: var(--tint) }
.informative { --tint: #5c9c94 }
.closing { --tint: var(--fit) }
.wasted { --tint: #d6452f }
.slot { --tint: transparent }
.shown .slot, g:hover .slot { --tint: var(--rule) }

/* A high-contrast theme leaves the bars their colors, so the swatches keep theirs. */
@media (forced-colors: active) {
  i { forced-color-adjust: none }
  i.closing { border: 1px solid CanvasText }
  rect.closing { stroke: CanvasText; vector-effect: non-scaling-stroke }
}
