.chart { padding: 8px 10px 24px 36px }
.chart > svg { display: block; width: 100%; height: 170px }
svg { overflow: visible }
small { text-align: center }

.ours { --tint: var(--primary-text) }
.theirs { --tint: var(--lid-ink) }
.parting { --tint: var(--foreground) }
.rule, .shown { --tint: var(--rule) }

line, path { fill: none; stroke: var(--tint); stroke-linejoin: round; vector-effect: non-scaling-stroke }
path { stroke-width: 2.5 }
path.theirs { stroke-dasharray: 6 3 }
line.parting { stroke-width: 1.5; stroke-dasharray: 1.5 3 }
line.shown { stroke-width: 8 }
circle { fill: var(--tint) }

text { fill: var(--muted-foreground); font-size: 12px }
.level { text-anchor: end; dominant-baseline: central }
.try { text-anchor: middle }

.legend i { border-radius: 0 }
.legend i.ours { height: 0; border-top: 3px solid var(--tint) }
.legend i.theirs { height: 0; border-top: 3px dashed var(--tint) }
.legend i.parting { width: 0; border-left: 2px dotted var(--tint) }
.legend i.shown { width: 8px; background: var(--tint) }

/* A high-contrast theme leaves the lines their colors, so the swatches keep theirs. */
@media (forced-colors: active) {
  .legend i { forced-color-adjust: none }
  .shown { --tint: CanvasText }
  line.shown { stroke-width: 2 }
  .legend i.shown { width: 2px }
}
