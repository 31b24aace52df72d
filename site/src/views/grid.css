.grid {
  position: relative;
  width: 100%;
  max-width: 520px;
  aspect-ratio: 1;
  margin-inline: auto;
  container-type: inline-size;
  user-select: none;
}

.grid > * {
  --step: calc(100cqw / var(--cells));
  position: absolute;
  display: grid;
  place-content: center;
  width: calc(var(--step) - 2px);
  height: calc(var(--step) - 2px);
  min-height: 0;
  padding: 0;
  border-radius: 4px;
  font-size: calc(var(--step) * 0.25 + 7px);
  translate: calc(var(--step) * var(--column, 0)) calc(var(--step) * var(--row, 0));
  transition: translate 0.5s 0.15s, background-color 0.4s;
}

.row-name { color: var(--lid-ink) }
.row-name.held { color: var(--stamp); background: var(--lid) }
.column-name { color: var(--bowl-ink) }

.square, .narrowed { color: var(--muted-foreground); background: color-mix(in srgb, var(--rule) 38%, var(--panel)) }
.square { cursor: pointer }
.square.over { cursor: default }
.square:not(.over):hover, .latest { box-shadow: inset 0 0 0 2px var(--foreground) }

.falls_in { --tint: #6db0d3 }
.fits { --tint: var(--fit) }
.overhangs { --tint: #e9965b }
.falls_in, .fits, .overhangs { color: var(--foreground); background: color-mix(in srgb, var(--tint) 35%, var(--panel)) }
.fits:not(.tried) { border: 2px dashed #c79a0e }
.tried { color: var(--stamp); background: var(--tint); font-weight: 700 }

/* The legend stays by the grid, however tall the diagram beside it grows. */
.panel > .legend { margin-top: 4px }

/* The grid is for playing on, so in one column it goes next to the cupboard. */
@media (max-width: 900px) {
  .panel { order: -1 }
}

/* A high-contrast theme drops tints and shadows. So a tried square is filled in, and the latest is
   round with a halo, which the legend then has to say. */
.legend .high-contrast { display: none }

@media (forced-colors: active) {
  .legend .high-contrast { display: flex }
  .legend i { forced-color-adjust: none; border: 1px solid CanvasText; line-height: 14px }
  .legend i:not(.tried) { color: CanvasText; background: Canvas }
  .tried, .row-name.held { forced-color-adjust: none; border-color: CanvasText; color: Canvas; background: CanvasText }
  .square.tried { outline-color: CanvasText }
  .legend .latest { margin-inline: 3px }

  :is(.grid, .legend) .latest {
    z-index: 1;
    border-color: Canvas;
    border-radius: 50%;
    color: HighlightText;
    background: Highlight;
    box-shadow: 0 0 0 1px Canvas, 0 0 0 3px Highlight;
  }
}
