.diagram { width: 100%; margin-block: auto; overflow: visible; user-select: none }

/* Centered, it would shift as it's wound back and its height changes. */
:global(.finished) .diagram { margin-top: 0 }

/* These take turns at one height. The reading stays in sight, since a phone shows only part of a tall diagram. */
.hint, .reading { align-self: center; margin: 0; font-size: 0.8rem; line-height: 24px; white-space: nowrap }
.reading {
  position: sticky;
  top: calc(var(--winder-height) + 6px);
  z-index: 1;
  padding-inline: 12px;
  border-radius: 12px;
  color: var(--panel);
  background: var(--foreground);
  font-size: 0.9rem;
  font-weight: 600;
  pointer-events: none;
}

text { text-anchor: middle }
.tick { fill: var(--muted-foreground); font-size: 11px; dominant-baseline: central; transition: translate 0.6s }
.rule { stroke: var(--rule); stroke-dasharray: 2 4 }
.tray { fill: var(--rule); opacity: 0.4 }
.crowd { fill: var(--rule); fill-opacity: 0.4; stroke: var(--rule); transition: y 0.6s, height 0.6s }
.invitation { fill: var(--muted-foreground); font: italic 21px var(--font-heading) }

.thread, .band { transition: d 0.6s; animation: appear 0.3s 0.4s backwards }
.thread { fill: none; stroke: #9a8b76; stroke-width: 1.5; stroke-linejoin: round }
.thread.lit { stroke: var(--foreground); stroke-width: 3 }
.band { stroke: var(--bowl); stroke-width: 12; stroke-linecap: round; opacity: 0.3 }
.band.of-lid { stroke: var(--lid) }
.band.singled-out { opacity: 0.5; animation: none }

.token { transition: translate 0.6s, scale 0.6s, transform 0.6s }
.single { transform: translateY(-7px) }
.single.of-lid { transform: translateY(7px) }
.token:focus:not(:focus-visible) { outline: none }
.token path { stroke: var(--panel) }
.token.held path { stroke: var(--foreground); stroke-width: 1.5 }
.token text { fill: var(--stamp); font-size: 11.5px; font-weight: 700 }
.lid { fill: var(--lid) }
.bowl { fill: var(--bowl) }

@media (max-width: 437px) {
  .invitation { font-size: 4.2vw }
}

@keyframes appear { from { opacity: 0 } }
