.shelves { display: grid; align-content: end; padding-bottom: 14px; user-select: none }

.piece { cursor: pointer }
.piece svg { transition: transform 0.15s, filter 0.15s, opacity 0.3s }
.piece:hover svg { filter: brightness(1.12) }
.away svg { opacity: 0.5; filter: saturate(0.4) }

.lid[aria-pressed="true"] svg {
  opacity: 1;
  transform: translateY(-16px) rotate(-9deg) scale(1.1);
  filter: drop-shadow(0 0 7px #ffe9b0b0);
}

.lid { cursor: grab; touch-action: none }
.carried { position: relative; z-index: 1; cursor: grabbing }
.bowl.aimed-at svg { filter: drop-shadow(0 0 8px #ffe9b0) }

/* A label on the edge of the shelf says how the lid in hand has already done on this bowl. */
.bowl { position: relative }

.tag {
  position: absolute;
  top: calc(100% + 1px);
  padding-inline: 3px;
  border-radius: 3px;
  color: var(--stamp);
  font-size: clamp(9px, 1vw, 11px);
  line-height: 1.35;
  white-space: nowrap;
}

.tag.falls_in { background: var(--bowl) }
.tag.fits { background: var(--fit) }
.tag.overhangs { background: var(--lid) }

.cover { animation: settle 0.4s ease-in }

@keyframes settle { from { transform: translateY(-24px); opacity: 0 } }

@media (max-width: 620px) {
  .shelves { padding-bottom: 6px }
  .shelf:first-child { --row: 60px }
}
