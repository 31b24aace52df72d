.shelves { display: grid; align-content: end; padding-bottom: 14px; user-select: none }

.piece { cursor: pointer }
.piece svg { transition: transform 0.15s, filter 0.15s, opacity 0.3s }
.piece:hover svg { filter: brightness(1.12) }
.away svg { opacity: 0.5; filter: saturate(0.4) }

.lid[aria-pressed="true"] svg {
  opacity: 1;
  transform: translateY(-16px) rotate(-9deg) scale(1.1);
  filter: drop-shadow(0 0 7px #ffe9b0b0);
}

.lid { cursor: grab; touch-action: none }
.carried { position: relative; z-index: 1; cursor: grabbing }
.bowl.aimed-at svg { filter: drop-shadow(0 0 8px #ffe9b0) }

.cover { animation: settle 0.4s ease-in }

@keyframes settle { from { transform: translateY(-24px); opacity: 0 } }

@media (max-width: 620px) {
  .shelves { padding-bottom: 6px }
  .shelf:first-child { --row: 60px }
}
