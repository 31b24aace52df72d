.shelves { display: grid; align-content: end; padding-bottom: 14px; user-select: none }

/* The plank is a background that repeats, so that each row has one when a shelf wraps. */
.shelf {
  --across: 12;
  --row: 104px;
  display: flex;
  flex-wrap: wrap;
  justify-content: center;
  padding-inline: 10px;
  background: linear-gradient(to top, #0004 4px, #8a5a2c 4px 11px, #c8945a 11px 14px, #0000 14px) top / 100% var(--row);
}

.piece {
  display: flex;
  align-items: end;
  justify-content: center;
  width: calc(100% / var(--across));
  height: calc(var(--row) - 14px);
  margin-bottom: 14px;
  padding: 0 2px;
  background: none;
  cursor: pointer;
}

.piece svg { width: 100%; max-height: 100%; overflow: visible; transition: transform 0.15s, filter 0.15s, opacity 0.3s }
.piece:hover svg { filter: brightness(1.12) }
.away svg { opacity: 0.35 }

.lid[aria-pressed="true"] svg {
  opacity: 1;
  transform: translateY(-16px) rotate(-9deg) scale(1.1);
  filter: drop-shadow(0 0 7px #ffe9b0b0);
}

.lid { cursor: grab; touch-action: none }
.carried { position: relative; z-index: 1; cursor: grabbing }
.bowl.aimed-at svg { filter: drop-shadow(0 0 8px #ffe9b0) }

.cover { animation: settle 0.4s ease-in }

@keyframes settle { from { transform: translateY(-24px); opacity: 0 } }

@media (max-width: 620px) {
  .shelves { padding-bottom: 6px }
  .shelf { --across: 6; --row: 72px }
  .shelf:first-child { --row: 60px }
}
