.ending { display: grid; grid-template-rows: 1fr auto; padding-bottom: 14px }
hgroup { align-self: center; padding: 14px 14px 4px; text-align: center }
hgroup h2 { color: var(--fit); font-size: clamp(1.3rem, 3vw, 2rem) }
.ending hgroup h2:focus { outline: none }
hgroup p { color: var(--cream); font-size: 1rem }

.scores { display: grid; gap: 7px; margin: auto 0; padding: 0 }
.scores li { display: grid; grid-template-columns: 5rem 1fr 2rem; align-items: center; margin: 0 }
.scores i { height: 12px; border-radius: 3px; background: var(--rule) }
.scores b { text-align: end }
.this-game { font-weight: 700 }
.scores .this-game i { background: var(--primary-text) }

/* In one column, the comparison goes next to the slider that it follows. */
@media (max-width: 900px) {
  .panel { order: 1 }
}

@media (forced-colors: active) {
  .scores i { background: CanvasText }
  .scores .this-game i { background: Highlight }
}
