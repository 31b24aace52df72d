// The slider that winds a finished game back. It stays in sight all the way down the page.
import ../play

pub view Winder() {
  (shown, tries) = (play.known.clues.size, play.game.turns.size)

  <div class="winder">
    <span aria-hidden="true">"Try {shown} of {tries}"</span>
    <input
      type="range"
      aria-label="Wind back to try"
      min="1"
      max={tries}
      value={shown}
      on.input={play.review(value)}
    />
  </div>
}
