// The slider that winds a finished game back. It stays in sight all the way down the page.
import page
import viewport
import ../current
import ../winding

// The diagram is shorter at some tries, and a page that ended above the foot of the window would be
// scrolled. So the page keeps this much of its height.
pub var held_height = 0.0

task let_go {
  restart on current.game.tries(), viewport.width

  @held_height = 0.0
}

// Winds the game without letting the page scroll.
pub fn wind_in_place(tries: Size) {
  if page.rect("main") is some(box) { @held_height = F64(viewport.height) - box.y }
  winding.wind_to(tries)
}

pub view Winder() {
  (shown, tries) = (winding.tries, current.game.turns.size)

  <div class="winder">
    <span aria-hidden="true">"Try {shown} of {tries}"</span>
    <input
      type="range"
      aria-label="Wind back to try"
      min="1"
      max={tries}
      value={shown}
      on.input={wind_in_place(value)}
    />
  </div>
}
