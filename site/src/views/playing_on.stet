// The button that plays on from the try shown, or at the last try, a hint in its place.
import ../play
import ../winding
import ./steady { Steady }

pub view PlayOn() {
  <Steady>
    if winding.is_wound_back { <PlayOnButton/> } else { <WindBackFirst/> }
    view room_for() { <PlayOnButton/><WindBackFirst/> }
  </Steady>
}

// The button goes as it's pressed, so the focus moves to the shelves.
fn play_on() {
  play.play_on()
  Window.focus("lid-0")
}

view PlayOnButton() { <button on.click={play_on()}>"Play on from here"</button> }

view WindBackFirst() {
  <small class="muted">"Wind back to an earlier try to play on from it."</small>
}
