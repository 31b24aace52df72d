// The try that the page shows. That's the latest, unless a finished game has been wound back.
import ./current
import ./refusals

var wound_to: Size? = none

pub live tries = @wound_to else current.game.turns.size
pub live known = current.game.known_after(@tries)
pub live turn = current.game.turns[..@tries].last()
pub live is_wound_back = @tries < current.game.turns.size

// Shows a finished game as it stood after this many tries.
pub fn wind_to(tries: Size) {
  if current.is_finished and tries <= current.game.turns.size { @wound_to = tries }
  refusals.hide()
}

pub fn follow_latest_try() { @wound_to = none }
