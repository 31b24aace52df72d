// Which of this tab's tries another tab's save has dropped, and the notice that says so.
import widgets/toasts
import ./current
import ./rules/game { shared_opening }
import ./rules/sizes { Pair }
import ./saving { SavedGame }
import ./words

// The current game's serial, which tells a late save of it from the save of a later game.
pub var serial = saving.load().serial

// Where in the game the tries are that were made in this tab.
var own_tries = List<Size>()

pub fn note_own_try() { @own_tries.push(current.game.turns.size - 1) }

pub fn note_game_left() {
  @serial += 1
  @own_tries.clear()
}

// For a save that's about to replace the current game. Returns this tab's tries that it drops.
pub fn give_way_to(saved: SavedGame) -> List<Pair> {
  // Unless the player has left this game, a save that lacks a try was made before hearing of it.
  if saved.serial > @serial { @own_tries.clear() }
  @serial = saved.serial

  tries = current.game.tries()
  kept = if saved.dishes == current.dishes { shared_opening(tries, saved.tries) } else { 0 }
  dropped = @own_tries.filter(at => at >= kept).map(at => tries[at])
  @own_tries.retain(at => at < kept)
  dropped
}

// The notice stays, since the player may be looking at the other tab.
pub fn report_dropped(tries: [Pair]) {
  first = tries.first() else return

  // If the other tab has just made the same try, the two count once.
  if tries.size == 1 and current.game.tries().last() == first { return }
  toasts.show(words.dropped(first, tries.size - 1), kind: :warning, duration: 0s)
}
