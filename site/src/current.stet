// The game in progress, which all of the browser's tabs share. play.stet says when it changes.
import ./rules/playthrough { Playthrough }
import ./rules/sizes { Pair }
import ./saving

pub var playthrough = saving.load().resumed()

pub live dishes = @playthrough.dishes
pub live game = @playthrough.game
pub live story = @playthrough.story
pub live is_finished = @game.known.is_finished()

// The notebook's entry that has this game's tries.
pub live entry = if @is_finished {
  saving.notebook(@dishes).with_tries(@game.tries())
} else {
  none
}

pub fn switch_to(take next: Playthrough) { @playthrough = next }

// Makes the try, unless the game is over or its set has no such pieces.
pub fn attempt(pair: Pair, by_rival: Bool) -> Bool {
  if not @playthrough.game.attempt(pair) { return false }
  if by_rival { @playthrough.story = @story.helped_at(@game.turns.size) }
  true
}
