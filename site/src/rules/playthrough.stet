// A game as the player has it: with its set, and with how it came to be played.
import ./backstory { Backstory }
import ./game { Game, shared_opening }
import ./rivals { Dishes }
import ./sizes { Count, Pair }

pub data Playthrough { dishes: Dishes, game: Game, story: Backstory = Backstory {} }

// The game that these tries make, up to any that can't be made. A replay can take seconds, so this
// keeps as much of `so_far` as they begin with.
pub fn replayed(count: Count, tries: [Pair], so_far: Game? = none) -> Game {
  var game = if so_far is some(begun) and begun.known.count == count {
    begun.opening(shared_opening(begun.tries(), tries))
  } else {
    Game(count)
  }

  for pair in tries[game.turns.size..] {
    if not game.attempt(pair) { break }
  }

  game
}
