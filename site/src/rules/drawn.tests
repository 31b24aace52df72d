// Whole games drawn at random, for the diagram's tests.
import random
import ./game { Game }
import ./rivals { Rival }
import ./sizes { Count, Pair, pieces }

// Taking one piece along the other shelf is what crowds a column, so these do that often. Stray
// tries and a rival's fill the columns in between.
pub fn drawn_game(count: Count, seed: u8) -> Game {
  var rng = random.new(seed), game = Game(count)
  while not game.known.is_finished() {
    start = Pair { lid: rng.below(count), bowl: rng.below(count) }
    kind = rng.below(if game.turns.is_empty() { 2 } else { 6 })
    for piece in pieces(count) {
      tried = match kind {
        0 => Pair { ..start, bowl: piece }
        1 => Pair { ..start, lid: piece }
        2 => Pair { lid: piece, bowl: rng.below(count) }
        else => Rival.all[kind - 3].next_try(game.known) else break
      }

      if not game.attempt(tried) { break }
    }
  }

  game
}
