// Whole games drawn at random, for the diagram's tests.
import random
import ./game { Game }
import ./rivals { Rival }
import ./sizes { Count, Pair, pieces }

// Taking one piece along the other shelf is what crowds a column, so these do that often. Stray
// tries and a rival's fill the columns in between.
pub fn drawn_game(count: Count, seed: u8) -> Game {
  var rng = random.new(seed), game = Game(count)
  while not game.known.is_finished() {
    start = Pair { lid: rng.below(count), bowl: rng.below(count) }
    kind = rng.below(if game.turns.is_empty() { 2 } else { 6 })
    for piece in pieces(count) {
      tried = match kind {
        0 => Pair { ..start, bowl: piece }
        1 => Pair { ..start, lid: piece }
        2 => Pair { lid: piece, bowl: rng.below(count) }
        else => Rival.all[kind - 3].next_try(game.known) else break
      }

      if not game.attempt(tried) { break }
    }
  }

  game
}

// The pairs of a game of twelve that follows a pattern over the grid, in the order that they're
// tried. Few of their answers follow from others, so they leave far more threads than drawn games.
pub fn patterned_tries(seed: Int) -> List<Pair> {
  var rng = random.new(seed), lids = pieces(12), bowls = pieces(12)
  if rng.below(4) > 0 { rng.shuffle(edit lids) }
  if rng.below(4) == 0 { rng.shuffle(edit bowls) }
  (kind, shift, size) = (rng.below(6), rng.below(2), 3 + rng.below(5))
  var tries = List<Pair>()
  for row, lid in lids {
    coin = rng.below(2)
    for column, bowl in bowls {
      is_tried = match kind {
        0 | 1 => (lid + bowl) % 2 == shift
        2 => (row + bowl) % 2 == shift
        3 => bowl % 2 == coin
        4 => (row < size) == (column < size)
        else => (row + column) % 12 <= size
      }

      if is_tried { tries.push(Pair { lid, bowl }) }
    }
  }

  if rng.below(4) == 0 { tries.sort_by(pair => bowls.find(pair.bowl) else never) }
  tries
}
