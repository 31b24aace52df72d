// A second model, for sets whose orders are too many to list. It counts the ways to give out the
// smallest sizes and the ways to give out the rest. It knows nothing of twins, and shares no code
// with the search.
import random
import ./game { Game }
import ./model { SmallCount, orders_giving, within }
import ./rivals { Rival }
import ./sizes { Answer, Clue, Count, Pair, Span, no_sizes }
import ./survey { Survey, survey }

data Tally { orders: Int, lid_spans: List<Span>, bowl_spans: List<Span> }

// The lids and the bowls that have a size so far, as bits.
type Sized = (Int, Int)

fn is_in(set: Int, piece: Int) -> Bool { ((set >> piece) & 1) == 1 }

// Whether this lid and this bowl can be the smallest of those that have no size yet.
fn can_come_next(clues: [Clue], sized: Sized, lid: Int, bowl: Int) -> Bool {
  for clue in clues {
    if clue.lid == lid and clue.bowl == bowl {
      if clue.answer != :fits { return false }
    } else if clue.lid == lid and not is_in(sized.1, clue.bowl) {
      if clue.answer != :falls_in { return false }
    } else if clue.bowl == bowl and not is_in(sized.0, clue.lid) {
      if clue.answer != :overhangs { return false }
    }
  }

  true
}

fn widened(span: Span, size: Int) -> Span {
  Span { smallest: min(size, span.smallest), largest: max(size, span.largest) }
}

fn ways_on(clues: [Clue], sized: Sized, edit seen: Map<Sized, Int>, edit tally: Tally) -> Int {
  (size, count) = (sized.0.count_ones(), tally.lid_spans.size)
  if size == count { return 1 }
  if seen.get(sized) is some(ways) { return ways }

  var total = 0
  for lid in 0..count {
    if is_in(sized.0, lid) { continue }
    for bowl in 0..count {
      if is_in(sized.1, bowl) or not can_come_next(clues, sized, lid, bowl) { continue }
      ways = ways_on(clues, (sized.0 | (1 << lid), sized.1 | (1 << bowl)), edit seen, edit tally)
      if ways == 0 { continue }
      total += ways
      tally.lid_spans[lid] = widened(tally.lid_spans[lid], size)
      tally.bowl_spans[bowl] = widened(tally.bowl_spans[bowl], size)
    }
  }

  seen[sized] = total
  total
}

fn tally_of(count: Count, clues: [Clue]) -> Tally {
  spans = List.filled(count, no_sizes)
  var tally = Tally { orders: 0, lid_spans: spans, bowl_spans: spans }, seen = Map<Sized, Int>()
  orders = ways_on(clues, (0, 0), edit seen, edit tally)
  Tally { ..tally, orders }
}

fn figures_in(found: Survey) -> Tally {
  Tally { orders: found.orders, lid_spans: found.lid_spans, bowl_spans: found.bowl_spans }
}

test "the tally counts the orders that the first model lists" (
  count: SmallCount,
  drawn: [Clue; 3],
) {
  clues = within(count, drawn)
  expect tally_of(count, clues).orders == orders_giving(count, clues).size
}

test "all through a game of six pairs, the orders left and the sizes are the tally's" (
  drawn: [Pair; 16],
) {
  var game = Game(6)
  for pair in drawn {
    game.try_on(Pair { lid: pair.lid % 6, bowl: pair.bowl % 6 })
    expect figures_in(game.known.possible) == tally_of(6, game.known.clues)
  }
}

// Earlier in a full game, the tally has too many stages to go through.
const first_tallied = 20

test "in a full game, by a rival or at random, they're the tally's once it can keep up" {
  set_time_limit(120s)
  rival = each(none, some(Rival.plodder), some(Rival.quicksort), some(Rival.potter))
  var rng = random.new(4), game = Game(12)
  while not game.known.is_finished() {
    game.try_on(rival?.next_try(game.known) else Pair { lid: rng.below(12), bowl: rng.below(12) })
    if game.turns.size < first_tallied { continue }
    expect figures_in(game.known.possible) == tally_of(12, game.known.clues)
  }
}
