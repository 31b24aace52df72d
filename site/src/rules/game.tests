import random
import ./model { SmallCount, answer_in, orders_giving }
import ./survey { Survey, survey }

test "the verdicts are the model's" (count: SmallCount, drawn: [Pair; 14]) {
  var game = Game(count)
  for at, pair in drawn {
    tried = Pair { lid: pair.lid % count, bowl: pair.bowl % count }
    orders = orders_giving(count, game.turns.map(turn => turn.clue))
    game.try_on(tried)
    turn = game.turns[at]
    giving = orders.count(order => answer_in(order, tried.lid, tried.bowl) == turn.clue.answer)
    expect turn.clue.pair() == tried and giving > 0
    expect (turn.verdict == :informative) == (giving < orders.size)
    is_repeat = game.turns[..at].any(earlier => earlier.clue == turn.clue)
    is_needed = giving < orders.size or (turn.clue.answer == :fits and not is_repeat)
    expect (turn.verdict == :wasted) == not is_needed
    expect game.known_after(at).possible.orders == orders.size
    expect game.known_after(at + 1).possible.orders == giving
  }
}

// An answer that's no news reuses the last survey, whose count and spans no claim covers.
test "winding back shows what a fresh survey of the earlier answers finds" (drawn: [Pair; 20]) {
  var game = Game(5)
  for pair in drawn { game.try_on(Pair { lid: pair.lid % 5, bowl: pair.bowl % 5 }) }
  for tries in 0..=drawn.size {
    shown = game.known_after(tries).possible
    fresh = survey(5, game.turns[..tries].map(turn => turn.clue))
    expect shown == Survey { ..fresh, example: shown.example }
  }
}

// The model is too slow for a full set. But there too, each order must give exactly one answer.
test "in a full game played at random, each try's answers share out the orders that were left" {
  set_time_limit(120s)
  var rng = random.new(each(1, 2, 3)), game = Game(12)
  while not game.known.is_finished() {
    before = copy game.known
    tried = Pair { lid: rng.below(12), bowl: rng.below(12) }
    shares = possible_replies(before, tried).map(reply => reply.leaves.possible.orders)
    expect shares.sum() == before.possible.orders
    game.try_on(tried)
    expect (game.turns.last()?.verdict == :informative) == (shares.size > 1)
  }
}
