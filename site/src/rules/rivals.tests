import ./cupboard { verified_replies }
import ./game { Game, Turn }

fn played_by(rival: Rival, count: Count) -> Game {
  var game = Game(count)
  while rival.next_try(game.known) is some(pair) { game.try_on(pair) }
  game
}

fn matches_known(known: Knowledge) -> Int {
  all_pairs(known.count).count(pair => known.implied(pair) == :fits)
}

// A fit is lucky if the cupboard could have refused it without giving away another match.
fn is_lucky(turn: Turn) -> Bool {
  if turn.clue.answer != :fits { return false }
  verified_replies(turn.before, turn.clue.pair()).any(
    reply => reply.answer != :fits and matches_known(reply.leaves) == matches_known(turn.before)
  )
}

test "each rival makes its listed score, wastes nothing and is seldom lucky" {
  set_time_limit(120s)
  rival = each(Rival.plodder, Rival.quicksort, Rival.potter)
  dishes = each(Dishes.four, Dishes.eight, Dishes.twelve)
  game = played_by(rival, dishes.count)
  expect game.known.is_finished()
  expect game.turns.size == score(rival, dishes)
  expect game.tally(:wasted) == 0
  expect game.turns.count(is_lucky) <= if rival == :potter { 2 } else { 0 }
}

test "quicksort splits the lids with a fitted bowl, where the plodder moves on" {
  plodding = played_by(:plodder, 4).turns
  splitting = played_by(:quicksort, 4).turns
  expect splitting[2].clue == Pair { lid: 0, bowl: 2 }.answered(:fits)
  expect splitting[3..].any(turn => turn.clue.bowl == 2)
  expect plodding[2].clue == splitting[2].clue
  expect not plodding[3..].any(turn => turn.clue.bowl == 2)
}
