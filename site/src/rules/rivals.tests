import ./cupboard { possible_replies }
import ./game { Game, Turn }
import ./notation { pairs_of, played }

fn played_by(rival: Rival, count: Count) -> Game {
  var game = Game(count)
  while rival.next_try(game.known) is some(pair) { game.try_on(pair) }
  game
}

fn matches_known(known: Knowledge) -> Int {
  all_pairs(known.count).count(pair => known.implied(pair) == :fits)
}

// A fit is lucky if the cupboard could have refused it without giving away another match.
fn is_lucky(turn: Turn) -> Bool {
  if turn.clue.answer != :fits { return false }
  possible_replies(turn.before, turn.clue.pair()).any(
    reply => reply.answer != :fits and matches_known(reply.leaves) == matches_known(turn.before)
  )
}

test "each rival makes its listed score, wastes nothing and is seldom lucky" {
  set_time_limit(120s)
  rival = each(Rival.plodder, Rival.quicksort, Rival.potter)
  dishes = each(Dishes.four, Dishes.eight, Dishes.twelve)
  game = played_by(rival, dishes.count)
  expect game.known.is_finished()
  expect game.turns.size == score(rival, dishes)
  expect game.tally(:wasted) == 0
  expect game.turns.count(is_lucky) <= if rival == :potter { 2 } else { 0 }
}

// README.md cites this game. It was found by trying whichever pair would get a lucky fit.
const hunters_tries = "D5 C7 B2 B5 D6 D4 A6 D7 B5 A4 B1 D5 C6 B3 C5 A4 B6 C4 E4 F6 G4 H7 I6 J4 K6 L1 A7 C8 F9 E10 I11 G2 J9 K9 H6 I9 K11 L6 J12 C10 B8 G3 B12 H12 D12 E5 F4 H1 J2"

test "a player who hunts for lucky fits can get seven, and beat every rival" {
  set_time_limit(120s)
  game = played(12, pairs_of(hunters_tries))
  expect game.known.is_finished() and game.turns.size == 49
  expect game.turns.count(is_lucky) == 7
}

test "quicksort splits the lids with a fitted bowl, where the plodder moves on" {
  plodding = played_by(:plodder, 4).turns
  splitting = played_by(:quicksort, 4).turns
  expect splitting[2].clue == Pair { lid: 0, bowl: 2 }.answered(:fits)
  expect splitting[3..].any(turn => turn.clue.bowl == 2)
  expect plodding[2].clue == splitting[2].clue
  expect not plodding[3..].any(turn => turn.clue.bowl == 2)
}
