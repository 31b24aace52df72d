import random
import ./model { clues_of }
import ./notation { played }
import ./rivals { Rival }
import ./sizes { Count, Pair }

// A game of four, whose answers have to be the cupboard's.
fn game_of(answers: Str) -> Game {
  clues = clues_of(answers)
  game = played(4, clues.map(clue => clue.pair()))
  expect game.known.clues == clues
  game
}

test "a useful try can go, if the later answers are the same without it" {
  game = game_of("A<1 A<2 A=3 C>3 B<1 B=2 C=1 D=4")
  expect game.turns[3].verdict == :informative
  expect without_try(game, Backstory {}, 4).game == game_of("A<1 A<2 A=3 B<1 B=2 C=1 D=4")
}

test "a try that first put a lid on can't go, but one that put it on again can" {
  game = game_of("A<1 A<2 A=3 B<1 A=3 B=2 C=1 D=4")
  expect without_try(game, Backstory {}, each(3, 6, 7, 8)) fails Refusal.first_fit
  expect without_try(game, Backstory {}, 5).game == game_of("A<1 A<2 A=3 B<1 B=2 C=1 D=4")
}

test "a rival's first try can't go, but its others can" {
  game = game_of("A<1 A<2 A=3 C>3 B<1 B=2 C=1 D=4")
  expect without_try(game, Backstory { first_help: 4 }, 4) fails Refusal.first_help
  expect without_try(game, Backstory { first_help: 3 }, 4).story.first_help == 3
}

test "help that began after the struck try moves up by as many tries as were lost" {
  game = game_of("A<1 A<2 A<1 A<2 A=3 C>3 B<1 B=2 C=1 D=4")
  expect without_try(game, Backstory { first_help: 7 }, 6).story.first_help == 6
  expect without_try(game, Backstory { first_help: 7 }, 3).story.first_help == 5
}

test "a try that's left twice running counts once" {
  game = game_of("A<1 A<2 A<1 A<2 A=3 B<1 B=2 C=1 D=4")
  expect without_try(game, Backstory {}, each(2, 3)).game == game_of("A<1 A<2 A=3 B<1 B=2 C=1 D=4")
}

test "a miss can't go if that would leave a fit that the cupboard would have refused" {
  _ = without_try(game_of("A<1 A<2 A=3 B<1 B=2 C=1 D=4"), Backstory {}, 2) catch refusal {
    expect refusal is :other_answer(turn) and [turn.clue] == clues_of("A<3")
    return
  }

  panic("lid A was left fitting at its second try")
}

// Stray tries among a rival's, and many that repeat a recent one.
fn careless_tries(count: Count, seed: u8) -> List<Pair> {
  var rng = random.new(seed), game = Game(count)
  while Rival.all[seed % 3].next_try(game.known) is some(rivals) {
    tries = game.tries()
    pair = match rng.below(4) {
      0 => Pair { lid: rng.below(count), bowl: rng.below(count) }
      1 if tries.size >= 2 => tries[tries.size - 2]
      else => rivals
    }

    if tries.last() != pair { game.try_on(pair) }
  }

  game.tries()
}

// The model makes all of the other tries in a new game, as a player would, and compares answers.
test "a try can go exactly if a new game of the others would get their answers" (seed: u8) {
  count: Count = 3 + seed % 2
  game = played(count, careless_tries(count, seed))
  for at, struck in game.known.clues {
    var others = List<Clue>()
    for place, clue in game.known.clues {
      if place != at and others.last() != clue { others.push(clue) }
    }

    afresh = played(count, others.map(clue => clue.pair()))
    is_first_fit = struck.answer == :fits and game.known.clues.find(struck) == at
    made = without_try(game, Backstory {}, at + 1) catch refusal {
      expect game.turns[at].verdict != :wasted
      expect match refusal {
        :first_fit => is_first_fit
        :first_help => false
        :other_answer(turn) => not is_first_fit
          and turn == afresh.turns.first_where(it => it.clue != others[it.before.clues.size])
      }

      continue
    }

    expect not is_first_fit and made.game == afresh and afresh.known.clues == others
    expect afresh.known.is_finished()
  }
}
