// Striking one try out of a game.
import ./backstory { Backstory }
import ./game { Game, Turn }
import ./sizes { Clue }

// `other_answer` holds the turn that the cupboard would have given in place of a later one.
pub type Refusal = first_fit | first_help | other_answer(Turn)

pub data Struck { game: Game, story: Backstory }

// The game without the try that has this number, counting from 1. The later tries are made again,
// since an answer that was only copied might be one that the cupboard would never have given.
// `entry` is the game's number in the notebook.
pub fn without_try(game: Game, story: Backstory, number: Size, entry: Int? = none) -> Struck {
  require 1 <= number <= game.turns.size
  spec clues = game.known.clues
  spec staying = all_but(clues, number - 1)
  spec is_first_fit =
    clues[number - 1].answer == :fits and not clues[..number - 1].has(clues[number - 1])

  // The tries that stay keep their order and their answers.
  claim if succeeds {
    result.game.known.count == game.known.count and result.game.known.clues == staying
  }

  // No lid comes off its bowl, and no try is counted twice running.
  claim if succeeds and game.known.is_finished() { result.game.known.is_finished() }
  claim if succeeds and has_no_doubles(clues) { has_no_doubles(result.game.known.clues) }

  // Help is neither lost nor gained, and begins at the same try.
  claim if succeeds { result.story.had_help() == story.had_help() }
  claim if succeeds and story.first_help is some(first) and 1 <= first <= clues.size {
    result.story.first_help is some(now)
      and now == if first < number { first } else { staying.size - (clues.size - first) }
      and staying[now - 1] == clues[first - 1]
  }

  // Each refusal is given for its own reason, and for no other.
  claim (fails Refusal.first_fit) == is_first_fit
  claim (fails Refusal.first_help) == (not is_first_fit and story.first_help == number)
  claim if fails Refusal.other_answer(turn) {
    turn.before.count == game.known.count and any at in number - 1..staying.size {
      turn.before.clues == staying[..at]
        and turn.clue.pair() == staying[at].pair()
        and turn.clue != staying[at]
    }
  }

  struck = game.turns[number - 1]
  if struck.clue.answer == :fits and not struck.before.clues.has(struck.clue) {
    fail Refusal.first_fit
  }

  if story.first_help == number { fail Refusal.first_help }
  lost = tries_lost(game.known.clues, number - 1)
  var shorter = game.opening(number - 1)
  for at, clue in game.known.clues[number - 1 + lost..] {
    invariant shorter.known.clues == staying[..number - 1 + at]

    shorter.try_on(clue.pair())
    turn = shorter.turns[shorter.turns.size - 1]
    if turn.clue != clue { fail Refusal.other_answer(turn) }
  }

  Struck { game: shorter, story: story.struck_out(number, lost, entry) }
}

// The next try goes too, if it would be left running on from the same one.
fn tries_lost(clues: [Clue], at: Size) -> Size {
  if 0 < at < clues.size - 1 and clues[at - 1] == clues[at + 1] { 2 } else { 1 }
}

spec fn all_but(clues: [Clue], at: Int) -> [Clue] {
  require 0 <= at < clues.size

  (before, after) = (clues[..at], clues[at + 1..])
  if not after.is_empty() and before.last() == after[0] {
    before + after[1..]
  } else {
    before + after
  }
}

spec fn has_no_doubles(clues: [Clue]) -> Bool {
  every at in 1..clues.size { clues[at - 1] != clues[at] }
}
