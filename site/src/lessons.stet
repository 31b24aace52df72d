// What each try taught, for looking back over a finished game.
import fields
import ./rules/chains { chain_for, ends, step_up }
import ./rules/game { Game, Turn, Verdict }
import ./rules/sizes { Clue }
import ./words

// A try that halves the number of size orders teaches one bit.
pub data Lesson { key number: Size, answer: Text, verdict: Verdict, bits: F64, why: Text }
pub Lesson is fields.Fields

pub fn lessons_of(game: Game) -> List<Lesson> {
  var lessons = List<Lesson>()
  for at, turn in game.turns {
    left = game.known_after(at + 1).possible.orders
    lessons.push(Lesson {
      number: at + 1,
      answer: words.sentence(turn.clue),
      verdict: turn.verdict,
      bits: (F64(turn.before.possible.orders) / F64(left)).log2(),
      why: explain(turn),
    })
  }

  lessons
}

pub table verdict_name(verdict: Verdict) -> Str {
  :informative => "Useful"
  :closing     => "Sure fit"
  :wasted      => "Wasted"
}

// The earlier answers that made a wasted try's answer certain, if they form a plain chain.
pub fn giveaways(turn: Turn) -> List<Clue> { chain_for(turn.clue, turn.before.clues) else [] }

fn explain(turn: Turn) -> Text {
  match turn.verdict {
    :informative => explain_choice(turn)
    :closing => "The fit was already certain, but the lid still had to go on."
    :wasted => explain_waste(turn)
  }
}

fn explain_choice(turn: Turn) -> Text {
  if turn.choices.all(choice => choice.settles == 0) {
    return "No answer would have settled another pair."
  }

  choices = turn.choices.map(choice => "{choice.settles} by {words.noun(choice.answer)}")
  "Other pairs that the cupboard stood to settle: {choices.join(", ")}."
}

fn explain_waste(turn: Turn) -> Text {
  chain = giveaways(turn)
  numbers = chain.filter_map(clue => turn.before.clues.find(clue)).sorted().map(at => "{at + 1}")
  match numbers {
    [] => "By elimination: any other answer would have left some lid without a bowl."
    [only] => "It repeats try {only}."
    else => "Tries {numbers.join(", ")} had shown that {spell_out(turn.clue, chain)}."
  }
}

fn spell_out(goal: Clue, chain: [Clue]) -> Text {
  var item = ends(goal).0
  var text = words.mark(item)
  for clue in chain {
    item = step_up(clue, item) else panic("a chain has no gaps")
    text.add(" {if clue.answer == :fits { "=" } else { "<" }} {words.mark(item)}")
  }

  text
}
