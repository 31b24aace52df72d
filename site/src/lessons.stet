// What each try taught, for looking back over a finished game.
import fields
import ./rules/chains { ends, step_up }
import ./rules/game { Game, Turn, Verdict }
import ./rules/reasons { cited_tries, giveaways }
import ./rules/sizes { Clue }
import ./words

// A try that halves the number of size orders teaches one bit.
pub data Lesson { key number: Size, answer: Text, verdict: Verdict, bits: F64, why: Text }
pub Lesson is fields.Fields

pub fn lessons_of(game: Game) -> List<Lesson> {
  var lessons = List<Lesson>()
  for at, turn in game.turns {
    left = game.known_after(at + 1).possible.orders
    lessons.push(Lesson {
      number: at + 1,
      answer: words.sentence(turn.clue),
      verdict: turn.verdict,
      bits: (F64(turn.before.possible.orders) / F64(left)).log2(),
      why: explain(turn),
    })
  }

  lessons
}

pub table verdict_name(verdict: Verdict) -> Str {
  :informative => "Useful"
  :closing     => "Sure fit"
  :wasted      => "Wasted"
}

fn explain(turn: Turn) -> Text {
  match turn.verdict {
    :informative => explain_choice(turn)
    :closing => "The fit was already certain, but the lid still had to go on."
    :wasted => explain_waste(turn)
  }
}

fn explain_choice(turn: Turn) -> Text {
  if turn.choices.all(choice => choice.settles == 0) {
    return "No answer would have settled another pair."
  }

  given = match turn.settled() {
    0 => "no other pair"
    pairs => pairs.with_noun("other pair", "other pairs")
  }

  var text = "The {words.noun(turn.clue.answer)} settled {given}."
  for at, other in turn.choices.filter(choice => choice.answer != turn.clue.answer) {
    (article, noun) = (words.article(other.answer), words.noun(other.answer))
    pairs = if other.settles == 0 { "none" } else { "{other.settles}" }
    if at == 0 {
      text.add(" {words.capitalized(article)} {noun} would have settled {pairs}")
    } else {
      text.add(", and {article} {noun} {pairs}")
    }
  }

  "{text}."
}

fn explain_waste(turn: Turn) -> Text {
  numbers = cited_tries(turn).map(number => "{number}")
  match numbers {
    [] => "By elimination: any other answer would have left some lid without a bowl."
    [only] => "It repeats try {only}."
    else => "Tries {numbers.join(", ")} had shown that {spell_out(turn.clue, giveaways(turn))}."
  }
}

fn spell_out(goal: Clue, chain: [Clue]) -> Text {
  var item = ends(goal).0
  var text = words.mark(item)
  for clue in chain {
    item = step_up(clue, item) else panic("a chain has no gaps")
    text.add(" {if clue.answer == :fits { "=" } else { "<" }} {words.mark(item)}")
  }

  text
}
