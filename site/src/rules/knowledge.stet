// All that the cupboard's answers have given away so far.
import ./sizes {
  Answer, Clue, Count, Order, Pair, Piece, all_pairs, implies, is_possible, pieces, settles,
}
import ./survey { Survey, survey }

// `witness` is the cupboard's proof of good faith. It isn't the secret order, since there is none:
// the cupboard swaps it for another whenever that suits.
pub type Knowledge {
  pub readonly count: Count,
  pub readonly clues: List<Clue>,
  pub readonly witness: Order,
  pub readonly possible: Survey,
}
  // There's always a complete size order that explains every answer.
  claim @witness.explains(@count, @clues)
  // No answer is ruled out while any such order would give it.
  claim every order: Order {
    if order.explains(@count, @clues) { @possible.includes(order) }
  }
  // And no answer is left open unless one would.
  claim @possible.is_backed(@count, @clues)

pub fn Knowledge.new(count: Count) -> Knowledge {
  claim result.count == count and result.clues.is_empty()

  Knowledge { count, clues: [], witness: Order.in_a_row(count), possible: survey(count, []) }
}

// What would be known after one more clue, or none if no size order could give it.
pub fn Knowledge.after(self, clue: Clue) -> Knowledge? {
  claim if result is some(next) { next.count == @count and next.clues == @clues + [clue] }
  claim (result is not none) == is_possible(@count, @clues, clue)

  clues = @clues + [clue]
  if @witness.gives(clue) {
    is_news = @implied(clue.pair()) is none
    possible = if is_news { survey(@count, clues) } else { @possible }
    return Knowledge { count: @count, clues, witness: @witness, possible }
  }

  if not @allows(clue) { return none }
  possible = survey(@count, clues)
  witness = try possible.example
  if not witness.explains(@count, clues) { return none }
  Knowledge { count: @count, clues, witness, possible }
}

pub fn Knowledge.allows(self, clue: Clue) -> Bool {
  claim result == is_possible(@count, @clues, clue)

  @possible.allows(clue.lid, clue.bowl, clue.answer)
}

pub fn Knowledge.open_answers(self, pair: Pair) -> List<Answer> {
  claim every answer: Answer {
    result.has(answer) == is_possible(@count, @clues, pair.answered(answer))
  }

  Answer.all.filter(answer => @allows(pair.answered(answer)))
}

// The pair's answer, if the clues leave it only one.
pub fn Knowledge.implied(self, pair: Pair) -> Answer? {
  claim every answer: Answer {
    (result == answer) == implies(@count, @clues, pair.answered(answer))
  }

  falls_in = @allows(pair.answered(:falls_in))
  fits = @allows(pair.answered(:fits))
  overhangs = @allows(pair.answered(:overhangs))
  only_answer(falls_in, fits, overhangs)
}

table only_answer(falls_in: Bool, fits: Bool, overhangs: Bool) -> Answer? {
  true  | false | false => :falls_in
  false | true  | false => :fits
  false | false | true  => :overhangs
  _     | _     | _     => none
}

pub fn Knowledge.is_settled(self, pair: Pair) -> Bool {
  claim result == settles(@count, @clues, pair)

  @implied(pair) is not none
}

pub fn Knowledge.open_pairs(self) -> List<Pair> {
  all_pairs(@count).filter(pair => not @is_settled(pair))
}

pub fn Knowledge.seen(self, pair: Pair) -> Answer? {
  @clues.first_where(clue => clue.pair() == pair)?.answer
}

pub fn Knowledge.is_tried(self, pair: Pair) -> Bool { @seen(pair) is not none }

// The bowl that this lid has been seen to fit.
pub fn Knowledge.bowl_under(self, lid: Piece) -> Piece? {
  claim every bowl: Piece {
    (result == bowl) == @clues.has(Clue { lid, bowl, answer: :fits })
  }

  @clues.first_where(clue => clue.lid == lid and clue.answer == :fits)?.bowl
}

pub fn Knowledge.lid_on(self, bowl: Piece) -> Piece? {
  @clues.first_where(clue => clue.bowl == bowl and clue.answer == :fits)?.lid
}

pub fn Knowledge.lids_on(self) -> Int { pieces(@count).count(lid => @bowl_under(lid) is not none) }

pub fn Knowledge.is_finished(self) -> Bool {
  claim result == every lid in 0..@count { @bowl_under(lid) is not none }

  @lids_on() == @count
}
