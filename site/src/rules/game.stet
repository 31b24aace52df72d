// A game, as the list of its turns.
import ./cupboard { most_awkward, others_settled, possible_replies }
import ./knowledge { Knowledge }
import ./sizes { Answer, Clue, Count, Pair, gives_away, implies, is_possible }

// This covers all that a try calls, down to the search's totals and the depth of its recursion.
must not panic

// A fit that was already certain taught nothing either, but the lid still had to go on its bowl. So
// the first time, that's `closing`, and isn't held against the player.
pub type Verdict = informative | closing | wasted

// An answer that the cupboard could have given, and how many other pairs it would have settled.
pub data Choice { answer: Answer, settles: Int }

// These claims speak only of size orders, so they don't take the search's word for anything.
pub type Turn {
  pub readonly clue: Clue,
  pub readonly verdict: Verdict,
  pub readonly choices: List<Choice>,
  pub readonly before: Knowledge,
}
  // Some size order gives this answer, and all of the earlier ones.
  claim is_possible(@before.count, @before.clues, @clue)
  // No possible answer would have settled fewer other pairs.
  claim is_awkward(@before.count, @before.clues, @clue)
  // A lid fits only if every possible miss would have settled more.
  claim if @clue.answer == :fits { beats_every_miss(@before.count, @before.clues, @clue) }
  // The choices are all of the possible answers, each with what it would have settled.
  claim are_the_choices(@before.count, @before.clues, @clue.pair(), @choices)
  // A try is called useful exactly if its answer wasn't implied. Any other is wasted, unless it put
  // a lid on for the first time.
  claim (@verdict != :informative) == implies(@before.count, @before.clues, @clue)
  claim if @verdict != :informative {
    (@verdict == :closing) == (@clue.answer == :fits and not @before.clues.has(@clue))
  }

// How many other pairs the given answer settled.
pub fn Turn.settled(self) -> Int {
  claim result == gives_away(@before.count, @before.clues, @clue)

  (@choices.first_where(choice => choice.answer == @clue.answer) else never).settles
}

spec fn is_awkward(count: Count, clues: [Clue], given: Clue) -> Bool {
  every other: Clue {
    if other.pair() == given.pair() and is_possible(count, clues, other) {
      gives_away(count, clues, given) <= gives_away(count, clues, other)
    }
  }
}

spec fn beats_every_miss(count: Count, clues: [Clue], given: Clue) -> Bool {
  every miss: Clue {
    if miss.pair() == given.pair() and miss.answer != :fits and is_possible(count, clues, miss) {
      gives_away(count, clues, given) < gives_away(count, clues, miss)
    }
  }
}

spec fn are_the_choices(count: Count, clues: [Clue], tried: Pair, choices: [Choice]) -> Bool {
  (every answer: Answer {
    choices.any(choice => choice.answer == answer)
      == is_possible(count, clues, tried.answered(answer))
  })
    and (every choice in choices {
      choice.settles == gives_away(count, clues, tried.answered(choice.answer))
    })
}

pub type Game { pub readonly turns: List<Turn>, pub readonly known: Knowledge }
  // The size order that `known` vouches for explains the answer of every turn.
  claim @known.clues == clues_in(@turns)
  // Each turn remembers what was known at that try: all of the earlier answers, and no others.
  claim every at, turn in @turns {
    turn.before.count == @known.count and turn.before.clues == @known.clues[..at]
  }
  // A try is called wasted only if the answers before it implied its own.
  claim every at, turn in @turns {
    if turn.verdict != :informative { implies(@known.count, @known.clues[..at], turn.clue) }
  }

spec fn clues_in(turns: [Turn]) -> List<Clue> { turns.map(turn => turn.clue) }

pub fn Game.new(count: Count) -> Game {
  claim result.known.count == count and result.turns.is_empty()

  Game { turns: [], known: Knowledge(count) }
}

// Makes the try, unless the game is over or its set has no such pieces.
pub fn Game.attempt(edit self, tried: Pair) -> Bool {
  claim terminates
  claim result == (tried.is_among(old @known.count) and not old @known.is_finished())
  claim if result { @turns.size == old @turns.size + 1 } else { identical(self, old self) }

  // It's the try that was asked for, and the earlier ones stay as they were.
  claim if result { @turns[old @turns.size].clue.pair() == tried }
  claim @turns[..old @turns.size] == old @turns and @known.count == old @known.count

  // Going back to an earlier try undoes this one without a trace.
  claim every kept in 0..=old @turns.size { @opening(kept) == (old self).opening(kept) }

  if @known.is_finished() or not tried.is_among(@known.count) { return false }
  @try_on(tried)
  true
}

pub fn Game.try_on(edit self, tried: Pair) {
  require tried.is_among(@known.count)
  proved require tried.is_among(@known.count)  // So no caller on the page can fail that test.
  claim terminates
  claim @turns.size == old @turns.size + 1 and @turns[..old @turns.size] == old @turns
  claim @turns[old @turns.size].clue.pair() == tried and @known.count == old @known.count
  claim @turns[old @turns.size].before == old @known

  // Turn claims that no answer would have settled fewer pairs. If a miss would have settled just as
  // few, the lid doesn't fit, and no fewer orders are left.
  claim every miss: Answer {
    if miss != :fits
        and (old @known).after(tried.answered(miss)) is some(instead)
        and others_settled(old @known, instead, tried)
          == others_settled(old @known, @known, tried) {
      @turns[old @turns.size].clue.answer != :fits
        and @known.possible.orders >= instead.possible.orders
    }
  }

  replies = possible_replies(@known, tried)
  reply = most_awkward(replies, tried)
  @turns.push(Turn {
    clue: tried.answered(reply.answer),
    verdict: verdict_on(@known, tried),
    choices: replies.map(other => Choice { answer: other.answer, settles: other.settles }),
    before: @known,
  })

  @known = reply.leaves
}

fn verdict_on(known: Knowledge, tried: Pair) -> Verdict {
  answer = known.implied(tried) else return :informative
  if answer == :fits and not known.is_tried(tried) { :closing } else { :wasted }
}

// What was known once this many tries had been made.
pub fn Game.known_after(self, tries: Size) -> Knowledge {
  require tries <= @turns.size
  claim result.count == @known.count and result.clues == @known.clues[..tries]

  if tries == @turns.size { @known } else { @turns[tries].before }
}

// The game as it stood after this many tries.
pub fn Game.opening(self, tries: Size) -> Game {
  require tries <= @turns.size
  claim result.turns == @turns[..tries] and result.known.clues == @known.clues[..tries]
  claim if tries == @turns.size { result == self }

  Game { turns: @turns[..tries], known: @known_after(tries) }
}

pub fn Game.tries(self) -> List<Pair> { @known.clues.map(clue => clue.pair()) }

// How many size orders were left at the start, and after each try.
pub fn Game.orders_left(self) -> List<Int> {
  @turns.map(turn => turn.before.possible.orders) + [@known.possible.orders]
}

// How many tries two games have in common before they part.
pub fn shared_opening(ours: [Pair], theirs: [Pair]) -> Size {
  claim result <= min(ours.size, theirs.size) and ours[..result] == theirs[..result]
  claim result == min(ours.size, theirs.size) or ours[result] != theirs[result]

  both = min(ours.size, theirs.size)
  for at in 0..both {
    if ours[at] != theirs[at] { return at }
  }

  both
}

pub fn Game.tally(self, verdict: Verdict) -> Int { @turns.count(turn => turn.verdict == verdict) }
