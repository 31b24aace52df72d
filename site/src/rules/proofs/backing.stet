part of search

// The proof that the search notes no answer unless some order gives it. None of this is built.

// Whether the smallest sizes can go to this stage's pieces, with no answer about them contradicted.
spec fn is_reached(evidence: Evidence, stage: Stage) -> Bool {
  opaque

  any draft: Order { is_draft(evidence, draft, stage) }
}

// Whether the clue follows from giving the next size to this lid and this bowl.
spec fn follows(clue: Clue, stage: Stage, lid: Piece, bowl: Piece) -> Bool {
  clue.lid == lid and match clue.answer {
    :overhangs => has(stage.bowls, clue.bowl)
    :fits => clue.bowl == bowl
    :falls_in => clue.bowl != bowl and not has(stage.bowls, clue.bowl)
  }
}

spec fn notes_only(
  before: [Piles; full_set],
  after: [Piles; full_set],
  stage: Stage,
  lid: Piece,
  bowl: Piece,
) -> Bool {
  opaque

  every clue: Clue {
    if after[clue.lid].holds(clue.bowl, clue.answer) {
      before[clue.lid].holds(clue.bowl, clue.answer) or follows(clue, stage, lid, bowl)
    }
  }
}

spec fn can_finish(evidence: Evidence, draft: Order, filled: Int) -> Bool {
  any order: Order { evidence.allows(order) and begin_alike(order, draft, filled) }
}

proof fn step_is_reached(evidence: Evidence, stage: Stage, lid: Piece, bowl: Piece) {
  require is_reached(evidence, stage), is_open(evidence, stage, lid, bowl)
  claim is_reached(evidence, stage.after(lid, bowl))

  prove every draft: Order {
    if is_draft(evidence, draft, stage) {
      is_draft(evidence, redrafted(evidence, draft, stage, lid, bowl), stage.after(lid, bowl))
    }
  }
}

// Following the remembered stages turns a draft into an order that the evidence allows.
proof fn draft_is_finished(evidence: Evidence, ways: Map<Int, Int>, draft: Order, stage: Stage) {
  require is_linked(evidence, ways),
    is_draft(evidence, draft, stage),
    leads_on(evidence, ways, stage)
  decreases max(evidence.count - Int(stage.filled), 0)
  claim can_finish(evidence, draft, stage.filled)

  if stage.filled >= evidence.count {
    last_draft_is_allowed(evidence, draft, stage)
  } else {
    prove every lid: Piece {
      every bowl: Piece {
        if is_way_on(evidence, ways, stage, lid, bowl) { can_finish(evidence, draft, stage.filled) }
      }
    } by {
      next = redrafted(evidence, draft, stage, lid, bowl)
      draft_is_finished(evidence, ways, next, stage.after(lid, bowl))
      prove every order: Order {
        if begin_alike(order, next, stage.filled + 1) { begin_alike(order, draft, stage.filled) }
      }
    }
  }
}

proof fn step_is_backed(
  evidence: Evidence,
  ways: Map<Int, Int>,
  draft: Order,
  stage: Stage,
  lid: Piece,
  bowl: Piece,
  clue: Clue,
) {
  require is_linked(evidence, ways), is_draft(evidence, draft, stage)
  require is_way_on(evidence, ways, stage, lid, bowl)
  require clue.bowl < evidence.count, follows(clue, stage, lid, bowl)
  claim evidence.leaves_open(clue)

  next = redrafted(evidence, draft, stage, lid, bowl)
  draft_is_finished(evidence, ways, next, stage.after(lid, bowl))
}

proof fn note_is_backed(
  evidence: Evidence,
  ways: Map<Int, Int>,
  stage: Stage,
  lid: Piece,
  bowl: Piece,
  before: [Piles; full_set],
  after: [Piles; full_set],
) {
  require is_linked(evidence, ways), is_reached(evidence, stage), are_backed(evidence, before)
  require after == before
    or (is_way_on(evidence, ways, stage, lid, bowl) and notes_only(before, after, stage, lid, bowl))
  claim are_backed(evidence, after)

  if after != before {
    prove every draft: Order {
      every clue: Clue {
        if is_draft(evidence, draft, stage)
            and clue.bowl < evidence.count
            and follows(clue, stage, lid, bowl) {
          evidence.leaves_open(clue)
        }
      }
    } by {
      step_is_backed(evidence, ways, draft, stage, lid, bowl, clue)
    }
  }
}
