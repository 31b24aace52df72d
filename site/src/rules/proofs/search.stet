part of search

// The proof that the search misses no tidy order. None of this is built.

spec fn passes(order: Order, stage: Stage) -> Bool {
  are_smallest(stage.lids, order.lids, stage.filled)
    and are_smallest(stage.bowls, order.bowls, stage.filled)
}

spec fn are_smallest(set: PieceSet, sizes: [Int], filled: Int) -> Bool {
  every piece: Piece {
    has(set, piece) == (piece < sizes.size and sizes[piece] < filled)
  }
}

// Whether every order that passes this stage has been counted in `ways` and noted in `answers`.
spec fn is_explored(
  evidence: Evidence,
  stage: Stage,
  ways: Int,
  answers: [Piles; full_set],
) -> Bool {
  ways >= 0 and every order: Order {
    if is_sought(evidence, order) and passes(order, stage) {
      ways > 0 and covers(answers, order, stage.filled)
    }
  }
}

spec fn is_sound(evidence: Evidence, ways: Map<Int, Int>, answers: [Piles; full_set]) -> Bool {
  every stage: Stage {
    if ways.get(stage.key()) is some(found) { is_explored(evidence, stage, found, answers) }
  }
}

spec fn keeps(before: [Piles; full_set], after: [Piles; full_set]) -> Bool {
  every lid: Piece {
    every bowl: Piece {
      every answer: Answer {
        if before[lid].holds(bowl, answer) { after[lid].holds(bowl, answer) }
      }
    }
  }
}

spec fn is_noted(piles: Piles, stage: Stage, its_bowl: Piece) -> Bool {
  piles.holds(its_bowl, :fits) and every bowl: Piece {
    if has(stage.bowls, bowl) {
      piles.holds(bowl, :overhangs)
    } else {
      bowl == its_bowl or piles.holds(bowl, :falls_in)
    }
  }
}

// Whether a tidy order passes this stage, and gives the next size to this lid and this bowl.
spec fn takes_step(
  evidence: Evidence,
  order: Order,
  stage: Stage,
  lid: Piece,
  bowl: Piece,
) -> Bool {
  is_sought(evidence, order)
    and passes(order, stage)
    and lid < evidence.count
    and bowl < evidence.count
    and order.lids[lid] == stage.filled
    and order.bowls[bowl] == stage.filled
}

spec fn is_step_explored(
  evidence: Evidence,
  stage: Stage,
  lid: Piece,
  bowl: Piece,
  ways: Int,
  answers: [Piles; full_set],
) -> Bool {
  opaque

  every order: Order {
    if takes_step(evidence, order, stage, lid, bowl) {
      ways > 0 and covers(answers, order, stage.filled)
    }
  }
}

spec fn is_explored_up_to(
  evidence: Evidence,
  stage: Stage,
  next_lid: Int,
  next_bowl: Int,
  ways: Int,
  answers: [Piles; full_set],
) -> Bool {
  ways >= 0 and every lid in 0..evidence.count {
    every bowl in 0..evidence.count {
      if lid < next_lid or (lid == next_lid and bowl < next_bowl) {
        is_step_explored(evidence, stage, lid, bowl, ways, answers)
      }
    }
  }
}

proof fn step_is_open(evidence: Evidence, order: Order, stage: Stage, lid: Piece, bowl: Piece) {
  require takes_step(evidence, order, stage, lid, bowl)
  claim stage.is_lid_ready(evidence, lid)
  claim stage.is_bowl_ready(evidence, bowl)
  claim can_pair(evidence, lid, bowl)

  prove every other: Piece {
    if evidence.lids.seen[lid].holds(other, :overhangs) { has(stage.bowls, other) }
  }

  prove every other: Piece {
    if evidence.lids.seen[lid].holds(other, :fits) { other == bowl }
  }

  prove every other: Piece {
    if evidence.bowls.seen[bowl].holds(other, :falls_in) { has(stage.lids, other) }
  }

  prove every other: Piece {
    if evidence.bowls.seen[bowl].holds(other, :fits) { other == lid }
  }
}

proof fn step_skipped(
  evidence: Evidence,
  stage: Stage,
  lid: Piece,
  bowl: Piece,
  ways: Int,
  answers: [Piles; full_set],
) {
  require not (stage.is_lid_ready(evidence, lid)
    and stage.is_bowl_ready(evidence, bowl)
    and can_pair(evidence, lid, bowl))
  claim is_step_explored(evidence, stage, lid, bowl, ways, answers)

  prove every order: Order { not takes_step(evidence, order, stage, lid, bowl) } by {
    if takes_step(evidence, order, stage, lid, bowl) {
      step_is_open(evidence, order, stage, lid, bowl)
    }
  }
}

proof fn lid_skipped(
  evidence: Evidence,
  stage: Stage,
  lid: Piece,
  ways: Int,
  answers: [Piles; full_set],
) {
  require not stage.is_lid_ready(evidence, lid)
  claim every bowl: Piece { is_step_explored(evidence, stage, lid, bowl, ways, answers) } by {
    step_skipped(evidence, stage, lid, bowl, ways, answers)
  }
}

proof fn step_leads_on(evidence: Evidence, order: Order, stage: Stage, lid: Piece, bowl: Piece) {
  require takes_step(evidence, order, stage, lid, bowl)
  claim passes(order, stage.after(lid, bowl))
}

proof fn step_taken(
  evidence: Evidence,
  stage: Stage,
  lid: Piece,
  bowl: Piece,
  total: Int,
  ways: Int,
  before: [Piles; full_set],
  after: [Piles; full_set],
) {
  require stage.filled < evidence.count, total >= 0, keeps(before, after)
  require is_explored(evidence, stage.after(lid, bowl), ways, before)
  require if ways > 0 { is_noted(after[lid], stage, bowl) }
  claim is_step_explored(evidence, stage, lid, bowl, total + ways, after)

  prove every order: Order {
    if takes_step(evidence, order, stage, lid, bowl) {
      ways > 0 and covers(after, order, stage.filled)
    }
  } by {
    step_leads_on(evidence, order, stage, lid, bowl)
  }
}

proof fn steps_stay_explored(
  evidence: Evidence,
  stage: Stage,
  total: Int,
  before: [Piles; full_set],
  more: Int,
  after: [Piles; full_set],
) {
  require more >= 0, keeps(before, after)
  claim every lid: Piece {
    every bowl: Piece {
      if is_step_explored(evidence, stage, lid, bowl, total, before) {
        is_step_explored(evidence, stage, lid, bowl, total + more, after)
      }
    }
  }
}

proof fn all_steps_explored(
  evidence: Evidence,
  stage: Stage,
  ways: Int,
  answers: [Piles; full_set],
) {
  require stage.filled < evidence.count
  require is_explored_up_to(evidence, stage, evidence.count, 0, ways, answers)
  claim is_explored(evidence, stage, ways, answers)

  prove every order: Order {
    if is_sought(evidence, order) and passes(order, stage) {
      ways > 0 and covers(answers, order, stage.filled)
    }
  } by {
    lid = holder_of(order.lids, evidence.count, stage.filled)
    bowl = holder_of(order.bowls, evidence.count, stage.filled)
    prove is_step_explored(evidence, stage, lid, bowl, ways, answers)
  }
}
