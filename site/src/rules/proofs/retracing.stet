part of search

// The proof that the stages which the search remembers can be retraced to a real order. None of
// this is built.

// Whether the search found a way from this stage to the end.
spec fn leads_on(evidence: Evidence, ways: Map<Int, Int>, stage: Stage) -> Bool {
  stage.filled >= evidence.count or (ways.get(stage.key()) is some(found) and found > 0)
}

spec fn is_open(evidence: Evidence, stage: Stage, lid: Piece, bowl: Piece) -> Bool {
  stage.filled < evidence.count
    and lid < evidence.count
    and bowl < evidence.count
    and stage.is_lid_ready(evidence, lid)
    and stage.is_bowl_ready(evidence, bowl)
    and can_pair(evidence, lid, bowl)
}

spec fn is_way_on(
  evidence: Evidence,
  ways: Map<Int, Int>,
  stage: Stage,
  lid: Piece,
  bowl: Piece,
) -> Bool {
  is_open(evidence, stage, lid, bowl) and leads_on(evidence, ways, stage.after(lid, bowl))
}

spec fn has_way_on(evidence: Evidence, ways: Map<Int, Int>, stage: Stage) -> Bool {
  opaque

  any lid: Piece {
    any bowl: Piece { is_way_on(evidence, ways, stage, lid, bowl) }
  }
}

// Whether each stage that leads on has a step to another that does.
spec fn is_linked(evidence: Evidence, ways: Map<Int, Int>) -> Bool {
  opaque

  every stage: Stage {
    if ways.get(stage.key()) is some(found) and found > 0 { has_way_on(evidence, ways, stage) }
  }
}

// Whether all that's new in `after` is stages that have at least `filled` sizes.
spec fn only_adds(before: Map<Int, Int>, after: Map<Int, Int>, filled: Int) -> Bool {
  every stage: Stage {
    if stage.filled < filled or before.has(stage.key()) {
      after.get(stage.key()) == before.get(stage.key())
    }
  }
}

proof fn way_stays(evidence: Evidence, before: Map<Int, Int>, after: Map<Int, Int>, stage: Stage) {
  require only_adds(before, after, 0)
  claim if has_way_on(evidence, before, stage) { has_way_on(evidence, after, stage) }
}

proof fn stays_linked(
  evidence: Evidence,
  before: Map<Int, Int>,
  after: Map<Int, Int>,
  added: Stage,
) {
  require is_linked(evidence, before), not before.has(added.key())
  require every key: Int { key == added.key() or after.get(key) == before.get(key) }
  require if after.get(added.key()) is some(found) and found > 0 {
    has_way_on(evidence, before, added)
  }

  claim is_linked(evidence, after)

  prove every stage: Stage {
    if after.get(stage.key()) is some(found) and found > 0 { has_way_on(evidence, after, stage) }
  } by {
    way_stays(evidence, before, after, stage)
  }
}

// A draft is a complete order that passes the stage, and gives every answer that has been seen of
// the stage's pieces. It may be wrong about the rest.
spec fn is_draft(evidence: Evidence, order: Order, stage: Stage) -> Bool {
  is_ranking(order.lids, evidence.count)
    and is_ranking(order.bowls, evidence.count)
    and passes(order, stage)
    and every clue: Clue {
      if evidence.has(clue) and (has(stage.lids, clue.lid) or has(stage.bowls, clue.bowl)) {
        order.gives(clue)
      }
    }
}

// Whether two orders give each of the `filled` smallest sizes to the same lid and bowl.
spec fn begin_alike(a: Order, b: Order, filled: Int) -> Bool {
  agree_below(a.lids, b.lids, filled) and agree_below(a.bowls, b.bowls, filled)
}

spec fn agree_below(these: [Int], those: [Int], limit: Int) -> Bool {
  these.size == those.size and every piece in 0..these.size {
    these[piece] == those[piece] or (these[piece] >= limit and those[piece] >= limit)
  }
}

// The draft with the next size moved to this lid and this bowl.
spec fn redrafted(
  evidence: Evidence,
  draft: Order,
  stage: Stage,
  lid: Piece,
  bowl: Piece,
) -> Order {
  opaque

  require is_draft(evidence, draft, stage), is_open(evidence, stage, lid, bowl)
  claim is_draft(evidence, result, stage.after(lid, bowl))
  claim begin_alike(result, draft, stage.filled)
  claim result.lids[lid] == stage.filled and result.bowls[bowl] == stage.filled

  count = evidence.count
  next = Order {
    lids: traded(draft.lids, count, lid, holder_of(draft.lids, count, stage.filled)),
    bowls: traded(draft.bowls, count, bowl, holder_of(draft.bowls, count, stage.filled)),
  }

  prove begin_alike(next, draft, stage.filled)
  prove passes(next, stage)
  prove passes(next, stage.after(lid, bowl))
  prove every clue: Clue {
    if evidence.has(clue)
        and (has(stage.lids, clue.lid)
          or has(stage.bowls, clue.bowl)
          or clue.lid == lid
          or clue.bowl == bowl) {
      next.gives(clue)
    }
  } by {
    if has(stage.lids, clue.lid) or has(stage.bowls, clue.bowl) {
      prove draft.gives(clue)
    } else {
      step_gives(evidence, next, stage, lid, bowl, clue)
    }
  }

  next
}

proof fn step_gives(
  evidence: Evidence,
  order: Order,
  stage: Stage,
  lid: Piece,
  bowl: Piece,
  clue: Clue,
) {
  require is_ranking(order.lids, evidence.count), is_ranking(order.bowls, evidence.count)
  require passes(order, stage), is_open(evidence, stage, lid, bowl)
  require order.lids[lid] == stage.filled, order.bowls[bowl] == stage.filled
  require evidence.has(clue), clue.lid == lid or clue.bowl == bowl
  require not has(stage.lids, clue.lid), not has(stage.bowls, clue.bowl)
  claim order.gives(clue)

  prove evidence.bowls.seen[clue.bowl].holds(clue.lid, clue.answer)
}

proof fn last_draft_is_allowed(evidence: Evidence, draft: Order, stage: Stage) {
  require is_draft(evidence, draft, stage), stage.filled >= evidence.count
  claim evidence.allows(draft)

  prove every lid: Piece {
    every bowl: Piece {
      every answer: Answer {
        if evidence.lids.seen[lid].holds(bowl, answer) { draft.gives(Clue { lid, bowl, answer }) }
      }
    }
  } by {
    prove evidence.has(Clue { lid, bowl, answer })
  }
}
