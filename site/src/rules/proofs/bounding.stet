part of search

// The proof that the search never counts more than the 12!² orders that there are, so that its
// totals can't overflow. None of this is built.

const most_orders = twelve_factorial * twelve_factorial

// How many orders this many tidy ways on from the stage stand for.
spec fn untidied(evidence: Evidence, stage: Stage, ways: Int) -> Int {
  opaque

  ways * shuffles_left(evidence.lids, stage.lids, evidence.count)
    * shuffles_left(evidence.bowls, stage.bowls, evidence.count)
}

// How many orders would go on from the stage if nothing were known.
spec fn room(evidence: Evidence, stage: Stage) -> Int {
  opaque

  claim result <= most_orders

  rankings_left(stage.lids, evidence.count) * rankings_left(stage.bowls, evidence.count)
}

// How many of those the steps before this one stand for.
spec fn room_up_to(evidence: Evidence, stage: Stage, lid: Limit, bowl: Limit) -> Int {
  opaque

  count = evidence.count
  earlier_lids =
    rankings_before(evidence.lids, stage.lids, lid, count) * rankings_left(stage.bowls, count)
  if lid >= count or not is_next(evidence.lids, stage.lids, lid) { return earlier_lids }
  earlier_lids
    + rankings_from(evidence.lids, stage.lids, lid, count) * rankings_before(
      evidence.bowls, stage.bowls, bowl, count,
    )
}

spec fn is_bounded(evidence: Evidence, stage: Stage, ways: Int) -> Bool {
  untidied(evidence, stage, ways) <= room(evidence, stage)
}

spec fn is_bounded_up_to(
  evidence: Evidence,
  stage: Stage,
  lid: Limit,
  bowl: Limit,
  ways: Int,
) -> Bool {
  untidied(evidence, stage, ways) <= room_up_to(evidence, stage, lid, bowl)
}

spec fn are_bounded(evidence: Evidence, ways: Map<Int, Int>) -> Bool {
  opaque

  every stage: Stage {
    if ways.get(stage.key()) is some(found) { is_bounded(evidence, stage, found) }
  }
}

// The steps share out the stage's room, in the order in which the search takes them.
proof fn room_is_shared(evidence: Evidence, stage: Stage) {
  claim is_bounded(evidence, stage, 1) and is_bounded_up_to(evidence, stage, 0, 0, 0)
  claim room_up_to(evidence, stage, evidence.count, 0) <= room(evidence, stage)
  claim every lid in 0..evidence.count {
    every bowl in 0..=evidence.count {
      room_up_to(evidence, stage, lid, bowl) <= room_up_to(evidence, stage, lid + 1, 0)
    }
  } by {
    next_lid_has_room(evidence, stage, lid, bowl)
  }

  claim every lid in 0..evidence.count {
    every bowl in 0..evidence.count {
      room_up_to(evidence, stage, lid, bowl) <= room_up_to(evidence, stage, lid, bowl + 1)
    }
  }

  // One tidy order stands for no more orders than there are.
  shuffles_are_rankings(evidence.lids, stage.lids, evidence.count)
  shuffles_are_rankings(evidence.bowls, stage.bowls, evidence.count)
}

proof fn next_lid_has_room(evidence: Evidence, stage: Stage, lid: Piece, bowl: Limit) {
  require lid < evidence.count
  claim room_up_to(evidence, stage, lid, bowl) <= room_up_to(evidence, stage, lid + 1, 0)
  claim room_up_to(evidence, stage, lid, bowl) <= room(evidence, stage)

  count = evidence.count
  before = rankings_before(evidence.lids, stage.lids, lid, count)
  after = rankings_before(evidence.lids, stage.lids, lid + 1, count)
  own = rankings_from(evidence.lids, stage.lids, lid, count)
  bowls = rankings_left(stage.bowls, count)
  rankings_add_up(evidence.lids, stage.lids, lid, count)
  if is_next(evidence.lids, stage.lids, lid) { mul_monotonic(before + own, after, bowls) }
}

proof fn next_bowl_has_room(evidence: Evidence, stage: Stage, lid: Piece, bowl: Piece) {
  require lid < evidence.count

  spec lids = rankings_from(evidence.lids, stage.lids, lid, evidence.count)
  spec bowls = rankings_from(evidence.bowls, stage.bowls, bowl, evidence.count)
  claim room_up_to(evidence, stage, lid, bowl) <= room_up_to(evidence, stage, lid, bowl + 1)
  claim if is_next(evidence.lids, stage.lids, lid) and is_next(evidence.bowls, stage.bowls, bowl) {
    room_up_to(evidence, stage, lid, bowl) + lids * bowls
      <= room_up_to(evidence, stage, lid, bowl + 1)
  }

  rankings_add_up(evidence.bowls, stage.bowls, bowl, evidence.count)
}

proof fn step_has_room(
  evidence: Evidence,
  stage: Stage,
  lid: Piece,
  bowl: Piece,
  total: Int,
  ways: Int,
) {
  require is_open(evidence, stage, lid, bowl), total >= 0, ways >= 0
  require is_bounded_up_to(evidence, stage, lid, bowl, total)
  require is_bounded(evidence, stage.after(lid, bowl), ways)
  claim is_bounded_up_to(evidence, stage, lid, bowl + 1, total + ways)
  claim total + ways <= most_orders

  count = evidence.count
  next = stage.after(lid, bowl)
  lid_shuffles = shuffles_left(evidence.lids, stage.lids, count)
  lids = rankings_from(evidence.lids, stage.lids, lid, count)
  bound_scales(
    evidence.lids,
    stage.lids,
    lid,
    count,
    ways * shuffles_left(evidence.bowls, next.bowls, count),
    rankings_left(next.bowls, count),
  )
  bound_scales(evidence.bowls, stage.bowls, bowl, count, ways * lid_shuffles, lids)
  next_bowl_has_room(evidence, stage, lid, bowl)
  next_lid_has_room(evidence, stage, lid, bowl + 1)
  prove total + ways <= untidied(evidence, stage, total + ways)
}

proof fn stay_bounded(
  evidence: Evidence,
  before: Map<Int, Int>,
  after: Map<Int, Int>,
  added: Stage,
) {
  require are_bounded(evidence, before)
  require every key: Int { key == added.key() or after.get(key) == before.get(key) }
  require after.get(added.key()) is some(found) and is_bounded(evidence, added, found)
  claim are_bounded(evidence, after)
}
