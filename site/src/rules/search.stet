// Goes through every size order that the evidence allows.
//
// There are up to 12!² of them, so it can't list them. It hands out the sizes from the smallest up,
// each to one lid and one bowl. What may come next depends only on which pieces have a size so far,
// so each such stage is explored once. It also keeps to tidy orders, in which twins take their
// sizes in shelf order, since every other order is a tidy one with its twins shuffled.
import ./proofs/counting {
  Limit, bound_scales, is_next, rankings_add_up, rankings_before, rankings_from, rankings_left,
  shuffles_are_rankings, shuffles_left, twelve_factorial,
}
import ./evidence { Evidence }
import ./piece_set { PieceSet, Piles, has, is_within, others, plus, union }
import ./sizes { Answer, Clue, Order, Piece, Span, full_set, is_ranking, no_sizes }
import ./proofs/tidying { holder_of, is_sought, traded }

part proofs/backing
part proofs/bounding
part proofs/retracing
part proofs/search

// The lids and the bowls that have the `filled` smallest sizes.
data Stage { filled: u8 = 0, lids: PieceSet = 0, bowls: PieceSet = 0 }

fn Stage.after(self, lid: Piece, bowl: Piece) -> Stage {
  require @filled < full_set

  Stage { filled: @filled + 1, lids: plus(@lids, lid), bowls: plus(@bowls, bowl) }
}

fn Stage.key(self) -> Int { (Int(@filled) * 4096 + @lids) * 4096 + @bowls }

fn Stage.is_lid_ready(self, evidence: Evidence, lid: Piece) -> Bool {
  not has(@lids, lid)
    and is_within(evidence.lids.earlier_twins[lid], @lids)
    and is_within(evidence.lids.seen[lid].overhangs, @bowls)
}

fn Stage.is_bowl_ready(self, evidence: Evidence, bowl: Piece) -> Bool {
  not has(@bowls, bowl)
    and is_within(evidence.bowls.earlier_twins[bowl], @bowls)
    and is_within(evidence.bowls.seen[bowl].falls_in, @lids)
}

// Whether neither of the two has been seen to fit a third piece.
fn can_pair(evidence: Evidence, lid: Piece, bowl: Piece) -> Bool {
  is_within(evidence.lids.seen[lid].fits, plus(0, bowl))
    and is_within(evidence.bowls.seen[bowl].fits, plus(0, lid))
}

pub type Search {
  // How many tidy orders go on from each stage that has been explored.
  ways: Map<Int, Int> = Map(),
  // How many orders there are, tidy or not.
  pub readonly orders: Int = 0,
  // For each lid, the answers that it has in the tidy orders.
  pub readonly answers: [Piles; full_set] = [Piles {}; full_set],
  // The sizes that each piece has in them.
  pub readonly lid_spans: [Span; full_set] = [no_sizes; full_set],
  pub readonly bowl_spans: [Span; full_set] = [no_sizes; full_set],
}

// Whether `answers` has all that this order says of the lids whose size is `from` or more.
pub spec fn covers(answers: [Piles; full_set], order: Order, from: Int) -> Bool {
  every lid: Piece {
    every bowl: Piece {
      if lid < order.lids.size and bowl < order.bowls.size and order.lids[lid] >= from {
        answers[lid].holds(bowl, order.answer(lid, bowl))
      }
    }
  }
}

// Whether each of these answers is one that some order gives.
pub spec fn are_backed(evidence: Evidence, answers: [Piles; full_set]) -> Bool {
  opaque

  every clue: Clue {
    if clue.bowl < evidence.count and answers[clue.lid].holds(clue.bowl, clue.answer) {
      evidence.leaves_open(clue)
    }
  }
}

// Whether it remembers an unbroken way through the stages, if there's any order to be found.
pub spec fn Search.can_retrace(self, evidence: Evidence) -> Bool {
  is_linked(evidence, @ways) and every order: Order {
    if is_sought(evidence, order) { leads_on(evidence, @ways, Stage {}) }
  }
}

pub fn Search.new(evidence: Evidence) -> Search {
  claim result.can_retrace(evidence) and are_backed(evidence, result.answers)
  claim every order: Order {
    if is_sought(evidence, order) { covers(result.answers, order, 0) }
  }

  prove is_draft(evidence, Order.in_a_row(evidence.count), Stage {})
  var search = Search {}
  tidy_orders = search.explore(evidence, Stage {})
  search.orders = tidy_orders * evidence.shuffles()
  search
}

// What the search keeps true as it goes: it has missed no order, made up no answer, left no gap in
// the way to an example, and counted no more than can be. Each has its file in proofs/.
spec fn is_right(evidence: Evidence, ways: Map<Int, Int>, answers: [Piles; full_set]) -> Bool {
  is_sound(evidence, ways, answers)
    and are_backed(evidence, answers)
    and is_linked(evidence, ways)
    and are_bounded(evidence, ways)
}

// Returns how many tidy orders go on from this stage.
fn Search.explore(edit self, evidence: Evidence, stage: Stage) -> Int {
  require stage.filled <= evidence.count
  proved require is_right(evidence, @ways, @answers), is_reached(evidence, stage)
  decreases full_set - Int(stage.filled)
  claim is_right(evidence, @ways, @answers)
  claim keeps(old @answers, @answers) and only_adds(old @ways, @ways, stage.filled)
  claim is_explored(evidence, stage, result, @answers) and is_bounded(evidence, stage, result)
  claim (result > 0) == leads_on(evidence, @ways, stage)

  proof room_is_shared(evidence, stage)
  if stage.filled >= evidence.count { return 1 }
  if @ways.get(stage.key()) is some(ways) { return ways }

  var total = 0
  for lid in 0..evidence.count {
    // What's remembered of each stage stays right, and no answer that was found is lost.
    invariant is_right(evidence, @ways, @answers) and keeps(old @answers, @answers)
    invariant only_adds(old @ways, @ways, stage.filled + 1)

    // The total is within what the lids so far have room for, and a positive one has a step to
    // show.
    invariant is_bounded_up_to(evidence, stage, lid, 0, total)
    invariant if total > 0 { has_way_on(evidence, @ways, stage) }

    if not stage.is_lid_ready(evidence, lid) {
      proof lid_skipped(evidence, stage, lid, total, @answers)
      continue
    }

    for bowl in 0..evidence.count {
      invariant is_explored_up_to(evidence, stage, lid, bowl, total, @answers)

      if not stage.is_bowl_ready(evidence, bowl) or not can_pair(evidence, lid, bowl) {
        proof step_skipped(evidence, stage, lid, bowl, total, @answers)
        continue
      }

      spec before = @answers
      spec remembered = @ways
      proof step_is_reached(evidence, stage, lid, bowl)
      ways = @explore(evidence, stage.after(lid, bowl))
      spec explored = @answers
      if ways > 0 { @note(stage, lid, bowl) }
      proof steps_stay_explored(evidence, stage, total, before, ways, @answers)
      proof step_taken(evidence, stage, lid, bowl, total, ways, explored, @answers)
      proof way_stays(evidence, remembered, @ways, stage)
      proof note_is_backed(evidence, @ways, stage, lid, bowl, explored, @answers)
      proof step_has_room(evidence, stage, lid, bowl, total, ways)
      total += ways
    }
  }

  proof all_steps_explored(evidence, stage, total, @answers)
  spec later_stages = @ways
  @ways[stage.key()] = total
  proof stay_bounded(evidence, later_stages, @ways, stage)
  proof stays_linked(evidence, later_stages, @ways, stage)
  total
}

// Records that some order gives the next size to this lid and this bowl.
fn Search.note(edit self, stage: Stage, lid: Piece, bowl: Piece) {
  require stage.filled < full_set
  claim identical(@ways, old @ways) and keeps(old @answers, @answers)
  claim is_noted(@answers[lid], stage, bowl)
  claim notes_only(old @answers, @answers, stage, lid, bowl)

  size = Span { smallest: stage.filled, largest: stage.filled }
  @lid_spans[lid].include(size)
  @bowl_spans[bowl].include(size)

  edit piles = @answers[lid]
  piles.overhangs = union(piles.overhangs, stage.bowls)
  piles.fits = plus(piles.fits, bowl)
  piles.falls_in = union(piles.falls_in, others(plus(stage.bowls, bowl)))
}

// One of the orders, found by retracing the stages that led somewhere.
pub fn Search.example(self, evidence: Evidence) -> Order? {
  proved require @can_retrace(evidence)
  claim if result is some(order) { evidence.allows(order) }
  claim if result is none {
    every order: Order { not is_sought(evidence, order) }
  }

  var order = Order { lids: List.filled(evidence.count, 0), bowls: List.filled(evidence.count, 0) }
  var stage = Stage {}
  spec var draft = Order.in_a_row(evidence.count)
  for size in 0..evidence.count {
    invariant stage.filled == size and (size == 0 or leads_on(evidence, @ways, stage))
    invariant size > 0 or stage == Stage {}
    invariant is_draft(evidence, draft, stage)
    invariant order.lids.size == evidence.count and order.bowls.size == evidence.count
    invariant every piece in 0..evidence.count {
      (draft.lids[piece] >= size or order.lids[piece] == draft.lids[piece])
        and (draft.bowls[piece] >= size or order.bowls[piece] == draft.bowls[piece])
    }

    (lid, bowl) = try @way_on(evidence, stage)
    spec draft = redrafted(evidence, draft, stage, lid, bowl)
    order.lids[lid] = size
    order.bowls[bowl] = size
    stage = stage.after(lid, bowl)
  }

  prove order.lids == draft.lids and order.bowls == draft.bowls
  proof last_draft_is_allowed(evidence, draft, stage)
  order
}

fn Search.way_on(self, evidence: Evidence, stage: Stage) -> (Piece, Piece)? {
  proved require stage.filled < evidence.count
  claim if result is some((lid, bowl)) { is_way_on(evidence, @ways, stage, lid, bowl) }
  claim if result is none { not has_way_on(evidence, @ways, stage) }

  for lid in 0..evidence.count {
    invariant every done in 0..lid {
      every bowl: Piece { not is_way_on(evidence, @ways, stage, done, bowl) }
    }

    if not stage.is_lid_ready(evidence, lid) { continue }
    for bowl in 0..evidence.count {
      invariant every done in 0..bowl { not is_way_on(evidence, @ways, stage, lid, done) }

      if not stage.is_bowl_ready(evidence, bowl) or not can_pair(evidence, lid, bowl) { continue }
      next = stage.after(lid, bowl)
      if next.filled == evidence.count or (@ways.get(next.key()) is some(ways) and ways > 0) {
        return (lid, bowl)
      }
    }
  }

  none
}
