// The proof that the search neither loses nor gains an answer by keeping to tidy orders, and
// sharing what it finds among twins. None of this is built.
import ../evidence { Evidence, Shelf }
import ../sizes { Answer, Clue, Count, Order, Piece, is_ranking }

// Whether twins take their sizes in shelf order, as far as the sizes under `limit` go.
pub spec fn is_tidy(shelf: Shelf, sizes: [Int], count: Count, limit: Int) -> Bool {
  sizes.size == count and every piece in 0..count {
    every twin in 0..piece {
      if shelf.are_twins(twin, piece) and sizes[piece] < limit { sizes[twin] < sizes[piece] }
    }
  }
}

// The orders that the search has to find.
pub spec fn is_sought(evidence: Evidence, order: Order) -> Bool {
  evidence.allows(order)
    and is_tidy(evidence.lids, order.lids, evidence.count, evidence.count)
    and is_tidy(evidence.bowls, order.bowls, evidence.count, evidence.count)
}

// Whether two rankings differ only by twins having traded sizes.
pub spec fn is_shuffle(shelf: Shelf, these: [Int], those: [Int], count: Count) -> Bool {
  is_ranking(these, count) and is_ranking(those, count) and every a in 0..count {
    every b in 0..count {
      if these[a] == those[b] { shelf.are_twins(a, b) }
    }
  }
}

pub spec fn holder_of(sizes: [Int], count: Count, size: Int) -> Piece {
  opaque

  require is_ranking(sizes, count), 0 <= size < count
  claim result < count and sizes[result] == size

  prove sizes.has(size)

  sizes.find(size) else 0
}

// The ranking after two pieces have traded sizes.
pub spec fn traded(sizes: List<Int>, count: Count, a: Piece, b: Piece) -> List<Int> {
  opaque

  require is_ranking(sizes, count), a < count, b < count
  claim is_ranking(result, count)
  claim every piece in 0..count {
    result[piece] == sizes[if piece == a { b } else if piece == b { a } else { piece }]
  }

  sizes.with_item_at(a, sizes[b]).with_item_at(b, sizes[a])
}

// The first of a piece's twins, starting at `from`, that is no smaller than it.
spec fn first_twin(shelf: Shelf, sizes: [Int], piece: Piece, from: Piece) -> Piece {
  opaque

  require from <= piece < sizes.size
  decreases piece - from
  claim result <= piece and shelf.are_twins(result, piece) and sizes[result] >= sizes[piece]
  claim every twin in from..result {
    if shelf.are_twins(twin, piece) { sizes[twin] < sizes[piece] }
  }

  if shelf.are_twins(from, piece) and sizes[from] >= sizes[piece] { return from }
  first_twin(shelf, sizes, piece, from + 1)
}

// Passes `size` from the piece that has it to the first of its twins that has no smaller one.
spec fn handed_on(shelf: Shelf, sizes: List<Int>, count: Count, size: Piece) -> List<Int> {
  opaque

  require size < count, is_ranking(sizes, count), is_tidy(shelf, sizes, count, size)
  claim is_shuffle(shelf, result, sizes, count)
  claim is_tidy(shelf, result, count, size + 1)

  holder = holder_of(sizes, count, size)
  first = first_twin(shelf, sizes, holder, 0)
  sizes.with_item_at(holder, sizes[first]).with_item_at(first, size)
}

proof fn shuffles_combine(shelf: Shelf, these: [Int], between: [Int], those: [Int], count: Count) {
  require is_shuffle(shelf, these, between, count), is_shuffle(shelf, between, those, count)
  claim is_shuffle(shelf, these, those, count)

  prove every a in 0..count {
    every b in 0..count {
      if these[a] == those[b] { shelf.are_twins(a, b) }
    }
  } by {
    prove shelf.are_twins(a, holder_of(between, count, these[a]))
  }
}

spec fn tidied(shelf: Shelf, sizes: List<Int>, count: Count, limit: Size) -> List<Int> {
  opaque

  require limit <= count, is_ranking(sizes, count)
  claim is_shuffle(shelf, result, sizes, count)
  claim is_tidy(shelf, result, count, limit)

  if limit == 0 { return sizes }
  so_far = tidied(shelf, sizes, count, limit - 1)
  next = handed_on(shelf, so_far, count, limit - 1)
  proof shuffles_combine(shelf, next, so_far, sizes, count)
  next
}

// The same order, with its twins shuffled into shelf order.
pub spec fn tidy_order(evidence: Evidence, order: Order) -> Order {
  opaque

  require evidence.allows(order)
  claim is_sought(evidence, result)
  claim is_shuffle(evidence.lids, result.lids, order.lids, evidence.count)
  claim is_shuffle(evidence.bowls, result.bowls, order.bowls, evidence.count)

  count = evidence.count
  tidy = Order {
    lids: tidied(evidence.lids, order.lids, count, count),
    bowls: tidied(evidence.bowls, order.bowls, count, count),
  }

  proof shuffle_is_allowed(evidence, order, tidy)
  tidy
}

proof fn shuffle_is_allowed(evidence: Evidence, order: Order, shuffled: Order) {
  require evidence.allows(order)
  require is_shuffle(evidence.lids, shuffled.lids, order.lids, evidence.count)
  require is_shuffle(evidence.bowls, shuffled.bowls, order.bowls, evidence.count)
  claim evidence.allows(shuffled)

  prove every lid: Piece {
    every bowl: Piece {
      every answer: Answer {
        if evidence.lids.seen[lid].holds(bowl, answer) {
          shuffled.gives(Clue { lid, bowl, answer })
        }
      }
    }
  } by {
    shuffle_gives(evidence, order, shuffled, Clue { lid, bowl, answer })
  }
}

proof fn shuffle_gives(evidence: Evidence, order: Order, shuffled: Order, clue: Clue) {
  require evidence.allows(order), evidence.lids.seen[clue.lid].holds(clue.bowl, clue.answer)
  require is_shuffle(evidence.lids, shuffled.lids, order.lids, evidence.count)
  require is_shuffle(evidence.bowls, shuffled.bowls, order.bowls, evidence.count)
  claim shuffled.gives(clue)

  prove order.gives(clue)

  lid = holder_of(order.lids, evidence.count, shuffled.lids[clue.lid])
  bowl = holder_of(order.bowls, evidence.count, shuffled.bowls[clue.bowl])
  prove evidence.lids.seen[lid].holds(clue.bowl, clue.answer)
  prove evidence.bowls.seen[clue.bowl].holds(lid, clue.answer)
  prove evidence.bowls.seen[bowl].holds(lid, clue.answer)
  prove evidence.lids.seen[lid].holds(bowl, clue.answer)
  prove order.gives(Clue { lid, bowl, answer: clue.answer })
}

// An answer that's open to one pair is open to their twins, who need only trade sizes with them.
pub proof fn open_to_twins(evidence: Evidence, found: Clue, clue: Clue) {
  require evidence.leaves_open(found),
    clue.pair().is_among(evidence.count),
    clue.answer == found.answer
  require evidence.lids.are_twins(found.lid, clue.lid),
    evidence.bowls.are_twins(found.bowl, clue.bowl)
  claim evidence.leaves_open(clue)

  prove every order: Order {
    if evidence.allows(order) and order.gives(found) { evidence.leaves_open(clue) }
  } by {
    shuffled = Order {
      lids: traded(order.lids, evidence.count, found.lid, clue.lid),
      bowls: traded(order.bowls, evidence.count, found.bowl, clue.bowl),
    }

    shuffle_is_allowed(evidence, order, shuffled)
  }
}
