// Works out all that a list of clues leaves possible. The page runs this module as Wasm.
import ./evidence { Evidence, Shelf }
import ./piece_set { Piles }
import ./search { Search, are_backed, covers }
import ./sizes {
  Answer, Clue, Count, Order, Piece, Span, are_among, full_set, is_possible, no_sizes, pieces,
}
import ./proofs/tidying { holder_of, is_sought, open_to_twins, tidy_order }

// The Wasm is built by itself, and that build has to check that the search fits on its stack.
must not panic

pub data Survey {
  // How many size orders explain the clues, and one of them.
  orders: Int,
  example: Order?,
  // For each lid, the answers that it has in at least one of those orders.
  answers: List<Piles>,
  lid_spans: List<Span>,
  bowl_spans: List<Span>,
}

export fn survey(count: Count, clues: List<Clue>) -> Survey {
  require are_among(count, clues)

  // It finds an example whenever there is one.
  claim if result.example is some(order) { order.explains(count, clues) }
  claim if result.example is none {
    every order: Order { not order.explains(count, clues) }
  }

  // It never rules out an answer that some complete size order would give.
  claim every order: Order {
    if order.explains(count, clues) { result.includes(order) }
  }

  // Nor does it keep one that no order gives.
  claim result.is_backed(count, clues)

  evidence = Evidence(count, clues)
  search = Search(evidence)
  prove every order: Order {
    every clue: Clue {
      if evidence.allows(order) and order.gives(clue) { is_found_for_twins(evidence, search, clue) }
    }
  } by {
    untidy_is_found(evidence, search, order, clue)
  }

  prove every order: Order {
    if evidence.allows(order) { is_sought(evidence, tidy_order(evidence, order)) }
  }

  prove every clue: Clue {
    if clue.pair().is_among(count) and is_found_for_twins(evidence, search, clue) {
      is_possible(count, clues, clue)
    }
  } by {
    found_is_open(evidence, search, clue)
  }

  all = pieces(count)
  Survey {
    orders: search.orders,
    example: search.example(evidence),
    answers: all.map(lid => shared_answers(evidence, search, lid)),
    lid_spans: all.map(lid => shared_span(evidence.lids, search.lid_spans, lid)),
    bowl_spans: all.map(bowl => shared_span(evidence.bowls, search.bowl_spans, bowl)),
  }
}

pub fn Survey.allows(self, lid: Piece, bowl: Piece, answer: Answer) -> Bool {
  lid < @answers.size and @answers[lid].holds(bowl, answer)
}

pub spec fn Survey.includes(self, order: Order) -> Bool {
  every clue: Clue {
    if order.gives(clue) { @allows(clue.lid, clue.bowl, clue.answer) }
  }
}

pub spec fn Survey.is_backed(self, count: Count, clues: [Clue]) -> Bool {
  every clue: Clue {
    if @allows(clue.lid, clue.bowl, clue.answer) { is_possible(count, clues, clue) }
  }
}

// The search kept twins in shelf order, so what it found for one piece holds for its twins too.
fn shared_answers(evidence: Evidence, search: Search, lid: Piece) -> Piles {
  claim every bowl in 0..evidence.count { is_piled(evidence, search, lid, bowl, result) }
  claim has_only_found(evidence, search, lid, result)

  var piles = Piles {}
  for bowl in 0..evidence.count {
    invariant every done in 0..bowl { is_piled(evidence, search, lid, done, piles) }
    invariant has_only_found(evidence, search, lid, piles)

    pile_up(evidence, search, lid, bowl, edit piles)
  }

  piles
}

fn pile_up(evidence: Evidence, search: Search, lid: Piece, bowl: Piece, edit piles: Piles) {
  for answer in [Answer.falls_in, :fits, :overhangs] {
    if is_found_for_twins(evidence, search, Clue { lid, bowl, answer }) { piles.add(bowl, answer) }
  }
}

fn is_found_for_twins(evidence: Evidence, search: Search, clue: Clue) -> Bool {
  any lid in 0..evidence.count {
    evidence.lids.are_twins(lid, clue.lid) and any bowl in 0..evidence.count {
      evidence.bowls.are_twins(bowl, clue.bowl) and search.answers[lid].holds(bowl, clue.answer)
    }
  }
}

fn shared_span(shelf: Shelf, spans: [Span; full_set], piece: Piece) -> Span {
  var span = no_sizes
  for twin in 0..full_set {
    if shelf.are_twins(twin, piece) { span.include(spans[twin]) }
  }

  span
}

spec fn is_piled(
  evidence: Evidence,
  search: Search,
  lid: Piece,
  bowl: Piece,
  piles: Piles,
) -> Bool {
  every answer: Answer {
    if is_found_for_twins(evidence, search, Clue { lid, bowl, answer }) {
      piles.holds(bowl, answer)
    }
  }
}

spec fn has_only_found(evidence: Evidence, search: Search, lid: Piece, piles: Piles) -> Bool {
  every bowl: Piece {
    every answer: Answer {
      if piles.holds(bowl, answer) {
        bowl < evidence.count and is_found_for_twins(evidence, search, Clue { lid, bowl, answer })
      }
    }
  }
}

proof fn found_is_open(evidence: Evidence, search: Search, clue: Clue) {
  require are_backed(evidence, search.answers)
  require clue.pair().is_among(evidence.count), is_found_for_twins(evidence, search, clue)
  claim evidence.leaves_open(clue)

  prove every lid in 0..evidence.count {
    every bowl in 0..evidence.count {
      if evidence.lids.are_twins(lid, clue.lid)
          and evidence.bowls.are_twins(bowl, clue.bowl)
          and search.answers[lid].holds(bowl, clue.answer) {
        evidence.leaves_open(clue)
      }
    }
  } by {
    open_to_twins(evidence, Clue { lid, bowl, answer: clue.answer }, clue)
  }
}

proof fn untidy_is_found(evidence: Evidence, search: Search, order: Order, clue: Clue) {
  require every tidy: Order {
    if is_sought(evidence, tidy) { covers(search.answers, tidy, 0) }
  }

  require evidence.allows(order), order.gives(clue)
  claim is_found_for_twins(evidence, search, clue)

  count = evidence.count
  tidy = tidy_order(evidence, order)
  lid = holder_of(tidy.lids, count, order.lids[clue.lid])
  bowl = holder_of(tidy.bowls, count, order.bowls[clue.bowl])
  prove tidy.answer(lid, bowl) == clue.answer
  prove search.answers[lid].holds(bowl, clue.answer)
  prove evidence.lids.are_twins(lid, clue.lid) and evidence.bowls.are_twins(bowl, clue.bowl)
}
