// Works out all that a list of clues leaves possible. The page runs this module as Wasm.
import ./evidence { Evidence, Shelf }
import ./piece_set { Piles }
import ./search { Search }
import ./sizes { Answer, Clue, Count, Order, Piece, Span, full_set, no_sizes, pieces }

pub data Survey {
  // How many size orders explain the clues, and one of them.
  orders: Int,
  example: Order?,
  // For each lid, the answers that it has in at least one of those orders.
  answers: List<Piles>,
  lid_spans: List<Span>,
  bowl_spans: List<Span>,
}

export fn survey(count: Count, clues: List<Clue>) -> Survey {
  evidence = Evidence(count, clues)
  search = Search(evidence)
  all = pieces(count)
  Survey {
    orders: search.orders,
    example: search.example(evidence),
    answers: all.map(lid => shared_answers(evidence, search, lid)),
    lid_spans: all.map(lid => shared_span(evidence.lids, search.lid_spans, lid)),
    bowl_spans: all.map(bowl => shared_span(evidence.bowls, search.bowl_spans, bowl)),
  }
}

pub fn Survey.allows(self, lid: Piece, bowl: Piece, answer: Answer) -> Bool {
  lid < @answers.size and @answers[lid].holds(bowl, answer)
}

// The search kept twins in shelf order, so what it found for one piece holds for its twins too.
fn shared_answers(evidence: Evidence, search: Search, lid: Piece) -> Piles {
  var piles = Piles {}
  for bowl in 0..evidence.count {
    for answer in Answer.all {
      if is_found_for_twins(evidence, search, Clue { lid, bowl, answer }) {
        piles.add(bowl, answer)
      }
    }
  }

  piles
}

fn is_found_for_twins(evidence: Evidence, search: Search, clue: Clue) -> Bool {
  any lid in 0..evidence.count {
    evidence.lids.are_twins(lid, clue.lid) and any bowl in 0..evidence.count {
      evidence.bowls.are_twins(bowl, clue.bowl) and search.answers[lid].holds(bowl, clue.answer)
    }
  }
}

fn shared_span(shelf: Shelf, spans: [Span; full_set], piece: Piece) -> Span {
  var span = no_sizes
  for twin in 0..full_set {
    if shelf.are_twins(twin, piece) { span.include(spans[twin]) }
  }

  span
}
