// How the cupboard chooses its answer.
import ./knowledge { Knowledge }
import ./sizes { Answer, Pair, all_pairs }

// An answer that the cupboard has verified, and how many other pairs it would settle.
pub data Reply { answer: Answer, settles: Int, leaves: Knowledge }

pub fn others_settled(before: Knowledge, after: Knowledge, tried: Pair) -> Int {
  all_pairs(before.count)
    .count(pair => pair != tried and after.is_settled(pair) and not before.is_settled(pair))
}

pub fn verified_replies(known: Knowledge, tried: Pair) -> List<Reply> {
  claim every reply in result {
    known.after(tried.answered(reply.answer)) == reply.leaves
      and reply.settles == others_settled(known, reply.leaves, tried)
  }

  claim every answer: Answer {
    if known.after(tried.answered(answer)) is not none {
      result.any(reply => reply.answer == answer)
    }
  }

  // The cupboard is never left without an answer.
  claim if tried.is_among(known.count) { not result.is_empty() }

  falls_in = verified(known, tried, :falls_in)
  fits = verified(known, tried, :fits)
  overhangs = verified(known, tried, :overhangs)
  [falls_in, fits, overhangs].filter_map(reply => reply)
}

fn verified(known: Knowledge, tried: Pair, answer: Answer) -> Reply? {
  leaves = try known.after(tried.answered(answer))
  Reply { answer, settles: others_settled(known, leaves, tried), leaves }
}

// The reply that gives the least away.
pub fn most_awkward(replies: [Reply], tried: Pair) -> Reply {
  require not replies.is_empty()
  claim replies.has(result)
  claim every reply in replies { result.settles <= reply.settles }

  // A miss wins a tie with a fit, and of two misses that tie, the one that leaves more orders wins.
  claim every miss in replies {
    if miss.answer != :fits and miss.settles == result.settles {
      result.answer != :fits and result.leaves.possible.orders >= miss.leaves.possible.orders
    }
  }

  var best = 0
  for at in 1..replies.size {
    if is_more_awkward(replies[at], replies[best], tried) { best = at }
  }

  replies[best]
}

fn is_more_awkward(a: Reply, b: Reply, tried: Pair) -> Bool {
  if a.settles != b.settles { return a.settles < b.settles }
  if a.answer == :fits or b.answer == :fits { return b.answer == :fits }

  (a_orders, b_orders) = (a.leaves.possible.orders, b.leaves.possible.orders)
  if a_orders != b_orders { return a_orders > b_orders }

  // A dead heat goes by a checkerboard, so that the answers vary though no chance is involved.
  (a.answer == :falls_in) == ((Int(tried.lid) + tried.bowl) % 2 == 0)
}
