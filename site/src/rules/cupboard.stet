// How the cupboard chooses its answer.
import ./knowledge { Knowledge }
import ./sizes {
  Answer, Clue, Order, Pair, all_pairs, gives_away, is_possible, settles, would_settle,
}

// A possible answer, and how many other pairs it would settle.
pub data Reply { answer: Answer, settles: Int, leaves: Knowledge }

pub fn others_settled(before: Knowledge, after: Knowledge, tried: Pair) -> Int {
  claim every clue: Clue {
    if clue.pair() == tried
        and after.count == before.count
        and after.clues == before.clues + [clue] {
      result == gives_away(before.count, before.clues, clue)
    }
  } by {
    count_is_true(before, after, tried, clue)
  }

  all_pairs(before.count)
    .count(pair => pair != tried and after.is_settled(pair) and not before.is_settled(pair))
}

pub fn possible_replies(known: Knowledge, tried: Pair) -> List<Reply> {
  claim every reply in result {
    known.after(tried.answered(reply.answer)) == reply.leaves
      and reply.settles == others_settled(known, reply.leaves, tried)
  }

  // These are all of the possible answers, and their counts are the true ones.
  claim every answer: Answer {
    result.any(reply => reply.answer == answer)
      == is_possible(known.count, known.clues, tried.answered(answer))
  }

  claim every reply in result {
    reply.settles == gives_away(known.count, known.clues, tried.answered(reply.answer))
  }

  // The cupboard is never left without an answer.
  claim if tried.is_among(known.count) { not result.is_empty() }

  falls_in = reply_with(known, tried, :falls_in)
  fits = reply_with(known, tried, :fits)
  overhangs = reply_with(known, tried, :overhangs)
  [falls_in, fits, overhangs].filter_map(reply => reply)
}

fn reply_with(known: Knowledge, tried: Pair, answer: Answer) -> Reply? {
  leaves = try known.after(tried.answered(answer))
  Reply { answer, settles: others_settled(known, leaves, tried), leaves }
}

// The reply that gives the least away.
pub fn most_awkward(replies: [Reply], tried: Pair) -> Reply {
  require not replies.is_empty()
  claim replies.has(result)
  claim every reply in replies { result.settles <= reply.settles }

  // A miss wins a tie with a fit, and of two misses that tie, the one that leaves more orders wins.
  claim every miss in replies {
    if miss.answer != :fits and miss.settles == result.settles {
      result.answer != :fits and result.leaves.possible.orders >= miss.leaves.possible.orders
    }
  }

  var best = 0
  for at in 1..replies.size {
    if is_more_awkward(replies[at], replies[best], tried) { best = at }
  }

  replies[best]
}

fn is_more_awkward(a: Reply, b: Reply, tried: Pair) -> Bool {
  if a.settles != b.settles { return a.settles < b.settles }
  if a.answer == :fits or b.answer == :fits { return b.answer == :fits }

  (a_orders, b_orders) = (a.leaves.possible.orders, b.leaves.possible.orders)
  if a_orders != b_orders { return a_orders > b_orders }

  // A dead heat goes by a checkerboard, so that the answers vary though no chance is involved.
  (a.answer == :falls_in) == ((Int(tried.lid) + tried.bowl) % 2 == 0)
}

proof fn count_is_true(before: Knowledge, after: Knowledge, tried: Pair, clue: Clue) {
  require clue.pair() == tried, after.count == before.count, after.clues == before.clues + [clue]
  claim all_pairs(before.count)
      .count(pair => pair != tried and after.is_settled(pair) and not before.is_settled(pair))
    == gives_away(before.count, before.clues, clue)

  (count, clues) = (before.count, before.clues)
  prove every order: Order {
    order.explains(count, after.clues) == (order.explains(count, clues) and order.gives(clue))
  }

  prove every pair: Pair {
    settles(count, after.clues, pair) == would_settle(count, clues, clue, pair)
  }
}
