import ./model { SmallCount, knowing, orders_giving, settled_in }

fn reply_to(known: Knowledge, tried: Pair) -> Reply {
  most_awkward(possible_replies(known, tried), tried)
}

test "a first try never fits" {
  known = Knowledge(12)
  expect all_pairs(12).all(pair => reply_to(known, pair).answer != :fits)
}

test "between answers that settle nothing, it keeps the most orders" {
  expect reply_to(knowing(12, "A<1"), Pair { lid: 0, bowl: 1 }).answer == :falls_in
  expect reply_to(knowing(12, "A>1"), Pair { lid: 0, bowl: 2 }).answer == :overhangs
}

test "it allows a fit when both misses would give more away" {
  // Either miss would show that A fits bowl 4. Falling in would also make that the smallest bowl,
  // which B, C and D would overhang.
  known = knowing(4, "A<1 A<2")
  tried = Pair { lid: 0, bowl: 2 }
  expect possible_replies(known, tried).map(reply => reply.settles) == [4, 0, 1]
  expect reply_to(known, tried).answer == :fits
}

test "a dead heat goes by a checkerboard" {
  answers = all_pairs(2).map(pair => reply_to(Knowledge(12), pair).answer)
  expect answers == [:falls_in, :overhangs, :overhangs, :falls_in]
}

data Weighed { answer: Answer, others: Int, orders: Int }

fn weighed(reply: Reply) -> Weighed {
  Weighed { answer: reply.answer, others: reply.settles, orders: reply.leaves.possible.orders }
}

test "it weighs just the answers that the model allows, and gives the most awkward" (
  count: SmallCount,
  drawn: [Pair; 8],
) {
  var known = Knowledge(count)
  for pair in drawn {
    tried = Pair { lid: pair.lid % count, bowl: pair.bowl % count }
    settled = settled_in(count, orders_giving(count, known.clues))
    var expected = List<Weighed>()
    for answer in Answer.all {
      orders = orders_giving(count, known.clues + [tried.answered(answer)])
      if orders.is_empty() { continue }
      others = settled_in(count, orders).count(other => other != tried and not settled.has(other))
      expected.push(Weighed { answer, others, orders: orders.size })
    }

    expect possible_replies(known, tried).map(weighed) == expected
    chosen = reply_to(known, tried)
    expect expected.all(other => chosen.settles <= other.others)
    checkered = if (Int(tried.lid) + tried.bowl) % 2 == 0 { Answer.falls_in } else { :overhangs }
    expect weighed(chosen)
      == expected.min_by(it => (it.others, it.answer == :fits, -it.orders, it.answer != checkered))
    known = chosen.leaves
  }
}
