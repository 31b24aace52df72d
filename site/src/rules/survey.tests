import ./model { SmallCount, answer_in, clues_of, orders_giving, within }

fn span_of(sizes: [Int]) -> Span {
  Span { smallest: sizes.min() else full_set, largest: sizes.max() else -1 }
}

fn expect_same_as_model(count: Count, clues: List<Clue>) {
  orders = orders_giving(count, clues)
  found = survey(count, clues)
  expect found.orders == orders.size
  expect if found.example is some(order) { orders.has(order) } else { orders.is_empty() }
  for piece in pieces(count) {
    expect found.lid_spans[piece] == span_of(orders.map(order => order.lids[piece]))
    expect found.bowl_spans[piece] == span_of(orders.map(order => order.bowls[piece]))
    for bowl in pieces(count) {
      given = orders.map(order => answer_in(order, piece, bowl))
      for answer in Answer.all {
        expect found.allows(piece, bowl, answer) == given.has(answer)
      }
    }
  }
}

test "it finds just what the model's orders have" (count: SmallCount, drawn: [Clue; 5]) {
  for known in 0..=5 { expect_same_as_model(count, within(count, drawn[..known])) }
}

test "it agrees with the model on five pairs, with twins on both shelves" {
  expect_same_as_model(5, clues_of("C<2 C<5 C>1 C>4 A>3 E>3"))
}

test "a lid that has missed eleven bowls must fit the last, and its size is known" {
  found = survey(12, clues_of("A<1 A<2 A<3 A>4 A>5 A>6 A>7 A>8 A>9 A>10 A>11"))
  expect Answer.all.filter(answer => found.allows(0, 11, answer)) == [:fits]
  expect found.lid_spans[0] == Span { smallest: 8, largest: 8 }
  expect found.bowl_spans[1] == Span { smallest: 9, largest: 11 }
}

test "twelve unrelated clues, which leave no twins, still give an example" {
  clues = clues_of("A<1 B>2 C<3 D>4 E<5 F>6 G<7 H>8 I<9 J>10 K<11 L>12")
  expect survey(12, clues).example is some(order) and order.explains(12, clues)
}
