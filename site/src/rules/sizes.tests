const order = Order { lids: [2, 0, 1], bowls: [0, 1, 2] }

test "a small lid falls in, and a large one overhangs" {
  expect pieces(3).map(bowl => order.answer(2, bowl)) == [:overhangs, :fits, :falls_in]
}

test "an order explains only the clues that it would have given" {
  true_clue = Clue { lid: 0, bowl: 2, answer: :fits }
  expect order.explains(3, [true_clue])
  expect not order.explains(3, [true_clue, Clue { lid: 1, bowl: 1, answer: :overhangs }])
  expect not order.explains(3, [Clue { lid: 3, bowl: 0, answer: :fits }])
}

test "an order with a shared, missing or stray size explains nothing" {
  expect not Order { ..order, lids: [0, 0, 1] }.explains(3, [])
  expect not Order { ..order, bowls: [0, 1] }.explains(3, [])
  expect not Order { ..order, bowls: [1, 2, 3] }.explains(3, [])
}
