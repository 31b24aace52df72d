import ./model { SmallCount, clues_of, orders_giving, within }
import ./sizes { Clue }

fn orders_after(clues: Str) -> Int { Search(Evidence(12, clues_of(clues))).orders }

test "the counts for a full set are the ones that arithmetic gives" {
  all = twelve_factorial * twelve_factorial
  expect orders_after("") == all
  expect orders_after("A=1") == all / 12
  expect orders_after("L<12") == all / 24 * 11
  expect orders_after("A=1 B=2 A<2") == all / 12 / 11 / 2
}

test "clues that go round in a circle leave no order" {
  expect orders_after("A<1 B>1 B<2 A>2") == 0
}

test "a lid that falls into every bowl leaves no order, though there is no circle" {
  expect orders_after("A<1 A<2 A<3 A<4 A<5 A<6 A<7 A<8 A<9 A<10 A<11 A<12") == 0
}

test "it counts the orders that the model lists" (count: SmallCount, drawn: [Clue; 5]) {
  for known in 0..=5 {
    clues = within(count, drawn[..known])
    expect Search(Evidence(count, clues)).orders == orders_giving(count, clues).size
  }
}
