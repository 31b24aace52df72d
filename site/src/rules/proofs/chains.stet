part of chains

// The proof that a chain is found if there is one, and means what it seems to. None of this is
// built.

spec fn is_waiting(waiting: [(Item, List<Clue>)], item: Item) -> Bool {
  any entry in waiting { entry.0 == item }
}

// Whether every step up from this item has been reached.
spec fn is_spent(clues: [Clue], reached: [Item], item: Item) -> Bool {
  every clue in clues {
    if step_up(clue, item) is some(next) { reached.has(next) }
  }
}

proof fn no_way_out(clues: [Clue], reached: [Item], chain: [Clue], from: Item, to: Item) {
  require reached.has(from), every item in reached { is_spent(clues, reached, item) }
  decreases chain.size
  claim if is_way(clues, chain, from, to) { reached.has(to) }

  if not chain.is_empty() and end_of(from, chain[..chain.size - 1]) is some(before) {
    no_way_out(clues, reached, chain[..chain.size - 1], from, before)
  }
}

spec fn size_in(order: Order, item: Item) -> Int {
  match item {
    :lid(lid) => order.lids.get(lid) else 0
    :bowl(bowl) => order.bowls.get(bowl) else 0
  }
}

spec fn are_fits(chain: [Clue]) -> Bool {
  every link in chain { link.answer == :fits }
}

// Whether the sizes rise from one end of the chain to the other, or stay level if it's all fits.
spec fn climbs(order: Order, chain: [Clue], from: Item, to: Item) -> Bool {
  rise = size_in(order, to) - size_in(order, from)
  if are_fits(chain) { rise == 0 } else { rise > 0 }
}

proof fn chain_climbs(order: Order, chain: [Clue], from: Item, to: Item) {
  require end_of(from, chain) == to, every link in chain { order.gives(link) }
  decreases chain.size
  claim climbs(order, chain, from, to)

  if not chain.is_empty() and end_of(from, chain[..chain.size - 1]) is some(before) {
    chain_climbs(order, chain[..chain.size - 1], from, before)
  }
}

proof fn shortcut_can_go(clues: [Clue], before: [Clue], after: [Clue], shortcut: Clue) {
  require says_as_much(before, clues), clues.has(shortcut)
  require every clue in before { clue == shortcut or after.has(clue) }
  require every clue in after { clues.has(clue) }
  claim every chain: List<Clue> {
    if is_chain_for(shortcut, after, chain) { says_as_much(after, clues) }
  } by {
    prove every count: Count {
      every witness: Order {
        every order: Order {
          if witness.explains(count, clues) and order.explains(count, after) {
            order.explains(count, before)
          }
        }
      }
    } by {
      chain_implies(count, shortcut, after, chain)
    }
  }
}
