// Chains of answers, such as "A < 3 = C < 7", which are how one piece is compared with another.
import ./sizes { Clue, Count, Order, Piece, implies, is_possible }

part proofs/chains

pub type Item = lid(Piece) | bowl(Piece)

// The two pieces of a clue, with the smaller first. After a fit, that's the lid.
pub fn ends(clue: Clue) -> (Item, Item) {
  if clue.answer == :overhangs { return (:bowl(clue.bowl), :lid(clue.lid)) }
  (:lid(clue.lid), :bowl(clue.bowl))
}

// The clue's other piece, if the clue says that it's at least as large as this one.
pub fn step_up(clue: Clue, from: Item) -> Item? {
  (smaller, larger) = ends(clue)
  if from == smaller { return larger }
  if from == larger and clue.answer == :fits { smaller } else { none }
}

// Where the chain leads from `start`, or none if it has a gap.
spec fn end_of(start: Item, chain: [Clue]) -> Item? {
  last = chain.last() else return start
  step_up(last, try end_of(start, chain[..chain.size - 1]))
}

// Whether the chain is made of these clues, and leads from one piece of `goal` up to the other.
pub spec fn is_chain_for(goal: Clue, clues: [Clue], chain: [Clue]) -> Bool {
  is_way(clues, chain, ends(goal).0, ends(goal).1)
}

spec fn is_way(clues: [Clue], chain: [Clue], from: Item, to: Item) -> Bool {
  opaque

  end_of(from, chain) == to and every link in chain { clues.has(link) }
}

// The shortest chain of clues that leads from the smaller piece of `goal` up to its larger.
pub fn chain_for(goal: Clue, clues: [Clue]) -> List<Clue>? {
  claim if result is some(chain) { is_chain_for(goal, clues, chain) }
  claim if result is none {
    every chain: List<Clue> { not is_chain_for(goal, clues, chain) }
  }

  (start, finish) = ends(goal)
  var reached: List<Item> = [start], waiting = Deque<(Item, List<Clue>)>()
  waiting.push_back((start, []))
  while waiting.pop_front() is some((item, chain)) {
    // Each item that's been reached waits with a chain to it, or has had all of its steps followed.
    invariant every entry in waiting.items() { is_way(clues, entry.1, start, entry.0) }
    invariant every other in reached {
      is_waiting(waiting.items(), other) or (other != finish and is_spent(clues, reached, other))
    }

    if item == finish { return chain }
    for at, clue in clues {
      invariant is_spent(clues[..at], reached, item)
      invariant every other in reached {
        other == item
          or is_waiting(waiting.items(), other)
          or (other != finish and is_spent(clues, reached, other))
      }

      next = step_up(clue, item) else continue
      if reached.has(next) { continue }
      reached.push(next)
      waiting.push_back((next, chain + [clue]))
    }
  }

  prove every chain: List<Clue> { not is_way(clues, chain, start, finish) } by {
    no_way_out(clues, reached, chain, start, finish)
  }

  none
}

// A chain implies its goal, so long as some order gives them both. That rules out a chain of misses
// for a fit, and a chain of fits for a miss.
pub proof fn chain_implies(count: Count, goal: Clue, clues: [Clue], chain: List<Clue>) {
  require is_chain_for(goal, clues, chain), is_possible(count, chain, goal)
  claim implies(count, chain, goal)

  prove every order: Order {
    if order.explains(count, chain) { climbs(order, chain, ends(goal).0, ends(goal).1) }
  } by {
    chain_climbs(order, chain, ends(goal).0, ends(goal).1)
  }
}

// No chain is empty, and a chain of one clue is about the same pair as its goal.
pub proof fn short_chain(goal: Clue, clues: [Clue], chain: [Clue]) {
  require is_chain_for(goal, clues, chain)
  claim chain.size > 1 or (chain.size == 1 and chain[0].pair() == goal.pair())
}

// Whether `kept` leaves no order that `clues` rule out, so long as the clues leave any.
pub spec fn says_as_much(kept: [Clue], clues: [Clue]) -> Bool {
  opaque

  every count: Count {
    every witness: Order {
      every order: Order {
        if witness.explains(count, clues) and order.explains(count, kept) {
          order.explains(count, clues)
        }
      }
    }
  }
}

// The clues without those that a chain of the others has overtaken.
pub fn essential(clues: [Clue]) -> List<Clue> {
  claim every clue in result { clues.has(clue) }
  claim says_as_much(result, clues)

  var kept: List<Clue> = clues
  for at in reverse 0..clues.size {
    // Clues go one at a time, so two that imply each other are never both lost.
    invariant says_as_much(kept, clues) and every clue in kept { clues.has(clue) }

    spec before = kept
    clue = kept.remove(at)
    proof shortcut_can_go(clues, before, kept, clue)
    if chain_for(clue, kept) is none { kept.insert(at, clue) }
  }

  kept
}
