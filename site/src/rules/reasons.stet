// Which earlier tries had given a wasted try's answer away.
import ./chains { chain_for, chain_implies, is_chain_for, short_chain }
import ./game { Turn }
import ./sizes { Clue, Order, implies }

must not panic

// The earlier answers that made a wasted try's answer certain, if they form a plain chain.
pub fn giveaways(turn: Turn) -> List<Clue> {
  claim every clue in result { turn.before.clues.has(clue) }
  claim result.is_empty() == not has_chain(turn)
  claim if not result.is_empty() { implies(turn.before.count, result, turn.clue) }
  claim if result.size == 1 { result[0] == turn.clue }

  chain = chain_for(turn.clue, turn.before.clues) else return []
  proof chain_implies(turn.before.count, turn.clue, turn.before.clues, chain)
  proof short_chain(turn.clue, turn.before.clues, chain)
  chain
}

// The numbers of the tries that got those answers, counting from 1.
pub fn cited_tries(turn: Turn) -> List<Int> {
  spec earlier = turn.before.clues
  claim every number in result { 1 <= number <= earlier.size }

  // Those tries imply the answer by themselves.
  claim every order: Order {
    if not result.is_empty()
        and order.explains(turn.before.count, [])
        and (every number in result { order.gives(earlier[number - 1]) }) {
      order.gives(turn.clue)
    }
  }

  // The player is told of a repeat if one is cited, and of elimination if none is.
  claim if result.size == 1 { earlier[result[0] - 1] == turn.clue }
  claim result.is_empty() == not has_chain(turn)

  giveaways(turn).map(clue => number_of(clue, turn.before.clues)).sorted()
}

fn number_of(clue: Clue, clues: [Clue]) -> Int {
  require clues.has(clue)

  (clues.find(clue) else never) + 1
}

spec fn has_chain(turn: Turn) -> Bool {
  any chain: List<Clue> { is_chain_for(turn.clue, turn.before.clues, chain) }
}
