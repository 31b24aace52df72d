// Chains of answers, such as "A < 3 = C < 7", which are how one piece is compared with another.
import ./sizes { Clue, Piece }

pub type Item = lid(Piece) | bowl(Piece)

// The two pieces of a clue, with the smaller first. After a fit, that's the lid.
pub fn ends(clue: Clue) -> (Item, Item) {
  if clue.answer == :overhangs { return (:bowl(clue.bowl), :lid(clue.lid)) }
  (:lid(clue.lid), :bowl(clue.bowl))
}

// The clue's other piece, if the clue says that it's at least as large as this one.
pub fn step_up(clue: Clue, from: Item) -> Item? {
  (smaller, larger) = ends(clue)
  if from == smaller { return larger }
  if from == larger and clue.answer == :fits { smaller } else { none }
}

// The shortest chain of clues that leads from the smaller piece of `goal` up to its larger.
pub fn chain_for(goal: Clue, clues: [Clue]) -> List<Clue>? {
  (start, finish) = ends(goal)
  var reached: List<Item> = [start], waiting = Deque<(Item, List<Clue>)>()
  waiting.push_back((start, []))
  while waiting.pop_front() is some((item, chain)) {
    if item == finish { return chain }
    for clue in clues {
      next = step_up(clue, item) else continue
      if reached.has(next) { continue }
      reached.push(next)
      waiting.push_back((next, chain + [clue]))
    }
  }

  none
}

// The clues without those that a chain of the others has overtaken.
pub fn essential(clues: [Clue]) -> List<Clue> {
  var kept: List<Clue> = clues
  for at in reverse 0..clues.size {
    clue = kept.remove(at)
    if chain_for(clue, kept) is none { kept.insert(at, clue) }
  }

  kept
}
