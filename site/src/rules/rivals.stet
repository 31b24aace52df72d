// Ways of playing, which the player can watch and try to beat. They know only what the player does.
import json { Json }
import ./knowledge { Knowledge }
import ./sizes { Count, Pair, all_pairs, pieces }

pub table Rival | title: Str  | method: Str {
  plodder       | "Plodder"   | "Takes one lid along the free bowls until it fits, and then the next."
  quicksort     | "Quicksort" | "Splits the bowls with one lid, then splits the lids with its bowl."
  potter        | "Potter"    | "Tries the lid and the bowl that are least known and most alike."
}

// The sets that the page offers.
pub table Dishes | count: Count {
  four           | 4
  eight          | 8
  twelve         | 12
}

pub Dishes is Json

// Neither the cupboard nor a rival uses chance, so their games always go the same way. Playing them
// takes too long to do as the page opens, and the tests check these scores instead.
pub table score(rival: Rival, dishes: Dishes) -> Int {
  :plodder   | :four   => 7
  :plodder   | :eight  => 29
  :plodder   | :twelve => 67
  :quicksort | :four   => 9
  :quicksort | :eight  => 35
  :quicksort | :twelve => 77
  :potter    | :four   => 11
  :potter    | :eight  => 34
  :potter    | :twelve => 60
}

// The rival's next try, or none if every lid is on.
pub fn Rival.next_try(self, known: Knowledge) -> Pair? {
  if known.is_finished() { return none }
  if sure_fit(known) is some(pair) { return pair }

  open = known.open_pairs()
  match self {
    :plodder => open.first_where(pair => known.allows(pair.answered(:fits)))
    :quicksort => next_split(known, open)
    :potter => open.min_by(pair => dullness(known, pair))
  }
}

fn sure_fit(known: Knowledge) -> Pair? {
  all_pairs(known.count)
    .first_where(pair => known.implied(pair) == :fits and not known.is_tried(pair))
}

fn next_split(known: Knowledge, open: [Pair]) -> Pair? {
  for pivot in pieces(known.count) {
    its_bowl = known.bowl_under(pivot)
    if open.first_where(pair => pair.lid == pivot or its_bowl == pair.bowl) is some(pair) {
      return pair
    }
  }

  none
}

// A try is dull if its answer is easy to guess, or if both pieces are nearly placed already.
fn dullness(known: Knowledge, pair: Pair) -> Int {
  lid = known.possible.lid_spans[pair.lid]
  bowl = known.possible.bowl_spans[pair.bowl]
  apart = (lid.smallest - bowl.smallest).abs() + (lid.largest - bowl.largest).abs()
  shared = min(lid.largest, bowl.largest) - max(lid.smallest, bowl.smallest)
  apart - shared
}
