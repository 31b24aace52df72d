// The clues, filed under each lid and each bowl, which is how the search needs them.
import ./proofs/counting { next_shuffles, shuffles_are_rankings, shuffles_left, twelve_factorial }
import ./piece_set { PieceSet, Piles, has, plus }
import ./sizes { Answer, Clue, Count, Order, Piece, are_among, full_set, is_ranking }

// What has been seen of the pieces on one shelf. Two of them are twins if they've been tried with
// the same pieces and got the same answers, so that nothing tells them apart.
pub type Shelf {
  pub readonly seen: [Piles; full_set],
  pub readonly earlier_twins: [PieceSet; full_set],
}
  claim every piece: Piece {
    every twin: Piece {
      has(@earlier_twins[piece], twin) == (twin < piece and @seen[twin] == @seen[piece])
    }
  }

pub type Evidence { pub readonly count: Count, pub readonly lids: Shelf, pub readonly bowls: Shelf }
  claim tell_the_same(@lids.seen, @bowls.seen)
  claim every clue: Clue {
    if @lids.seen[clue.lid].holds(clue.bowl, clue.answer) { clue.pair().is_among(@count) }
  }

spec fn tell_the_same(lids: [Piles; full_set], bowls: [Piles; full_set]) -> Bool {
  every lid: Piece {
    every bowl: Piece {
      every answer: Answer {
        lids[lid].holds(bowl, answer) == bowls[bowl].holds(lid, answer)
      }
    }
  }
}

pub spec fn Evidence.has(self, clue: Clue) -> Bool {
  @lids.seen[clue.lid].holds(clue.bowl, clue.answer)
}

pub spec fn Evidence.allows(self, order: Order) -> Bool {
  is_ranking(order.lids, @count) and is_ranking(order.bowls, @count) and every lid: Piece {
    every bowl: Piece {
      every answer: Answer {
        if @lids.seen[lid].holds(bowl, answer) { order.gives(Clue { lid, bowl, answer }) }
      }
    }
  }
}

pub spec fn Evidence.leaves_open(self, clue: Clue) -> Bool {
  opaque

  any order: Order { @allows(order) and order.gives(clue) }
}

pub fn Evidence.new(count: Count, clues: [Clue]) -> Evidence {
  proved require are_among(count, clues)
  claim result.count == count
  claim every order: Order { result.allows(order) == order.explains(count, clues) }

  var lids = [Piles {}; full_set], bowls = [Piles {}; full_set]
  for at, clue in clues {
    invariant every filed: Clue {
      lids[filed.lid].holds(filed.bowl, filed.answer) == clues[..at].has(filed)
    }

    lids[clue.lid].add(clue.bowl, clue.answer)
    bowls[clue.bowl].add(clue.lid, clue.answer)
  }

  Evidence { count, lids: Shelf(lids), bowls: Shelf(bowls) }
}

fn Shelf.new(seen: [Piles; full_set]) -> Shelf {
  var earlier_twins: [PieceSet; full_set] = [0; full_set]
  for piece in 0..full_set { earlier_twins[piece] = twins_before(seen, piece) }
  Shelf { seen, earlier_twins }
}

fn twins_before(seen: [Piles; full_set], piece: Piece) -> PieceSet {
  claim every twin: Piece {
    has(result, twin) == (twin < piece and seen[twin] == seen[piece])
  }

  var twins: PieceSet = 0
  for other in 0..piece {
    if seen[other] == seen[piece] { twins = plus(twins, other) }
  }

  twins
}

// How many ways the twins can trade sizes among themselves.
pub fn Evidence.shuffles(self) -> Int {
  claim result == shuffles_left(@lids, 0, @count) * shuffles_left(@bowls, 0, @count)

  @lids.shuffles(@count) * @bowls.shuffles(@count)
}

fn Shelf.shuffles(self, count: Count) -> Int {
  claim result == shuffles_left(self, 0, count) and 1 <= result <= twelve_factorial

  var ways = 1
  for piece in 0..count {
    proof next_shuffles(self, piece)
    proof shuffles_are_rankings(self, 0, piece + 1)
    ways *= @earlier_twins[piece].count_ones() + 1
  }

  ways
}

pub fn Shelf.are_twins(self, a: Piece, b: Piece) -> Bool { @seen[a] == @seen[b] }
