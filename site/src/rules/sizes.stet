// What a size order is, and what it means for one to explain the cupboard's answers. Every claim
// about the game is stated in these terms.
import json { Json }

pub const full_set = 12

// How many bowls a game has. It has just as many lids.
pub type Count = Int where 1 <= it <= full_set

// A lid or a bowl, by its place on its shelf.
pub type Piece = Int where 0 <= it < full_set

pub data Pair { lid: Piece, bowl: Piece }
pub Pair is Json

pub type Answer = falls_in | fits | overhangs

// What happened when a lid was tried on a bowl.
pub data Clue { lid: Piece, bowl: Piece, answer: Answer }

// The size of each lid and of each bowl, where 0 is the smallest.
pub data Order { lids: List<Int>, bowls: List<Int> }

// A size, or in an empty span, just beyond the sizes.
pub type SpanEnd = Int where -1 <= it <= full_set

// The smallest and the largest size that a piece might have.
pub data Span { smallest: SpanEnd, largest: SpanEnd }

pub const no_sizes = Span { smallest: full_set, largest: -1 }

pub fn Span.twice_middle(self) -> Int { @smallest + @largest }

pub fn Span.include(edit self, other: Span) {
  @smallest = min(@smallest, other.smallest)
  @largest = max(@largest, other.largest)
}

pub fn pieces(count: Count) -> List<Piece> {
  claim result.size == count and every at, piece in result { piece == at }

  var all = List<Piece>()
  for piece in 0..count { all.push(piece) }
  all
}

pub fn all_pairs(count: Count) -> List<Pair> {
  claim every pair: Pair { result.has(pair) == pair.is_among(count) }
  claim every at, pair in result { not result[..at].has(pair) }

  var all = List<Pair>()
  for lid in 0..count {
    for bowl in 0..count {
      invariant every pair: Pair {
        all.has(pair)
          == ((pair.lid < lid and pair.bowl < count) or (pair.lid == lid and pair.bowl < bowl))
      }

      all.push(Pair { lid, bowl })
    }
  }

  all
}

pub fn Pair.is_among(self, count: Count) -> Bool { @lid < count and @bowl < count }

pub fn Pair.answered(self, answer: Answer) -> Clue { Clue { lid: @lid, bowl: @bowl, answer } }

pub fn Clue.pair(self) -> Pair { Pair { lid: @lid, bowl: @bowl } }

pub fn are_among(count: Count, clues: [Clue]) -> Bool {
  clues.all(clue => clue.lid < count and clue.bowl < count)
}

// The order in which both shelves run from smallest to largest.
pub fn Order.in_a_row(count: Count) -> Order {
  claim is_ranking(result.lids, count) and is_ranking(result.bowls, count)

  sizes = List.filled_by(count, size => Int(size))
  Order { lids: sizes, bowls: sizes }
}

pub fn Order.answer(self, lid: Piece, bowl: Piece) -> Answer {
  require lid < @lids.size, bowl < @bowls.size

  if @lids[lid] < @bowls[bowl] { return :falls_in }
  if @lids[lid] > @bowls[bowl] { :overhangs } else { :fits }
}

// Whether each of `count` sizes belongs to exactly one of `count` pieces.
pub fn is_ranking(sizes: [Int], count: Count) -> Bool {
  sizes.size == count
    and (every piece in 0..count { 0 <= sizes[piece] < count })
    and (every size in 0..count { sizes.has(size) })
    and (every a in 0..count {
      every b in 0..count { a == b or sizes[a] != sizes[b] }
    })
}

pub fn Order.gives(self, clue: Clue) -> Bool {
  clue.lid < @lids.size and clue.bowl < @bowls.size and @answer(clue.lid, clue.bowl) == clue.answer
}

// Whether this is a complete size order that would have given every one of the clues.
pub fn Order.explains(self, count: Count, clues: [Clue]) -> Bool {
  is_ranking(@lids, count) and is_ranking(@bowls, count) and clues.all(clue => @gives(clue))
}

// Whether every complete size order that explains the clues gives this one too.
pub spec fn implies(count: Count, clues: [Clue], clue: Clue) -> Bool {
  every order: Order {
    if order.explains(count, clues) { order.gives(clue) }
  }
}

// Whether some complete size order explains the clues, and gives this one too.
pub spec fn is_possible(count: Count, clues: [Clue], clue: Clue) -> Bool {
  any order: Order { order.explains(count, clues) and order.gives(clue) }
}

// Whether the clues leave the pair just one answer.
pub spec fn settles(count: Count, clues: [Clue], pair: Pair) -> Bool {
  any answer: Answer { implies(count, clues, pair.answered(answer)) }
}

// Whether they would with one more clue.
pub spec fn would_settle(count: Count, clues: [Clue], clue: Clue, pair: Pair) -> Bool {
  any answer: Answer {
    every order: Order {
      if order.explains(count, clues) and order.gives(clue) { order.gives(pair.answered(answer)) }
    }
  }
}

// How many other pairs one more clue would settle.
pub spec fn gives_away(count: Count, clues: [Clue], clue: Clue) -> Int {
  opaque

  all_pairs(count).count(
    pair => pair != clue.pair()
      and would_settle(count, clues, clue, pair)
      and not settles(count, clues, pair)
  )
}

// A complete order leaves no lid without a bowl, and gives no lid two.
pub proof fn each_lid_fits_one_bowl(order: Order, count: Count, clues: [Clue], lid: Piece) {
  require order.explains(count, clues), lid < count
  claim any bowl in 0..count { order.answer(lid, bowl) == :fits }
  claim every a in 0..count {
    every b in 0..count {
      if order.answer(lid, a) == :fits and order.answer(lid, b) == :fits { a == b }
    }
  }

  if order.bowls.find(order.lids[lid]) is some(bowl) { prove order.answer(lid, bowl) == :fits }
}
