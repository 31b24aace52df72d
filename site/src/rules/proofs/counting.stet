// Counts the ways to rank the pieces of one shelf that aren't `placed` yet, for the proof that the
// search's totals can't overflow. Each count is of the pieces before `limit`. None of this is
// built.
import ../evidence { Shelf }
import ../piece_set { PieceSet, has, is_within, plus }
import ../sizes { Count, Piece, full_set }

pub const twelve_factorial = 479_001_600

pub type Limit = Int where 0 <= it <= full_set

spec fn factorial(n: Int) -> Int {
  claim result >= 1

  if n <= 0 { 1 } else { n * factorial(n - 1) }
}

spec fn pieces_left(placed: PieceSet, limit: Limit) -> Int {
  claim 0 <= result <= limit

  if limit == 0 { return 0 }
  pieces_left(placed, limit - 1) + Int(not has(placed, limit - 1))
}

// A piece is its own twin.
spec fn twins_left(shelf: Shelf, placed: PieceSet, piece: Piece, limit: Limit) -> Int {
  claim 0 <= result <= pieces_left(placed, limit)
  claim (result == 0)
    == every twin in 0..limit { has(placed, twin) or not shelf.are_twins(twin, piece) }

  if limit == 0 { return 0 }
  last = limit - 1
  twins_left(shelf, placed, piece, last)
    + Int(not has(placed, last) and shelf.are_twins(last, piece))
}

pub spec fn rankings_left(placed: PieceSet, limit: Limit) -> Int {
  opaque

  claim 1 <= result <= twelve_factorial

  left: Limit = pieces_left(placed, limit)
  prove factorial(left) <= twelve_factorial by { cases left }
  factorial(left)
}

// How many of those rankings each tidy one stands for.
pub spec fn shuffles_left(shelf: Shelf, placed: PieceSet, limit: Limit) -> Int {
  claim result >= 1

  if limit == 0 { return 1 }
  last = limit - 1
  if has(placed, last) { return shuffles_left(shelf, placed, last) }
  (twins_left(shelf, placed, last, last) + 1) * shuffles_left(shelf, placed, last)
}

pub proof fn shuffles_are_rankings(shelf: Shelf, placed: PieceSet, limit: Limit) {
  claim shuffles_left(shelf, placed, limit) <= rankings_left(placed, limit)

  if limit > 0 {
    last = limit - 1
    shuffles_are_rankings(shelf, placed, last)
  }
}

pub proof fn next_shuffles(shelf: Shelf, piece: Piece) {
  claim shuffles_left(shelf, 0, piece + 1)
    == shuffles_left(shelf, 0, piece) * (shelf.earlier_twins[piece].count_ones() + 1)

  bits_count_twins(shelf, piece, piece)
  all_bits_are_low(shelf.earlier_twins[piece], piece)
}

spec fn low_bits(set: PieceSet, limit: Limit) -> Int {
  opaque

  (set & (4095 >> (full_set - limit))).count_ones()
}

proof fn next_bit(set: PieceSet, piece: Piece) {
  claim low_bits(set, piece + 1) == low_bits(set, piece) + Int(has(set, piece))
}

proof fn all_bits_are_low(set: PieceSet, limit: Limit) {
  require every piece in 0..12 { piece < limit or not has(set, piece) }
  claim low_bits(set, limit) == set.count_ones()
}

proof fn bits_count_twins(shelf: Shelf, piece: Piece, limit: Limit) {
  require limit <= piece
  claim low_bits(shelf.earlier_twins[piece], limit) == twins_left(shelf, 0, piece, limit)

  if limit > 0 {
    bits_count_twins(shelf, piece, limit - 1)
    next_bit(shelf.earlier_twins[piece], limit - 1)
  }
}

// Whether the piece is the first of its twins that's left.
pub spec fn is_next(shelf: Shelf, placed: PieceSet, piece: Piece) -> Bool {
  not has(placed, piece) and is_within(shelf.earlier_twins[piece], placed)
}

proof fn twins_count_alike(shelf: Shelf, placed: PieceSet, a: Piece, b: Piece, limit: Limit) {
  claim if shelf.are_twins(a, b) {
    twins_left(shelf, placed, a, limit) == twins_left(shelf, placed, b, limit)
  }

  if limit > 0 { twins_count_alike(shelf, placed, a, b, limit - 1) }
}

proof fn one_fewer(shelf: Shelf, placed: PieceSet, piece: Piece, other: Piece, limit: Limit) {
  require not has(placed, piece)
  claim pieces_left(plus(placed, piece), limit) == pieces_left(placed, limit) - Int(piece < limit)
  claim twins_left(shelf, plus(placed, piece), other, limit)
    == twins_left(shelf, placed, other, limit)
      - Int(piece < limit and shelf.are_twins(piece, other))

  if limit > 0 { one_fewer(shelf, placed, piece, other, limit - 1) }
}

// Placing one of n twins divides their n! shuffles by n.
proof fn shuffles_divide(shelf: Shelf, placed: PieceSet, piece: Piece, limit: Limit) {
  require is_next(shelf, placed, piece)
  claim if limit <= piece {
    shuffles_left(shelf, placed, limit) == shuffles_left(shelf, plus(placed, piece), limit)
  }

  claim if limit > piece {
    shuffles_left(shelf, placed, limit)
      == twins_left(shelf, placed, piece, limit) * shuffles_left(shelf, plus(placed, piece), limit)
  }

  if limit > 0 {
    last = limit - 1
    shuffles_divide(shelf, placed, piece, last)
    one_fewer(shelf, placed, piece, last, last)
    twins_count_alike(shelf, placed, piece, last, last)
  }
}

// How many of the pieces left have a twin left before `next`.
spec fn pieces_met(shelf: Shelf, placed: PieceSet, next: Limit, limit: Limit) -> Int {
  claim 0 <= result <= pieces_left(placed, limit)

  if limit == 0 { return 0 }
  last = limit - 1
  pieces_met(shelf, placed, next, last)
    + Int(not has(placed, last) and twins_left(shelf, placed, last, next) > 0)
}

proof fn twins_are_met(shelf: Shelf, placed: PieceSet, piece: Piece, limit: Limit) {
  claim pieces_met(shelf, placed, piece + 1, limit)
    >= pieces_met(shelf, placed, piece, limit)
      + if is_next(shelf, placed, piece) { twins_left(shelf, placed, piece, limit) } else { 0 }

  if limit > 0 { twins_are_met(shelf, placed, piece, limit - 1) }
}

// How many of the rankings left begin with this piece or a twin of it.
pub spec fn rankings_from(shelf: Shelf, placed: PieceSet, piece: Piece, count: Count) -> Int {
  opaque

  claim result >= 0

  twins_left(shelf, placed, piece, count) * factorial(pieces_left(placed, count) - 1)
}

// How many begin with a piece before `next`, or a twin of one.
pub spec fn rankings_before(shelf: Shelf, placed: PieceSet, next: Limit, count: Count) -> Int {
  opaque

  claim 0 <= result <= rankings_left(placed, count)

  left = pieces_left(placed, count)
  proof mul_monotonic(pieces_met(shelf, placed, next, count), left, factorial(left - 1))
  pieces_met(shelf, placed, next, count) * factorial(left - 1)
}

pub proof fn rankings_add_up(shelf: Shelf, placed: PieceSet, piece: Piece, count: Count) {
  claim rankings_before(shelf, placed, piece + 1, count)
    >= rankings_before(shelf, placed, piece, count)
      + if is_next(shelf, placed, piece) { rankings_from(shelf, placed, piece, count) } else { 0 }

  twins_are_met(shelf, placed, piece, count)
}

// Taking a piece back multiplies both sides of a bound by the number of its twins.
pub proof fn bound_scales(
  shelf: Shelf,
  placed: PieceSet,
  piece: Piece,
  count: Count,
  low: Int,
  high: Int,
) {
  require piece < count, is_next(shelf, placed, piece)
  require low * shuffles_left(shelf, plus(placed, piece), count)
    <= high * rankings_left(plus(placed, piece), count)
  claim low * shuffles_left(shelf, placed, count)
    <= high * rankings_from(shelf, placed, piece, count)

  shuffles_divide(shelf, placed, piece, count)
  one_fewer(shelf, placed, piece, piece, count)
  twins = twins_left(shelf, placed, piece, count)
  (shuffles, rankings) =
    (shuffles_left(shelf, plus(placed, piece), count), rankings_left(plus(placed, piece), count))
  mul_monotonic(low * shuffles, high * rankings, twins)
}
