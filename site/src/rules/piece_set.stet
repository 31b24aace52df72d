// Sets of lids or of bowls, kept as bits because the search makes millions of them.
import ./sizes { Answer, Piece }

pub type PieceSet = Int where 0 <= it < 4096

pub const everything: PieceSet = 4095

pub fn has(set: PieceSet, piece: Piece) -> Bool { ((set >> piece) & 1) == 1 }

pub fn plus(set: PieceSet, added: Piece) -> PieceSet {
  claim every piece: Piece { has(result, piece) == (has(set, piece) or piece == added) }

  set | (1 << added)
}

pub fn union(a: PieceSet, b: PieceSet) -> PieceSet {
  claim every piece: Piece { has(result, piece) == (has(a, piece) or has(b, piece)) }

  a | b
}

pub fn others(set: PieceSet) -> PieceSet {
  claim every piece: Piece { has(result, piece) == not has(set, piece) }

  set ^ everything
}

pub fn is_within(part: PieceSet, whole: PieceSet) -> Bool {
  claim result == every piece in 0..12 {
    if has(part, piece) { has(whole, piece) }
  }

  (part & whole) == part
}

// The pieces on the other shelf, sorted by the answer that one piece has with them.
pub data Piles { falls_in: PieceSet = 0, fits: PieceSet = 0, overhangs: PieceSet = 0 }

pub fn Piles.holds(self, piece: Piece, answer: Answer) -> Bool {
  match answer {
    :falls_in => has(@falls_in, piece)
    :fits => has(@fits, piece)
    :overhangs => has(@overhangs, piece)
  }
}

pub fn Piles.add(edit self, added: Piece, pile: Answer) {
  claim every piece: Piece {
    every answer: Answer {
      @holds(piece, answer) == (old @holds(piece, answer) or (piece == added and answer == pile))
    }
  }

  match pile {
    :falls_in => @falls_in = plus(@falls_in, added)
    :fits => @fits = plus(@fits, added)
    :overhangs => @overhangs = plus(@overhangs, added)
  }
}
