// What the page calls things. Lids have letters and bowls have numbers.
import ./rules/sizes { Answer, Clue, Piece }

pub fn letter(lid: Piece) -> Text { "{Char(u8(65 + lid))}" }

pub fn number(bowl: Piece) -> Text { "{bowl + 1}" }

pub table verb(answer: Answer) -> Str {
  :falls_in  => "falls into"
  :fits      => "fits"
  :overhangs => "overhangs"
}

pub fn sentence(clue: Clue) -> Text {
  "Lid {letter(clue.lid)} {verb(clue.answer)} bowl {number(clue.bowl)}"
}
