// What the page calls things. Lids have letters and bowls have numbers.
import ./rules/backstory { Origin }
import ./rules/chains { Item }
import ./rules/sizes { Answer, Clue, Pair, Piece, Span }

pub fn letter(lid: Piece) -> Text { "{Char(u8(65 + lid))}" }

pub fn number(bowl: Piece) -> Text { "{bowl + 1}" }

pub table verb(answer: Answer) -> Str {
  :falls_in  => "falls into"
  :fits      => "fits"
  :overhangs => "overhangs"
}

pub table outcome(answer: Answer) -> Str {
  :falls_in  => "falls in"
  :fits      => "fits"
  :overhangs => "overhangs"
}

pub table noun(answer: Answer) -> Str {
  :falls_in  => "fall"
  :fits      => "fit"
  :overhangs => "overhang"
}

pub fn article(answer: Answer) -> Str {
  if answer == :overhangs { "an" } else { "a" }
}

pub fn capitalized(word: Str) -> Text { word[..1].upper_ascii() + word[1..] }

pub fn sentence(clue: Clue) -> Text {
  "Lid {letter(clue.lid)} {verb(clue.answer)} bowl {number(clue.bowl)}"
}

pub fn source(origin: Origin) -> Text {
  match origin.departure {
    :played_on(kept) => "Try {kept} of game {origin.game}"
    :struck_out(struck) => "Game {origin.game} without try {struck}"
  }
}

pub fn dropped(first: Pair, later: Int) -> Text {
  tried = "lid {letter(first.lid)} on bowl {number(first.bowl)}"
  others = if later == 0 { "" } else { ", with {later} more" }
  "Another tab changed the game, so the try of {tried} was dropped{others}."
}

pub fn mark(item: Item) -> Text {
  match item {
    :lid(lid) => letter(lid)
    :bowl(bowl) => number(bowl)
  }
}

// Sizes are given as ordinals, so that they aren't taken for the numbers of bowls.
pub fn ordinal(size: Int) -> Text {
  match size {
    0 => "1st"
    1 => "2nd"
    2 => "3rd"
    else => "{size + 1}th"
  }
}

pub fn size_of(item: Item, span: Span) -> Text {
  kind = if item is :lid(_) { "Lid" } else { "Bowl" }
  up_to = if span.largest == span.smallest { "" } else { " to {ordinal(span.largest)}" }
  "{kind} {mark(item)}: {ordinal(span.smallest)}{up_to} smallest"
}
