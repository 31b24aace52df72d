// The lid in the player's hand.
import ./rules/sizes { Piece }

// A hand is `wanting` once a bowl has been chosen with no lid to try on it. A lid is `snatched` if
// another tab's save took it away, which the player may not have noticed.
pub type Hand = empty | wanting | holding(Piece) | snatched(Piece)

pub var state = Hand.empty

pub live held = if @state is :holding(lid) { some(lid) } else { none }

// The lid that the player means to try, whether or not it has been snatched.
pub live chosen = if @state is :snatched(lid) { some(lid) } else { @held }

pub fn hold(lid: Piece) { @state = :holding(lid) }

pub fn empty() { @state = :empty }

pub fn want_a_lid() { @state = :wanting }

pub fn snatch() {
  @state = if @chosen is some(lid) { :snatched(lid) } else { :empty }
}
