// The game in progress.
import ./rules/game { Game }
import ./rules/sizes { Pair, Piece }

pub var game = Game(12)

// A lid stays in hand after a miss, so that it can be taken along the shelf.
pub var held: Piece? = none
pub var needs_a_lid = false

pub live known = @game.known
pub live turn = @game.turns.last()

pub fn pick_up(lid: Piece) {
  @held = lid
  @needs_a_lid = false
}

pub fn put_down() { @held = none }

pub fn try_held_on(bowl: Piece) {
  if @held is some(lid) { try_pair(Pair { lid, bowl }) } else { @needs_a_lid = true }
}

pub fn try_pair(pair: Pair) {
  if @game.known.is_finished() { return }

  // The same try twice running is a slip of the finger, and its answer is still showing.
  if @game.known.clues.last()?.pair() != pair { @game.try_on(pair) }
  pick_up(pair.lid)
  if @game.known.bowl_under(pair.lid) == pair.bowl { @held = none }
}
