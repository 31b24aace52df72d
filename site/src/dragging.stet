// Carrying a lid to a bowl with a mouse or a finger.
import page
import ./hand
import ./play
import ./rules/sizes { Piece, pieces }
import ./winding

// A press that has moved fewer pixels than this is still just a click.
const slack = 6.0

pub data Carry {
  lid: Piece,
  pointer: Int,
  from: (F64, F64),
  offset: (F64, F64)? = none,
  over: Piece? = none,
}

pub var carry: Carry? = none

pub fn begin(lid: Piece, event: PointerEvent) {
  if event.button != 0 { return }
  play.pick_up(lid)
  @carry = Carry { lid, pointer: event.id, from: (event.x, event.y) }
}

pub fn move(event: PointerEvent) {
  carried = copy @carry else return
  if carried.pointer != event.id { return }
  (x, y) = (event.x - carried.from.0, event.y - carried.from.1)
  if carried.offset is none and x.abs() + y.abs() < slack { return }
  @carry = Carry { ..carried, offset: (x, y), over: bowl_at(event) }
}

pub fn drop(event: PointerEvent) {
  carried = copy @carry else return
  if carried.pointer != event.id { return }
  cancel()

  // The player may have put the lid down on the way, or chosen another.
  if hand.chosen != carried.lid { return }
  if carried.over is some(bowl) { play.try_held_on(bowl) }
}

pub fn cancel() { @carry = none }

fn bowl_at(event: PointerEvent) -> Piece? {
  tip = page.Rect { x: event.client_x, y: event.client_y, width: 1.0, height: 1.0 }
  for bowl in pieces(winding.known.count) {
    if page.rect("#bowl-{bowl}") is some(box) and box.overlaps(tip) { return bowl }
  }

  none
}
