part of legs

// The proof that a leg which seems to miss an area has no point in it. None of this is built.

// A line through the origin that has a point in a box has corners of the box on both sides.
proof fn corners_straddle(
  x: Int,
  y: Int,
  part: Int,
  whole: Int,
  left: Int,
  top: Int,
  right: Int,
  bottom: Int,
) {
  require whole > 0
  require left * whole <= x * part <= right * whole, top * whole <= y * part <= bottom * whole
  claim min(x * top, x * bottom) <= max(y * left, y * right)
  claim min(y * left, y * right) <= max(x * top, x * bottom)
}

// What must be so if a leg has a point in an area.
spec fn Leg.may_enter(self, area: Area) -> Bool {
  (x, y) = (@to.x - @from.x, @to.y - @from.y)
  (left, right) = (area.left - @from.x, area.right - @from.x)
  (top, bottom) = (area.top - @from.y, area.bottom - @from.y)
  max(@from.x, @to.x) >= area.left
    and min(@from.x, @to.x) <= area.right
    and max(@from.y, @to.y) >= area.top
    and min(@from.y, @to.y) <= area.bottom
    and min(x * top, x * bottom) <= max(y * left, y * right)
    and min(y * left, y * right) <= max(x * top, x * bottom)
}

proof fn point_enters(leg: Leg, area: Area, part: Int, whole: Int) {
  claim if whole > 0 and 0 <= part <= whole and leg.is_inside_at(area, part, whole) {
    leg.may_enter(area)
  }

  if whole > 0 and 0 <= part <= whole and leg.is_inside_at(area, part, whole) {
    (from, to) = (leg.from, leg.to)
    corners_straddle(
      to.x - from.x,
      to.y - from.y,
      part,
      whole,
      area.left - from.x,
      area.top - from.y,
      area.right - from.x,
      area.bottom - from.y,
    )
  }
}

proof fn enters_or_stays_out(leg: Leg, area: Area) {
  claim leg.may_enter(area) or leg.stays_out_of(area)

  prove every whole: Int {
    every part: Int {
      if whole > 0 and 0 <= part <= whole and leg.is_inside_at(area, part, whole) {
        leg.may_enter(area)
      }
    }
  } by {
    point_enters(leg, area, part, whole)
  }
}
