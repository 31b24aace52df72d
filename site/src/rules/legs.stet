// The straight stretches that a thread is made of, and what they come near.

part proofs/legs

pub data Pixel { x: Int, y: Int }

// A rectangle, including its edges.
pub data Area { left: Int, top: Int, right: Int, bottom: Int }

pub fn Area.has(self, pixel: Pixel) -> Bool {
  @left <= pixel.x <= @right and @top <= pixel.y <= @bottom
}

pub data Leg { from: Pixel, to: Pixel }

pub fn legs_of(route: [Pixel]) -> List<Leg> {
  List.filled_by(route.size - 1, at => Leg { from: route[at], to: route[at + 1] })
}

pub fn Leg.length(self) -> F64 { F64(@along(@to)).sqrt() }

// How far the pixel is along the leg, and how far to one side of it, each times the leg's length.
fn Leg.along(self, pixel: Pixel) -> Int {
  (@to.x - @from.x) * (pixel.x - @from.x) + (@to.y - @from.y) * (pixel.y - @from.y)
}

fn Leg.aside(self, pixel: Pixel) -> Int {
  (@to.x - @from.x) * (pixel.y - @from.y) - (@to.y - @from.y) * (pixel.x - @from.x)
}

// Whether the point that's `part` of the `whole` way along the leg is in the area.
spec fn Leg.is_inside_at(self, area: Area, part: Int, whole: Int) -> Bool {
  x = @from.x * (whole - part) + @to.x * part
  y = @from.y * (whole - part) + @to.y * part
  area.left * whole <= x <= area.right * whole and area.top * whole <= y <= area.bottom * whole
}

// No point of the leg is in the area, not even one between whole pixels.
pub spec fn Leg.stays_out_of(self, area: Area) -> Bool {
  opaque

  every whole: Int {
    every part: Int {
      if whole > 0 and 0 <= part <= whole { not @is_inside_at(area, part, whole) }
    }
  }
}

// Either the leg is wholly beyond one edge of the area, or the area is wholly to one side of it.
pub fn Leg.misses(self, area: Area) -> Bool {
  claim if result { @stays_out_of(area) }

  proof enters_or_stays_out(self, area)
  if max(@from.x, @to.x) < area.left or min(@from.x, @to.x) > area.right { return true }
  if max(@from.y, @to.y) < area.top or min(@from.y, @to.y) > area.bottom { return true }

  a = @aside(Pixel { x: area.left, y: area.top })
  b = @aside(Pixel { x: area.right, y: area.top })
  c = @aside(Pixel { x: area.left, y: area.bottom })
  d = @aside(Pixel { x: area.right, y: area.bottom })
  max(max(a, b), max(c, d)) < 0 or min(min(a, b), min(c, d)) > 0
}

// Part of a leg, which starts at 0 and ends at 1.
pub data Stretch { from: F64, to: F64 }

// An area that has every point within `distance` of the leg.
inline fn Leg.surroundings(self, distance: F64) -> Area {
  margin = distance.ceil().to_int() else panic("a distance is finite")
  Area {
    left: min(@from.x, @to.x) - margin,
    top: min(@from.y, @to.y) - margin,
    right: max(@from.x, @to.x) + margin,
    bottom: max(@from.y, @to.y) + margin,
  }
}

pub fn Leg.passes_near(self, pixel: Pixel, distance: F64) -> Bool {
  @surroundings(distance).has(pixel) and F64(@aside(pixel).abs()) <= distance * @length()
}

// The part of this leg that's within `distance` of the other.
pub inline fn Leg.stretch_near(self, other: Leg, distance: F64) -> Stretch? {
  if @misses(other.surroundings(distance)) { return none }
  reach = distance * other.length()
  far_end = F64(other.along(other.to)) + reach
  beside = stretch_between(-reach, reach, F64(other.aside(@from)), F64(other.aside(@to)))
  level = stretch_between(-reach, far_end, F64(other.along(@from)), F64(other.along(@to)))
  both = Stretch { from: max(beside.from, level.from), to: min(beside.to, level.to) }
  if both.from < both.to { both } else { none }
}

// Where a measure is from `low` to `high`, if it changes steadily from `start` to `end`.
fn stretch_between(low: F64, high: F64, start: F64, end: F64) -> Stretch {
  if start == end {
    return Stretch { from: 0.0, to: if low <= start <= high { 1.0 } else { 0.0 } }
  }

  (at_low, at_high) = ((low - start) / (end - start), (high - start) / (end - start))
  Stretch { from: max(min(at_low, at_high), 0.0), to: min(max(at_low, at_high), 1.0) }
}
