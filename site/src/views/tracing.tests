// Follows the diagram's threads by eye, a pixel at a time. It shares no geometry with the code.
import ../rules/sizes { Clue, Count, Pair }
import ../words { letter, number }
import ./frame { Point }

// A lit thread is 3 wide and a piece's outline 1.5, so they'd meet at 2.25.
const touching_distance = 2.5

// Two threads have merged if there's next to no daylight between them for a piece's width. This
// is the rule in README.md, and crowding.stet aims a little inside it.
const merging_distance = 2.5
const merging_length = 29

pub data Outline { left: F64, right: F64, top: F64, bottom: F64 }

pub data Traced { clue: Clue, points: List<Point> }

// The lids' outlines come first and then the bowls', each in shelf order.
pub data Picture {
  count: Count,
  fitted: List<Pair>,
  outlines: List<Outline>,
  threads: List<Traced>,
}

// A lid and the bowl that it sits on are one piece, with a name such as "A11".
fn Picture.name(self, at: Int) -> Text {
  if @fitted.first_where(pair => pair.lid == at or @count + pair.bowl == at) is some(pair) {
    return "{letter(pair.lid)}{number(pair.bowl)}"
  }

  if at < @count { letter(at) } else { number(at - @count) }
}

// The two pieces of a miss, with the smaller first.
fn Picture.pieces_of(self, miss: Clue) -> List<Text> {
  names = [@name(miss.lid), @name(@count + miss.bowl)]
  if miss.answer == :overhangs { names.reversed() } else { names }
}

fn Outline.is_touched_at(self, point: Point) -> Bool {
  @left - touching_distance <= point.x <= @right + touching_distance
    and @top - touching_distance <= point.y <= @bottom + touching_distance
}

fn Traced.pixels(self) -> List<Point> {
  var pixels: List<Point> = [@points[0]]
  for at in 1..@points.size {
    (from, to) = (@points[at - 1], @points[at])
    (x, y) = (to.x - from.x, to.y - from.y)
    steps = (x * x + y * y).sqrt().ceil().to_int() else panic("a thread has no length")
    for step in 1..=steps {
      part = F64(step) / F64(steps)
      pixels.push(Point { x: from.x + x * part, y: from.y + y * part })
    }
  }

  pixels
}

// The pieces that a thread touches, in the order that it meets them.
fn Picture.touched_by(self, thread: Traced) -> List<Text> {
  pixels = thread.pixels()
  var met = List<(Int, Text)>()
  for at, outline in @outlines {
    met.push((pixels.find_where(pixel => outline.is_touched_at(pixel)) else continue, @name(at)))
  }

  var names = List<Text>()
  for (_, name) in met.sorted() {
    if not names.has(name) { names.push(name) }
  }

  names
}

// What each thread seems to tie together, such as "A11-8".
pub fn Picture.ties(self) -> List<Text> {
  @threads.map(thread => @touched_by(thread).join("-")).sorted()
}

// The misses whose threads touch the piece that has this outline.
pub fn Picture.threads_at(self, at: Int) -> List<Clue> {
  @threads.filter(thread => @touched_by(thread).has(@name(at))).map(thread => thread.clue)
}

fn Picture.is_on(self, point: Point, name: Str) -> Bool {
  for at, outline in @outlines {
    if outline.is_touched_at(point) and @name(at) == name { return true }
  }

  false
}

// Each thread starts on its smaller piece, ends on its larger, and touches no other on the way.
pub fn Picture.expect_true_ties(self) {
  for thread in @threads {
    own = @pieces_of(thread.clue)
    expect @touched_by(thread) == own
    expect @is_on(thread.points[0], own[0])
    expect @is_on(thread.points[thread.points.size - 1], own[1])
  }
}

fn Traced.passes_near(self, point: Point) -> Bool {
  for at in 1..@points.size {
    (from, to) = (@points[at - 1], @points[at])
    (x, y) = (to.x - from.x, to.y - from.y)
    if x == 0.0 and y == 0.0 { continue }
    part = (((point.x - from.x) * x + (point.y - from.y) * y) / (x * x + y * y)).clamp(0.0, 1.0)
    (off_x, off_y) = (from.x + x * part - point.x, from.y + y * part - point.y)
    if off_x * off_x + off_y * off_y < merging_distance * merging_distance { return true }
  }

  false
}

fn runs_along(pixels: [Point], other: Traced) -> Bool {
  // Any run that's long enough includes one of these pixels.
  for start in 0..pixels.size by merging_length {
    if not other.passes_near(pixels[start]) { continue }
    var first = start, last = start
    while first > 0 and other.passes_near(pixels[first - 1]) { first -= 1 }
    while last + 1 < pixels.size and other.passes_near(pixels[last + 1]) { last += 1 }
    if last - first >= merging_length { return true }
  }

  false
}

// The threads that share no piece and yet merge, such as "A11-8 and 1-B".
pub fn Picture.merges(self) -> List<Text> {
  owners = @threads.map(thread => @pieces_of(thread.clue))
  pixels = @threads.map(thread => thread.pixels())
  var merges = List<Text>()
  for at, thread in @threads {
    for earlier in 0..at {
      if owners[at].any(name => owners[earlier].has(name)) { continue }
      if runs_along(pixels[at], @threads[earlier]) or runs_along(pixels[earlier], thread) {
        merges.push("{owners[earlier].join("-")} and {owners[at].join("-")}")
      }
    }
  }

  merges
}
