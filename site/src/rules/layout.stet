// Where the pieces go in the diagram. A piece's column is the middle of the sizes that it might
// have, so every thread runs from small to large. Its lane means nothing, and is chosen to keep the
// threads clear.
import ./chains { Item, ends, essential }
import ./knowledge { Knowledge }
import ./sizes { Clue, Order, Span }

const sweeps = 3

// What each flaw costs. A piece that's in a thread's way makes it bend.
const cost_of_overlap = 1_000_000
const cost_of_blocking = 300
const cost_of_crossing = 8

// Columns are half a size apart.
pub data Spot { column: Int, lane: Int }

// A lid that has been seen to fit shares its bowl's knot.
data Knot { item: Item, spot: Spot }

pub type Layout {
  pub readonly known: Knowledge,
  pub readonly lanes: Int,
  pub readonly threads: List<Clue>,
  knots: List<Knot>,
}
  // Each thread is a miss that the player has seen.
  claim every thread in @threads { @known.clues.has(thread) and thread.answer != :fits }
  // With the lids that sit on their bowls, the threads say all that the answers did.
  claim every order: Order {
    (order.explains(@known.count, @threads) and keeps_lids_on(order, @known))
      == order.explains(@known.count, @known.clues)
  }

spec fn keeps_lids_on(order: Order, known: Knowledge) -> Bool {
  every lid in 0..known.count {
    if known.bowl_under(lid) is some(bowl) { order.gives(Clue { lid, bowl, answer: :fits }) }
  }
}

// Pieces stay near their lanes in `previous`, so that the eye can follow them. If there's only
// `room` for so many lanes, it takes more only where a column needs them.
pub fn Layout.new(known: Knowledge, previous: Layout? = none, room: Int? = none) -> Layout {
  claim result.known.count == known.count and result.known.clues == known.clues

  wanted_lanes = min(Int(known.count) + 1, 11)
  usual_lanes = min(wanted_lanes, room else wanted_lanes)
  knots = tried_knots(known).map(item => Knot {
    item,
    spot: Spot {
      column: span_of(known, item).twice_middle(),
      lane: previous?.spot_of(item)?.lane else usual_lanes / 2,
    },
  })

  fullest = knots.map(a => knots.count(b => a.spot.column == b.spot.column)).max() else 0
  threads = essential(known.clues).filter(clue => clue.answer != :fits)
  var layout = Layout { known, lanes: max(usual_lanes, fullest), threads, knots }
  layout.untangle()
  layout.center()
  layout
}

// None for a piece that hasn't been tried.
pub fn Layout.spot_of(self, item: Item) -> Spot? { @knots[try @find(item)].spot }

// An item for each knot, in the order that a Tie counts them.
pub fn Layout.hung_items(self) -> List<Item> { @knots.map(knot => knot.item) }

pub fn Layout.is_matched(self, item: Item) -> Bool {
  knot_of(@known, item) is :bowl(bowl) and @known.lid_on(bowl) is not none
}

pub fn span_of(known: Knowledge, item: Item) -> Span {
  match item {
    :lid(lid) => known.possible.lid_spans[lid]
    :bowl(bowl) => known.possible.bowl_spans[bowl]
  }
}

fn knot_of(known: Knowledge, item: Item) -> Item {
  if item is :lid(lid) and known.bowl_under(lid) is some(bowl) { :bowl(bowl) } else { item }
}

fn tried_knots(known: Knowledge) -> List<Item> {
  var items = List<Item>()
  for clue in known.clues {
    for item in [knot_of(known, :lid(clue.lid)), :bowl(clue.bowl)] {
      if not items.has(item) { items.push(item) }
    }
  }

  items
}

fn Layout.find(self, item: Item) -> Size? {
  wanted = knot_of(@known, item)
  @knots.find_where(knot => knot.item == wanted)
}

// The two knots that a thread joins.
pub type Tie = (Size, Size)

pub fn Layout.tie_of(self, thread: Clue) -> Tie? {
  (smaller, larger) = ends(thread)
  (try @find(smaller), try @find(larger))
}

// A lid that sits on its bowl shares that bowl's threads.
pub fn Layout.is_tied_to(self, item: Item, thread: Clue) -> Bool {
  @find(item) is some(knot) and @tie_of(thread) is some(tie) and (tie.0 == knot or tie.1 == knot)
}

// Moves each knot in turn to the lane where it's least in the way.
fn Layout.untangle(edit self) {
  ties = @threads.filter_map(thread => @tie_of(thread))
  lanes = List.filled_by(@lanes, lane => Int(lane))
  for _ in 0..sweeps {
    for at in reverse 0..@knots.size {
      column = @knots[at].spot.column
      best = lanes.min_by(lane => @cost(ties, at, Spot { column, lane })) else continue
      @knots[at].spot.lane = best
    }
  }
}

// Knots that are tied together can't leave the edge one at a time, so this moves them all at once.
fn Layout.center(edit self) {
  taken = @knots.map(knot => knot.spot.lane)
  (some(first), some(last)) = (taken.min(), taken.max()) else return
  shift = (@lanes - 1 - last - first) / 2
  for edit knot in @knots { knot.spot.lane += shift }
}

fn Layout.cost(self, ties: [Tie], moved: Size, spot: Spot) -> Int {
  for at, knot in @knots {
    if at != moved and knot.spot == spot { return cost_of_overlap }
  }

  var total = (spot.lane - @knots[moved].spot.lane).abs() + 2 * (spot.lane - @lanes / 2).abs()
  for tie in ties {
    (from, to) = (@knots[tie.0].spot, @knots[tie.1].spot)
    if tie.0 == moved {
      total += @thread_cost(ties, moved, Line { from: spot, to })
    } else if tie.1 == moved {
      total += @thread_cost(ties, moved, Line { from, to: spot })
    } else {
      total += Line { from, to }.grazing(spot)
    }
  }

  total
}

fn Layout.thread_cost(self, ties: [Tie], moved: Size, line: Line) -> Int {
  var total = 2 * (line.to.lane - line.from.lane).abs()
  for at, knot in @knots {
    if at != moved { total += line.grazing(knot.spot) }
  }

  for tie in ties {
    other = Line { from: @knots[tie.0].spot, to: @knots[tie.1].spot }
    if tie.0 != moved and tie.1 != moved and line.splits(other) and other.splits(line) {
      total += cost_of_crossing
    }
  }

  total
}

data Line { from: Spot, to: Spot }

// How many lanes the spot is to one side of the line, times the line's length in columns.
fn Line.side_of(self, spot: Spot) -> Int {
  (@to.column - @from.column) * (spot.lane - @from.lane)
    - (@to.lane - @from.lane) * (spot.column - @from.column)
}

fn Line.splits(self, other: Line) -> Bool { @side_of(other.from) * @side_of(other.to) < 0 }

// What it costs for the line to pass this near the spot. That's nothing from 0.7 of a lane away.
fn Line.grazing(self, spot: Spot) -> Int {
  if not (@from.column < spot.column < @to.column) { return 0 }
  length_squared = (@to.column - @from.column).pow(2) + (@to.lane - @from.lane).pow(2)
  max(cost_of_blocking - 2 * cost_of_blocking * @side_of(spot).pow(2) / length_squared, 0)
}
