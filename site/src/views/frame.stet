// Turns the diagram's columns and lanes into coordinates. Sizes run from left to right, or on a
// narrow screen from top to bottom. The pieces that haven't been tried wait in a tray underneath.
//
// Pieces never shrink and the width is given, so a crowd makes the diagram taller. It's a stack of
// tiers, which are its lanes, or its columns when it's upright. A tier whose pieces would leave no
// gap for threads staggers them over several rows.
import ../rules/chains { Item }
import ../rules/layout { Layout, Spot }
import ../rules/legs { Area, Pixel }
import ../rules/routing { Board, Link, Post }
import ../rules/sizes { Clue, Count, pieces }

pub data Point { x: F64, y: F64 }

const margin = 26.0
const lanes_from = 24.0
const usual_lanes_height = 334.0
const wide_width = 790.0
const upright_width = 384.0
const narrowest = 120.0
const tray_step = 32.0
const tray_row_height = 26.0
const tray_gap = 8.0
const empty_tier_height = 23.0

// The room that a piece needs at a scale of 1, with its outline.
const piece_width = 31.0
const single_height = 20.0
const matched_height = 34.0

// A thread keeps this far from a piece that isn't its own.
const clearance = 4.0

// The least gap between two pieces, which lets a thread through with its clearance on both sides.
// Upright, all of the threads go down one narrow sheet, so several have to fit side by side.
const wide_gap = 12.0
const upright_gap = 22.0

// What there is to draw on.
pub data Sheet { width: F64, is_upright: Bool }

// The sheet is stretched to fill its panel. So it's no wider than that, which would shrink the
// labels, unless the panel has collapsed.
pub fn Sheet.new(panel_width: F64, is_upright: Bool) -> Sheet {
  widest = if is_upright { upright_width } else { wide_width }
  Sheet { width: panel_width.clamp(narrowest, widest), is_upright }
}

fn Sheet.gap(self) -> F64 {
  if @is_upright { upright_gap } else { wide_gap }
}

// How many lanes fit without staggering, or none if the sheet grows to hold them all.
pub fn Sheet.room_for_lanes(self) -> Int? {
  if @is_upright {
    whole(((@width - lanes_from + @gap()) / (piece_width + @gap())).floor())
  } else {
    none
  }
}

fn whole(number: F64) -> Int { number.to_int() else panic("a sheet's measures are finite") }

fn nearest(number: F64) -> Int { whole(number.round()) }

// The spot's tier, and its slot along that tier.
fn Sheet.tier_and_slot(self, spot: Spot) -> (Int, Int) {
  if @is_upright { (spot.column, spot.lane) } else { (spot.lane, spot.column) }
}

pub data Tier { top: F64, rows: Int, row_height: F64 }

pub fn Tier.height(self) -> F64 { F64(@rows) * @row_height }

pub type Frame {
  pub readonly sheet: Sheet,
  pub readonly count: Count,
  pub readonly tiers: List<Tier> = [],
  pub readonly tray_top: F64 = 0.0,
  lanes: Int,
}

pub fn Frame.new(sheet: Sheet, layout: Layout) -> Frame {
  var frame = Frame { sheet, count: layout.known.count, lanes: layout.lanes }
  var top = if sheet.is_upright { 8.0 } else { lanes_from }
  for at in 0..if sheet.is_upright { 2 * frame.count - 1 } else { frame.lanes } {
    tier = frame.fit_tier(layout, at, top)
    top += tier.height()
    frame.tiers.push(tier)
  }

  frame.tray_top = top + 4.0
  frame
}

fn Frame.fit_tier(self, layout: Layout, at: Int, top: F64) -> Tier {
  var slots = List<Int>(), tallest = 0.0
  for piece in pieces(@count) {
    for item in [Item.lid(piece), :bowl(piece)] {
      (tier, slot) = @sheet.tier_and_slot(layout.spot_of(item) else continue)
      if tier != at { continue }
      slots.push(slot)
      tallest = max(tallest, height_of(layout, item))
    }
  }

  // Pieces that are this many slots apart can share a row.
  apart = whole(((piece_width * @hung_scale() + @sheet.gap()) / @slot_width()).ceil())
  var rows = 1
  while slots.any(a => slots.any(b => a < b < a + apart and a % rows == b % rows)) { rows += 1 }

  least = if @sheet.is_upright { empty_tier_height } else { usual_lanes_height / F64(@lanes) }
  Tier { top, rows, row_height: max(tallest * @hung_scale() + @sheet.gap(), least) }
}

fn height_of(layout: Layout, item: Item) -> F64 {
  if layout.is_matched(item) { matched_height } else { single_height }
}

// Pieces grow where there are few lanes, and the width to spare.
fn Frame.hung_scale(self) -> F64 {
  if @sheet.is_upright { return 1.0 }
  roomy = min(usual_lanes_height / F64(@lanes) / 30.0, 1.7)
  max(roomy * @sheet.width / wide_width, 1.0)
}

pub fn Frame.scale(self, layout: Layout, item: Item) -> F64 {
  if layout.spot_of(item) is none { 1.0 } else { @hung_scale() }
}

fn Frame.slot_width(self) -> F64 {
  if @sheet.is_upright {
    return (@sheet.width - lanes_from - piece_width) / F64(max(@lanes - 1, 1))
  }

  (@sheet.width - 2.0 * margin) / F64(max(2 * @count - 2, 1))
}

fn Frame.slot_middle(self, slot: Int) -> F64 {
  first = if @sheet.is_upright { lanes_from + piece_width / 2.0 } else { margin }
  first + @slot_width() * F64(slot)
}

// The point that's at this size, and level with `beside`.
pub fn Frame.at_size(self, size: Int, beside: Point) -> Point {
  if not @sheet.is_upright { return Point { ..beside, x: @slot_middle(2 * size) } }
  tier = @tiers[2 * size]
  Point { ..beside, y: tier.top + tier.height() / 2.0 }
}

pub fn Frame.tick(self, size: Int) -> Point { @at_size(size, Point { x: 8.0, y: 8.0 }) }

pub fn Frame.rule(self, size: Int) -> (Point, Point) {
  from = Point { x: lanes_from, y: lanes_from }
  to = Point { x: @sheet.width, y: @tray_top - 4.0 }
  (@at_size(size, from), @at_size(size, to))
}

pub fn Frame.place(self, layout: Layout, item: Item) -> Point {
  (at, slot) = @sheet.tier_and_slot(layout.spot_of(item) else return @in_tray(item))
  tier = @tiers[at]
  Point { x: @slot_middle(slot), y: tier.top + tier.row_height * (F64(slot % tier.rows) + 0.5) }
}

// The points that each of these threads goes through, from its smaller piece to its larger.
pub fn Frame.routes(self, layout: Layout, threads: [Clue]) -> List<List<Pixel>> {
  posts = layout.hung_items().map(item => @post(layout, item))
  links = threads.map(thread => {
    (from, to) = layout.tie_of(thread) else panic("a thread's pieces have been tried")
    Link { from, to }
  })

  // Threads keep off the sizes' names and the tray, and may stray a little into the panel's edge.
  past_names = whole(lanes_from - clearance)
  bounds = Area {
    left: if @sheet.is_upright { past_names } else { 0 },
    top: if @sheet.is_upright { 0 } else { past_names },
    right: nearest(@sheet.width + 1.5 * clearance),
    bottom: nearest(@tray_top),
  }

  routing.routes(Board { posts, bounds, is_upright: @sheet.is_upright }, links)
}

fn Frame.post(self, layout: Layout, item: Item) -> Post {
  (at, scale) = (@place(layout, item), @hung_scale())
  across = piece_width * scale / 2.0 + clearance
  down = height_of(layout, item) * scale / 2.0 + clearance

  // A lid's knob reaches a little farther up than a bowl's foot does down.
  level = at.y - scale
  Post {
    middle: Pixel { x: nearest(at.x), y: nearest(at.y) },
    area: Area {
      left: nearest(at.x - across),
      top: nearest(level - down),
      right: nearest(at.x + across),
      bottom: nearest(level + down),
    },
  }
}

pub fn Frame.height(self) -> F64 { @in_tray(:bowl(@count - 1)).y + 15.0 }

// The lids go beside the bowls if there's room, and otherwise above them, in as many rows as it
// takes.
fn Frame.in_tray(self, item: Item) -> Point {
  rows = Int(@count).ceil_div(whole((@sheet.width / tray_step).floor()))
  in_a_row = Int(@count).ceil_div(rows)
  half_row = tray_step * F64(in_a_row) / 2.0
  (aside, below) = if @sheet.is_upright or 4.0 * half_row + tray_gap > @sheet.width {
    (0.0, tray_row_height * F64(rows))
  } else {
    (half_row + tray_gap / 2.0, 0.0)
  }

  left = @sheet.width / 2.0 - half_row + tray_step / 2.0
  (piece, first) = match item {
    :lid(lid) => (lid, Point { x: left - aside, y: @tray_top + 16.0 })
    :bowl(bowl) => (bowl, Point { x: left + aside, y: @tray_top + 15.0 + below })
  }

  Point {
    x: first.x + tray_step * F64(piece % in_a_row),
    y: first.y + tray_row_height * F64(piece / in_a_row),
  }
}
