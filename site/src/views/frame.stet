// Turns the diagram's columns and lanes into coordinates. Sizes run from left to right, or on a
// narrow screen from top to bottom. The pieces that haven't been tried wait in a tray underneath.
import ../rules/chains { Item }
import ../rules/layout { Layout }
import ../rules/sizes { Count }

pub data Point { x: F64, y: F64 }

pub data Frame { count: Count, is_upright: Bool }

const margin = 26.0
const lanes_from = 24.0
const lanes_to = 358.0
const tray_step = 32.0

pub fn Frame.width(self) -> F64 {
  if @is_upright { 384.0 } else { 790.0 }
}

pub fn Frame.tray_top(self) -> F64 {
  if @is_upright { 52.0 * F64(@count) } else { 362.0 }
}

pub fn Frame.height(self) -> F64 {
  @tray_top() + if @is_upright { 56.0 } else { 30.0 }
}

fn Frame.point(self, column: Int, across: F64) -> Point {
  length = if @is_upright { @tray_top() } else { @width() }
  along = margin + (length - 2.0 * margin) * F64(column) / F64(max(2 * @count - 2, 1))
  if @is_upright { Point { x: across, y: along } } else { Point { x: along, y: across } }
}

pub fn Frame.in_lane(self, column: Int, lane: Int, lanes: Int) -> Point {
  @point(column, lanes_from + (lanes_to - lanes_from) * (F64(lane) + 0.5) / F64(lanes))
}

// Pieces grow where there are few lanes, and shrink where there's a crowd.
pub fn Frame.scale(self, layout: Layout, item: Item) -> F64 {
  if layout.spot_of(item) is none { return 1.0 }
  lane_width = (lanes_to - lanes_from) / F64(layout.lanes)
  min(lane_width / 30.0, if @is_upright { 1.0 } else { 1.7 })
}

pub fn Frame.tick(self, size: Int) -> Point { @point(2 * size, 8.0) }

pub fn Frame.rule(self, size: Int) -> (Point, Point) {
  (@point(2 * size, lanes_from), @point(2 * size, lanes_to))
}

pub fn Frame.place(self, layout: Layout, item: Item) -> Point {
  spot = layout.spot_of(item) else return @in_tray(item)
  @in_lane(spot.column, spot.lane, layout.lanes)
}

fn Frame.in_tray(self, item: Item) -> Point {
  half_row = tray_step * F64(@count) / 2.0
  (aside, below) = if @is_upright { (0.0, 26.0) } else { (half_row + 4.0, 0.0) }
  left = @width() / 2.0 - half_row + tray_step / 2.0
  match item {
    :lid(lid) => Point { x: left - aside + tray_step * F64(lid), y: @tray_top() + 16.0 }
    :bowl(bowl) => Point { x: left + aside + tray_step * F64(bowl), y: @tray_top() + 15.0 + below }
  }
}
