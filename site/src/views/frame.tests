// Without a browser, this can follow many more games than the diagram's page tests do.
import ../rules/chains { ends }
import ../rules/drawn { drawn_game, patterned_tries }
import ../rules/game { Game }
import ../rules/model { knowing }
import ./tracing { Outline, Picture, Traced }

type PanelWidth = Int where 120 <= it <= 1300

fn all_items(count: Count) -> List<Item> {
  pieces(count).map(lid => Item.lid(lid)) + pieces(count).map(bowl => Item.bowl(bowl))
}

// These measures come from the paths that Token draws.
fn outline(frame: Frame, layout: Layout, item: Item) -> Outline {
  (above, below) = match (item, layout.is_matched(item)) {
    (:lid(_), true) => (17.0, 0.0)
    (:bowl(_), true) => (0.0, 15.0)
    (:lid(_), false) => (10.0, 7.0)
    (:bowl(_), false) => (7.0, 8.0)
  }

  (at, scale) = (frame.place(layout, item), frame.scale(layout, item))
  Outline {
    left: at.x - 14.5 * scale,
    right: at.x + 14.5 * scale,
    top: at.y - above * scale,
    bottom: at.y + below * scale,
  }
}

fn expect_readable(frame: Frame, layout: Layout, panel_width: F64) {
  items = all_items(frame.count)
  expect items.all(item => frame.scale(layout, item) * panel_width >= frame.sheet.width)
  outlines = items.map(item => outline(frame, layout, item))
  for at, a in outlines {
    expect a.left >= 0.0 and a.right <= frame.sheet.width
    expect a.top >= 0.0 and a.bottom <= frame.height()
    for b in outlines[..at] {
      expect a.right <= b.left or b.right <= a.left or a.bottom <= b.top or b.bottom <= a.top
    }
  }
}

fn toward_large(frame: Frame, point: Point) -> F64 {
  if frame.sheet.is_upright { point.y } else { point.x }
}

fn expect_in_order(frame: Frame, layout: Layout) {
  for item in all_items(frame.count) {
    column = layout.spot_of(item)?.column else continue
    is_boxed = frame.sheet.is_upright and frame.tiers[column].rows > 1
    at = toward_large(frame, frame.place(layout, item))
    for size in 0..frame.count {
      tick = toward_large(frame, frame.tick(size))
      if column == 2 * size {
        expect at == tick or is_boxed
      } else {
        expect if column < 2 * size { at < tick } else { at > tick }
      }
    }
  }

  for thread in layout.threads {
    (smaller, larger) = ends(thread)
    expect toward_large(frame, frame.place(layout, smaller))
      < toward_large(frame, frame.place(layout, larger))
  }
}

fn picture_of(frame: Frame, layout: Layout) -> Picture {
  routes = frame.routes(layout, layout.threads)
  Picture {
    count: frame.count,
    fitted: layout.known.clues.filter(clue => clue.answer == :fits).map(clue => clue.pair()),
    outlines: all_items(frame.count).map(item => outline(frame, layout, item)),
    threads: List.filled_by(routes.size, at => Traced {
      clue: layout.threads[at],
      points: routes[at].map(pixel => Point { x: F64(pixel.x), y: F64(pixel.y) }),
    }),
  }
}

// The layout at the start and after each try. As on the page, each starts from the one before.
fn layouts_through(game: Game, sheet: Sheet) -> List<Layout> {
  var layouts = List<Layout>(), layout = Layout(game.known_after(0))
  for tries in 0..=game.turns.size {
    layout = Layout(game.known_after(tries), previous: layout, room: sheet.room_for_lanes())
    layouts.push(layout)
  }

  layouts
}

test "all through a game, each thread touches its own two pieces and no other" (
  count: Count,
  seed: u8,
  width: PanelWidth,
  is_upright: Bool,
) {
  set_time_limit(120s)
  sheet = Sheet(F64(width), is_upright)
  for layout in layouts_through(drawn_game(count, seed), sheet) {
    picture_of(Frame(sheet, layout), layout).expect_true_ties()
  }
}

// The narrowest diagrams in windows of 320 or more, which are at 320 and at 901.
fn narrowest_in_use(is_upright: Bool) -> F64 {
  if is_upright { 266.0 } else { 484.0 }
}

test "all through a game, threads that share no piece don't merge" (
  count: Count,
  seed: u8,
  wider_by: u8,
  is_upright: Bool,
) {
  set_time_limit(120s)
  sheet = Sheet(narrowest_in_use(is_upright) + F64(wider_by), is_upright)
  for layout in layouts_through(drawn_game(count, seed), sheet) {
    expect picture_of(Frame(sheet, layout), layout).merges() == []
  }
}

// The first sheet is that of a window 320 wide, with a scroll bar that takes up room.
test "nor do they in a game that follows a pattern, with up to 72 threads" {
  set_time_limit(480s)

  // In the last, a thread has to make room for a later one.
  seed = each(0, 1, 2, 3, 4, 5, 6, 7, 8, 9, 10, 11, 555)
  var game = Game(12)
  for pair in patterned_tries(seed) { _ = game.attempt(pair) }
  for (width, is_upright) in [(251.0, true), (266.0, true), (336.0, true), (484.0, false)] {
    sheet = Sheet(width, is_upright)
    for layout in layouts_through(game, sheet) {
      if layout.threads.size < 40 { continue }
      picture = picture_of(Frame(sheet, layout), layout)
      picture.expect_true_ties()
      expect picture.merges() == []
    }
  }
}

// A game that was played to get as many threads as it could.
const tangle = "H>3 B<4 L>11 K<9 K<11 K<12 C>8 E<10 B<5 E<11 B<12 L>6 G>2 C<5 J<10 D<12 K<8 D>3 I>3 I>8 D<5 L>7 J>7 D<4 H<4 L>4 G>4 F<11 L>8 B<2 G>1 D<2 E<9 H<9 D<9 F<10 B>3 F>3 H<2 B<1 E<4 I<5 J<2 D<10 A>3 I>6 I<10 F<9 G>9 F<12 K<1 I>7 B<11 C>3 J<9 A>6 C<2 K<6 A<5 I<2 H<10 L>12 E<1 F<4 A>8 G>10 G>11 C>6 L>1 G>12 E>7 J>8 D>7 H>7 H>6 B>7 J>6 D<11 E<12 L>9 F<1 A<10 E>3"

test "a tangle of 79 threads can be followed on the narrowest sheets" {
  set_time_limit(120s)
  known = knowing(12, tangle)
  is_upright = each(false, true)
  sheet = Sheet(narrowest_in_use(is_upright), is_upright)
  layout = Layout(known, room: sheet.room_for_lanes())
  picture = picture_of(Frame(sheet, layout), layout)
  picture.expect_true_ties()
  expect picture.threads.size == 79 and picture.merges() == []
}

test "all through a game, pieces are full size, apart, and at their sizes" (
  count: Count,
  seed: u8,
  width: PanelWidth,
  is_upright: Bool,
) {
  set_time_limit(120s)
  sheet = Sheet(F64(width), is_upright)
  for layout in layouts_through(drawn_game(count, seed), sheet) {
    frame = Frame(sheet, layout)
    expect_readable(frame, layout, F64(width))
    expect_in_order(frame, layout)
  }
}

test "the worst crowds can be read at every width" {
  set_time_limit(120s)
  known = knowing(
    12,
    each(
      "A=1 A<2 A<3 A<4 A<5 A<6 A<7 A<8 A<9 A<10 A<11 A<12 B>1 C>1 D>1 E>1 F>1 G>1 H>1 I>1 J>1 K>1 L>1",
      "A=1 B=2 C=3 D=4 E=5 F=6 G=7 H=8 I=9 J=10 K=11 L=12",
    ),
  )

  layout = Layout(known)
  is_upright = each(false, true)
  for width in 120..=800 {
    frame = Frame(Sheet(F64(width), is_upright), layout)
    expect_readable(frame, layout, F64(width))
    expect_in_order(frame, layout)
    picture_of(frame, layout).expect_true_ties()
  }
}
