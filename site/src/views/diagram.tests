import random
import test_tabs { BoundingBox, BrowserTab, css, open_blank_tab, open_tab }
import ../rules/drawn { drawn_game }
import ../rules/game { Game }
import ../rules/knowledge { Knowledge }
import ../rules/model { clues_of }
import ../rules/notation { pairs_of, played }
import ../rules/rivals { Dishes }
import ../rules/sizes { Pair, pieces }
import ../saving { SavedGame }
import ../steps { figures, four_bowls, let_rival_finish, make_tries, quick_game }
import ../stored_games { open_tab_with_save, store_save }
import ./tracing { Outline, Picture, Traced }

with test_tabs

fn middle_of(tab: BrowserTab, target: Str) -> F64 {
  box = tab.bounding_box(target)
  box.x + box.width / 2.0
}

fn token(label: Str) -> Text { css(".token[aria-label='{label}']") }

fn is_near(a: F64, b: F64) -> Bool { (a - b).abs() < 2.0 }

test "pieces hang midway along their sizes, and a thread joins each pair that was tried" {
  tab = open_tab("/")
  tab.set_reduced_motion(true)
  expect tab.count(css(".thread")) == 0
  make_tries(tab, "C1 C4")
  lid = middle_of(tab, token("Lid C: 1st to 10th smallest"))
  bowl = middle_of(tab, token("Bowl 4: 2nd to 12th smallest"))
  ticks = tab.bounding_boxes(css(".tick")).map(box => box.x + box.width / 2.0)
  expect is_near(lid, (ticks[0] + ticks[9]) / 2.0) and is_near(bowl, ticks[6])
  expect is_near(middle_of(tab, css(".band.of-lid")), lid)
  expect is_near(middle_of(tab, css("#thread-2-3.lit")), (lid + bowl) / 2.0)
  expect tab.count(css(".thread")) == 2
}

test "a thread goes once others have overtaken it" {
  tab = four_bowls()
  make_tries(tab, "A1 A2 A3 A4")
  expect tab.count(css("#thread-0-1")) == 1

  // This leaves 4 < A = 3 < B = 1 < 2.
  make_tries(tab, "B3 B1 B2")
  expect tab.count(css(".thread")) == 3
  expect tab.count(css("#thread-0-3, #thread-0-0, #thread-1-1")) == 3
}

test "the keyboard can find out the sizes that a piece might have" {
  tab = four_bowls()
  make_tries(tab, "B1 B2 C4")
  tab.focus("Bowl 4")
  for key in ["tab", "right"] { tab.press(key) }
  expect emphasis_in(tab, clues_of("B>1 B>2 C<4"))
    == emphasis("Lid B: 3rd to 4th smallest", ["lid: 3rd to 4th"], "B>1 B>2")
}

const quicksort_opening =
  "A1 A2 A3 A4 A5 A6 A7 A8 A9 A10 A11 B11 C11 D11 E11 F11 G11 H11 I11 J11 K11 L11"

// How tall a label was in the tray, in a window 1280 wide, when the owner made that the least.
const least_label_height = 12.0

fn is_inside(inner: BoundingBox, outer: BoundingBox) -> Bool {
  outer.x <= inner.x <= outer.x + outer.width - inner.width
    and outer.y <= inner.y <= outer.y + outer.height - inner.height
}

// The lids are drawn first and then the bowls, each in shelf order.
fn expect_readable(tab: BrowserTab, count: Int, fitted: [Pair]) {
  shapes = tab.bounding_boxes(css(".token path"))
  labels = tab.bounding_boxes(css(".token text"))
  expect shapes.size == 2 * count and labels.size == 2 * count
  for label in labels { expect label.height.round() >= least_label_height }

  diagram = tab.bounding_box(css(".diagram"))
  for at, shape in shapes {
    expect is_inside(shape, diagram)
    for earlier in 0..at {
      if fitted.any(pair => pair.lid == earlier and count + pair.bowl == at) { continue }
      expect not shape.overlaps(shapes[earlier])
    }
  }

  expect not tab.overflows_horizontally(css("html"))
}

fn expect_readable_opening(tab: BrowserTab) {
  expect figures(tab) == ["22", "1 of 12", "23 of 144", "1,593,350,922,240,000"]
  expect tab.count(css(".thread")) == 21
  expect_readable(tab, 12, [Pair { lid: 0, bowl: 10 }])
  labels = tab.bounding_boxes(css(".token text"))
  for label in labels { expect label.height.round() >= labels[23].height.round() }
}

test "21 pieces at one size can be read, on a desktop and on a phone" {
  set_time_limit(120s)
  tab = open_tab_with_save(:twelve, [], 1280)
  make_tries(tab, quicksort_opening)
  expect_readable_opening(tab)
  ticks = tab.bounding_boxes(css(".tick")).map(box => box.x + box.width / 2.0)
  for at, shape in tab.bounding_boxes(css(".token path"))[..23] {
    expect is_near(shape.x + shape.width / 2.0, ticks[if at == 0 or at == 22 { 0 } else { 6 }])
  }

  expect tab.count(css(".crowd")) == 0
  tab.resize(390, 800)
  expect_readable_opening(tab)

  // One box holds the 21 pieces, and the name of their size alone.
  crowd = tab.bounding_box(css(".crowd"))
  for size, tick in tab.bounding_boxes(css(".tick")) { expect tick.overlaps(crowd) == (size == 6) }
  for at, shape in tab.bounding_boxes(css(".token path")) {
    expect is_inside(shape, crowd) == (1 <= at <= 21)
  }
}

test "they can be read after winding back to them" {
  set_time_limit(120s)
  tab = open_tab_with_save(:twelve, pairs_of(quicksort_opening), 1280)
  let_rival_finish(tab, "Potter")
  tab.type("Wind back to try", "22")
  expect_readable_opening(tab)
}

fn numbers_in(tab: BrowserTab, target: Str, attribute: Str) -> List<F64> {
  text = tab.attribute(css(target), attribute) else panic("{target} has no {attribute}")
  text
    .replace("M", " ")
    .replace("L", " ")
    .words()
    .list()
    .map(word => word.to_float() else panic("{text} isn't made of straight lines"))
}

// The points that a path goes through, in the window's pixels.
fn points_of(tab: BrowserTab, path: Str, diagram: BoundingBox, zoom: F64) -> List<Point> {
  numbers_in(tab, path, "d")
    .chunks(2)
    .map(pair => Point { x: diagram.x + pair[0] * zoom, y: diagram.y + pair[1] * zoom })
}

fn box_and_zoom(tab: BrowserTab) -> (BoundingBox, F64) {
  diagram = tab.bounding_box(css(".diagram"))
  (diagram, diagram.width / numbers_in(tab, ".diagram", "viewBox")[2])
}

// The diagram as it's drawn after these answers, in the window's pixels.
fn picture_in(tab: BrowserTab, count: Int, clues: [Clue]) -> Picture {
  (diagram, zoom) = box_and_zoom(tab)
  var drawn = List<Traced>()
  for clue in Set.of(clues) {
    id = "#thread-{clue.lid}-{clue.bowl}"
    if tab.count(css(id)) > 0 {
      drawn.push(Traced { clue, points: points_of(tab, id, diagram, zoom) })
    }
  }

  expect drawn.size == tab.count(css(".thread"))
  Picture {
    count,
    fitted: clues.filter(clue => clue.answer == :fits).map(clue => clue.pair()),
    outlines: tab.bounding_boxes(css(".token path")).map(box => Outline {
      left: box.x,
      right: box.x + box.width,
      top: box.y,
      bottom: box.y + box.height,
    }),
    threads: drawn,
  }
}

// Each band, by the sizes that its ends are level with, as in "lid: 1st to 3rd".
fn bands_in(tab: BrowserTab) -> List<Text> {
  (diagram, zoom) = box_and_zoom(tab)
  ticks = tab.bounding_boxes(css(".tick"))
    .map(box => Point { x: box.x + box.width / 2.0, y: box.y + box.height / 2.0 })
  names = tab.texts(css(".tick"))
  sizes_run_down = is_near(ticks[0].x, ticks[1].x)
  var found = List<Text>()
  for (kind, path) in [("lid", ".band.of-lid"), ("bowl", ".band:not(.of-lid)")] {
    if tab.count(css(path)) == 0 { continue }
    sizes = points_of(tab, path, diagram, zoom).map(end => {
      at = ticks.find_where(tick => if sizes_run_down {
        is_near(tick.y, end.y)
      } else {
        is_near(tick.x, end.x)
      })

      names[at else panic("a band ends between two sizes")]
    })

    found.push("{kind}: {sizes.join(" to ")}")
  }

  expect found.size == tab.count(css(".band"))
  found
}

test "each thread joins the two pieces of its miss, even where they hang at different heights" {
  tab = open_tab_with_save(:four, [], 1280)
  make_tries(tab, "B1 B2 C4")
  picture = picture_in(tab, 4, clues_of("B>1 B>2 C<4"))
  expect picture.ties() == ["1-B", "2-B", "C-4"]
  picture.expect_true_ties()
  second = middle_of(tab, css(".tick", text: "2nd"))
  for bowl in ["#token-1", "#token-2"] { expect is_near(middle_of(tab, css(bowl)), second) }
}

test "a band runs from a piece's smallest possible size to its largest" {
  tab = open_tab_with_save(:four, [], each(1280, 390))
  make_tries(tab, "B1 B2 C4")
  expect bands_in(tab) == ["lid: 1st to 3rd", "bowl: 2nd to 4th"]
}

fn band_for(known: Knowledge, item: Item) -> Text {
  (kind, span) = match item {
    :lid(lid) => ("lid", known.possible.lid_spans[lid])
    :bowl(bowl) => ("bowl", known.possible.bowl_spans[bowl])
  }

  "{kind}: {words.ordinal(span.smallest)} to {words.ordinal(span.largest)}"
}

fn quicksorts_first_30() -> List<Clue> {
  clues_of(
    "A<1 A<2 A<3 A<4 A<5 A<6 A<7 A<8 A<9 A<10 A=11 A>12 B>11 C>11 D>11 E>11 F>11 G>11 H>11 I>11 J>11 K<11 K=12 B>1 B>2 B>3 B>4 B>5 B>6 B>7"
  )
}

fn expect_quicksorts_30th(tab: BrowserTab) {
  expect figures(tab) == ["30", "2 of 12", "51 of 144", "493,807,104,000"]
  picture = picture_in(tab, 12, quicksorts_first_30())
  ties = "K12-A11 1-B 2-B 3-B 4-B 5-B 6-B 7-B".words().list().map(tie => "{tie}")
    + "1 2 3 4 5 6 7 8 9 10 C D E F G H I J".words().list().map(name => "A11-{name}")
  expect picture.ties() == ties.sorted()
  expect picture.merges() == []
  expect_readable(tab, 12, picture.fitted)
  for label in ["Lid K: 1st", "Bowl 12: 1st", "Lid A: 2nd", "Bowl 11: 2nd"] {
    expect tab.count(token("{label} smallest")) == 1
  }
}

test "after Quicksort's 30th try, lid B is tied to bowls 1 to 7 alone" {
  set_time_limit(120s)
  tab = open_tab_with_save(:twelve, [], each(1280, 390, 320))
  for clue in quicksorts_first_30() {
    tab.click("Lid {words.letter(clue.lid)} on bowl {words.number(clue.bowl)}")
  }

  expect_quicksorts_30th(tab)
}

test "so it is when Quicksort's whole game is wound back to that try" {
  set_time_limit(240s)
  tab = open_tab_with_save(:twelve, [], 1280)
  let_rival_finish(tab, "Quicksort")
  expect figures(tab)[0] == "77"
  for width in [1280, 390, 320] {
    tab.resize(width, 800)
    for tries in ["77", "30"] { tab.type("Wind back to try", tries) }
    expect_quicksorts_30th(tab)
  }
}

// Whether the pieces' middle is within a twelfth of the diagram from its own, across the sizes.
fn is_centered(tab: BrowserTab, is_upright: Bool) -> Bool {
  extents = (tab.bounding_boxes(css(".token path")) + [tab.bounding_box(css(".diagram"))]).map(
    box => if is_upright { (box.x, box.x + box.width) } else { (box.y, box.y + box.height) }
  )
  (from, to) = extents[24]
  first = extents[..24].map(extent => extent.0).min() else never
  last = extents[..24].map(extent => extent.1).max() else never
  ((first + last) / 2.0 - (from + to) / 2.0).abs() < (to - from) / 12.0
}

// The pieces start from the lanes that they last had, so this comes to the end in several ways.
test "the diagram at the end of Quicksort's game is centered" {
  set_time_limit(240s)
  tab = open_tab_with_save(:twelve, [], 390)
  let_rival_finish(tab, "Quicksort")
  for width in [1280, 390] {
    tab.resize(width, 800)
    expect is_centered(tab, width == 390)
    for tries in ["22", "77"] { tab.type("Wind back to try", tries) }
    expect is_centered(tab, width == 390)
    tab.reload()
    expect is_centered(tab, width == 390)
  }
}

// Phones, desktops, and both sides of each width at which the page is rearranged.
const widths = [320, 360, 390, 620, 621, 768, 900, 901, 1024, 1280, 1920]

test "every piece and thread can be read at every point of a drawn game, in a window of any width" {
  set_time_limit(1920s)
  (dishes, seed) = each((Dishes.four, u8(1)), (:eight, 2), (:twelve, 3), (:twelve, 4))
  game = drawn_game(dishes.count, seed)
  clues = game.known.clues
  tab = open_tab_with_save(dishes, clues.map(clue => clue.pair()), 1280)
  var rng = random.new(seed)
  for tries in 1..=clues.size {
    tab.resize(widths[rng.below(widths.size)], 800)
    tab.type("Wind back to try", "{tries}")
    picture = picture_in(tab, dishes.count, clues[..tries])
    expect_readable(tab, dishes.count, picture.fitted)
    picture.expect_true_ties()
    expect picture.merges() == []
    latest = [Item.lid(clues[tries - 1].lid), :bowl(clues[tries - 1].bowl)]
    expect bands_in(tab) == latest.map(item => band_for(game.known_after(tries), item))
  }
}

// Each lid is tried on every other bowl, starting from the one that's given with it.
test "on a phone, a checkerboard's threads don't merge" {
  set_time_limit(480s)
  (width, starts, tries) = each(
    (320, "B2 J2 A1 F2 C1 I1 H2 E1", 47),
    (390, "A1 B2 C1 D2 E1 F2 G1 H2 I1 J2", 56),
    (320, "F1 E2 I2 J1 C2 B1 K2 H1 A2 L1", 60),
  )

  tab = open_tab_with_save(:twelve, [], width)
  var game = Game(12)
  for start in pairs_of(starts) {
    for bowl in start.bowl..12 by 2 {
      if game.turns.size == tries { break }
      game.try_on(Pair { ..start, bowl })
      tab.click("Lid {words.letter(start.lid)} on bowl {bowl + 1}")
    }
  }

  picture = picture_in(tab, 12, game.known.clues)
  picture.expect_true_ties()
  expect picture.threads.size == tries and picture.merges() == []
}

test "on a phone, an empty diagram's invitation keeps clear of the tray" {
  tab = open_tab_with_save(each(Dishes.four, :twelve), [], 320)
  for line in tab.bounding_boxes(css(".invitation")) {
    expect is_inside(line, tab.bounding_box(css(".diagram")))
    expect not line.overlaps(tab.bounding_box(css(".tray")))
  }
}

// What the diagram picks out: its words, its bands and its lit threads.
data Emphasis { reading: List<Text>, bands: List<Text>, lit: List<Clue> }

fn emphasis_in(tab: BrowserTab, clues: [Clue]) -> Emphasis {
  lit_clues = clues.filter(clue => tab.count(css("#thread-{clue.lid}-{clue.bowl}.lit")) == 1)
  Emphasis { reading: tab.texts(css(".reading")), bands: bands_in(tab), lit: lit_clues }
}

fn emphasis(reading: Str, bands: List<Text>, lit_clues: Str) -> Emphasis {
  Emphasis { reading: if reading == "" { [] } else { [reading] }, bands, lit: clues_of(lit_clues) }
}

test "a tap singles out a piece, and a tap elsewhere brings back the latest try" {
  set_time_limit(120s)
  clues = quicksorts_first_30()
  tab = open_tab_with_save(:twelve, clues[..29].map(clue => clue.pair()), 390, by_touch: true)
  tab.tap("Lid B on bowl 7")
  tab.tap(css("#token-8"))
  expect emphasis_in(tab, clues)
    == emphasis("Bowl 8: 3rd to 12th smallest", ["bowl: 3rd to 12th"], "A<8")
  tab.tap(css("#token-B"))
  expect emphasis_in(tab, clues) == emphasis(
    "Lid B: 10th to 12th smallest",
    ["lid: 10th to 12th"],
    "B>1 B>2 B>3 B>4 B>5 B>6 B>7",
  )
  tab.tap(css("#token-L"))
  expect emphasis_in(tab, clues) == emphasis("Lid L: 3rd to 12th smallest", [], "")
  tab.tap(css("h1"))
  expect emphasis_in(tab, clues) == emphasis("", ["lid: 10th to 12th", "bowl: 3rd to 11th"], "B>7")
  expect figures(tab)[0] == "30" and tab.attribute("Lid B", "aria-pressed") == "true"
}

type Means = finger | mouse | keyboard

// The keyboard goes by way of the last piece, since the first may have the focus already.
fn look_at(tab: BrowserTab, item: Item, count: Int, means: Means) {
  target = css("#token-{words.mark(item)}")
  match means {
    :finger => tab.tap(target)
    :mouse => tab.hover(target)
    :keyboard => {
      tab.focus("Sort")
      for _ in 0..2 { tab.press("shift+tab") }
      tab.press("home")
      steps = match item {
        :lid(lid) => lid
        :bowl(bowl) => count + bowl
      }

      for _ in 0..steps { tab.press("right") }
    }
  }
}

fn look_elsewhere(tab: BrowserTab, means: Means) {
  match means {
    :finger => tab.tap(css(".tick", text: "1st"))
    :mouse => tab.hover(css(".tick", text: "1st"))
    :keyboard => tab.press("tab")
  }
}

// These leave lids on bowls, pieces in the tray, overtaken threads, and a wasted try last.
const mixed_tries = "A1 A2 A3 A4 A5 A6 A7 B7 C7 D7 B1 B2 C1 C2 B7"

test "every piece can be singled out by every means, and looking never changes the game" {
  set_time_limit(240s)
  means = each(Means.all)
  known = played(8, pairs_of(mixed_tries)).known
  tab = open_tab_with_save(
    :eight,
    known.clues.map(clue => clue.pair()),
    each(1280, 390),
    by_touch: means == :finger,
  )
  tab.click("Lid E")
  clues = Set.of(known.clues).map(clue => clue)
  (picture, usual) = (picture_in(tab, 8, clues), emphasis_in(tab, clues))
  saved = tab.stored(:local, "game")
  for at, item in pieces(8).map(lid => Item.lid(lid)) + pieces(8).map(bowl => Item.bowl(bowl)) {
    is_tried = clues.any(clue => item == :lid(clue.lid) or item == :bowl(clue.bowl))
    look_at(tab, item, 8, means)
    expect emphasis_in(tab, clues) == Emphasis {
      reading: [words.size_of(item, span_of(known, item))],
      bands: if is_tried { [band_for(known, item)] } else { [] },
      lit: picture.threads_at(at),
    }

    look_elsewhere(tab, means)
    expect emphasis_in(tab, clues) == usual
  }

  expect tab.stored(:local, "game") == saved and tab.attribute("Lid E", "aria-pressed") == "true"
}

test "a piece stops being singled out when the game shown changes" {
  set_time_limit(120s)
  means = each(Means.all)
  tab = open_tab_with_save(:eight, [], 1280, by_touch: means == :finger)
  make_tries(tab, "A1 H8")
  look_at(tab, :lid(7), 8, means)
  expect tab.count(css(".reading")) == 1 and tab.count(css(".band")) == 1
  if each(true, false) {
    tab.press("2")
    expect figures(tab)[0] == "3"
  } else {
    // Another tab starts a game that has no lid H.
    store_save(tab, SavedGame { dishes: :four, tries: pairs_of("A1") })
    expect figures(tab)[..2] == ["1", "0 of 4"]
  }

  expect tab.count(css(".reading")) == 0 and tab.count(css(".band")) == 2
}

test "so it does when a finished game is wound back" {
  tab = open_tab_with_save(:four, [], 1280)
  make_tries(tab, quick_game)
  tab.focus("Wind back to try")
  tab.hover(css("#token-A"))
  expect tab.texts(css(".reading")) == ["Lid A: 1st to 2nd smallest"]
  tab.press("left")
  expect figures(tab)[0] == "6" and tab.count(css(".reading")) == 0
}

test "on a phone, the words stay in sight while a finger scrolls a tall diagram" {
  tab = open_tab_with_save(
    :twelve,
    quicksorts_first_30().map(clue => clue.pair()),
    390,
    by_touch: true,
  )
  tab.resize(390, 600)
  tab.tap(css("#token-L"))
  tab.finger_down(css(".tray"), 20.0, 20.0)
  tab.cancel_touch()
  expect tab.bounding_box(css(".diagram")).y < 0.0
  expect is_inside(tab.bounding_box(css(".reading")), BoundingBox {
    x: 0.0,
    y: 0.0,
    width: 390.0,
    height: 600.0,
  })
}

test "a piece stays singled out when it's tapped or clicked again" {
  by_touch = each(true, false)
  tab = open_tab_with_save(:four, [Pair { lid: 0, bowl: 0 }], 1280, by_touch: by_touch)
  for _ in 0..2 {
    if by_touch { tab.tap(css("#token-A")) } else { tab.click(css("#token-A")) }
    expect tab.texts(css(".reading")) == ["Lid A: 1st to 3rd smallest"]
  }
}

test "a tap in the margin of a wide window ends it too" {
  tab = open_tab_with_save(:four, [Pair { lid: 0, bowl: 0 }], 1920, by_touch: true)
  tab.tap(css("#token-A"))
  expect tab.count(css(".reading")) == 1
  tab.finger_down(css("html"), 5.0, 300.0)
  tab.finger_up()
  expect tab.count(css(".reading")) == 0
}
