// What the diagram's page tests share, which is mostly how to read it back from the window.
import test_tabs { BoundingBox, BrowserTab, css }
import ../rules/chains { Item }
import ../rules/knowledge { Knowledge }
import ../rules/model { clues_of }
import ../rules/sizes { Clue, Pair }
import ../words
import ./frame { Point }
import ./tracing { Outline, Picture, Traced }

pub fn quicksorts_first_30() -> List<Clue> {
  clues_of(
    "A<1 A<2 A<3 A<4 A<5 A<6 A<7 A<8 A<9 A<10 A=11 A>12 B>11 C>11 D>11 E>11 F>11 G>11 H>11 I>11 J>11 K<11 K=12 B>1 B>2 B>3 B>4 B>5 B>6 B>7"
  )
}

pub fn token(label: Str) -> Text { css(".token[aria-label='{label}']") }

pub fn middle_of(tab: BrowserTab, target: Str) -> F64 {
  box = tab.bounding_box(target)
  box.x + box.width / 2.0
}

pub fn is_near(a: F64, b: F64) -> Bool { (a - b).abs() < 2.0 }

pub fn is_inside(inner: BoundingBox, outer: BoundingBox) -> Bool {
  outer.x <= inner.x <= outer.x + outer.width - inner.width
    and outer.y <= inner.y <= outer.y + outer.height - inner.height
}

// How tall a label was in the tray, in a window 1280 wide, when the owner made that the least.
const least_label_height = 12.0

// The lids are drawn first and then the bowls, each in shelf order.
pub fn expect_readable(tab: BrowserTab, count: Int, fitted: [Pair]) {
  shapes = tab.bounding_boxes(css(".token path"))
  labels = tab.bounding_boxes(css(".token text"))
  expect shapes.size == 2 * count and labels.size == 2 * count
  for label in labels { expect label.height.round() >= least_label_height }

  diagram = tab.bounding_box(css(".diagram"))
  for at, shape in shapes {
    expect is_inside(shape, diagram)
    for earlier in 0..at {
      if fitted.any(pair => pair.lid == earlier and count + pair.bowl == at) { continue }
      expect not shape.overlaps(shapes[earlier])
    }
  }

  expect not tab.overflows_horizontally(css("html"))
}

fn numbers_in(tab: BrowserTab, target: Str, attribute: Str) -> List<F64> {
  text = tab.attribute(css(target), attribute) else panic("{target} has no {attribute}")
  text
    .replace("M", " ")
    .replace("L", " ")
    .words()
    .list()
    .map(word => word.to_float() else panic("{text} isn't made of straight lines"))
}

// The points that a path goes through, in the window's pixels.
fn points_of(tab: BrowserTab, path: Str, diagram: BoundingBox, zoom: F64) -> List<Point> {
  numbers_in(tab, path, "d")
    .chunks(2)
    .map(pair => Point { x: diagram.x + pair[0] * zoom, y: diagram.y + pair[1] * zoom })
}

fn box_and_zoom(tab: BrowserTab) -> (BoundingBox, F64) {
  diagram = tab.bounding_box(css(".diagram"))
  (diagram, diagram.width / numbers_in(tab, ".diagram", "viewBox")[2])
}

// The diagram as it's drawn after these answers, in the window's pixels.
pub fn picture_in(tab: BrowserTab, count: Int, clues: [Clue]) -> Picture {
  (diagram, zoom) = box_and_zoom(tab)
  var drawn = List<Traced>()
  for clue in Set.of(clues) {
    id = "#thread-{clue.lid}-{clue.bowl}"
    if tab.count(css(id)) > 0 {
      drawn.push(Traced { clue, points: points_of(tab, id, diagram, zoom) })
    }
  }

  expect drawn.size == tab.count(css(".thread"))
  Picture {
    count,
    fitted: clues.filter(clue => clue.answer == :fits).map(clue => clue.pair()),
    outlines: tab.bounding_boxes(css(".token path")).map(box => Outline {
      left: box.x,
      right: box.x + box.width,
      top: box.y,
      bottom: box.y + box.height,
    }),
    threads: drawn,
  }
}

// Each band, by the sizes that its ends are level with, as in "lid: 1st to 3rd".
pub fn bands_in(tab: BrowserTab) -> List<Text> {
  (diagram, zoom) = box_and_zoom(tab)
  ticks = tab.bounding_boxes(css(".tick"))
    .map(box => Point { x: box.x + box.width / 2.0, y: box.y + box.height / 2.0 })
  names = tab.texts(css(".tick"))
  sizes_run_down = is_near(ticks[0].x, ticks[1].x)
  var found = List<Text>()
  for (kind, path) in [("lid", ".band.of-lid"), ("bowl", ".band:not(.of-lid)")] {
    if tab.count(css(path)) == 0 { continue }
    sizes = points_of(tab, path, diagram, zoom).map(end => {
      at = ticks.find_where(tick => if sizes_run_down {
        is_near(tick.y, end.y)
      } else {
        is_near(tick.x, end.x)
      })

      names[at else panic("a band ends between two sizes")]
    })

    found.push("{kind}: {sizes.join(" to ")}")
  }

  expect found.size == tab.count(css(".band"))
  found
}

pub fn band_for(known: Knowledge, item: Item) -> Text {
  (kind, span) = match item {
    :lid(lid) => ("lid", known.possible.lid_spans[lid])
    :bowl(bowl) => ("bowl", known.possible.bowl_spans[bowl])
  }

  "{kind}: {words.ordinal(span.smallest)} to {words.ordinal(span.largest)}"
}
