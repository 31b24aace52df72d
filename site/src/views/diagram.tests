import random
import test_tabs { BrowserTab, css, open_tab }
import ../rules/drawn { drawn_game }
import ../rules/notation { pairs_of }
import ../rules/rivals { Dishes }
import ../rules/sizes { Pair }
import ../steps { figures, let_rival_finish, make_tries }
import ../stored_games { open_tab_with_save }
import ./diagram_steps {
  band_for, bands_in, expect_readable, is_inside, is_near, middle_of, picture_in, token,
}

with test_tabs

test "pieces hang midway along their sizes, and a thread joins each pair that was tried" {
  tab = open_tab("/")
  tab.set_reduced_motion(true)
  expect tab.count(css(".thread")) == 0
  make_tries(tab, "C1 C4")
  lid = middle_of(tab, token("Lid C: 1st to 10th smallest"))
  bowl = middle_of(tab, token("Bowl 4: 2nd to 12th smallest"))
  ticks = tab.bounding_boxes(css(".tick")).map(box => box.x + box.width / 2.0)
  expect is_near(lid, (ticks[0] + ticks[9]) / 2.0) and is_near(bowl, ticks[6])
  expect is_near(middle_of(tab, css(".band.of-lid")), lid)
  expect is_near(middle_of(tab, css("#thread-2-3.lit")), (lid + bowl) / 2.0)
  expect tab.count(css(".thread")) == 2
}

const quicksort_opening =
  "A1 A2 A3 A4 A5 A6 A7 A8 A9 A10 A11 B11 C11 D11 E11 F11 G11 H11 I11 J11 K11 L11"

fn expect_readable_opening(tab: BrowserTab) {
  expect figures(tab) == ["22", "1 of 12", "23 of 144", "1,593,350,922,240,000"]
  expect tab.count(css(".thread")) == 21
  expect_readable(tab, 12, [Pair { lid: 0, bowl: 10 }])
  labels = tab.bounding_boxes(css(".token text"))
  for label in labels { expect label.height.round() >= labels[23].height.round() }
}

test "21 pieces at one size can be read, on a desktop and on a phone" {
  set_time_limit(120s)
  tab = open_tab_with_save(:twelve, [], 1280)
  make_tries(tab, quicksort_opening)
  expect_readable_opening(tab)
  ticks = tab.bounding_boxes(css(".tick")).map(box => box.x + box.width / 2.0)
  for at, shape in tab.bounding_boxes(css(".token path"))[..23] {
    expect is_near(shape.x + shape.width / 2.0, ticks[if at == 0 or at == 22 { 0 } else { 6 }])
  }

  expect tab.count(css(".crowd")) == 0
  tab.resize(390, 800)
  expect_readable_opening(tab)

  // One box holds the 21 pieces, and the name of their size alone.
  crowd = tab.bounding_box(css(".crowd"))
  for size, tick in tab.bounding_boxes(css(".tick")) { expect tick.overlaps(crowd) == (size == 6) }
  for at, shape in tab.bounding_boxes(css(".token path")) {
    expect is_inside(shape, crowd) == (1 <= at <= 21)
  }
}

test "they can be read after winding back to them" {
  set_time_limit(120s)
  tab = open_tab_with_save(:twelve, pairs_of(quicksort_opening), 1280)
  let_rival_finish(tab, "Potter")
  tab.type("Wind back to try", "22")
  expect_readable_opening(tab)
}

test "a band runs from a piece's smallest possible size to its largest" {
  tab = open_tab_with_save(:four, [], each(1280, 390))
  make_tries(tab, "B1 B2 C4")
  expect bands_in(tab) == ["lid: 1st to 3rd", "bowl: 2nd to 4th"]
}

// Whether the pieces' middle is within a twelfth of the diagram from its own, across the sizes.
fn is_centered(tab: BrowserTab, is_upright: Bool) -> Bool {
  extents = (tab.bounding_boxes(css(".token path")) + [tab.bounding_box(css(".diagram"))]).map(
    box => if is_upright { (box.x, box.x + box.width) } else { (box.y, box.y + box.height) }
  )
  (from, to) = extents[24]
  first = extents[..24].map(extent => extent.0).min() else never
  last = extents[..24].map(extent => extent.1).max() else never
  ((first + last) / 2.0 - (from + to) / 2.0).abs() < (to - from) / 12.0
}

// The pieces start from the lanes that they last had, so this comes to the end in several ways.
test "the diagram at the end of Quicksort's game is centered" {
  set_time_limit(240s)
  tab = open_tab_with_save(:twelve, [], 390)
  let_rival_finish(tab, "Quicksort")
  for width in [1280, 390] {
    tab.resize(width, 800)
    expect is_centered(tab, width == 390)
    for tries in ["22", "77"] { tab.type("Wind back to try", tries) }
    expect is_centered(tab, width == 390)
    tab.reload()
    expect is_centered(tab, width == 390)
  }
}

// Phones, desktops, and both sides of each width at which the page is rearranged.
const widths = [320, 360, 390, 620, 621, 768, 900, 901, 1024, 1280, 1920]

test "every piece and thread can be read at every point of a drawn game, in a window of any width" {
  set_time_limit(1920s)
  (dishes, seed) = each((Dishes.four, u8(1)), (:eight, 2), (:twelve, 3), (:twelve, 4))
  game = drawn_game(dishes.count, seed)
  clues = game.known.clues
  tab = open_tab_with_save(dishes, clues.map(clue => clue.pair()), 1280)
  var rng = random.new(seed)
  for tries in 1..=clues.size {
    tab.resize(widths[rng.below(widths.size)], 800)
    tab.type("Wind back to try", "{tries}")
    picture = picture_in(tab, dishes.count, clues[..tries])
    expect_readable(tab, dishes.count, picture.fitted)
    picture.expect_true_ties()
    expect picture.merges() == []
    latest = [Item.lid(clues[tries - 1].lid), :bowl(clues[tries - 1].bowl)]
    expect bands_in(tab) == latest.map(item => band_for(game.known_after(tries), item))
  }
}

test "on a phone, an empty diagram's invitation keeps clear of the tray" {
  tab = open_tab_with_save(each(Dishes.four, :twelve), [], 320)
  for line in tab.bounding_boxes(css(".invitation")) {
    expect is_inside(line, tab.bounding_box(css(".diagram")))
    expect not line.overlaps(tab.bounding_box(css(".tray")))
  }
}
