// Singling out a piece of the diagram, by finger, mouse or keyboard.
import test_tabs { BoundingBox, BrowserTab, css }
import ../rules/chains { Item }
import ../rules/layout { span_of }
import ../rules/model { clues_of }
import ../rules/notation { pairs_of, played }
import ../rules/sizes { Clue, Pair, pieces }
import ../saving { SavedGame }
import ../steps { figures, four_bowls, make_tries, quick_game }
import ../stored_games { open_tab_with_save, store_save }
import ../words
import ./diagram_steps { band_for, bands_in, is_inside, picture_in, quicksorts_first_30 }

with test_tabs

// What the diagram picks out: its words, its bands and its lit threads.
data Emphasis { reading: List<Text>, bands: List<Text>, lit: List<Clue> }

fn emphasis_in(tab: BrowserTab, clues: [Clue]) -> Emphasis {
  lit_clues = clues.filter(clue => tab.count(css("#thread-{clue.lid}-{clue.bowl}.lit")) == 1)
  Emphasis { reading: tab.texts(css(".reading")), bands: bands_in(tab), lit: lit_clues }
}

fn emphasis(reading: Str, bands: List<Text>, lit_clues: Str) -> Emphasis {
  Emphasis { reading: if reading == "" { [] } else { [reading] }, bands, lit: clues_of(lit_clues) }
}

test "the keyboard can find out the sizes that a piece might have" {
  tab = four_bowls()
  make_tries(tab, "B1 B2 C4")
  tab.focus("Bowl 4")
  for key in ["tab", "right"] { tab.press(key) }
  expect emphasis_in(tab, clues_of("B>1 B>2 C<4"))
    == emphasis("Lid B: 3rd to 4th smallest", ["lid: 3rd to 4th"], "B>1 B>2")
}

test "a tap singles out a piece, and a tap elsewhere brings back the latest try" {
  set_time_limit(120s)
  clues = quicksorts_first_30()
  tab = open_tab_with_save(:twelve, clues[..29].map(clue => clue.pair()), 390, by_touch: true)
  tab.tap("Lid B on bowl 7")
  tab.tap(css("#token-8"))
  expect emphasis_in(tab, clues)
    == emphasis("Bowl 8: 3rd to 12th smallest", ["bowl: 3rd to 12th"], "A<8")
  tab.tap(css("#token-B"))
  expect emphasis_in(tab, clues) == emphasis(
    "Lid B: 10th to 12th smallest",
    ["lid: 10th to 12th"],
    "B>1 B>2 B>3 B>4 B>5 B>6 B>7",
  )
  tab.tap(css("#token-L"))
  expect emphasis_in(tab, clues) == emphasis("Lid L: 3rd to 12th smallest", [], "")
  tab.tap(css("h1"))
  expect emphasis_in(tab, clues) == emphasis("", ["lid: 10th to 12th", "bowl: 3rd to 11th"], "B>7")
  expect figures(tab)[0] == "30" and tab.attribute("Lid B", "aria-pressed") == "true"
}

type Means = finger | mouse | keyboard

// The keyboard goes by way of the last piece, since the first may have the focus already.
fn look_at(tab: BrowserTab, item: Item, count: Int, means: Means) {
  target = css("#token-{words.mark(item)}")
  match means {
    :finger => tab.tap(target)
    :mouse => tab.hover(target)
    :keyboard => {
      tab.focus("Sort")
      for _ in 0..2 { tab.press("shift+tab") }
      tab.press("home")
      steps = match item {
        :lid(lid) => lid
        :bowl(bowl) => count + bowl
      }

      for _ in 0..steps { tab.press("right") }
    }
  }
}

fn look_elsewhere(tab: BrowserTab, means: Means) {
  match means {
    :finger => tab.tap(css(".tick", text: "1st"))
    :mouse => tab.hover(css(".tick", text: "1st"))
    :keyboard => tab.press("tab")
  }
}

// These leave lids on bowls, pieces in the tray, overtaken threads, and a wasted try last.
const mixed_tries = "A1 A2 A3 A4 A5 A6 A7 B7 C7 D7 B1 B2 C1 C2 B7"

test "every piece can be singled out by every means, and looking never changes the game" {
  set_time_limit(240s)
  means = each(Means.all)
  known = played(8, pairs_of(mixed_tries)).known
  tab = open_tab_with_save(
    :eight,
    known.clues.map(clue => clue.pair()),
    each(1280, 390),
    by_touch: means == :finger,
  )
  tab.click("Lid E")
  clues = Set.of(known.clues).map(clue => clue)
  (picture, usual) = (picture_in(tab, 8, clues), emphasis_in(tab, clues))
  saved = tab.stored(:local, "game")
  for at, item in pieces(8).map(lid => Item.lid(lid)) + pieces(8).map(bowl => Item.bowl(bowl)) {
    is_tried = clues.any(clue => item == :lid(clue.lid) or item == :bowl(clue.bowl))
    look_at(tab, item, 8, means)
    expect emphasis_in(tab, clues) == Emphasis {
      reading: [words.size_of(item, span_of(known, item))],
      bands: if is_tried { [band_for(known, item)] } else { [] },
      lit: picture.threads_at(at),
    }

    look_elsewhere(tab, means)
    expect emphasis_in(tab, clues) == usual
  }

  expect tab.stored(:local, "game") == saved and tab.attribute("Lid E", "aria-pressed") == "true"
}

test "a piece stops being singled out when the game shown changes" {
  set_time_limit(120s)
  means = each(Means.all)
  tab = open_tab_with_save(:eight, [], 1280, by_touch: means == :finger)
  make_tries(tab, "A1 H8")
  look_at(tab, :lid(7), 8, means)
  expect tab.count(css(".reading")) == 1 and tab.count(css(".band")) == 1
  if each(true, false) {
    tab.press("2")
    expect figures(tab)[0] == "3"
  } else {
    // Another tab starts a game that has no lid H.
    store_save(tab, SavedGame(:four, pairs_of("A1")))
    expect figures(tab)[..2] == ["1", "0 of 4"]
  }

  expect tab.count(css(".reading")) == 0 and tab.count(css(".band")) == 2
}

test "so it does when a finished game is wound back" {
  tab = open_tab_with_save(:four, [], 1280)
  make_tries(tab, quick_game)
  tab.focus("Wind back to try")
  tab.hover(css("#token-A"))
  expect tab.texts(css(".reading")) == ["Lid A: 1st to 2nd smallest"]
  tab.press("left")
  expect figures(tab)[0] == "6" and tab.count(css(".reading")) == 0
}

test "on a phone, the words stay in sight while a finger scrolls a tall diagram" {
  tab = open_tab_with_save(
    :twelve,
    quicksorts_first_30().map(clue => clue.pair()),
    390,
    by_touch: true,
  )
  tab.resize(390, 600)
  tab.tap(css("#token-L"))
  tab.finger_down(css(".tray"), 20.0, 20.0)
  tab.cancel_touch()
  expect tab.bounding_box(css(".diagram")).y < 0.0
  expect is_inside(tab.bounding_box(css(".reading")), BoundingBox {
    x: 0.0,
    y: 0.0,
    width: 390.0,
    height: 600.0,
  })
}

test "a piece stays singled out when it's tapped or clicked again" {
  by_touch = each(true, false)
  tab = open_tab_with_save(:four, [Pair { lid: 0, bowl: 0 }], 1280, by_touch: by_touch)
  for _ in 0..2 {
    if by_touch { tab.tap(css("#token-A")) } else { tab.click(css("#token-A")) }
    expect tab.texts(css(".reading")) == ["Lid A: 1st to 3rd smallest"]
  }
}

test "a tap in the margin of a wide window ends it too" {
  tab = open_tab_with_save(:four, [Pair { lid: 0, bowl: 0 }], 1920, by_touch: true)
  tab.tap(css("#token-A"))
  expect tab.count(css(".reading")) == 1
  tab.finger_down(css("html"), 5.0, 300.0)
  tab.finger_up()
  expect tab.count(css(".reading")) == 0
}
