import test_tabs { BoundingBox, BrowserTab, css, open_tab, wait }
import ../steps {
  careless_game, figures, four_bowls, let_rival_finish, make_tries, notebook_in, open_entry,
  play_on_from, quick_game, slow_start, tab_to,
}
import ../stored_games { finish_from_save, store_old_save }

with test_tabs

fn words_at(tab: BrowserTab, number: Int) -> Text {
  tab.type("Wind back to try", "{number}")
  tab.texts(css(".standing")).join("")
}

// Game 2 is played on from try 5 of game 1.
fn two_games() -> BrowserTab {
  tab = four_bowls()
  finish_from_save(tab, careless_game)
  expect tab.count(css(".comparison")) == 0
  play_on_from(tab, 5)
  make_tries(tab, "D1 B1 C2 D4")
  tab
}

test "a game is compared with the one that it was played on from, and then with any other" {
  set_time_limit(120s)
  tab = two_games()
  expect tab.texts(css(".comparison :is(h2, option)"))
    == ["Game 2 beside another", "No other game", "Game 1, 13 tries"]
  expect words_at(tab, 6)
    == "They share their first 5 tries. At try 6, this game has 6 size orders left, and game 1 has 8."
  expect words_at(tab, 9).ends_with("At try 9, this game has 2 size orders left, and game 1 has 2.")
  open_entry(tab, 1)
  expect tab.count(css(".chart")) == 0
  tab.type("Compare with", "Game 2, 9 tries")
  expect words_at(tab, 13)
    == "They share their first 5 tries. At try 13, this game has 1 size order left, and game 2 had already ended, at try 9."
  expect words_at(tab, 9).ends_with("game 2 has 2.") and words_at(tab, 10).ends_with("at try 9.")
  expect notebook_in(tab).size == 2

  // An entry remembers where it came from.
  open_entry(tab, 2)
  tab.reload()
  expect words_at(tab, 6).ends_with("game 1 has 8.")
}

test "a game is never compared with its own entry" {
  set_time_limit(120s)
  tab = two_games()
  play_on_from(tab, 8)
  make_tries(tab, "D4")
  expect tab.count(css(".comparison option")) == 2 and words_at(tab, 6).ends_with("game 1 has 8.")
}

test "games may share one try, or none" {
  set_time_limit(120s)
  tab = four_bowls()
  for tries in ["B1 B2 B3 A1 A2 C1 D4", "A1 B1 A1 A2 A3 B2 C1 D4", quick_game] {
    store_old_save(tab, :four, tries)
  }

  tab.type("Compare with", "Game 2, 8 tries")
  expect words_at(tab, 1).starts_with("They share their first try. ")
  tab.type("Compare with", "Game 1, 7 tries")
  expect words_at(tab, 1).starts_with("They share no opening tries. ")
}

test "a game whose origin has been pushed out still names it, and is compared with none" {
  set_time_limit(240s)
  tab = four_bowls()
  for times in reverse 2..=21 { store_old_save(tab, :four, slow_start(times)) }
  open_entry(tab, 1)
  play_on_from(tab, 2)
  make_tries(tab, "A3 B1 B2 C1 D4")
  expect tab.count(css(".chart")) == 1
  finish_from_save(tab, careless_game)
  open_entry(tab, 21)
  expect notebook_in(tab)[0] == "Game 21 Best, 7, 0, No help, Try 2 of game 1"
  expect tab.count(css(".comparison option")) == 20 and tab.count(css(".chart")) == 0
}

fn middle(box: BoundingBox) -> (F64, F64) { (box.x + box.width / 2.0, box.y + box.height / 2.0) }

// Turns a place in the window into a try and a number of orders, going only by the chart's labels.
fn read_off(tab: BrowserTab, place: (F64, F64)) -> Text {
  tries = tab.bounding_boxes(css(".chart .try")).map(box => middle(box).0)
  levels = tab.bounding_boxes(css(".chart .rule")).map(box => middle(box).1)
  number = 5.0 * (place.0 - tries[0]) / (tries[1] - tries[0])
  orders = (10.0).pow((place.1 - levels[0]) / (levels[1] - levels[0]))
  "{number.abs().to_fixed(0)}:{orders.to_fixed(0)}"
}

fn line_in(tab: BrowserTab, kind: Str) -> Text {
  plot = tab.bounding_box(css(".chart > svg"))
  path = tab.attribute(css(".chart path.{kind}"), "d") else never
  points = path[1..].split('L').list().map(point => {
    shares = point.words().list().map(word => (word.to_float() else never) / 100.0)
    read_off(tab, (plot.x + shares[0] * plot.width, plot.y + shares[1] * plot.height))
  })

  points.join(" ")
}

test "the chart's lines and marks can be read off against its labels" {
  set_time_limit(120s)
  tab = two_games()
  tab.type("Wind back to try", "6")
  expect tab.texts(css(".chart text")) == ["1", "10", "100", "0", "5", "10"]
  opening = "0:576 1:216 2:96 3:96 4:48 5:12"
  expect line_in(tab, "ours") == "{opening} 6:6 7:3 8:2 9:2"
  expect line_in(tab, "theirs") == "{opening} 6:8 7:8 8:4 9:2 10:1 11:1 12:1 13:1"
  marks = ["circle.ours", "circle.theirs", "line.parting", "line.shown"].map(
    mark => read_off(tab, middle(tab.bounding_box(css(".chart {mark}"))))
  )
  expect marks == ["6:6", "6:8", "5:24", "6:24"]
}

fn expect_readable(tab: BrowserTab, texts: Str, frame: Str) {
  outer = tab.bounding_box(css(frame))
  boxes = tab.bounding_boxes(css(texts))
  expect not boxes.is_empty() and not tab.overflows_horizontally(css(frame))
  for at, box in boxes {
    expect box.height >= 12.0 and outer.x <= box.x <= outer.x + outer.width - box.width
    expect not boxes[..at].any(other => other.overlaps(box))
  }

  expect not tab.overflows_horizontally(css("html"))
}

test "Plodder plays on from try 30 of Quicksort's game, and the two can be read at any width" {
  set_time_limit(240s)
  tab = open_tab("/")
  tab.set_reduced_motion(true)
  let_rival_finish(tab, "Quicksort")
  play_on_from(tab, 30)
  wait(5s)
  expect figures(tab) == ["30", "2 of 12", "51 of 144", "493,807,104,000"]
  let_rival_finish(tab, "Plodder")
  expect words_at(tab, 40)
    == "They share their first 32 tries. At try 40, this game has 2,032,128,000 size orders left, and game 1 has 3,251,404,800."
  expect words_at(tab, 69).ends_with("this game has 10 size orders left, and game 1 has 216.")
  for width in [1280, 390, 320] {
    tab.resize(width, 800)
    expect_readable(tab, ".chart text, .comparison :is(.legend span, select, p)", ".comparison")
    expect notebook_in(tab)
      == ["Game 2, 69, 0, With help, Try 30 of game 1", "Game 1, 77, 0, With help, –"]
    tab.click("Notebook")
    expect_readable(tab, ".notebook td, .notebook [role=tab]", ".notebook")
    tab.press("escape")
  }
}

test "the keyboard alone can play on, open an entry and compare it" {
  set_time_limit(120s)
  tab = four_bowls()
  finish_from_save(tab, quick_game)
  tab_to(tab, "Wind back to try")
  for key in "home right tab enter a 1 3 b 1 b 2 c 1 d 4".words() { tab.press(key) }
  expect words_at(tab, 8).ends_with("game 1 had already ended, at try 7.")
  tab_to(tab, "Notebook", key: "shift+tab")
  tab.press("enter")
  tab_to(tab, "Open game 1")
  tab.press("enter")
  tab_to(tab, "Compare with")
  tab.press("down")
  expect tab.has_text(css(".standing"), "At try 7, this game has 4 size orders left, and game 2")
}
