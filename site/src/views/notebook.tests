import test_tabs { BrowserTab, css, open_blank_tab, open_tab, wait }
import ../steps {
  caption, careless_game, figures, four_bowls, make_tries, notebook_in, play_on_from, quick_game,
  scores, store_game,
}

with test_tabs

// The last try is made on the page, and the others come as if from another tab.
fn finish(tab: BrowserTab, tries: Str) {
  (opening, some(last)) = tries.cut_last(' ') else never
  store_game(tab, "four", opening)
  make_tries(tab, last)
}

fn slow_start(times: Int) -> Text { "{"A1 A2 ".repeat(times)}A3 B1 B2 C1 D4" }

fn line_for(number: Int, times: Int) -> Text {
  "Game {number}{if number == 1 { " Best" } else { "" }}, {2 * times + 5}, {2 * times - 2}, No help, –"
}

test "a 21st game pushes out the oldest but not the best, and its number isn't used again" {
  set_time_limit(240s)
  tab = four_bowls()
  for times in 1..=21 { finish(tab, slow_start(times)) }
  rest = List.filled_by(19, at => line_for(at + 3, at + 3))
  expect notebook_in(tab) == [line_for(1, 1)] + rest
  finish(tab, slow_start(2))
  expect notebook_in(tab) == [line_for(1, 1), line_for(22, 2)] + rest[1..]
}

test "every tab lists a game once, before and after a reload" {
  set_time_limit(120s)
  tabs = [four_bowls(), open_tab("/")]
  make_tries(tabs[0], quick_game)
  for tab in tabs {
    expect notebook_in(tab) == ["Game 1 Best, 7, 0, No help, –"]
    tab.reload()
    expect notebook_in(tab) == ["Game 1 Best, 7, 0, No help, –"]
  }
}

test "reading the notebook leaves the lid in hand, and a rival playing" {
  tab = four_bowls()
  make_tries(tab, "A1")
  tab.click("Notebook")
  expect tab.is_visible("No game of 4 bowls has been finished yet.")
  for key in ["2", "escape"] { tab.press(key) }
  expect figures(tab)[0] == "1" and tab.attribute("Lid A", "aria-pressed") == "true"
  for button in ["Watch", "Let Plodder take over", "Notebook"] { tab.click(button) }
  wait(10s)
  expect tab.texts(css(".notebook td:first-child")) == ["Game 1"]
}

test "an old finished game becomes game 1, with any help from its first try" {
  set_time_limit(120s)
  tab = open_blank_tab()
  tab.set_reduced_motion(true)
  store_game(tab, "four", "A1 A2 A3 A4 B3 C3 C4 B1 D2", is_helped: true)
  tab.store(:local, "records", `{"fewest_tries":{"four":8}}`)
  tab.visit("/")
  game_1 = "Game 1, 9, 0, With help, –"
  expect notebook_in(tab) == [game_1]
  play_on_from(tab, 1)
  make_tries(tab, "A2 A3 B1 B2 C1 D4")
  expect notebook_in(tab) == ["Game 2, 7, 0, With help, Try 1 of game 1", game_1]
  expect scores(tab) == ["With help 7", "Your best 8"]
}

test "so does one that an old page finishes in another tab, and a better old score stands" {
  tab = four_bowls()
  tab.store(:local, "records", `{"fewest_tries":{"four":8}}`)
  store_game(tab, "four", careless_game)
  expect notebook_in(tab) == ["Game 1 Best, 13, 3, No help, –"]
  expect scores(tab) == ["Your best 8", "You 13"]
}

test "a game that's finished while nothing can be saved is kept by the next save" {
  set_time_limit(120s)
  tab = four_bowls()
  tab.set_storage_full(true)
  make_tries(tab, quick_game)
  tab.set_storage_full(false)
  play_on_from(tab, 2)
  make_tries(tab, "A1 A3 B1 B2 C1 D4")
  tab.reload()
  expect notebook_in(tab)
    == ["Game 1 Best, 7, 0, No help, –", "Game 2, 8, 1, No help, Try 2 of game 1"]
}

test "a tab that missed a finished game lists it, and doesn't write over it" {
  set_time_limit(120s)
  elsewhere = open_tab("/", browser: "another")
  store_game(elsewhere, "four", careless_game)
  tab = four_bowls()
  tab.store(:local, "notebooks", elsewhere.stored(:local, "notebooks"), is_heard: false)
  if each(true, false) {
    expect notebook_in(tab) == ["Game 1 Best, 13, 3, No help, –"]
  }

  make_tries(tab, quick_game)
  expect notebook_in(tab) == ["Game 2 Best, 7, 0, No help, –", "Game 1, 13, 3, No help, –"]
}
