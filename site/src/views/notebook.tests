import test_tabs { BrowserTab, css, open_blank_tab, open_tab, role, wait }
import ../steps {
  caption, careless_game, figures, four_bowls, let_rival_finish, make_tries, notebook_in,
  open_entry, play_on_from, quick_game, scores, slow_start, strike_out,
}
import ../stored_games { finish_from_save, store_old_save }

with test_tabs

fn line_for(number: Int, times: Int) -> Text {
  "Game {number}{if number == 1 { " Best" } else { "" }}, {2 * times + 5}, {2 * times - 2}, No help, –"
}

test "a 21st game pushes out the oldest but not the best, and its number isn't used again" {
  set_time_limit(240s)
  tab = four_bowls()
  for times in 1..=21 { finish_from_save(tab, slow_start(times)) }
  rest = List.filled_by(19, at => line_for(at + 3, at + 3))
  expect notebook_in(tab) == [line_for(1, 1)] + rest
  finish_from_save(tab, slow_start(2))
  expect notebook_in(tab) == [line_for(1, 1), line_for(22, 2)] + rest[1..]

  // On a phone the list is far taller than the window, and its last entry can still be reached.
  tab.resize(320, 600)
  tab.click("Notebook")
  expect not tab.overflows_horizontally(css(".notebook"))
  way_out = tab.bounding_box("Back to the bowls")
  expect way_out.y + way_out.height < 600.0
  tab.focus("Open game 1")
  for _ in 0..19 { tab.press("tab") }
  last = tab.bounding_box("Open game 21")
  expect last.y > 0.0 and last.y + last.height < way_out.y
  tab.press("enter")
  expect figures(tab)[0] == "47"
}

test "every tab lists a game once, before and after a reload" {
  set_time_limit(120s)
  tabs = [four_bowls(), open_tab("/")]
  make_tries(tabs[0], quick_game)
  for tab in tabs {
    expect notebook_in(tab) == ["Game 1 Best, 7, 0, No help, –"]
    tab.reload()
    expect notebook_in(tab) == ["Game 1 Best, 7, 0, No help, –"]
  }
}

test "reading the notebook leaves the lid in hand, and a rival playing" {
  tab = four_bowls()
  make_tries(tab, "A1")
  tab.click("Notebook")
  expect tab.is_visible("No game of 4 bowls has been finished yet.")
  for key in ["2", "escape"] { tab.press(key) }
  expect figures(tab)[0] == "1" and tab.attribute("Lid A", "aria-pressed") == "true"
  for button in ["Watch", "Let Plodder take over", "Notebook"] { tab.click(button) }
  wait(10s)
  expect tab.texts(css(".notebook td:first-child")) == ["Game 1"]
}

test "an old finished game becomes game 1, with any help from its first try" {
  set_time_limit(120s)
  tab = open_blank_tab()
  tab.set_reduced_motion(true)
  store_old_save(tab, :four, "A1 A2 A3 A4 B3 C3 C4 B1 D2", is_helped: true)
  tab.store(:local, "records", `{"fewest_tries":{"four":8}}`)
  tab.visit("/")
  game_1 = "Game 1, 9, 0, With help, –"
  expect notebook_in(tab) == [game_1]
  play_on_from(tab, 1)
  make_tries(tab, "A2 A3 B1 B2 C1 D4")
  expect notebook_in(tab) == ["Game 2, 7, 0, With help, Try 1 of game 1", game_1]
  expect scores(tab) == ["With help 7", "Your best 8"]
}

test "so does one that an old page finishes in another tab, and a better old score stands" {
  tab = four_bowls()
  tab.store(:local, "records", `{"fewest_tries":{"four":8}}`)
  store_old_save(tab, :four, careless_game)
  expect notebook_in(tab) == ["Game 1 Best, 13, 3, No help, –"]
  expect scores(tab) == ["Your best 8", "You 13"]
}

test "a game that's finished while nothing can be saved is kept by the next save" {
  set_time_limit(120s)
  tab = four_bowls()
  tab.set_storage_full(true)
  make_tries(tab, quick_game)
  tab.set_storage_full(false)
  play_on_from(tab, 2)
  make_tries(tab, "A1 A3 B1 B2 C1 D4")
  tab.reload()
  expect notebook_in(tab)
    == ["Game 1 Best, 7, 0, No help, –", "Game 2, 8, 1, No help, Try 2 of game 1"]
}

test "a tab that missed a finished game lists it, and doesn't write over it" {
  set_time_limit(120s)
  elsewhere = open_tab("/", browser: "another")
  store_old_save(elsewhere, :four, careless_game)
  tab = four_bowls()
  tab.store(:local, "notebooks", elsewhere.stored(:local, "notebooks"), is_heard: false)
  if each(true, false) {
    expect notebook_in(tab) == ["Game 1 Best, 13, 3, No help, –"]
  }

  make_tries(tab, quick_game)
  expect notebook_in(tab) == ["Game 2 Best, 7, 0, No help, –", "Game 1, 13, 3, No help, –"]
}

test "opening an entry of another set asks before it loses a try, and opens it in every tab" {
  set_time_limit(120s)
  (tab, other) = (four_bowls(), open_tab("/"))
  finish_from_save(tab, quick_game)
  for button in ["New game", "8 bowls", "Lid A on bowl 1", "Notebook"] { tab.click(button) }
  expect tab.is_visible("No game of 8 bowls has been finished yet.")
  for button in [role(:tab, "4 bowls"), "Open game 1"] { tab.click(button) }
  expect tab.is_visible("Leave this game?")
  tab.click("Cancel")
  for shown in [tab, other] { expect figures(shown)[..2] == ["1", "0 of 8"] }
  for button in ["Open game 1", "Open it"] { tab.click(button) }
  expect tab.count(css("dialog")) == 0
  for shown in [tab, other] {
    expect figures(shown) == ["7", "4 of 4", "10 of 16", "4"]
      and caption(shown) == "Lid D fits bowl 4"
    expect notebook_in(shown) == ["Game 1 Best, 7, 0, No help, –"]
  }
}

test "an entry that's opened over a finished game asks nothing, and looks as it did when it ended" {
  set_time_limit(120s)
  tab = four_bowls()
  var endings = List<List<Text>>()
  shown = css(".ending, .close-up p, .lesson, .figures, .square, tbody tr")
  for tries in [quick_game, careless_game] {
    finish_from_save(tab, tries)
    endings.push(tab.texts(shown))
  }

  for number in [1, 2, 2] {
    tab.type("Wind back to try", "3")
    open_entry(tab, number)
    expect tab.texts(shown) == endings[number - 1]
    expect tab.value("Wind back to try") == figures(tab)[0]
  }

  expect notebook_in(tab).size == 2
}

test "an opened entry still has its help, from the try where that began" {
  set_time_limit(120s)
  tab = four_bowls()
  make_tries(tab, "A1 A2")
  let_rival_finish(tab, "Quicksort")
  for button in ["New game", "8 bowls", "Notebook", role(:tab, "4 bowls"), "Open game 1"] {
    tab.click(button)
  }

  tab.reload()
  expect scores(tab) == ["With help 9"]
  kept = each(2, 3)
  play_on_from(tab, kept)
  make_tries(tab, "A3 B1 B2 C1 D4")
  expect scores(tab).join(", ") == if kept == 2 { "You 7, Your best 7" } else { "With help 7" }
}

test "an entry that another tab pushes out while the player is being asked isn't opened" {
  set_time_limit(240s)
  (tab, other) = (four_bowls(), open_tab("/"))
  for times in 1..=20 { store_old_save(tab, :four, slow_start(times)) }
  store_old_save(tab, :four, "B1")
  open_entry(tab, 2)
  finish_from_save(other, careless_game)
  tab.click("Open it")
  expect figures(tab)[0] == "13" and tab.count("Open game 2") == 0 and tab.count("Open game 3") == 1
}

test "the game and the try that an entry came from aren't cut off, at any width" {
  set_time_limit(120s)
  tab = four_bowls()
  finish_from_save(tab, careless_game)
  strike_out(tab, 11)
  tab.click("Notebook")
  for width in [1280, 720, 390, 320] {
    tab.resize(width, 800)
    expect not tab.overflows_horizontally(css(".notebook td", text: "Game 1 without try 11"))
    expect not tab.overflows_horizontally(css(".notebook"))
  }
}

// This game is game 1, and the 19 after it are the padded games from this many times over.
fn full_notebook(first: Str, times: Int) -> BrowserTab {
  tab = four_bowls()
  store_old_save(tab, :four, first)
  for more in 0..19 { store_old_save(tab, :four, slow_start(times + more)) }
  tab
}

fn without_game(lines: [Text], number: Int) -> List<Text> {
  expect lines.count(line => line.starts_with("Game {number},")) == 1
  lines.filter(line => not line.starts_with("Game {number},"))
}

fn expect_compared_with_game_1(tab: BrowserTab) {
  expect tab.value("Compare with") == "1" and tab.count(css(".chart")) == 1
  expect tab.has_text(css(".standing"), "They share their first 2 tries.")
}

test "a full notebook spares the entry that a new one came from, but only for that new one" {
  set_time_limit(480s)
  tab = full_notebook(careless_game, 1)
  var lines = notebook_in(tab)
  expect lines.size == 20 and lines[0] == "Game 2 Best, 7, 0, No help, –"

  open_entry(tab, 1)
  strike_out(tab, 3)
  expect_compared_with_game_1(tab)
  lines = without_game(lines, 3)
  lines.insert(2, "Game 21, 12, 2, No help, Game 1 without try 3")
  expect notebook_in(tab) == lines

  open_entry(tab, 1)
  play_on_from(tab, 2)
  tab.reload()
  make_tries(tab, "A3 C3 B1 B2 C1 D4")
  expect_compared_with_game_1(tab)
  lines = without_game(lines, 4)
  lines.insert(1, "Game 22, 8, 0, No help, Try 2 of game 1")
  expect notebook_in(tab) == lines

  for button in ["New game", "4 bowls"] { tab.click(button) }
  make_tries(tab, "A1 A2 A3 B1 A3 B2 C1 D4")
  lines = without_game(lines, 1)
  lines.insert(2, "Game 23, 8, 1, No help, –")
  expect notebook_in(tab) == lines
}

test "a new best pushes out the best that it beat, unless it came from that one" {
  set_time_limit(240s)
  tab = full_notebook("A1 A2 A3 C3 B1 B2 C1 D4", 2)
  padded = List.filled_by(19, at => line_for(at + 2, at + 2))
  expect notebook_in(tab) == ["Game 1 Best, 8, 0, No help, –"] + padded
  if each(true, false) {
    open_entry(tab, 1)
    strike_out(tab, 4)
    expect tab.value("Compare with") == "1"
    expect notebook_in(tab)
      == ["Game 21 Best, 7, 0, No help, Game 1 without try 4", "Game 1, 8, 0, No help, –"]
        + padded[1..]
  } else {
    for button in ["New game", "4 bowls"] { tab.click(button) }
    make_tries(tab, quick_game)
    expect notebook_in(tab) == ["Game 21 Best, 7, 0, No help, –"] + padded
  }
}

test "an entry from before tries could be struck out still says where it was played on from" {
  set_time_limit(120s)
  tab = four_bowls()
  finish_from_save(tab, careless_game)
  play_on_from(tab, 5)
  make_tries(tab, "D1 B1 C2 D4")
  saved = tab.stored(:local, "notebooks") else never
  expect saved.contains(`,"is_struck_out":false`)
  tab.store(:local, "notebooks", saved.replace(`,"is_struck_out":false`, ""))
  tab.reload()
  expect notebook_in(tab)[0] == "Game 2 Best, 9, 1, No help, Try 5 of game 1"
}
