import test_tabs { css, open_tab, wait }
import ../steps {
  caption, careless_game, figures, four_bowls, let_rival_finish, make_tries, notebook_in,
  play_on_from, quick_game, scores,
}

with test_tabs

test "playing on keeps the tries up to the one shown, and forgets what the later ones taught" {
  set_time_limit(120s)
  tab = four_bowls()
  make_tries(tab, careless_game)
  game_1 = "Game 1 Best, 13, 3, No help, –"
  expect notebook_in(tab) == [game_1] and scores(tab) == ["You 13", "Your best 13"]
  expect not tab.is_visible("Play on from here")
  tab.type("Wind back to try", "11")
  expect caption(tab) == "Lid D overhangs bowl 1" and tab.has_text(css(".lesson"), "11: wasted")
  play_on_from(tab, 5)
  expect figures(tab) == ["5", "1 of 4", "4 of 16", "12"]
  expect tab.texts(css("#bowl-2 text")) == ["3", "A"] and tab.count(css("[aria-pressed=true]")) == 0
  expect tab.attribute("Lid D on bowl 1", "aria-description") == "not tried"
  expect tab.is_focused("Lid A") and notebook_in(tab) == [game_1]

  // The last try that was kept is still the latest, so making it again doesn't count.
  make_tries(tab, "A4")
  expect figures(tab)[0] == "5"
  make_tries(tab, "D1")
  expect caption(tab) == "Lid D falls into bowl 1" and figures(tab)[3] == "6"
  tab.reload()
  make_tries(tab, "B1 C2 D4")
  expect notebook_in(tab)
    == ["Game 2 Best, 9, 1, No help, Try 5 of game 1", "Game 1, 13, 3, No help, –"]
  expect scores(tab) == ["You 9", "Your best 9"]
  expect tab.texts(css("tbody td:first-child")) == ["3"]
  tab.type("Wind back to try", "6")
  expect tab.has_text(css(".lesson"), "Try 6: useful")
}

test "a game had help only if a rival made one of the tries that it kept" {
  set_time_limit(120s)
  tab = four_bowls()
  make_tries(tab, "A1 A2")
  let_rival_finish(tab, "Quicksort")
  game_1 = "Game 1, 9, 0, With help, –"
  expect notebook_in(tab) == [game_1]
  tab.reload()
  play_on_from(tab, 3)
  make_tries(tab, "B1 B2 C1 D4")
  expect notebook_in(tab) == ["Game 2, 7, 0, With help, Try 3 of game 1", game_1]
  expect scores(tab) == ["With help 7"]
  play_on_from(tab, 2)
  make_tries(tab, "A3 B1 B2 C1 D4")
  expect notebook_in(tab) == ["Game 2 Best, 7, 0, No help, Try 3 of game 1", game_1]
  expect scores(tab) == ["You 7", "Your best 7"]
}

test "playing on in one tab plays on in all, and a rival that had just finished stays out of it" {
  set_time_limit(120s)
  first = four_bowls()
  second = open_tab("/")
  make_tries(first, "A1 A2 A3 B1 B2 C1")
  for button in ["Watch", "Let Plodder take over"] { first.click(button) }
  play_on_from(each(first, second), 2)
  wait(10s)
  for tab in [first, second] { expect figures(tab) == ["2", "0 of 4", "2 of 16", "96"] }
}

test "a double click on Play on makes no try, whatever slides under the pointer" {
  set_time_limit(120s)
  tab = four_bowls()
  tab.resize(each(320, 390, 768), 1000)
  make_tries(tab, quick_game)
  tab.type("Wind back to try", "2")
  tab.double_click("Play on from here")
  expect figures(tab)[0] == "2"
}
