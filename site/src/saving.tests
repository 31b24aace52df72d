import json
import test_tabs { css, open_blank_tab }
import ./rules/notation { pairs_of }
import ./steps {
  caption, figures, four_bowls, let_rival_finish, make_tries, notebook_in, play_on_from, strike_out,
}
import ./stored_games { saved_in }

with test_tabs

test "a game goes on while it can't be saved, or when its save is erased" {
  tab = four_bowls()
  make_tries(tab, "A1")
  if each(true, false) { tab.set_storage_full(true) } else { tab.store(:local, "game", none) }
  make_tries(tab, "A2 A3")
  expect figures(tab)[..2] == ["3", "1 of 4"]
  tab.set_storage_full(false)
  make_tries(tab, "B1")
  expect saved_in(tab)?.tries.size == 4
}

test "a game and best scores from before the switches were saved open as they were" {
  tab = open_blank_tab()
  tries = `[{"lid":0,"bowl":0},{"lid":0,"bowl":1},{"lid":0,"bowl":2}]`
  tab.store(:local, "game", `{"dishes":"four","tries":` + tries + `,"is_helped":false}`)
  tab.store(:local, "records", `{"fewest_tries":{"four":6,"twelve":70}}`)
  tab.visit("/")
  expect figures(tab)[..2] == ["3", "1 of 4"] and caption(tab) == "Lid A fits bowl 3"
  expect tab.is_checked("Deduce") and tab.is_checked("Sort")
  make_tries(tab, "B1 B2 C1 D4")
  expect tab.texts(css(".scores li"))[..2] == ["Your best 6", "You 7"]
}

// What a released page stored for the next test's game. Browsers still hold text of this form.
fn released_form() -> List<(Text, Text)> {
  game = json.fill(
    `{"dishes":"four","tries":?,"is_helped":false,"helped_from":1,"origin":{"game":2,"tries":2,"is_struck_out":false},"serial":3}`,
    pairs_of("A1 A2 B1"),
  )
  game_1 = json.fill(
    `{"number":1,"tries":?,"story":{"first_help":4},"wasted":1,"orders_left":[576,216,96,96,48,12,8,4,4,2,2]}`,
    pairs_of("A1 A2 A1 A3 A4 B3 C3 C4 B1 D2"),
  )
  game_2 = json.fill(
    `{"number":2,"tries":?,"story":{"first_help":3,"origin":{"game":1,"tries":3,"is_struck_out":true}},"wasted":0,"orders_left":[576,216,96,48,12,8,4,4,2,2]}`,
    pairs_of("A1 A2 A3 A4 B3 C3 C4 B1 D2"),
  )
  [("game", game), ("notebooks", `{"by_set":{"four":{"entries":[` + "{game_1},{game_2}" + `]}}}`)]
}

test "help, a strike and playing on are stored in the form that was released" {
  set_time_limit(120s)
  tab = four_bowls()
  make_tries(tab, "A1 A2 A1")
  let_rival_finish(tab, "Quicksort")
  strike_out(tab, 3)
  play_on_from(tab, 2)
  make_tries(tab, "B1")
  for (key, text) in released_form() { expect tab.stored(:local, key) == text }
}

test "a game that was stored in that form goes on, and its notebook's games keep their pasts" {
  set_time_limit(120s)
  tab = open_blank_tab()
  tab.set_reduced_motion(true)
  for (key, text) in released_form() { tab.store(:local, key, text) }
  tab.visit("/")
  expect figures(tab)[0] == "3" and figures(tab)[3] == "36"
  make_tries(tab, "A3 B2 C1 D4")
  expect notebook_in(tab) == [
    "Game 3 Best, 7, 0, No help, Try 2 of game 2",
    "Game 2, 9, 0, With help, Game 1 without try 3",
    "Game 1, 10, 1, With help, –",
  ]
  expect tab.is_visible("Game 3 beside another") and tab.value("Compare with") == "2"
  expect tab.has_text(css(".standing"), "They share their first 2 tries.")
  expect not tab.screen().contains("This is game")
}
