import test_tabs { BrowserTab, css, open_blank_tab, open_tab }
import ../steps {
  caption, careless_game, column, figures, finished, four_bowls, let_rival_finish, make_tries,
  notebook_in, open_entry, play_on_from, quick_game, scores, strike_out,
}
import ../stored_games { store_old_save }

with test_tabs

fn notice(tab: BrowserTab) -> Text { tab.texts(css(".striking")).join("") }

test "striking out a wasted try makes a new game, which is compared with the old" {
  set_time_limit(120s)
  tab = finished(careless_game)
  whole_game = css(".ending, .figures, .square, tbody tr")
  game_1 = tab.texts(whole_game)
  strike_out(tab, 3)
  expect figures(tab) == ["12", "4 of 4", "16 of 16", "1"] and tab.value("Wind back to try") == "12"
  expect tab.is_visible("A lid on every bowl, in 12 tries")
  expect notice(tab) == "This is game 1 without try 3."
  expect notebook_in(tab)
    == ["Game 2 Best, 12, 2, No help, Game 1 without try 3", "Game 1, 13, 3, No help, –"]
  expect scores(tab) == ["You 12", "Your best 12"]
  expect column(tab, 1) == ["6", "10"] and column(tab, 5)[0].starts_with("Tries 3, 4, 5 had shown")
  expect tab.texts(css(".standing")) == [
    "They share their first 2 tries. At try 12, this game has 1 size order left, and game 1 has 1.",
  ]
  open_entry(tab, 1)
  expect tab.texts(whole_game) == game_1
}

test "strikes add up through a reload and in every tab, and one that's made again adds no entry" {
  set_time_limit(240s)
  (tab, other) = (finished(careless_game), open_tab("/"))
  for number in [3, 10] { strike_out(tab, number) }
  tab.reload()
  strike_out(tab, 6)
  entries: List<Text> = [
    "Game 4 Best, 10, 0, No help, Game 3 without try 6",
    "Game 3, 11, 1, No help, Game 2 without try 10",
    "Game 2, 12, 2, No help, Game 1 without try 3",
    "Game 1, 13, 3, No help, –",
  ]
  for shown in [tab, other] {
    expect shown.is_visible("Game 4 beside another") and figures(shown)[0] == "10"
    expect notice(shown) == "This is game 3 without try 6." and notebook_in(shown) == entries
  }

  open_entry(tab, 1)
  strike_out(tab, 3)
  expect tab.is_visible("Game 2 beside another") and notebook_in(tab) == entries
  expect scores(tab) == ["Your best 10", "You 12"]
}

test "striking out a useful try forgets what it taught, and keeps the other answers" {
  set_time_limit(120s)
  tab = finished("A1 A2 A3 C3 B1 B2 C1 D4")
  tab.type("Wind back to try", "4")
  expect caption(tab) == "Lid C overhangs bowl 3" and tab.has_text(css(".lesson"), "Try 4: useful")
  tab.click("Strike out this try")
  expect notebook_in(tab)
    == ["Game 2 Best, 7, 0, No help, Game 1 without try 4", "Game 1, 8, 0, No help, –"]
  expect scores(tab) == ["You 7", "Your best 7"]
  expect column(tab, 2) == [
    "Lid A falls into bowl 1",
    "Lid A falls into bowl 2",
    "Lid A fits bowl 3",
    "Lid B falls into bowl 1",
    "Lid B fits bowl 2",
    "Lid C fits bowl 1",
    "Lid D fits bowl 4",
  ]
  expect tab.count(css(".square.tried")) == 7 and tab.count(css("#square-2-2.tried")) == 0
  expect figures(tab) == ["7", "4 of 4", "10 of 16", "4"]
}

fn expect_refusal(tab: BrowserTab, number: Int, why: Str) {
  saved = ["game", "notebooks", "records"].map(key => tab.stored(:local, key))
  strike_out(tab, number)
  expect notice(tab) == "Try {number} can’t be struck out. {why}" and figures(tab)[0] == "{number}"
  expect ["game", "notebooks", "records"].map(key => tab.stored(:local, key)) == saved
}

test "a try that first put a lid on stays, but one that put it on again can be struck out" {
  set_time_limit(120s)
  tab = finished("A1 A2 A3 B1 A3 B2 C1 D4")
  expect_refusal(tab, 3, "It first put lid A on bowl 3.")
  expect_refusal(tab, 8, "It first put lid D on bowl 4.")
  expect notebook_in(tab) == ["Game 1 Best, 8, 1, No help, –"]
  tab.type("Wind back to try", "5")
  expect notice(tab) == ""
  tab.click("Strike out this try")
  expect notebook_in(tab)[0] == "Game 2 Best, 7, 0, No help, Game 1 without try 5"
}

test "a try stays if the cupboard would have answered a later one differently without it" {
  tab = finished(quick_game)
  changed = "Without it, a later answer would change: the cupboard would say that"
  expect_refusal(tab, 1, "{changed} lid A overhangs bowl 2.")
  expect_refusal(tab, 2, "{changed} lid A falls into bowl 3.")
  open_entry(tab, 1)
  expect notice(tab) == ""
}

test "a strike that leaves the same try twice running takes off two" {
  set_time_limit(120s)
  tab = finished("A1 A2 A1 A2 A3 B1 B2 C1 D4")
  strike_out(tab, 3)
  expect notebook_in(tab)
    == ["Game 2 Best, 7, 0, No help, Game 1 without try 3", "Game 1, 9, 2, No help, –"]
}

test "a game that had help still has it, from the same try of the rival's" {
  set_time_limit(240s)
  tab = four_bowls()
  make_tries(tab, "A1 A2 A1")
  let_rival_finish(tab, "Quicksort")
  strike_out(tab, 3)
  expect notebook_in(tab)
    == ["Game 2, 9, 0, With help, Game 1 without try 3", "Game 1, 10, 1, With help, –"]
  tab.reload()
  play_on_from(tab, 3)
  make_tries(tab, "B1 B2 C1 D4")
  expect notebook_in(tab)[0] == "Game 3, 7, 0, With help, Try 3 of game 2"
  expect scores(tab) == ["With help 7"]
  play_on_from(tab, 2)
  make_tries(tab, "A3 B1 B2 C1 D4")
  expect scores(tab) == ["You 7", "Your best 7"]
}

test "a rival's first try can't be struck out" {
  set_time_limit(120s)
  tab = four_bowls()
  make_tries(tab, "A1")
  let_rival_finish(tab, "Plodder")
  expect_refusal(tab, 2, "It’s where a rival’s help began.")
}

test "a double click strikes out one try, and isn't then refused another" {
  set_time_limit(120s)
  tab = finished(careless_game)
  tab.resize(each(320, 1280), 1000)
  tab.type("Wind back to try", "3")
  tab.double_click("Strike out this try")
  expect figures(tab)[0] == "12" and notice(tab) == "This is game 1 without try 3."
}

test "a refusal takes the place of a game's source, until the game is wound to another try" {
  set_time_limit(120s)
  tab = finished(careless_game)
  strike_out(tab, 3)
  expect notice(tab) == "This is game 1 without try 3."
  expect_refusal(tab, 12, "It first put lid D on bowl 2.")
  tab.type("Wind back to try", "11")
  expect notice(tab) == ""
  tab.type("Wind back to try", "12")
  expect notice(tab) == "This is game 1 without try 3."
}

test "an old save that doesn't say where its help began has to keep its first try" {
  set_time_limit(120s)
  tab = open_blank_tab()
  tab.set_reduced_motion(true)
  store_old_save(tab, :four, "A1 A2 A1 A3 B1 B2 C1 D4", is_helped: true)
  tab.visit("/")
  expect_refusal(tab, 1, "It’s where a rival’s help began.")
  strike_out(tab, 3)
  expect notebook_in(tab)[0] == "Game 2, 7, 0, With help, Game 1 without try 3"
  expect scores(tab) == ["With help 7"]
}
