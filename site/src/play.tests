import test_tabs { css, open_tab, wait }
import ./steps { caption, figures, four_bowls, make_tries }

with test_tabs

test "a game in progress is only left if the player agrees" {
  tab = open_tab("/")
  make_tries(tab, "L12")
  for button in ["New game", "4 bowls", "Cancel"] { tab.click(button) }
  expect figures(tab)[..2] == ["1", "0 of 12"]
  for button in ["Lid K", "New game", "4 bowls", "Start over"] { tab.click(button) }
  expect figures(tab) == ["0", "0 of 4", "0 of 16", "576"]
  tab.press("k")
  expect caption(tab) == "Pick up a lid"
  expect [".piece", ".square", ".token"].map(kind => tab.count(css(kind))) == [8, 16, 8]
}

test "a reload brings back the set, the tries and their answers" {
  tab = four_bowls()
  make_tries(tab, "A1 A2 A3")
  tab.reload()
  expect caption(tab) == "Lid A fits bowl 3"

  // With A smallest, there are 3! × 3! orders. With bowl 4 under it, there are 2! × 3!.
  expect figures(tab) == ["3", "1 of 4", "3 of 16", "48"]
}

test "a damaged save keeps what makes sense" {
  tab = open_tab("/")
  tab.store(:local, "game", `{"dishes":"four","tries":[{"lid":0,"bowl":0},{"lid":9,"bowl":0}]}`)
  tab.reload()
  expect figures(tab)[..2] == ["1", "0 of 4"]
  tab.store(:local, "game", "shards")
  tab.reload()
  expect figures(tab)[..2] == ["0", "0 of 12"]
}

test "two tabs play one game" {
  first = four_bowls()
  second = open_tab("/")
  make_tries(first, "A1")
  make_tries(second, "B1")
  make_tries(first, "A2")
  expect (figures(first)[0], figures(second)[0]) == ("3", "3")
  expect caption(second) == "Lid A falls into bowl 2"
}

test "a rival in one tab stops when the player steps in from another, and still counts as help" {
  set_time_limit(120s)
  first = four_bowls()
  second = open_tab("/")
  for button in ["Watch", "Let Plodder take over"] { first.click(button) }
  second.click("Lid A on bowl 2")
  wait(10s)
  expect (figures(first)[0], figures(second)[0]) == ("2", "2")
  make_tries(second, "A3 B1 B2 C1 D4")
  for tab in [first, second] { expect tab.texts(css(".this-game")) == ["With help 7"] }
}

test "a tab that was left open doesn't wipe out a game that was played in another" {
  set_time_limit(120s)
  forgotten = four_bowls()
  other = open_tab("/")
  make_tries(other, "A1 A2 A3")
  other.close()
  for button in ["New game", "8 bowls", "Cancel"] { forgotten.click(button) }
  make_tries(forgotten, "B1")
  forgotten.reload()
  expect figures(forgotten)[..2] == ["4", "1 of 4"]
}

test "a rival plays on until the player steps in" {
  tab = four_bowls()
  for button in ["Watch", "Let Quicksort take over"] { tab.click(button) }
  wait(1s)
  expect figures(tab)[0] == "2"
  tab.click(each("Stop Quicksort", "Lid D"))
  wait(10s)
  expect figures(tab)[0] == "2"
  for button in ["Watch", "Let Quicksort take over"] { tab.click(button) }
  wait(10s)
  expect figures(tab)[..2] == ["9", "4 of 4"]
}

test "a rival doesn't carry on into a new game" {
  tab = four_bowls()
  for button in ["Watch", "Let Potter take over", "New game", "8 bowls", "Start over"] {
    tab.click(button)
  }

  wait(10s)
  expect figures(tab)[..2] == ["0", "0 of 8"]
}
