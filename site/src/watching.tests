import test_tabs { css, open_tab, wait }
import ./steps { figures, four_bowls, make_tries }

with test_tabs

test "a rival plays on until the player steps in" {
  tab = four_bowls()
  for button in ["Watch", "Let Quicksort take over"] { tab.click(button) }
  wait(1s)
  expect figures(tab)[0] == "2"
  tab.click(each("Stop Quicksort", "Lid D"))
  wait(10s)
  expect figures(tab)[0] == "2"
  for button in ["Watch", "Let Quicksort take over"] { tab.click(button) }
  wait(10s)
  expect figures(tab)[..2] == ["9", "4 of 4"]
}

test "a rival doesn't carry on into a new game" {
  tab = four_bowls()
  for button in ["Watch", "Let Potter take over", "New game", "8 bowls", "Start over"] {
    tab.click(button)
  }

  wait(10s)
  expect figures(tab)[..2] == ["0", "0 of 8"]
}

test "a rival in one tab stops when the player steps in from another, and still counts as help" {
  set_time_limit(120s)
  first = four_bowls()
  second = open_tab("/")
  for button in ["Watch", "Let Plodder take over"] { first.click(button) }
  second.click("Lid A on bowl 2")
  wait(10s)
  expect (figures(first)[0], figures(second)[0]) == ("2", "2")
  make_tries(second, "A3 B1 B2 C1 D4")
  for tab in [first, second] { expect tab.texts(css(".this-game")) == ["With help 7"] }
}
