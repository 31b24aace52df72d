import test_tabs { css, wait }
import ../steps { careless_game, four_bowls, make_tries, quick_game }

with test_tabs

test "the ending lines up the pots, and counts the wasted tries" {
  tab = four_bowls()
  make_tries(tab, careless_game)
  expect tab.texts(css(".ending h2, .ending p"))
    == ["A lid on every bowl, in 13 tries", "3 were wasted. Only this size order is left."]
  expect tab.texts(css(".line-up text")).join("") == "C4A3B1D2"
  tab.click("Lid D on bowl 4")
  expect tab.is_visible("A lid on every bowl, in 13 tries")
}

test "it admits when more than one order is left" {
  tab = four_bowls()
  make_tries(tab, quick_game)
  expect tab.texts(css(".ending p"))
    == ["Not one was wasted. This is one of 4 size orders that are left."]
}

test "the best score is the player's lowest" {
  set_time_limit(120s)
  tab = four_bowls()
  for tries in [careless_game, quick_game, careless_game] {
    for button in ["New game", "4 bowls"] { tab.click(button) }
    make_tries(tab, tries)
  }

  expect tab.texts(css(".scores li"))
    == ["Your best 7", "Plodder 7", "Quicksort 9", "Potter 11", "You 13"]
  bars = tab.bounding_boxes(css(".scores i"))
  expect bars.map(bar => (13.0 * bar.width / bars[4].width).round()) == [7.0, 7.0, 9.0, 11.0, 13.0]
}

test "a game that a rival helped with sets no record, even across a reload" {
  tab = four_bowls()
  for button in ["Watch", "Let Plodder take over"] { tab.click(button) }
  wait(1s)
  tab.reload()
  make_tries(tab, "A3 B1 B2 C1 D4")
  expect tab.texts(css(".scores li")) == ["With help 7", "Plodder 7", "Quicksort 9", "Potter 11"]
}
