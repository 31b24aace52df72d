import test_tabs { BrowserTab, css }
import ./steps { caption, careless_game, figures, four_bowls, make_tries, quick_game }

with test_tabs

fn finished(tries: Str) -> BrowserTab {
  tab = four_bowls()
  make_tries(tab, tries)
  tab
}

fn column(tab: BrowserTab, number: Int) -> List<Text> {
  tab.texts(css("tbody td:nth-child({number})"))
}

test "each wasted try is listed with what had implied it" {
  tab = finished(careless_game)
  expect column(tab, 2)
    == ["Lid A falls into bowl 1", "Lid B overhangs bowl 4", "Lid D overhangs bowl 1"]
  expect column(tab, 5) == [
    "It repeats try 1.",
    "Tries 4, 5, 6 had shown that 4 < A = 3 < B.",
    "By elimination: any other answer would have left some lid without a bowl.",
  ]
  expect ["informative", "closing", "wasted"].map(kind => tab.count(css("rect.{kind}")))
    == [8, 2, 3]
}

test "the bits follow the orders from 576 to 216, 96, 48, 18, 8 and 4" {
  tab = finished(quick_game)
  expect column(tab, 4) == ["1.42", "1.17", "1.00", "1.42", "1.17", "1.00", "0.00"]
  third_bar = tab.attribute(css("#timeline g:nth-child(3) .informative"), "height")
  expect third_bar?.to_float()?.to_fixed(1) == "42.4"
  tab.click("Only wasted")
  expect tab.is_visible("No try was wasted.")
}

test "winding back shows the page as it was, and lights the chain behind a wasted try" {
  tab = finished(careless_game)
  tab.type("Wind back to try", "4")
  expect caption(tab) == "Lid A fits bowl 3"
  expect figures(tab) == ["4", "1 of 4", "3 of 16", "48"]
  expect tab.count(css(".square.tried")) == 3
  expect tab.has_text(css(".lesson"), "Try 4: useful, 1.00 bits.")
  expect tab.has_text(css(".lesson"), ": 4 by a fall, 0 by a fit, 1 by an overhang.")
  tab.click(css("#timeline g:nth-child(2)"))
  expect caption(tab) == "Lid A falls into bowl 2"
  tab.click("Lid B overhangs bowl 4")
  expect figures(tab)[0] == "7"
  expect tab.count(css(".lit")) == 2 and tab.count(css("#thread-0-3.lit, #thread-1-2.lit")) == 2
}

test "the past can't be played in, and a new game leaves it" {
  tab = finished(careless_game)
  tab.type("Wind back to try", "2")
  tab.click("Lid D on bowl 4")
  for key in ["d", "4"] { tab.press(key) }
  expect figures(tab)[0] == "2" and tab.is_visible("A lid on every bowl, in 13 tries")
  for button in ["New game", "12 bowls", "Lid L on bowl 12"] { tab.click(button) }
  expect figures(tab)[..2] == ["1", "0 of 12"]
  expect tab.count(css("#timeline")) == 0
}
