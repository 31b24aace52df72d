import test_tabs { css, open_tab }
import ./steps { caption, figures, four_bowls }

test "letters pick up lids, the top row tries them, and Escape puts them down" with test_tabs {
  tab = open_tab("/")
  tab.press("c")
  tab.press("0")
  expect caption(tab) == "Lid C overhangs bowl 10"
  tab.press("=")
  expect caption(tab) == "Lid C overhangs bowl 12"
  tab.press("escape")
  tab.press("1")
  expect caption(tab) == "Pick up a lid first"
}

test "a lid's letter can be typed as the capital that's painted on it" with test_tabs {
  tab = open_tab("/")
  for key in ["c", "shift+d", "1"] { tab.press(key) }
  expect caption(tab) == "Lid D overhangs bowl 1"
}

test "each lid's letter picks it up in either case, and each bowl's key tries that bowl"
    with test_tabs {
  set_time_limit(120s)
  tab = open_tab("/")
  for at, key in "1 2 3 4 5 6 7 8 9 0 - =".words().list() {
    name = "ABCDEFGHIJKL"[at..at + 1]
    for shift in ["", "shift+"] {
      tab.press("escape")
      tab.press("{shift}{name.lower_ascii()}")
      expect tab.texts(css("[aria-pressed=true] text")) == [name]
    }

    // Always with lid A, since tries that share no piece are slow to answer.
    for pressed in ["a", key] { tab.press(pressed) }
    expect caption(tab).starts_with("Lid A ") and caption(tab).ends_with(" bowl {at + 1}")
  }
}

// README.md's example is this game, without the stray keys.
test "keys for pieces that the set lacks do nothing, and the game goes on to its end"
    with test_tabs {
  set_time_limit(120s)
  tab = four_bowls()
  for key in ["a", "1", "5", "e", "2"] { tab.press(key) }
  expect tab.texts(css("[aria-pressed=true] text")) == ["A"]
  expect tab.texts(css("#bowl-0 .tag, #bowl-1 .tag")) == ["falls in", "falls in"]
  expect figures(tab) == ["2", "0 of 4", "2 of 16", "96"]
  for (pair, answer, orders) in [
    ("A3", "Lid A fits bowl 3", "48"),
    ("B1", "Lid B falls into bowl 1", "18"),
    ("B2", "Lid B fits bowl 2", "8"),
    ("C1", "Lid C fits bowl 1", "4"),
    ("D4", "Lid D fits bowl 4", "4"),
  ] {
    for key in [pair[..1], pair[1..]] { tab.press(key.lower_ascii()) }
    expect caption(tab) == answer and figures(tab)[3] == orders
  }

  expect tab.texts(css(".ending h2, .ending p")) == [
    "A lid on every bowl, in 7 tries",
    "Not one was wasted. This is one of 4 size orders that are left.",
  ]
}
