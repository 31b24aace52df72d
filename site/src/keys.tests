import test_tabs { open_tab }
import ./steps { caption }

test "letters pick up lids, the top row tries them, and Escape puts them down" with test_tabs {
  tab = open_tab("/")
  tab.press("c")
  tab.press("0")
  expect caption(tab) == "Lid C overhangs bowl 10"
  tab.press("=")
  expect caption(tab) == "Lid C overhangs bowl 12"
  tab.press("escape")
  tab.press("1")
  expect caption(tab) == "Pick up a lid first"
}

test "a lid's letter can be typed as the capital that's painted on it" with test_tabs {
  tab = open_tab("/")
  for key in ["c", "shift+d", "1"] { tab.press(key) }
  expect caption(tab) == "Lid D overhangs bowl 1"
}
