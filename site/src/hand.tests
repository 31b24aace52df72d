import test_tabs { css, open_tab }
import ./steps { caption, make_tries }

with test_tabs

test "a lid is picked up, and stays in hand from bowl to bowl" {
  tab = open_tab("/")
  expect caption(tab) == "Pick up a lid"
  tab.click("Lid A")
  expect caption(tab) == "Now choose a bowl"
  tab.click("Bowl 1")
  expect caption(tab) == "Lid A falls into bowl 1"
  tab.click("Bowl 12")
  expect caption(tab) == "Lid A falls into bowl 12"
  expect tab.texts(css(".close-up .falls_in text")) == ["A"]
  make_tries(tab, "B1")
  expect caption(tab) == "Lid B falls into bowl 1"
  make_tries(tab, "C2")
  expect caption(tab) == "Lid C overhangs bowl 2"
  expect tab.texts(css(".close-up .overhangs text")) == ["C"]
}

test "a bowl can't be tried without a lid" {
  tab = open_tab("/")
  tab.click("Bowl 3")
  expect caption(tab) == "Pick up a lid first"
  tab.click("Lid C")
  expect caption(tab) == "Now choose a bowl"
}

test "a lid that fits leaves the hand and sits on its bowl, even after a double click" {
  set_time_limit(120s)
  tab = open_tab("/")
  make_tries(tab, "A1 A2 A3 A4 A5 A6 A7 A8 A9 A10")
  tab.double_click("Bowl 11")
  expect caption(tab) == "Lid A fits bowl 11"
  expect tab.texts(css("#bowl-10 text")) == ["11", "A"]
  expect tab.attribute("Lid A", "aria-pressed") == "false"
}

test "the shelf is labeled with the answers of the lid in hand" {
  tab = open_tab("/")
  make_tries(tab, "A1 A5 C2")
  expect tab.texts(css(".tag")) == ["overhangs"] and tab.count(css("#bowl-1 .tag")) == 1
  tab.click("Lid A")
  expect tab.texts(css("#bowl-0 .tag, #bowl-1 .tag, #bowl-4 .tag")) == ["falls in", "falls in"]
}
