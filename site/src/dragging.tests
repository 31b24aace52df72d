import test_tabs { BrowserTab, css, open_blank_tab, open_tab }
import ./steps { caption, take_notices }

with test_tabs

fn carry_b_to_4() -> BrowserTab {
  tab = open_tab("/")
  tab.point_at("Lid B", 20.0, 60.0)
  tab.pointer_down()
  tab.point_at("Bowl 4", 20.0, 60.0)
  expect tab.texts(css(".aimed-at text")) == ["4"]
  tab
}

test "a lid is tried on the bowl that it's dropped on" {
  tab = carry_b_to_4()
  tab.pointer_up()
  expect caption(tab) == "Lid B falls into bowl 4"
  expect tab.count(css(".carried, .aimed-at")) == 0
}

test "a drag that ends elsewhere, or by Escape, is no try" {
  tab = carry_b_to_4()
  if each(true, false) { tab.point_at(css("h1"), 5.0, 5.0) } else { tab.press("escape") }
  tab.pointer_up()
  expect tab.count(css(".close-up .tried, .carried, .aimed-at")) == 0
}

test "a touch that's interrupted is no try, and tapping still works" {
  tab = open_blank_tab()
  tab.add_touch_screen()
  tab.visit("/")
  tab.finger_down("Lid B", 20.0, 40.0)
  tab.finger_move("Bowl 4", 20.0, 40.0)
  expect tab.count(css(".carried")) == 1
  tab.cancel_touch()
  expect tab.count(css(".close-up .tried, .carried")) == 0
  tab.tap("Bowl 5")
  expect caption(tab) == "Lid B overhangs bowl 5"
}

test "a lid that's being carried as a new game starts is no try, even on a bowl that has gone" {
  tab = open_tab("/")
  tab.point_at("Lid B", 20.0, 60.0)
  tab.pointer_down()
  tab.point_at(each("Bowl 12", "Bowl 4"), 20.0, 60.0)
  tab.press_in("New game", "enter")
  tab.press_in("4 bowls", "enter")
  expect tab.count(css(".piece.bowl")) == 4
  tab.pointer_up()
  expect caption(tab) == "Pick up a lid"
  expect tab.count(css(".close-up .tried, .carried, .aimed-at")) == 0
}

test "nor is one that's being carried as another tab starts a game" {
  tab = carry_b_to_4()
  tab.store(:local, "game", `{"dishes":"four","tries":[]}`)
  tab.pointer_up()
  expect tab.count(css(".piece.bowl")) == 4 and caption(tab) == "Pick up a lid"
  expect take_notices(tab)
    == ["Another tab changed the game, so the try of lid B on bowl 4 was dropped."]
}
