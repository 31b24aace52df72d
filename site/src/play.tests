import test_tabs { css, open_tab }
import ./steps { caption, figures, four_bowls, make_tries }

with test_tabs

test "a game in progress is only left if the player agrees" {
  tab = open_tab("/")
  make_tries(tab, "L12")
  for button in ["New game", "4 bowls", "Cancel"] { tab.click(button) }
  expect figures(tab)[..2] == ["1", "0 of 12"]
  for button in ["Lid K", "New game", "4 bowls", "Start over"] { tab.click(button) }
  expect figures(tab) == ["0", "0 of 4", "0 of 16", "576"]
  tab.press("k")
  expect caption(tab) == "Pick up a lid"
  expect [".piece", ".square", ".token"].map(kind => tab.count(css(kind))) == [8, 16, 8]
}

test "a reload brings back the set, the tries and their answers" {
  tab = four_bowls()
  make_tries(tab, "A1 A2 A3")
  tab.reload()
  expect caption(tab) == "Lid A fits bowl 3"

  // With A smallest, there are 3! × 3! orders. With bowl 4 under it, there are 2! × 3!.
  expect figures(tab) == ["3", "1 of 4", "3 of 16", "48"]
}

test "a damaged save keeps what makes sense" {
  tab = open_tab("/")
  tab.store(:local, "game", `{"dishes":"four","tries":[{"lid":0,"bowl":0},{"lid":9,"bowl":0}]}`)
  tab.reload()
  expect figures(tab)[..2] == ["1", "0 of 4"]
  tab.store(:local, "game", "shards")
  tab.reload()
  expect figures(tab)[..2] == ["0", "0 of 12"]
}
