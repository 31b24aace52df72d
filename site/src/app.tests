import test_tabs { BrowserTab, css, open_tab }
import ./steps { four_bowls, make_tries, quick_game }

with test_tabs

test "the sound stays off after a reload" {
  tab = open_tab("/")
  tab.click("Turn sound off")
  tab.reload()
  expect tab.is_visible("Turn sound on")
}

test "the page fits a small phone, during a game and after it" {
  tab = open_tab("/")
  tab.resize(340, 700)
  tab.set_reduced_motion(true)
  expect not tab.overflows_horizontally(css("html"))
  for button in ["New game", "4 bowls"] { tab.click(button) }
  make_tries(tab, quick_game)
  expect not tab.overflows_horizontally(css("html"))
}

test "clicking about at random breaks nothing" {
  set_time_limit(120s)
  tab = open_tab("/")
  tab.run_random_steps(60)
}

test "the close-up counts the other pairs that an answer settles" {
  tab = four_bowls()
  make_tries(tab, "A1 A2 B1 A3")
  expect tab.texts(css(".close-up span")) == ["Just right."]

  // Since 3 = A < 2 < C, lid C must overhang bowl 3 too.
  make_tries(tab, "C2")
  expect tab.texts(css(".close-up span")) == ["Too large. That settles 1 other pair."]
  expect tab.texts(css("#square-2-2.overhangs:not(.tried)")) == [">"]
}

fn focused_tip(tab: BrowserTab) -> Text? {
  if tab.count(css(":focus")) == 0 { none } else { tab.attribute(css(":focus"), "data-tip") }
}

// Goes along each of up to four rows that the arrow keys lead to, from the first.
fn tips_by_arrows(tab: BrowserTab) -> List<Text> {
  if focused_tip(tab) is none { return [] }
  for key in ["home", "up", "up", "up"] { tab.press(key) }
  var tips = List<Text>()
  while focused_tip(tab) is some(tip) and not tips.has(tip) {
    while focused_tip(tab) is some(next) and not tips.has(next) {
      tips.push(next)
      tab.press("right")
    }

    for key in ["home", "down"] { tab.press(key) }
  }

  tips
}

test "every tooltip on the page can be reached by Tab and the arrows, in a game and after it" {
  set_time_limit(240s)
  tab = four_bowls()
  make_tries(tab, each("A1 A2 A3", quick_game))
  tab.focus("How it works")
  var tips = Set<Text>()
  for _ in 0..20 {
    tab.press("tab")
    for tip in tips_by_arrows(tab) { tips.add(tip) }
  }

  expect tips.size == tab.count(css("[data-tip]"))
}
