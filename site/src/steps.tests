// Steps that the page tests share.
import test_tabs { BrowserTab, becomes_true, css, open_tab }
import ./rules/notation { pairs_of }
import ./rules/sizes { Pair }

// Two whole games with four bowls. The careless one wastes its 3rd, 7th and 11th tries.
pub const quick_game = "A1 A2 A3 B1 B2 C1 D4"
pub const careless_game = "A1 A2 A1 A3 A4 B3 B4 B1 B2 C1 D1 C4 D2"

// Makes a try on the shelves.
pub fn try_in(tab: BrowserTab, pair: Pair) {
  tab.click("Lid {"ABCDEFGHIJKL"[pair.lid..pair.lid + 1]}")
  tab.click("Bowl {pair.bowl + 1}")
}

pub fn make_tries(tab: BrowserTab, tries: Str) {
  for pair in pairs_of(tries) { try_in(tab, pair) }
}

pub fn play_on_from(tab: BrowserTab, number: Int) {
  tab.type("Wind back to try", "{number}")
  tab.click("Play on from here")
}

pub fn strike_out(tab: BrowserTab, number: Int) {
  tab.type("Wind back to try", "{number}")
  tab.click("Strike out this try")
}

// Every frame has to be drawn, so this lowers their rate.
pub fn let_rival_finish(tab: BrowserTab, rival: Str) {
  tab.set_frame_rate(4)
  for button in ["Watch", "Let {rival} take over"] { tab.click(button) }
  expect becomes_true(2m, () => tab.is_visible("Wind back to try"))
}

pub fn scores(tab: BrowserTab) -> List<Text> {
  tab.texts(css(".scores li")).filter(line => line.starts_with("You") or line.starts_with("With"))
}

pub fn caption(tab: BrowserTab) -> Text { tab.texts(css(".close-up strong")).join("") }

// The notices of dropped tries, oldest first, which are then dismissed. The page has the newest on
// top.
pub fn take_notices(tab: BrowserTab) -> List<Text> {
  notices = tab.texts(css("[data-kind=warning]")).map(text => text.replace(" ×", ""))
  for _ in notices { tab.click(css("[data-kind=warning]:last-child button")) }
  notices.reversed()
}

pub fn figures(tab: BrowserTab) -> List<Text> { tab.texts(css(".figures dd")) }

// Without its animations, which a test would have to sit through.
pub fn four_bowls() -> BrowserTab {
  tab = open_tab("/")
  tab.set_reduced_motion(true)
  tab.click("New game")
  tab.click("4 bowls")
  tab
}

// A game of four, played to its end on the shelves.
pub fn finished(tries: Str) -> BrowserTab {
  tab = four_bowls()
  make_tries(tab, tries)
  tab
}

// A column of the table "Try by try", counting from 1.
pub fn column(tab: BrowserTab, number: Int) -> List<Text> {
  tab.texts(css("tbody td:nth-child({number})"))
}

// The notebook's list for the set that's being played, with a line for each entry.
pub fn notebook_in(tab: BrowserTab) -> List<Text> {
  tab.click("Notebook")
  cells = tab.texts(css(".notebook td:nth-child(-n + 5)"))
  tab.click("Back to the bowls")
  if cells.size < 5 { [] } else { cells.chunks(5).map(line => line.join(", ")) }
}

pub fn open_entry(tab: BrowserTab, number: Int) {
  for button in ["Notebook", "Open game {number}"] { tab.click(button) }
}

pub fn slow_start(times: Int) -> Text { "{"A1 A2 ".repeat(times)}A3 B1 B2 C1 D4" }

pub fn tab_to(tab: BrowserTab, target: Str, key: Str = "tab") {
  for _ in 0..12 {
    if not tab.is_focused(target) { tab.press(key) }
  }

  expect tab.is_focused(target)
}
