// Steps that give the page a game through its storage, which is quicker than clicking through it.
import json
import test_tabs { BrowserTab, open_blank_tab }
import ./rules/notation { pairs_of }
import ./rules/rivals { Dishes }
import ./rules/sizes { Pair }
import ./saving { SavedGame }
import ./steps { make_tries }

pub fn saved_in(tab: BrowserTab) -> SavedGame? { json.try_decode(try tab.stored(:local, "game")) }

// Saves as another tab would. A tab that's busy or frozen doesn't hear of it.
pub fn store_save(tab: BrowserTab, saved: SavedGame, is_heard: Bool = true) {
  tab.store(:local, "game", json.encode(saved), is_heard: is_heard)
}

// Saves as the first release did, which didn't say where help began, or which game this was.
pub fn store_old_save(tab: BrowserTab, dishes: Dishes, tries: Str, is_helped: Bool = false) {
  saved = json.fill(`{"dishes":?,"is_helped":?,"tries":?}`, dishes, is_helped, pairs_of(tries))
  tab.store(:local, "game", saved)
}

// A new tab, which finds this game saved as it loads.
pub fn open_tab_with_save(
  dishes: Dishes,
  tries: List<Pair>,
  width: Int,
  by_touch: Bool = false,
) -> BrowserTab {
  tab = open_blank_tab()
  if by_touch { tab.add_touch_screen() }
  tab.set_reduced_motion(true)
  tab.resize(width, 800)
  store_save(tab, SavedGame(dishes, tries))
  tab.visit("/")
  tab
}

// Saves all but the last try as a new game of four, and then makes that one on the page.
pub fn finish_from_save(tab: BrowserTab, tries: Str) {
  (opening, some(last)) = tries.cut_last(' ') else never
  serial = (saved_in(tab)?.serial else 0) + 1
  store_save(tab, SavedGame(:four, pairs_of(opening), serial: serial))
  make_tries(tab, last)
}
