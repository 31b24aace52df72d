// Several tabs at one game, and the tries that are dropped when their saves clash.
import random
import test_tabs { BrowserTab, css, open_tab, wait }
import ./rules/backstory { Backstory }
import ./rules/notation { pairs_of }
import ./rules/sizes { Piece }
import ./steps {
  caption, careless_game, figures, four_bowls, make_tries, open_entry, play_on_from, quick_game,
  strike_out, take_notices, try_in,
}
import ./stored_games { finish_from_save, saved_in, store_save }
import ./words { letter, number }

with test_tabs

test "two tabs play one game" {
  first = four_bowls()
  second = open_tab("/")
  make_tries(first, "A1")
  make_tries(second, "B1")
  make_tries(first, "A2")
  expect (figures(first)[0], figures(second)[0]) == ("3", "3")
  expect caption(second) == "Lid A falls into bowl 2"
}

test "a tab that was left open doesn't wipe out a game that was played in another" {
  set_time_limit(120s)
  forgotten = four_bowls()
  other = open_tab("/")
  make_tries(other, "A1 A2 A3")
  other.close()
  for button in ["New game", "8 bowls", "Cancel"] { forgotten.click(button) }
  make_tries(forgotten, "B1")
  forgotten.reload()
  expect figures(forgotten)[..2] == ["4", "1 of 4"]
}

// Lid D is never tried, so the game never ends. No try comes twice running, so each counts.
fn next_try(tries: [Pair], drawn: Piece) -> Pair { Pair { lid: tries.size % 3, bowl: drawn } }

test "whatever is done in whichever tab, every try is kept until the player agrees to start over" {
  set_time_limit(240s)
  var rng = random.new(each(1, 2)), tries = List<Pair>(), games_begun = 1
  tabs = [four_bowls(), open_tab("/"), open_tab("/")]
  for _ in 0..24 {
    tab = tabs[rng.below(3)]
    match rng.below(8) {
      0 => tab.reload()
      1 | 2 => {
        for button in ["New game", "4 bowls"] { tab.click(button) }
        if not tries.is_empty() {
          agrees = rng.below(2) == 0
          tab.click(if agrees { "Start over" } else { "Cancel" })
          if agrees { tries.clear() }
        }

        if tries.is_empty() { games_begun += 1 }
      }
      else => {
        pair = next_try(tries, rng.below(4))
        try_in(tab, pair)
        tries.push(pair)
      }
    }

    expect saved_in(tab) == SavedGame(:four, tries, serial: games_begun)
    for shown in tabs { expect figures(shown)[0] == "{tries.size}" }
  }
}

// A browser freezes a tab that it has put in the background, and that tab hears of no saves.
test "a tab that missed a save takes it up, and doesn't write over it" {
  tab = four_bowls()
  missed = SavedGame(:eight, pairs_of("H8"), story: Backstory { first_help: 1 })
  store_save(tab, missed, is_heard: false)
  buttons = each("Lid A on bowl 1", "Watch,Let Potter take over", "New game,4 bowls,Cancel")
  for button in buttons.split(',') { tab.click(button) }
  expect saved_in(tab) == missed and figures(tab)[..2] == ["1", "0 of 8"]
}

test "a tab that missed a save doesn't play on from the game that it was still showing" {
  tab = four_bowls()
  make_tries(tab, quick_game)
  missed = SavedGame(:eight, pairs_of("H8"))
  store_save(tab, missed, is_heard: false)
  play_on_from(tab, 3)
  expect saved_in(tab) == missed and figures(tab)[..2] == ["1", "0 of 8"]
}

test "nor does it strike a try out of that game" {
  tab = four_bowls()
  finish_from_save(tab, careless_game)
  missed = SavedGame(:eight, pairs_of("H8"))
  store_save(tab, missed, is_heard: false)
  entries = tab.stored(:local, "notebooks")
  strike_out(tab, 3)
  expect saved_in(tab) == missed and tab.stored(:local, "notebooks") == entries
}

test "a tab that takes up a different game keeps none of its own tries" {
  tab = four_bowls()
  make_tries(tab, "A1")
  tries: List<Pair> = [Pair { lid: 1, bowl: 1 }, Pair { lid: 2, bowl: 2 }]
  store_save(tab, SavedGame(:four, tries))
  make_tries(tab, "D4")
  expect saved_in(tab)?.tries == tries + [Pair { lid: 3, bowl: 3 }]
}

// What another tab would save, if it had these tries in the game that's saved now.
fn same_game_with(tab: BrowserTab, tries: List<Pair>) -> SavedGame {
  saved = saved_in(tab) else never
  SavedGame(saved.dishes, tries, serial: saved.serial)
}

fn notices_for(dropped: [Pair]) -> List<Text> {
  first = dropped.first() else return []
  later = if dropped.size == 1 { "" } else { ", with {dropped.size - 1} more" }
  [
    "Another tab changed the game, so the try of lid {letter(first.lid)} on bowl {number(first.bowl)} was dropped{later}.",
  ]
}

// A tab that's busy hears of no saves, so it adds its try to the game as it was some tries ago.
test "however late another tab saves, each try is kept or is said to be dropped, and never both" {
  set_time_limit(480s)
  (tab, bystander) = (four_bowls(), open_tab("/"))
  var rng = random.new(each(1, 2, 3)), tries = List<Pair>()
  for _ in 0..24 {
    // This tab tries only bowls 1 and 2, and the busy one only 3 and 4.
    (ours, kind) = (next_try(tries, rng.below(2)), rng.below(10))
    heard = max(tries.size - rng.below(4), 0)
    theirs = tries[..heard] + [next_try(tries[..heard], 2 + rng.below(2))]
    late = same_game_with(tab, theirs)
    var notices = notices_for(tries[heard..].filter(pair => pair.bowl < 2))
    match kind {
      0 => store_save(tab, late)
      1 => {
        store_save(tab, late, is_heard: false)
        tab.click("Lid {letter(ours.lid)} on bowl {number(ours.bowl)}")
        bystander.reload()
        notices += notices_for([ours])
      }
      2 => {
        tab.click("Lid {letter(ours.lid)}")
        store_save(tab, late)
        tab.click("Bowl {number(ours.bowl)}")
        notices += notices_for([ours])
      }
      3 => {
        for button in ["New game", "4 bowls"] { bystander.click(button) }
        if not tries.is_empty() { bystander.click("Start over") }
        notices.clear()
      }
      else => {
        try_in(tab, ours)
        notices.clear()
      }
    }

    tries = if kind < 3 { theirs } else if kind == 3 { [] } else { tries + [ours] }
    expect take_notices(tab) == notices and take_notices(bystander) == []
    expect saved_in(tab)?.tries == tries
    for shown in [tab, bystander] { expect figures(shown)[0] == "{tries.size}" }
  }
}

test "a try that both tabs make at once counts once, and isn't said to be dropped" {
  tab = four_bowls()
  same = same_game_with(tab, pairs_of("A1"))
  store_save(tab, same, is_heard: false)
  make_tries(tab, "A1")
  expect figures(tab)[0] == "1" and take_notices(tab) == []
}

test "nor is one that the player leaves behind in another tab" {
  set_time_limit(120s)
  (tab, other) = (four_bowls(), open_tab("/"))
  make_tries(tab, careless_game)
  match each(0..3) {
    0 => play_on_from(other, 2)
    1 => strike_out(other, 3)
    else => {
      play_on_from(tab, 2)
      make_tries(tab, "B1")
      open_entry(other, 1)
      other.click("Open it")
    }
  }

  expect figures(tab) == figures(other) and take_notices(tab) == []
}

test "a try is said to be dropped if a late save brings back the game before it" {
  tab = four_bowls()
  late = same_game_with(tab, pairs_of("A1"))
  for button in ["New game", "8 bowls", "Lid A on bowl 1", "Lid B on bowl 1"] { tab.click(button) }
  store_save(tab, late)
  wait(1m)
  expect take_notices(tab) == notices_for([Pair { lid: 0, bowl: 0 }, Pair { lid: 1, bowl: 0 }])
}

test "a lid that another tab took is said to be dropped once, and not if it has been put down" {
  set_time_limit(120s)
  (tab, other) = (four_bowls(), open_tab("/"))
  tab.click("Lid B")
  make_tries(other, "A1")
  tab.click("Bowl 2")
  expect take_notices(tab) == notices_for(pairs_of("B2"))
  tab.click("Bowl 3")
  expect caption(tab) == "Pick up a lid first" and take_notices(tab) == []

  tab.click("Lid B")
  make_tries(other, "A2")
  tab.press("escape")
  tab.click("Bowl 2")
  expect caption(tab) == "Pick up a lid first"
  for shown in [tab, other] {
    expect figures(shown)[0] == "2" and take_notices(shown) == []
  }
}

test "winding back and a refusal stay in their own tab, and a strike or a reload ends the winding" {
  set_time_limit(120s)
  (tab, other) = (four_bowls(), open_tab("/"))
  make_tries(tab, careless_game)
  tab.type("Wind back to try", "4")
  expect figures(tab)[3] == "48" and figures(other) == ["13", "4 of 4", "16 of 16", "1"]
  strike_out(other, 4)
  expect other.has_text(css(".striking"), "Try 4 can’t be struck out.")
  expect tab.texts(css(".striking")).join("") == ""
  strike_out(other, 7)
  expect tab.texts(css(".winder span, .striking"))
    == ["Try 12 of 12", "This is game 1 without try 7."]
  tab.type("Wind back to try", "4")
  tab.reload()
  expect tab.texts(css(".winder span")) == ["Try 12 of 12"]
}
