import json
import random
import test_tabs { BrowserTab, css, open_blank_tab, open_tab, wait }
import ./rules/notation { pairs_of }
import ./rules/rivals { Rival }
import ./rules/sizes { Clue, Piece }
import ./steps {
  caption, careless_game, figures, four_bowls, let_rival_finish, make_tries, notebook_in,
  open_entry, play_on_from, quick_game, strike_out, take_notices,
}
import ./stored_games { finish_from_save, saved_in, store_save }
import ./words { letter, number }

with test_tabs

fn try_in(tab: BrowserTab, pair: Pair) { make_tries(tab, "{letter(pair.lid)}{number(pair.bowl)}") }

// Lid D is never tried, so the game never ends. No try comes twice running, so each counts.
fn next_try(tries: [Pair], drawn: Piece) -> Pair { Pair { lid: tries.size % 3, bowl: drawn } }

test "whatever is done in whichever tab, every try is kept until the player agrees to start over" {
  set_time_limit(240s)
  var rng = random.new(each(1, 2)), tries = List<Pair>(), serial = 1
  tabs = [four_bowls(), open_tab("/"), open_tab("/")]
  for _ in 0..24 {
    tab = tabs[rng.below(3)]
    match rng.below(8) {
      0 => tab.reload()
      1 | 2 => {
        for button in ["New game", "4 bowls"] { tab.click(button) }
        if not tries.is_empty() {
          agrees = rng.below(2) == 0
          tab.click(if agrees { "Start over" } else { "Cancel" })
          if agrees { tries.clear() }
        }

        if tries.is_empty() { serial += 1 }
      }
      else => {
        pair = next_try(tries, rng.below(4))
        try_in(tab, pair)
        tries.push(pair)
      }
    }

    expect saved_in(tab) == SavedGame { dishes: :four, tries, serial }
    for shown in tabs { expect figures(shown)[0] == "{tries.size}" }
  }
}

// A browser freezes a tab that it has put in the background, and that tab hears of no saves.
test "a tab that missed a save takes it up, and doesn't write over it" {
  tab = four_bowls()
  missed = SavedGame { dishes: :eight, tries: [Pair { lid: 7, bowl: 7 }], is_helped: true }
  store_save(tab, missed, is_heard: false)
  buttons = each("Lid A on bowl 1", "Watch,Let Potter take over", "New game,4 bowls,Cancel")
  for button in buttons.split(',') { tab.click(button) }
  expect saved_in(tab) == missed and figures(tab)[..2] == ["1", "0 of 8"]
}

test "a tab that takes up a different game keeps none of its own tries" {
  tab = four_bowls()
  make_tries(tab, "A1")
  tries: List<Pair> = [Pair { lid: 1, bowl: 1 }, Pair { lid: 2, bowl: 2 }]
  store_save(tab, SavedGame { dishes: :four, tries })
  make_tries(tab, "D4")
  expect saved_in(tab)?.tries == tries + [Pair { lid: 3, bowl: 3 }]
}

fn notices_for(dropped: [Pair]) -> List<Text> {
  first = dropped.first() else return []
  later = if dropped.size == 1 { "" } else { ", with {dropped.size - 1} more" }
  [
    "Another tab changed the game, so the try of lid {letter(first.lid)} on bowl {number(first.bowl)} was dropped{later}.",
  ]
}

// A tab that's busy hears of no saves, so it adds its try to the game as it was some tries ago.
test "however late another tab saves, each try is kept or is said to be dropped, and never both" {
  set_time_limit(480s)
  (tab, bystander) = (four_bowls(), open_tab("/"))
  var rng = random.new(each(1, 2, 3)), tries = List<Pair>()
  for _ in 0..24 {
    // This tab tries only bowls 1 and 2, and the busy one only 3 and 4.
    (ours, kind) = (next_try(tries, rng.below(2)), rng.below(10))
    heard = max(tries.size - rng.below(4), 0)
    theirs = tries[..heard] + [next_try(tries[..heard], 2 + rng.below(2))]
    late = SavedGame { ..saved_in(tab) else never, tries: theirs }
    var notices = notices_for(tries[heard..].filter(pair => pair.bowl < 2))
    match kind {
      0 => store_save(tab, late)
      1 => {
        store_save(tab, late, is_heard: false)
        tab.click("Lid {letter(ours.lid)} on bowl {number(ours.bowl)}")
        bystander.reload()
        notices += notices_for([ours])
      }
      2 => {
        tab.click("Lid {letter(ours.lid)}")
        store_save(tab, late)
        tab.click("Bowl {number(ours.bowl)}")
        notices += notices_for([ours])
      }
      3 => {
        for button in ["New game", "4 bowls"] { bystander.click(button) }
        if not tries.is_empty() { bystander.click("Start over") }
        notices.clear()
      }
      else => {
        try_in(tab, ours)
        notices.clear()
      }
    }

    tries = if kind < 3 { theirs } else if kind == 3 { [] } else { tries + [ours] }
    expect take_notices(tab) == notices and take_notices(bystander) == []
    expect saved_in(tab)?.tries == tries
    for shown in [tab, bystander] { expect figures(shown)[0] == "{tries.size}" }
  }
}

test "a try that both tabs make at once counts once, and isn't said to be dropped" {
  tab = four_bowls()
  same = SavedGame { ..saved_in(tab) else never, tries: [Pair { lid: 0, bowl: 0 }] }
  store_save(tab, same, is_heard: false)
  make_tries(tab, "A1")
  expect figures(tab)[0] == "1" and take_notices(tab) == []
}

test "nor is one that the player leaves behind in another tab" {
  set_time_limit(120s)
  (tab, other) = (four_bowls(), open_tab("/"))
  make_tries(tab, careless_game)
  match each(0..3) {
    0 => play_on_from(other, 2)
    1 => strike_out(other, 3)
    else => {
      play_on_from(tab, 2)
      make_tries(tab, "B1")
      open_entry(other, 1)
      other.click("Open it")
    }
  }

  expect figures(tab) == figures(other) and take_notices(tab) == []
}

test "a try is said to be dropped if a late save brings back the game before it" {
  tab = four_bowls()
  late = SavedGame { ..saved_in(tab) else never, tries: [Pair { lid: 0, bowl: 0 }] }
  for button in ["New game", "8 bowls", "Lid A on bowl 1", "Lid B on bowl 1"] { tab.click(button) }
  store_save(tab, late)
  wait(1m)
  expect take_notices(tab) == notices_for([Pair { lid: 0, bowl: 0 }, Pair { lid: 1, bowl: 0 }])
}

test "a game goes on while it can't be saved, or when its save is erased" {
  tab = four_bowls()
  make_tries(tab, "A1")
  if each(true, false) { tab.set_storage_full(true) } else { tab.store(:local, "game", none) }
  make_tries(tab, "A2 A3")
  expect figures(tab)[..2] == ["3", "1 of 4"]
  tab.set_storage_full(false)
  make_tries(tab, "B1")
  expect saved_in(tab)?.tries.size == 4
}

test "a game and best scores from before the switches were saved open as they were" {
  tab = open_blank_tab()
  tries = `[{"lid":0,"bowl":0},{"lid":0,"bowl":1},{"lid":0,"bowl":2}]`
  tab.store(:local, "game", `{"dishes":"four","tries":` + tries + `,"is_helped":false}`)
  tab.store(:local, "records", `{"fewest_tries":{"four":6,"twelve":70}}`)
  tab.visit("/")
  expect figures(tab)[..2] == ["3", "1 of 4"] and caption(tab) == "Lid A fits bowl 3"
  expect tab.is_checked("Deduce") and tab.is_checked("Sort")
  make_tries(tab, "B1 B2 C1 D4")
  expect tab.texts(css(".scores li"))[..2] == ["Your best 6", "You 7"]
}

test "a tab that missed a save doesn't play on from the game that it was still showing" {
  tab = four_bowls()
  make_tries(tab, quick_game)
  missed = SavedGame { dishes: :eight, tries: [Pair { lid: 7, bowl: 7 }] }
  store_save(tab, missed, is_heard: false)
  play_on_from(tab, 3)
  expect saved_in(tab) == missed and figures(tab)[..2] == ["1", "0 of 8"]
}

test "nor does it strike a try out of that game" {
  tab = four_bowls()
  finish_from_save(tab, careless_game)
  missed = SavedGame { dishes: :eight, tries: [Pair { lid: 7, bowl: 7 }] }
  store_save(tab, missed, is_heard: false)
  entries = tab.stored(:local, "notebooks")
  strike_out(tab, 3)
  expect saved_in(tab) == missed and tab.stored(:local, "notebooks") == entries
}

test "a game that's rebuilt from part of another is just what its tries make of a new one" (
  drawn: [Pair; 10],
  others: [Pair; 6],
  shared: u8,
) {
  within = (drawn[..] + others).map(pair => Pair { lid: pair.lid % 4, bowl: pair.bowl % 4 })
  earlier = SavedGame { dishes: :four, tries: within[..10] }.replayed()
  saved = SavedGame { dishes: :four, tries: within[..shared % 11] + within[10..] }
  expect saved.replayed(so_far: earlier) == saved.replayed()
}

// The model remembers who made every try, and replays each game from its start.
data Made { pair: Pair, by_rival: Bool }
data Played { tries: List<Made> = [], origin: Text = "–" }

fn Played.pairs(self) -> List<Pair> { @tries.map(made => made.pair) }

fn Played.afresh(self) -> Game { SavedGame { dishes: :four, tries: @pairs() }.replayed() }

fn Played.had_help(self) -> Bool { @tries.any(made => made.by_rival) }

fn expect_notebook(tab: BrowserTab, entries: [Played]) {
  lines = List.filled_by(entries.size, at => {
    (entry, wasted) = (entries[at], entries[at].afresh().tally(:wasted))
    help = if entry.had_help() { "With help" } else { "No help" }
    (entry.tries.size, "Game {at + 1}, {entry.tries.size}, {wasted}, {help}, {entry.origin}")
  })

  expect notebook_in(tab).map(line => line.replace(" Best", ""))
    == lines.sorted_by(line => line.0).map(line => line.1)

  fewest = entries.filter(entry => not entry.had_help()).map(entry => entry.tries.size).min()
  expect tab.texts(css(".scores li")).filter(line => line.starts_with("Your best"))
    == [fewest].filter_map(best => best).map(best => "Your best {best}")
}

test "whoever plays in whichever tab, the notebook has each game, and help sets no best score" {
  set_time_limit(480s)
  var rng = random.new(each(1, 2)), entries = List<Played>(), current = Played {}
  tabs = [four_bowls(), open_tab("/")]
  for _ in 0..8 {
    while Rival.plodder.next_try(current.afresh().known) is some(plodders) {
      (tab, kind) = (tabs[rng.below(2)], rng.below(10))
      pair = if kind < 8 { plodders } else { Pair { lid: rng.below(4), bowl: rng.below(4) } }
      if kind == 0 {
        for button in ["Watch", "Let Plodder take over"] { tab.click(button) }
        tab.press("escape")
      } else {
        try_in(tab, pair)
      }

      if current.pairs().last() != pair { current.tries.push(Made { pair, by_rival: kind == 0 }) }
    }

    if not entries.any(entry => entry.pairs() == current.pairs()) { entries.push(current) }
    var at = entries.find_where(entry => entry.pairs() == current.pairs()) else never
    if not current.had_help() { entries[at].tries = current.tries }
    tabs[rng.below(2)].reload()
    for tab in tabs { expect_notebook(tab, entries) }

    if rng.below(2) == 0 {
      at = rng.below(entries.size)
      current = entries[at]
      open_entry(tabs[rng.below(2)], at + 1)
    }

    kept = 1 + rng.below(current.tries.size - 1)
    play_on_from(tabs[rng.below(2)], kept)
    current = Played { tries: current.tries[..kept], origin: "Try {kept} of game {at + 1}" }
    orders = current.afresh().known.possible.orders
    for tab in tabs {
      expect figures(tab)[0] == "{kept}" and figures(tab)[3] == "{orders}"
    }
  }
}

// The game that striking out a try should make, or none if that try has to stay.
fn Played.without(self, at: Size, entry: Int) -> Played? {
  clues = @afresh().known.clues
  if clues[at].answer == :fits and clues.find(clues[at]) == at { return none }
  if @tries.find_where(made => made.by_rival) == at { return none }

  var shorter = Played { origin: "Game {entry} without try {at + 1}" }, answers = List<Clue>()
  for place, made in @tries {
    if place == at or shorter.pairs().last() == made.pair { continue }
    shorter.tries.push(made)
    answers.push(clues[place])
  }

  if shorter.afresh().known.clues == answers { shorter } else { none }
}

test "whichever tab strikes out whichever try, the notebook has each game and keeps its source" {
  set_time_limit(480s)
  tabs = [four_bowls(), open_tab("/")]
  var rng = random.new(each(1, 2)), current = Played {}
  for bowl in [0, 1, 0, 1, 0, 1] {
    try_in(tabs[0], Pair { lid: 0, bowl })
    current.tries.push(Made { pair: Pair { lid: 0, bowl }, by_rival: false })
  }

  let_rival_finish(tabs[1], "Potter")
  while Rival.potter.next_try(current.afresh().known) is some(pair) {
    current.tries.push(Made { pair, by_rival: true })
  }

  var entries: List<Played> = [current], at = 0
  for step in 0..10 {
    (tab, struck) = (tabs[rng.below(2)], rng.below(min(8, current.tries.size)))
    strike_out(tab, struck + 1)
    shorter = current.without(struck, at + 1)
    expect tab.has_text(css(".striking"), "can’t be struck out") == (shorter is none)
    current = shorter else current
    if not entries.any(entry => entry.pairs() == current.pairs()) { entries.push(current) }
    at = entries.find_where(entry => entry.pairs() == current.pairs()) else never
    first_help = current.tries.find_where(made => made.by_rival).map(place => place + 1)
    expect saved_in(tab)?.tries == current.pairs() and saved_in(tab)?.helped_from == first_help
    for shown in tabs {
      expect shown.texts(css(".ending h2"))[0].ends_with(" {current.tries.size} tries")
    }

    if step % 3 == 2 {
      tabs[rng.below(2)].reload()
      at = rng.below(entries.size)
      current = entries[at]
      open_entry(tabs[rng.below(2)], at + 1)
    }
  }

  for tab in tabs { expect_notebook(tab, entries) }
  kept = json.decode<Notebooks>(tabs[0].stored(:local, "notebooks") else never).by_set.get("four")
  expect entries.size > 2
    and kept?.entries.map(entry => entry.tries) == entries.map(entry => entry.pairs())
}

// What a released page stored for the next test's game. Browsers still hold text of this form.
fn released_form() -> List<(Text, Text)> {
  game = json.fill(
    `{"dishes":"four","tries":?,"is_helped":false,"helped_from":1,"origin":{"game":2,"tries":2,"is_struck_out":false},"serial":3}`,
    pairs_of("A1 A2 B1"),
  )
  game_1 = json.fill(
    `{"number":1,"tries":?,"story":{"first_help":4},"wasted":1,"orders_left":[576,216,96,96,48,12,8,4,4,2,2]}`,
    pairs_of("A1 A2 A1 A3 A4 B3 C3 C4 B1 D2"),
  )
  game_2 = json.fill(
    `{"number":2,"tries":?,"story":{"first_help":3,"origin":{"game":1,"tries":3,"is_struck_out":true}},"wasted":0,"orders_left":[576,216,96,48,12,8,4,4,2,2]}`,
    pairs_of("A1 A2 A3 A4 B3 C3 C4 B1 D2"),
  )
  [("game", game), ("notebooks", `{"by_set":{"four":{"entries":[` + "{game_1},{game_2}" + `]}}}`)]
}

test "help, a strike and playing on are stored in the form that was released" {
  set_time_limit(120s)
  tab = four_bowls()
  make_tries(tab, "A1 A2 A1")
  let_rival_finish(tab, "Quicksort")
  strike_out(tab, 3)
  play_on_from(tab, 2)
  make_tries(tab, "B1")
  for (key, text) in released_form() { expect tab.stored(:local, key) == text }
}

test "a game that was stored in that form goes on, and its notebook's games keep their pasts" {
  set_time_limit(120s)
  tab = open_blank_tab()
  tab.set_reduced_motion(true)
  for (key, text) in released_form() { tab.store(:local, key, text) }
  tab.visit("/")
  expect figures(tab)[0] == "3" and figures(tab)[3] == "36"
  make_tries(tab, "A3 B2 C1 D4")
  expect notebook_in(tab) == [
    "Game 3 Best, 7, 0, No help, Try 2 of game 2",
    "Game 2, 9, 0, With help, Game 1 without try 3",
    "Game 1, 10, 1, With help, –",
  ]
  expect tab.is_visible("Game 3 beside another") and tab.value("Compare with") == "2"
  expect tab.has_text(css(".standing"), "They share their first 2 tries.")
  expect not tab.screen().contains("This is game")
}

test "a lid that another tab took is said to be dropped once, and not if it has been put down" {
  set_time_limit(120s)
  (tab, other) = (four_bowls(), open_tab("/"))
  tab.click("Lid B")
  make_tries(other, "A1")
  tab.click("Bowl 2")
  expect take_notices(tab) == notices_for(pairs_of("B2"))
  tab.click("Bowl 3")
  expect caption(tab) == "Pick up a lid first" and take_notices(tab) == []

  tab.click("Lid B")
  make_tries(other, "A2")
  tab.press("escape")
  tab.click("Bowl 2")
  expect caption(tab) == "Pick up a lid first"
  for shown in [tab, other] {
    expect figures(shown)[0] == "2" and take_notices(shown) == []
  }
}

test "winding back and a refusal stay in their own tab, and a strike or a reload ends the winding" {
  set_time_limit(120s)
  (tab, other) = (four_bowls(), open_tab("/"))
  make_tries(tab, careless_game)
  tab.type("Wind back to try", "4")
  expect figures(tab)[3] == "48" and figures(other) == ["13", "4 of 4", "16 of 16", "1"]
  strike_out(other, 4)
  expect other.has_text(css(".striking"), "Try 4 can’t be struck out.")
  expect tab.texts(css(".striking")).join("") == ""
  strike_out(other, 7)
  expect tab.texts(css(".winder span, .striking"))
    == ["Try 12 of 12", "This is game 1 without try 7."]
  tab.type("Wind back to try", "4")
  tab.reload()
  expect tab.texts(css(".winder span")) == ["Try 12 of 12"]
}
