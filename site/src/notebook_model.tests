// Follows drawn games in two tabs with a plain model of the notebook, of help and of striking out.
import json
import random
import test_tabs { BrowserTab, css, open_tab }
import ./rules/game { Game }
import ./rules/notation { played }
import ./rules/notebook { Notebook }
import ./rules/rivals { Rival }
import ./rules/sizes { Clue, Pair }
import ./steps {
  figures, four_bowls, let_rival_finish, notebook_in, open_entry, play_on_from, strike_out, try_in,
}
import ./stored_games { saved_in }

with test_tabs

// The model remembers who made every try, and replays each game from its start.
data Made { pair: Pair, by_rival: Bool }
data Played { tries: List<Made> = [], origin: Text = "–" }

fn Played.pairs(self) -> List<Pair> { @tries.map(made => made.pair) }

fn Played.afresh(self) -> Game { played(4, @pairs()) }

fn Played.had_help(self) -> Bool { @tries.any(made => made.by_rival) }

fn expect_notebook(tab: BrowserTab, entries: [Played]) {
  lines = List.filled_by(entries.size, at => {
    (entry, wasted) = (entries[at], entries[at].afresh().tally(:wasted))
    help = if entry.had_help() { "With help" } else { "No help" }
    (entry.tries.size, "Game {at + 1}, {entry.tries.size}, {wasted}, {help}, {entry.origin}")
  })

  expect notebook_in(tab).map(line => line.replace(" Best", ""))
    == lines.sorted_by(line => line.0).map(line => line.1)

  fewest = entries.filter(entry => not entry.had_help()).map(entry => entry.tries.size).min()
  expect tab.texts(css(".scores li")).filter(line => line.starts_with("Your best"))
    == [fewest].filter_map(best => best).map(best => "Your best {best}")
}

test "whoever plays in whichever tab, the notebook has each game, and help sets no best score" {
  set_time_limit(480s)
  var rng = random.new(each(1, 2)), entries = List<Played>(), current = Played {}
  tabs = [four_bowls(), open_tab("/")]
  for _ in 0..8 {
    while Rival.plodder.next_try(current.afresh().known) is some(plodders) {
      (tab, kind) = (tabs[rng.below(2)], rng.below(10))
      pair = if kind < 8 { plodders } else { Pair { lid: rng.below(4), bowl: rng.below(4) } }
      if kind == 0 {
        for button in ["Watch", "Let Plodder take over"] { tab.click(button) }
        tab.press("escape")
      } else {
        try_in(tab, pair)
      }

      if current.pairs().last() != pair { current.tries.push(Made { pair, by_rival: kind == 0 }) }
    }

    if not entries.any(entry => entry.pairs() == current.pairs()) { entries.push(current) }
    var at = entries.find_where(entry => entry.pairs() == current.pairs()) else never
    if not current.had_help() { entries[at].tries = current.tries }
    tabs[rng.below(2)].reload()
    for tab in tabs { expect_notebook(tab, entries) }

    if rng.below(2) == 0 {
      at = rng.below(entries.size)
      current = entries[at]
      open_entry(tabs[rng.below(2)], at + 1)
    }

    kept = 1 + rng.below(current.tries.size - 1)
    play_on_from(tabs[rng.below(2)], kept)
    current = Played { tries: current.tries[..kept], origin: "Try {kept} of game {at + 1}" }
    orders = current.afresh().known.possible.orders
    for tab in tabs {
      expect figures(tab)[0] == "{kept}" and figures(tab)[3] == "{orders}"
    }
  }
}

// The game that striking out a try should make, or none if that try has to stay.
fn Played.without(self, at: Size, entry: Int) -> Played? {
  clues = @afresh().known.clues
  if clues[at].answer == :fits and clues.find(clues[at]) == at { return none }
  if @tries.find_where(made => made.by_rival) == at { return none }

  var shorter = Played { origin: "Game {entry} without try {at + 1}" }, answers = List<Clue>()
  for place, made in @tries {
    if place == at or shorter.pairs().last() == made.pair { continue }
    shorter.tries.push(made)
    answers.push(clues[place])
  }

  if shorter.afresh().known.clues == answers { shorter } else { none }
}

test "whichever tab strikes out whichever try, the notebook has each game and keeps its source" {
  set_time_limit(480s)
  tabs = [four_bowls(), open_tab("/")]
  var rng = random.new(each(1, 2)), current = Played {}
  for bowl in [0, 1, 0, 1, 0, 1] {
    try_in(tabs[0], Pair { lid: 0, bowl })
    current.tries.push(Made { pair: Pair { lid: 0, bowl }, by_rival: false })
  }

  let_rival_finish(tabs[1], "Potter")
  while Rival.potter.next_try(current.afresh().known) is some(pair) {
    current.tries.push(Made { pair, by_rival: true })
  }

  var entries: List<Played> = [current], at = 0
  for step in 0..10 {
    (tab, struck) = (tabs[rng.below(2)], rng.below(min(8, current.tries.size)))
    strike_out(tab, struck + 1)
    shorter = current.without(struck, at + 1)
    expect tab.has_text(css(".striking"), "can’t be struck out") == (shorter is none)
    current = shorter else current
    if not entries.any(entry => entry.pairs() == current.pairs()) { entries.push(current) }
    at = entries.find_where(entry => entry.pairs() == current.pairs()) else never
    first_help = current.tries.find_where(made => made.by_rival).map(place => place + 1)
    expect saved_in(tab)?.tries == current.pairs()
      and saved_in(tab)?.resumed().story.first_help == first_help
    for shown in tabs {
      expect shown.texts(css(".ending h2"))[0].ends_with(" {current.tries.size} tries")
    }

    if step % 3 == 2 {
      tabs[rng.below(2)].reload()
      at = rng.below(entries.size)
      current = entries[at]
      open_entry(tabs[rng.below(2)], at + 1)
    }
  }

  for tab in tabs { expect_notebook(tab, entries) }
  stored = tabs[0].stored(:local, "notebooks") else never
  kept = json.parse(stored).at("by_set").at("four").decode<Notebook>()
  expect entries.size > 2
    and kept.entries.map(entry => entry.tries) == entries.map(entry => entry.pairs())
}
