// The diagram's threads as they're drawn: what they tie together, and that they keep apart.
import test_tabs { BrowserTab, css }
import ../rules/game { Game }
import ../rules/model { clues_of }
import ../rules/notation { pairs_of }
import ../rules/sizes { Pair }
import ../steps { figures, four_bowls, let_rival_finish, make_tries }
import ../stored_games { open_tab_with_save }
import ../words
import ./diagram_steps {
  expect_readable, is_near, middle_of, picture_in, quicksorts_first_30, token,
}

with test_tabs

test "a thread goes once others have overtaken it" {
  tab = four_bowls()
  make_tries(tab, "A1 A2 A3 A4")
  expect tab.count(css("#thread-0-1")) == 1

  // This leaves 4 < A = 3 < B = 1 < 2.
  make_tries(tab, "B3 B1 B2")
  expect tab.count(css(".thread")) == 3
  expect tab.count(css("#thread-0-3, #thread-0-0, #thread-1-1")) == 3
}

test "each thread joins the two pieces of its miss, even where they hang at different heights" {
  tab = open_tab_with_save(:four, [], 1280)
  make_tries(tab, "B1 B2 C4")
  picture = picture_in(tab, 4, clues_of("B>1 B>2 C<4"))
  expect picture.ties() == ["1-B", "2-B", "C-4"]
  picture.expect_true_ties()
  second = middle_of(tab, css(".tick", text: "2nd"))
  for bowl in ["#token-1", "#token-2"] { expect is_near(middle_of(tab, css(bowl)), second) }
}

fn expect_quicksorts_30th(tab: BrowserTab) {
  expect figures(tab) == ["30", "2 of 12", "51 of 144", "493,807,104,000"]
  picture = picture_in(tab, 12, quicksorts_first_30())
  ties = "K12-A11 1-B 2-B 3-B 4-B 5-B 6-B 7-B".words().list().map(tie => "{tie}")
    + "1 2 3 4 5 6 7 8 9 10 C D E F G H I J".words().list().map(name => "A11-{name}")
  expect picture.ties() == ties.sorted()
  expect picture.merges() == []
  expect_readable(tab, 12, picture.fitted)
  for label in ["Lid K: 1st", "Bowl 12: 1st", "Lid A: 2nd", "Bowl 11: 2nd"] {
    expect tab.count(token("{label} smallest")) == 1
  }
}

test "after Quicksort's 30th try, lid B is tied to bowls 1 to 7 alone" {
  set_time_limit(120s)
  tab = open_tab_with_save(:twelve, [], each(1280, 390, 320))
  for clue in quicksorts_first_30() {
    tab.click("Lid {words.letter(clue.lid)} on bowl {words.number(clue.bowl)}")
  }

  expect_quicksorts_30th(tab)
}

test "so it is when Quicksort's whole game is wound back to that try" {
  set_time_limit(240s)
  tab = open_tab_with_save(:twelve, [], 1280)
  let_rival_finish(tab, "Quicksort")
  expect figures(tab)[0] == "77"
  for width in [1280, 390, 320] {
    tab.resize(width, 800)
    for tries in ["77", "30"] { tab.type("Wind back to try", tries) }
    expect_quicksorts_30th(tab)
  }
}

// Each lid is tried on every other bowl, starting from the one that's given with it.
test "on a phone, a checkerboard's threads don't merge" {
  set_time_limit(480s)
  (width, starts, tries) = each(
    (320, "B2 J2 A1 F2 C1 I1 H2 E1", 47),
    (390, "A1 B2 C1 D2 E1 F2 G1 H2 I1 J2", 56),
    (320, "F1 E2 I2 J1 C2 B1 K2 H1 A2 L1", 60),
  )

  tab = open_tab_with_save(:twelve, [], width)
  var game = Game(12)
  for start in pairs_of(starts) {
    for bowl in start.bowl..12 by 2 {
      if game.turns.size == tries { break }
      game.try_on(Pair { ..start, bowl })
      tab.click("Lid {words.letter(start.lid)} on bowl {bowl + 1}")
    }
  }

  picture = picture_in(tab, 12, game.known.clues)
  picture.expect_true_ties()
  expect picture.threads.size == tries and picture.merges() == []
}
