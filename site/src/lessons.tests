import test_tabs { BrowserTab, css }
import ./rules/model { answer_in, clues_of, orders_giving }
import ./rules/sizes { Pair, all_pairs }
import ./steps { caption, careless_game, column, figures, finished, quick_game }

with test_tabs

test "each wasted try is listed with what had implied it" {
  tab = finished(careless_game)
  expect column(tab, 2)
    == ["Lid A falls into bowl 1", "Lid B overhangs bowl 4", "Lid D overhangs bowl 1"]
  expect column(tab, 5) == [
    "It repeats try 1.",
    "Tries 4, 5, 6 had shown that 4 < A = 3 < B.",
    "By elimination: any other answer would have left some lid without a bowl.",
  ]
  expect ["informative", "closing", "wasted"].map(kind => tab.count(css("rect.{kind}")))
    == [8, 2, 3]
}

test "the bits follow the orders from 576 to 216, 96, 48, 18, 8 and 4" {
  tab = finished(quick_game)
  expect column(tab, 4) == ["1.42", "1.17", "1.00", "1.42", "1.17", "1.00", "0.00"]
  third_bar = tab.attribute(css("#timeline g:nth-child(3) .informative"), "height")
  expect third_bar?.to_float()?.to_fixed(1) == "42.4"
  tab.click("Only wasted")
  expect tab.is_visible("No try was wasted.")
}

test "an early fit is useful, a sure fit isn't wasted, and a repeat is" {
  tab = finished("A1 B1 A1 A2 A3 B2 C1 D4")
  expect figures(tab) == ["8", "4 of 4", "10 of 16", "4"]
  expect column(tab, 1) == ["3"] and column(tab, 5) == ["It repeats try 1."]
  tab.click("Only wasted")
  expect column(tab, 2)[..4].all(answer => answer.contains("falls into"))
  expect column(tab, 2)[4..].all(answer => answer.contains("fits"))
  expect column(tab, 5)[5]
    == "The fit settled 1 other pair. A fall would have settled 5, and an overhang 5."
  expect column(tab, 3)[5..] == ["Useful", "Useful", "Sure fit"]
}

test "winding back shows the page as it was, and lights the chain behind a wasted try" {
  tab = finished(careless_game)
  tab.type("Wind back to try", "4")
  expect caption(tab) == "Lid A fits bowl 3"
  expect figures(tab) == ["4", "1 of 4", "3 of 16", "48"]
  expect tab.count(css(".square.tried")) == 3
  expect tab.texts(css(".lesson")) == [
    "Try 4: useful, 1.00 bits. The fit settled no other pair. A fall would have settled 4, and an overhang 1.",
  ]
  tab.click(css("#timeline g:nth-child(2)"))
  expect caption(tab) == "Lid A falls into bowl 2"
  tab.click("Lid B overhangs bowl 4")
  expect figures(tab)[0] == "7"
  expect tab.count(css(".lit")) == 2 and tab.count(css("#thread-0-3.lit, #thread-1-2.lit")) == 2
}

test "the past can't be played in, and a new game leaves it" {
  tab = finished(careless_game)
  tab.type("Wind back to try", "2")
  tab.click("Lid D on bowl 4")
  for key in ["d", "4"] { tab.press(key) }
  expect figures(tab)[0] == "2" and tab.is_visible("A lid on every bowl, in 13 tries")
  for button in ["New game", "12 bowls", "Lid L on bowl 12"] { tab.click(button) }
  expect figures(tab)[..2] == ["1", "0 of 12"]
  expect tab.count(css("#timeline")) == 0
}

// Reads a chain such as "4 < A = 3" back into the answers that it states.
fn stated_answers(marks: [Str]) -> List<Clue> {
  var stated = List<Clue>()
  for at in 1..marks.size by 2 {
    (left, sign, right) = (marks[at - 1], marks[at], marks[at + 1])
    expect sign == "<" or sign == "="
    stated += clues_of(
      if left[0].is_digit() {
        "{right}{sign.replace("<", ">")}{left}"
      } else {
        "{left}{sign}{right}"
      }
    )
  }

  stated
}

// Checks the words that the player reads against the model.
fn expect_true_reason(why: Str, earlier: [Clue], clue: Clue) {
  if earlier.find(clue) is some(at) {
    expect why == "It repeats try {at + 1}."
    return
  }

  var grounds: List<Clue> = earlier
  if why.cut_text(" had shown that ") is (tries, some(chain)) {
    numbers = tries.replace(",", "").words().list().filter_map(word => word.to_int())
    expect numbers == numbers.sorted()
    grounds = numbers.map(number => earlier[number - 1])
    marks = chain[..chain.size - 1].split(' ').list()
    stated = stated_answers(marks)
    expect stated.size == grounds.size and Set.of(stated) == Set.of(grounds)
    expect stated_answers([marks[0], "<", marks[marks.size - 1]]) == [clue]
  } else {
    expect why.starts_with("By elimination")
  }

  expect orders_giving(4, grounds)
    .all(order => answer_in(order, clue.lid, clue.bowl) == clue.answer)
}

// Going on to try every pair makes sure of tries that are wasted in each way.
test "in any game, the tries that a reason cites say what it states, and imply the answer" (
  drawn: [Pair; 8],
) {
  var game = Game(4)
  for pair in drawn { game.try_on(Pair { lid: pair.lid % 4, bowl: pair.bowl % 4 }) }
  for pair in all_pairs(4) { game.try_on(pair) }
  for at, lesson in lessons_of(game) {
    expect lesson.number == at + 1 and lesson.verdict == game.turns[at].verdict
    if lesson.verdict == :wasted {
      expect_true_reason(lesson.why, game.known.clues[..at], game.known.clues[at])
    }
  }
}

test "a useful try's reason gives its own answer's count first, and then each other answer's" (
  drawn: [Pair; 8],
) {
  var game = Game(4)
  for pair in drawn { game.try_on(Pair { lid: pair.lid % 4, bowl: pair.bowl % 4 }) }
  for turn in game.turns {
    if turn.choices.all(choice => choice.settles == 0) { continue }
    marks = explain(turn).replace(",", "").replace(".", "").words().list().filter_map(word => {
      if word is "no" | "none" { return some("0") }
      if word is "fall" | "fit" | "overhang" or word[0].is_digit() { some("{word}") } else { none }
    })

    expect marks == turn.choices
      .sorted_by(choice => choice.answer != turn.clue.answer)
      .flat_map(choice => [words.noun(choice.answer), "{choice.settles}"].map(mark => "{mark}"))
  }
}

test "a reason names only the answers that were possible" {
  tab = finished(careless_game)
  tab.type("Wind back to try", "5")
  expect tab.has_text(
    css(".lesson"),
    "bits. The overhang settled no other pair. A fall would have settled 3.",
  )
}
