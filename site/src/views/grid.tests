import random
import test_tabs { BrowserTab, css, open_tab }
import ../steps { caption, figures, four_bowls, make_tries }

with test_tabs

fn row(tab: BrowserTab, lid: Int) -> Text {
  tab.texts(css("[id^=square-{lid}-]")).map(sign => if sign == "" { "." } else { sign }).join("")
}

test "the figures after one miss are the ones that arithmetic gives" {
  tab = open_tab("/")
  expect figures(tab) == ["0", "0 of 12", "0 of 144", "229,442,532,802,560,000"]
  tab.double_click("Lid A on bowl 3")
  expect caption(tab) == "Lid A falls into bowl 3"
  make_tries(tab, "A3")
  expect figures(tab) == ["1", "0 of 12", "1 of 144", "105,161,160,867,840,000"]
}

test "the grid shows what was tried, and what follows unless that's turned off" {
  set_time_limit(120s)
  tab = open_tab("/")
  make_tries(tab, "A1 A2 A3 A4 A5 A6 A7 A8 A9 A10")
  expect [row(tab, 0), row(tab, 1)] == ["<<<<<<<<<<..", "............"]
  make_tries(tab, "A11")
  expect [row(tab, 0), row(tab, 1)] == ["<<<<<<<<<<=≠", "..........≠."]
  expect figures(tab)[..3] == ["11", "1 of 12", "11 of 144"]

  // Falling in would make bowl 11 the smallest, which settles eleven pairs. So A overhangs.
  make_tries(tab, "A12")
  expect [row(tab, 0), row(tab, 1)] == ["<<<<<<<<<<=>", "..........≠≥"]
  tab.click("Deduce")
  expect [row(tab, 0), row(tab, 1)] == ["<<<<<<<<<<=>", "............"]
  expect tab.count(css(".square.tried")) == 12
}

test "sorting moves a large bowl to the right and a small lid to the top, with their names" {
  tab = open_tab("/")
  tab.set_reduced_motion(true)
  make_tries(tab, "C1")
  tried = tab.bounding_box("Lid C on bowl 1")
  other = tab.bounding_box("Lid A on bowl 12")
  expect tried.x > other.x and tried.y < other.y
  expect tab.bounding_box(css(".row-name", text: "C")).y == tried.y
  expect tab.bounding_box(css(".column-name", text: "1")).x == tried.x
  tab.click("Sort")
  expect tab.bounding_box("Lid C on bowl 1").x < other.x
}

test "the arrow keys follow the squares as they're shown" {
  tab = open_tab("/")
  make_tries(tab, "C1")
  tab.focus("Lid C on bowl 1")
  for key in ["left", "down", "enter"] { tab.press(key) }
  expect caption(tab) == "Lid A overhangs bowl 12"
}

test "after 4 < A = 3 < B = 1 < 2, lids C and D belong at the two ends" {
  tab = four_bowls()
  make_tries(tab, "A1 A2 A3 A4 B3 B1 B2")
  expect [0, 1, 2, 3].map(lid => row(tab, lid)) == ["<<=>", "=<>>", "≠≤≠≥", "≠≤≠≥"]
  expect figures(tab) == ["7", "2 of 4", "8 of 16", "2"]
}

fn switches(tab: BrowserTab) -> (Bool, Bool) { (tab.is_checked("Deduce"), tab.is_checked("Sort")) }

// The names of the rows from top to bottom, and then of the columns from left to right.
fn axes_in(tab: BrowserTab) -> Text {
  names = tab.texts(css(".grid b"))
  boxes = tab.bounding_boxes(css(".grid b"))
  List
    .filled_by(names.size, at => at)
    .sorted_by(at => ((boxes[at].x.to_int() else 0), (boxes[at].y.to_int() else 0)))
    .map(at => names[at])
    .join("")
}

test "Deduce and Sort stay off through a reload and a new game" {
  tab = four_bowls()
  make_tries(tab, "A1 A2 A3 A4 B3 B1 B2")
  for label in ["Deduce", "Sort"] { tab.click(label) }
  tab.reload()
  expect switches(tab) == (false, false) and axes_in(tab) == "ABCD1234"
  expect [0, 1, 2, 3].map(lid => row(tab, lid)) == ["<<=>", "=<>.", "....", "...."]
  expect tab.texts(css(".legend span")) == ["< falls in", "= fits", "> overhangs"]

  tab.click("Deduce")
  expect [row(tab, 1), row(tab, 2)] == ["=<>>", "≠≤≠≥"]
  expect tab.texts(css("#square-1-3:not(.tried)")) == [">"]
  expect tab.texts(css(".legend span"))[3..]
    == ["< deduced", "≤ can’t overhang", "≥ can’t fall in", "≠ can’t fit"]
  for button in ["New game", "8 bowls", "Start over"] { tab.click(button) }
  expect figures(tab)[1] == "0 of 8" and switches(tab) == (true, false)
}

test "whatever is done in either tab, a reload finds each switch as it was last left" {
  set_time_limit(240s)
  var rng = random.new(each(1, 2)), chosen = [true, true]
  tabs = [four_bowls(), open_tab("/")]
  for step in 0..24 {
    tab = tabs[rng.below(2)]
    match rng.below(5) {
      0 | 1 => {
        (saved, hand) = (tab.stored(:local, "game"), tab.texts(css("[aria-pressed=true] text")))
        at = rng.below(2)
        label = ["Deduce", "Sort"][at]
        chosen[at] = not tab.is_checked(label)
        tab.click(label)
        expect tab.stored(:local, "game") == saved
        expect tab.texts(css("[aria-pressed=true] text")) == hand
      }
      2 => {
        for button in ["New game", "4 bowls"] { tab.click(button) }
        if figures(tab)[0] != "0" { tab.click("Start over") }
      }
      // Lid D is never tried, so the game never ends.
      else => make_tries(tab, "{"ABC"[step % 3..step % 3 + 1]}{1 + rng.below(4)}")
    }

    if rng.below(2) == 0 { continue }
    tab.reload()
    expect switches(tab) == (chosen[0], chosen[1])
    if not chosen[0] {
      expect tab.texts(css(".square:not(.tried)")).all(sign => sign == "")
    }
  }
}

test "while Deduce is on, the legend explains every sign that a square can show" {
  legend = open_tab("/").texts(css(".legend span"))
  for mark in Mark.all {
    expect mark == :unknown or legend.has("{mark.sign} {mark.meaning}")
  }
}

test "a switch still moves while it can't be saved" {
  tab = four_bowls()
  tab.set_storage_full(true)
  for label in ["Deduce", "Sort"] { tab.click(label) }
  make_tries(tab, "A1 A2 A3")
  expect switches(tab) == (false, false) and row(tab, 1) == "...."
}
