import test_tabs { BrowserTab, css, open_tab }
import ../steps { four_bowls, make_tries }

with test_tabs

fn middle_of(tab: BrowserTab, target: Str) -> F64 {
  box = tab.bounding_box(target)
  box.x + box.width / 2.0
}

fn token(label: Str) -> Text { css(".token[aria-label='{label}']") }

fn is_near(a: F64, b: F64) -> Bool { (a - b).abs() < 2.0 }

test "pieces hang midway along their sizes, and a thread joins each pair that was tried" {
  tab = open_tab("/")
  tab.set_reduced_motion(true)
  expect tab.count(css(".thread")) == 0
  make_tries(tab, "C1 C4")
  lid = middle_of(tab, token("Lid C: 1st to 10th smallest"))
  bowl = middle_of(tab, token("Bowl 4: 2nd to 12th smallest"))
  ticks = tab.bounding_boxes(css(".tick")).map(box => box.x + box.width / 2.0)
  expect is_near(lid, (ticks[0] + ticks[9]) / 2.0) and is_near(bowl, ticks[6])
  expect is_near(middle_of(tab, css(".band.of-lid")), lid)
  expect is_near(middle_of(tab, css("#thread-2-3.lit")), (lid + bowl) / 2.0)
  expect tab.count(css(".thread")) == 2
}

test "a thread goes once others have overtaken it" {
  tab = four_bowls()
  make_tries(tab, "A1 A2 A3 A4")
  expect tab.count(css("#thread-0-1")) == 1

  // This leaves 4 < A = 3 < B = 1 < 2.
  make_tries(tab, "B3 B1 B2")
  expect tab.count(css(".thread")) == 3
  expect tab.count(css("#thread-0-3, #thread-0-0, #thread-1-1")) == 3
}
