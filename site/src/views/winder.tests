import test_tabs { BrowserTab, css, open_tab, wait }
import ../steps {
  careless_game, figures, four_bowls, let_rival_finish, make_tries, notebook_in, strike_out, tab_to,
}
import ../stored_games { finish_from_save }

with test_tabs

const slider = "Wind back to try"

fn top_of(tab: BrowserTab, selector: Str) -> F64 { tab.bounding_box(css(selector)).y }

// Scrolls until the element's top is this far down the window, or the page ends.
fn scroll_to(tab: BrowserTab, selector: Str, top: F64) {
  tab.scroll_by(css("html"), 0.0, top_of(tab, selector) - top)
}

// Drags the slider from its end to try 30, and expects what's being watched to keep still.
fn wind_back_watching(tab: BrowserTab, selector: Str) {
  (top, track) = (top_of(tab, selector), tab.bounding_box(slider))
  expect 0.0 <= track.y and track.y + track.height <= 48.0
  tab.point_at(slider, track.width - 8.0, track.height / 2.0)
  tab.pointer_down()
  for tries in [77, 66, 54, 42, 30] {
    tab.point_at(slider, 9.0 + (track.width - 18.0) * F64(tries - 1) / 76.0, track.height / 2.0)
    expect tab.texts(css(".winder span")) == ["Try {tries} of 77"]
    expect (top_of(tab, selector) - top).abs() < 2.0 and tab.bounding_box(slider) == track
  }

  tab.pointer_up()
}

fn quicksort_after_a_wasted_try() -> BrowserTab {
  tab = open_tab("/")
  tab.set_reduced_motion(true)
  make_tries(tab, "A1 A2 A1")
  let_rival_finish(tab, "Quicksort")
  tab
}

test "a game of twelve loses a try by keyboard, and winds back at the diagram or the chart" {
  set_time_limit(480s)
  tab = quicksort_after_a_wasted_try()
  tab.resize(320, 800)
  tab_to(tab, slider)
  for key in "home right right tab tab enter".words() { tab.press(key) }
  expect tab.is_focused("Strike out this try") and not tab.overflows_horizontally(css("html"))
  expect notebook_in(tab)
    == ["Game 2, 77, 0, With help, Game 1 without try 3", "Game 1, 78, 1, With help, –"]

  for width in [1280, 390, 320] {
    tab.resize(width, 800)
    for watched in [".diagram", ".chart"] {
      tab.type(slider, "77")
      scroll_to(tab, watched, 150.0)
      expect 48.0 < top_of(tab, watched) < 400.0
      wind_back_watching(tab, watched)
      expect figures(tab)[3] == "493,807,104,000" and tab.count(css(".token.single")) == 20
      expect tab.has_text(css(".standing"), "At try 30, this game has 493,807,104,000 size orders")
    }

    // Part of the way down a tall diagram, its pieces mustn't drag the page along as they move.
    tab.type(slider, "77")
    scroll_to(tab, ".diagram", -100.0)
    wind_back_watching(tab, ".diagram")
  }
}

test "on a phone, a chart that's just under the slider keeps still at every try" {
  set_time_limit(480s)
  tab = quicksort_after_a_wasted_try()
  strike_out(tab, 3)
  tab.resize(320, 800)
  tab.focus(slider)
  scroll_to(tab, ".chart", 60.0)
  for (key, last) in [("left", "1"), ("right", "77")] {
    for _ in 0..76 {
      tab.press(key)
      expect (top_of(tab, ".chart") - 60.0).abs() < 2.0
    }

    expect figures(tab)[0] == last
  }
}

test "the slider works by keyboard where it sticks, and covers nothing that's scrolled to" {
  set_time_limit(120s)
  tab = four_bowls()
  finish_from_save(tab, careless_game)
  tab.resize(each(320, 1280), 500)
  scroll_to(tab, ".diagram", -20.0)
  top = top_of(tab, ".diagram")
  tab_to(tab, slider)
  for key in ["left", "left"] { tab.press(key) }
  expect figures(tab)[0] == "11" and (top_of(tab, ".diagram") - top).abs() < 2.0

  tab.hover(css("#token-D"))
  expect top_of(tab, ".reading") >= 48.0
  scroll_to(tab, "#timeline footer", 0.0)
  tab.press("tab")
  expect tab.is_focused("Play on from here") and tab.bounding_box("Play on from here").y >= 48.0
  tab.click("Lid B overhangs bowl 4")
  expect figures(tab)[0] == "7" and 48.0 <= top_of(tab, "#timeline") < 60.0
}
