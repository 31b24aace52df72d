// How hard a thread is to follow among its strangers, which are those that share no piece with it.
import ./legs { Leg, Pixel, legs_of }

// Two threads this near are hard to follow, if they stay so for longer than a crossing takes.
const nearness = 4.0
const longest_crossing = 24.0

// Two that stay this near for this long have merged, and look like one. The rule that tracing.tests
// checks allows a piece's width, which is 29. This leaves a margin, since that test counts whole
// pixels of the diagram as it's drawn.
const merging_distance = 2.5
const merging_length = 26.0

// What each flaw costs, in pixels of thread. A bend beside another thread would look like a fork.
const cost_of_fork = 200.0
const cost_of_pixel_near = 25.0
const cost_of_merge = 5000.0

// What it costs to bend here.
pub fn cost_of_bending(stop: Pixel, strangers: [List<Leg>]) -> F64 {
  cost_of_fork * F64(strangers.sum(legs => legs.count(leg => leg.passes_near(stop, nearness))))
}

// What it costs to run beside this thread.
pub fn cost_of_passing(leg: Leg, stranger: [Leg]) -> F64 {
  var together = 0.0
  for other in stranger {
    stretch = leg.stretch_near(other, nearness) else continue
    together += leg.length() * (stretch.to - stretch.from)
  }

  cost = cost_of_pixel_near * max(together - longest_crossing, 0.0)
  has_merged = together > merging_length and runs_along([leg], stranger)
  if has_merged { cost + cost_of_merge } else { cost }
}

pub fn is_merged(route: [Pixel], strangers: [List<Leg>]) -> Bool {
  legs = legs_of(route)
  strangers.any(stranger => runs_along(legs, stranger) or runs_along(stranger, legs))
}

// Whether some unbroken part of a thread merges with the other, round any bends of either.
fn runs_along(thread: [Leg], other: [Leg]) -> Bool {
  var run = 0.0
  for leg in thread {
    var reached = 0.0
    stretches = other.filter_map(near => leg.stretch_near(near, merging_distance))
    for stretch in stretches.sorted_by(stretch => stretch.from) {
      if (stretch.from - reached) * leg.length() > 1.0 { (run, reached) = (0.0, stretch.from) }
      run += max(stretch.to - reached, 0.0) * leg.length()
      reached = max(reached, stretch.to)
      if run > merging_length { return true }
    }

    if (1.0 - reached) * leg.length() > 1.0 { run = 0.0 }
  }

  false
}
