// Leads each thread between its two pieces without touching any other. It runs straight if it can,
// and is otherwise pulled taut round pegs that stand off the pieces' corners.
import ./legs { Area, Leg, Pixel, legs_of }

part proofs/routing

// How far each peg stands off a corner, across and down. There's a row of them, so that several
// threads can round it side by side. More slow the search, so the spare ones are a last resort.
const usual_pegs: List<(Int, Int)> = [(1, 1), (6, 6), (11, 11)]
const spare_pegs: List<(Int, Int)> = [(1, 11), (11, 1), (4, 7), (14, 14)]

// Two threads this near are hard to follow, if they stay so for longer than a crossing takes.
const nearness = 4.0
const longest_crossing = 24.0

// Two that stay this near for this long have merged, and look like one.
const merging_distance = 2.5
const merging_length = 26.0

// What each flaw costs, in pixels of thread. A bend beside another thread would look like a fork.
const cost_of_bend = 14.0
const cost_of_fork = 200.0
const cost_of_pixel_backward = 6.0
const cost_of_pixel_near = 25.0
const cost_of_merge = 5000.0

// A piece, with the area that only its own threads may enter.
pub data Post { middle: Pixel, area: Area }

// Threads bend only within `bounds`. Sizes grow to the right, or downward if it's upright.
pub data Board { posts: List<Post>, bounds: Area, is_upright: Bool }

// The two posts that a thread joins, with the smaller piece first.
pub data Link { from: Size, to: Size }

fn Link.has(self, post: Size) -> Bool { @from == post or @to == post }

spec fn Board.touches_no_other(self, link: Link, leg: Leg) -> Bool {
  every at, post in @posts { link.has(at) or leg.stays_out_of(post.area) }
}

// The route starts at the link's smaller piece, and keeps out of every third piece's area.
spec fn Board.sets_out(self, link: Link, route: [Pixel]) -> Bool {
  not route.is_empty() and route[0] == @posts.get(link.from)?.middle and every at in 1..route.size {
    @touches_no_other(link, Leg { from: route[at - 1], to: route[at] })
  }
}

spec fn Board.ties(self, link: Link, route: [Pixel]) -> Bool {
  @sets_out(link, route) and route[route.size - 1] == @posts.get(link.to)?.middle
}

// The points that each link's thread goes through. Each keeps apart from the others, unless
// they share a piece. The posts' areas must leave a way between them.
export fn routes(board: Board, links: List<Link>) -> List<List<Pixel>> {
  claim result.size == links.size
  claim every at, route in result { board.ties(links[at], route) }

  pegs = board.pegs(usual_pegs)
  var found = List<List<Pixel>>()
  for link in links {
    found.push(board.route_apart(link, pegs, strangers_to(link, links, found)))
  }

  // A thread may have taken the only way that a later one had, and then it makes room.
  for at, link in links {
    invariant found.size == links.size
    invariant every place, route in found { board.ties(links[place], route) }

    strangers = strangers_to(link, links, found)
    if is_merged(found[at], strangers) { found[at] = board.route_apart(link, pegs, strangers) }
  }

  found
}

// The routes so far that share no piece with this link.
fn strangers_to(link: Link, links: [Link], found: [List<Pixel>]) -> List<List<Leg>> {
  var strangers = List<List<Leg>>()
  for at, route in found {
    if not link.has(links[at].from) and not link.has(links[at].to) {
      strangers.push(legs_of(route))
    }
  }

  strangers
}

// The search weighs a leg at a time, so it can miss a merge that goes round a bend. Or the usual
// pegs may leave no other way. Then it's tried again with more pegs, but not those that it took.
fn Board.route_apart(self, link: Link, pegs: [Pixel], strangers: [List<Leg>]) -> List<Pixel> {
  claim @ties(link, result)

  first = @cheapest_route(link, pegs, strangers) else panic("a piece is walled in")
  if not is_merged(first, strangers) { return first }

  untried = (pegs + @pegs(spare_pegs)).filter(peg => not first.has(peg))
  second = @cheapest_route(link, untried, strangers) else return first
  if is_merged(second, strangers) { first } else { second }
}

fn Board.pegs(self, offsets: [(Int, Int)]) -> List<Pixel> {
  var pegs = List<Pixel>()
  for post in @posts {
    for (across, down) in offsets {
      for x in [post.area.left - across, post.area.right + across] {
        for y in [post.area.top - down, post.area.bottom + down] { pegs.push(Pixel { x, y }) }
      }
    }
  }

  pegs.filter(peg => @bounds.has(peg) and not @posts.any(post => post.area.has(peg)))
}

// A leg from a stop that has been reached to another. `cost` is that of the route so far, and the
// rest of it will cost at least `rest`.
data Step { from: Size, to: Size, cost: F64, rest: F64, is_inspected: Bool = false }

fn is_cheaper(a: Step, b: Step) -> Bool { a.cost + a.rest < b.cost + b.rest }

// An A* search. Most steps are never needed, so each is inspected only once it seems the cheapest.
fn Board.cheapest_route(self, link: Link, pegs: [Pixel], strangers: [List<Leg>]) -> List<Pixel>? {
  claim if result is some(route) { @ties(link, route) }

  goal = @posts[link.to].middle
  straight = Leg { from: @posts[link.from].middle, to: goal }
  if @is_clear(link, straight) and strangers.all(stranger => crowding(straight, stranger) == 0.0) {
    return [straight.from, goal]
  }

  stops = [straight.from, goal] + pegs
  rests = stops.map(from => if from == goal { 0.0 } else { @least_cost(Leg { from, to: goal }) })
  forks = stops.map(stop => forking(stop, strangers))

  // The cheapest inspected step to each stop. No dearer one needs to be looked at.
  var to_beat = List.filled(stops.size, F64.infinity())
  var ways = List.filled(stops.size, List<Pixel>()), steps = Heap<Step>()
  steps.push(Step { from: 0, to: 0, cost: 0.0, rest: rests[0], is_inspected: true }, is_cheaper)
  while steps.pop(is_cheaper) is some(step) {
    invariant @leads_to(link, stops, ways)
    invariant every waiting in steps.items() { @follows(link, stops, ways, waiting) }

    if not ways[step.to].is_empty() { continue }
    leg = Leg { from: stops[step.from], to: stops[step.to] }
    if not step.is_inspected {
      if step.cost >= to_beat[step.to] or not @is_clear(link, leg) { continue }
      var cost = step.cost
      for stranger in strangers {
        if cost < to_beat[step.to] { cost += crowding(leg, stranger) }
      }

      if cost >= to_beat[step.to] { continue }
      to_beat[step.to] = cost
      steps.push(Step { ..step, cost, is_inspected: true }, is_cheaper)
      continue
    }

    ways[step.to] = ways[step.from] + [leg.to]
    if leg.to == goal { return ways[step.to] }
    for next, stop in stops {
      if not ways[next].is_empty() { continue }
      cost = step.cost + @least_cost(Leg { from: leg.to, to: stop }) + forks[next]
      if cost >= to_beat[next] { continue }
      steps.push(Step { from: step.to, to: next, cost, rest: rests[next] }, is_cheaper)
    }
  }

  none
}

fn Board.is_clear(self, link: Link, leg: Leg) -> Bool {
  claim if result { @touches_no_other(link, leg) }

  for at, post in @posts {
    if not link.has(at) and not leg.misses(post.area) { return false }
  }

  true
}

// What a leg costs if no other thread is near it.
fn Board.least_cost(self, leg: Leg) -> F64 {
  backward = if @is_upright { leg.from.y - leg.to.y } else { leg.from.x - leg.to.x }
  leg.length() + cost_of_bend + cost_of_pixel_backward * F64(max(backward, 0))
}

// What it costs to bend here.
fn forking(stop: Pixel, strangers: [List<Leg>]) -> F64 {
  cost_of_fork * F64(strangers.sum(legs => legs.count(leg => leg.passes_near(stop, nearness))))
}

// What it costs to run beside this thread.
fn crowding(leg: Leg, stranger: [Leg]) -> F64 {
  var together = 0.0
  for other in stranger {
    stretch = leg.stretch_near(other, nearness) else continue
    together += leg.length() * (stretch.to - stretch.from)
  }

  cost = cost_of_pixel_near * max(together - longest_crossing, 0.0)
  has_merged = together > merging_length and runs_along([leg], stranger)
  if has_merged { cost + cost_of_merge } else { cost }
}

fn is_merged(route: [Pixel], strangers: [List<Leg>]) -> Bool {
  legs = legs_of(route)
  strangers.any(stranger => runs_along(legs, stranger) or runs_along(stranger, legs))
}

// Whether some unbroken part of a thread merges with the other, round any bends of either.
fn runs_along(thread: [Leg], other: [Leg]) -> Bool {
  var run = 0.0
  for leg in thread {
    var reached = 0.0
    stretches = other.filter_map(near => leg.stretch_near(near, merging_distance))
    for stretch in stretches.sorted_by(stretch => stretch.from) {
      if (stretch.from - reached) * leg.length() > 1.0 { (run, reached) = (0.0, stretch.from) }
      run += max(stretch.to - reached, 0.0) * leg.length()
      reached = max(reached, stretch.to)
      if run > merging_length { return true }
    }

    if (1.0 - reached) * leg.length() > 1.0 { run = 0.0 }
  }

  false
}
