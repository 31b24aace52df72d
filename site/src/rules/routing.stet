// Leads each thread between its two pieces without touching any other. It runs straight if it can,
// and is otherwise pulled taut round pegs that stand off the pieces' corners.
//
// A thread shouldn't merge with a stranger either, which is one that shares no piece with it. The
// threads are routed one at a time, with three remedies for a merge, each for what the last misses.
// 1. The search charges far more for a leg that merges than for a detour (`cheapest_route`).
// 2. It weighs a leg at a time, so it can miss a merge that goes round a bend, and the usual pegs
//    may leave no other way. So a route that merges is sought again, among other pegs
//    (`route_apart`).
// 3. An early thread may have taken the only way that a later one had. So once all have routes,
//    each that still merges is routed again, among all of the others (`routes`).
// A merge that outlasts all three is drawn as it is. README.md says how many threads that takes.
import ./crowding { cost_of_bending, cost_of_passing, is_merged }
import ./legs { Area, Leg, Pixel, legs_of }

part proofs/routing

// How far each peg stands off a corner, across and down. There's a row of them, so that several
// threads can round it side by side. More slow the search, so the spare ones are a last resort.
const usual_pegs: List<(Int, Int)> = [(1, 1), (6, 6), (11, 11)]
const spare_pegs: List<(Int, Int)> = [(1, 11), (11, 1), (4, 7), (14, 14)]

// What a route's own flaws cost, in pixels of thread.
const cost_of_bend = 14.0
const cost_of_pixel_backward = 6.0

// A piece, with the area that only its own threads may enter.
pub data Post { middle: Pixel, area: Area }

// Threads bend only within `bounds`. Sizes grow to the right, or downward if it's upright.
pub data Board { posts: List<Post>, bounds: Area, is_upright: Bool }

// The two posts that a thread joins, with the smaller piece first.
pub data Link { from: Size, to: Size }

fn Link.has(self, post: Size) -> Bool { @from == post or @to == post }

spec fn Board.touches_no_other(self, link: Link, leg: Leg) -> Bool {
  every at, post in @posts { link.has(at) or leg.stays_out_of(post.area) }
}

// The route starts at the link's smaller piece, and keeps out of every third piece's area.
spec fn Board.sets_out(self, link: Link, route: [Pixel]) -> Bool {
  not route.is_empty() and route[0] == @posts.get(link.from)?.middle and every at in 1..route.size {
    @touches_no_other(link, Leg { from: route[at - 1], to: route[at] })
  }
}

spec fn Board.ties(self, link: Link, route: [Pixel]) -> Bool {
  @sets_out(link, route) and route[route.size - 1] == @posts.get(link.to)?.middle
}

// The points that each link's thread goes through. Each keeps apart from the others, unless
// they share a piece. The posts' areas must leave a way between them.
export fn routes(board: Board, links: List<Link>) -> List<List<Pixel>> {
  claim result.size == links.size
  claim every at, route in result { board.ties(links[at], route) }

  pegs = board.pegs(usual_pegs)
  var found = List<List<Pixel>>()
  for link in links {
    found.push(board.route_apart(link, pegs, strangers_to(link, links, found)))
  }

  // Now an early thread can make room for a later one.
  for at, link in links {
    invariant found.size == links.size
    invariant every place, route in found { board.ties(links[place], route) }

    strangers = strangers_to(link, links, found)
    if is_merged(found[at], strangers) { found[at] = board.route_apart(link, pegs, strangers) }
  }

  found
}

// The routes so far that share no piece with this link.
fn strangers_to(link: Link, links: [Link], found: [List<Pixel>]) -> List<List<Leg>> {
  var strangers = List<List<Leg>>()
  for at, route in found {
    if not link.has(links[at].from) and not link.has(links[at].to) {
      strangers.push(legs_of(route))
    }
  }

  strangers
}

// The second attempt has the spare pegs too, but not those that the first one took.
fn Board.route_apart(self, link: Link, pegs: [Pixel], strangers: [List<Leg>]) -> List<Pixel> {
  claim @ties(link, result)

  first = @cheapest_route(link, pegs, strangers) else panic("a piece is walled in")
  if not is_merged(first, strangers) { return first }

  untried = (pegs + @pegs(spare_pegs)).filter(peg => not first.has(peg))
  second = @cheapest_route(link, untried, strangers) else return first
  if is_merged(second, strangers) { first } else { second }
}

fn Board.pegs(self, offsets: [(Int, Int)]) -> List<Pixel> {
  var pegs = List<Pixel>()
  for post in @posts {
    for (across, down) in offsets {
      for x in [post.area.left - across, post.area.right + across] {
        for y in [post.area.top - down, post.area.bottom + down] { pegs.push(Pixel { x, y }) }
      }
    }
  }

  pegs.filter(peg => @bounds.has(peg) and not @posts.any(post => post.area.has(peg)))
}

// A leg from a stop that has been reached to another. `cost` is that of the route so far, and the
// rest of it will cost at least `rest`.
data Step { from: Size, to: Size, cost: F64, rest: F64, is_inspected: Bool = false }

fn is_cheaper(a: Step, b: Step) -> Bool { a.cost + a.rest < b.cost + b.rest }

fn Board.cheapest_route(self, link: Link, pegs: [Pixel], strangers: [List<Leg>]) -> List<Pixel>? {
  claim if result is some(route) { @ties(link, route) }

  straight = Leg { from: @posts[link.from].middle, to: @posts[link.to].middle }
  if @is_clear(link, straight)
      and strangers.all(stranger => cost_of_passing(straight, stranger) == 0.0) {
    return [straight.from, straight.to]
  }

  @search(link, pegs, strangers)
}

// An A* search. Most steps are never needed, so each is inspected only once it seems the cheapest.
fn Board.search(self, link: Link, pegs: [Pixel], strangers: [List<Leg>]) -> List<Pixel>? {
  claim if result is some(route) { @ties(link, route) }

  goal = @posts[link.to].middle
  stops = [@posts[link.from].middle, goal] + pegs
  var prices = stops.map(stop => @price_of(stop, goal, strangers))
  var ways = List.filled(stops.size, List<Pixel>()), steps = Heap<Step>()
  steps.push(
    Step { from: 0, to: 0, cost: 0.0, rest: prices[0].rest, is_inspected: true },
    is_cheaper,
  )
  while steps.pop(is_cheaper) is some(step) {
    invariant @leads_to(link, stops, ways)
    invariant every waiting in steps.items() { @follows(link, stops, ways, waiting) }

    if not ways[step.to].is_empty() { continue }
    leg = Leg { from: stops[step.from], to: stops[step.to] }
    if not step.is_inspected {
      cost = @inspect(link, leg, strangers, step.cost, prices[step.to].to_beat) else continue
      prices[step.to].to_beat = cost
      steps.push(Step { ..step, cost, is_inspected: true }, is_cheaper)
      continue
    }

    ways[step.to] = ways[step.from] + [leg.to]
    if leg.to == goal { return ways[step.to] }
    for next, stop in stops {
      if not ways[next].is_empty() { continue }
      Price { bending, rest, to_beat } = prices[next]
      cost = step.cost + @least_cost(Leg { from: leg.to, to: stop }) + bending
      if cost < to_beat {
        steps.push(Step { from: step.to, to: next, cost, rest }, is_cheaper)
      }
    }
  }

  none
}

// What it costs to bend at a stop, and the least that it costs to go on from there. `to_beat` is
// the cost of the cheapest inspected step to it, since no dearer one needs to be looked at.
data Price { bending: F64, rest: F64, to_beat: F64 }

fn Board.price_of(self, stop: Pixel, goal: Pixel, strangers: [List<Leg>]) -> Price {
  Price {
    bending: cost_of_bending(stop, strangers),
    rest: if stop == goal { 0.0 } else { @least_cost(Leg { from: stop, to: goal }) },
    to_beat: F64.infinity(),
  }
}

// What a leg costs if no other thread is near it.
fn Board.least_cost(self, leg: Leg) -> F64 {
  backward = if @is_upright { leg.from.y - leg.to.y } else { leg.from.x - leg.to.x }
  leg.length() + cost_of_bend + cost_of_pixel_backward * F64(max(backward, 0))
}

// Adds what the leg's strangers cost to an estimate that left them out. It gives up if a piece is
// in the way, or as soon as the total reaches `limit`.
fn Board.inspect(
  self,
  link: Link,
  leg: Leg,
  strangers: [List<Leg>],
  estimate: F64,
  limit: F64,
) -> F64? {
  claim if result is not none { @touches_no_other(link, leg) }

  if estimate >= limit or not @is_clear(link, leg) { return none }
  var cost = estimate
  for stranger in strangers {
    cost += cost_of_passing(leg, stranger)
    if cost >= limit { return none }
  }

  cost
}

fn Board.is_clear(self, link: Link, leg: Leg) -> Bool {
  claim if result { @touches_no_other(link, leg) }

  for at, post in @posts {
    if not link.has(at) and not leg.misses(post.area) { return false }
  }

  true
}
