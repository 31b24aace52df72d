// Leads each thread between its two pieces without touching any other. It runs straight if it can,
// and is otherwise pulled taut round pegs that stand off the pieces' corners.
import ./legs { Area, Leg, Pixel, legs_of }

part proofs/routing

// Each corner has a row of pegs, so that several threads can round it side by side.
const pegs_at_a_corner = 3
const peg_spacing = 5

// Two threads this near look like one, if they stay so for longer than a crossing takes.
const nearness = 4
const longest_crossing = 24.0

// What each flaw costs, in pixels of thread. A bend beside another thread would look like a fork.
const cost_of_bend = 14.0
const cost_of_fork = 200.0
const cost_of_pixel_backward = 6.0
const cost_of_pixel_merged = 25.0

// A piece, with the area that only its own threads may enter.
pub data Post { middle: Pixel, area: Area }

// Threads bend only within `bounds`. Sizes grow to the right, or downward if it's upright.
pub data Board { posts: List<Post>, bounds: Area, is_upright: Bool }

// The two posts that a thread joins, with the smaller piece first.
pub data Link { from: Size, to: Size }

fn Link.has(self, post: Size) -> Bool { @from == post or @to == post }

spec fn Board.touches_no_other(self, link: Link, leg: Leg) -> Bool {
  every at, post in @posts { link.has(at) or leg.stays_out_of(post.area) }
}

// The route starts at the link's smaller piece, and keeps out of every third piece's area.
spec fn Board.sets_out(self, link: Link, route: [Pixel]) -> Bool {
  not route.is_empty() and route[0] == @posts.get(link.from)?.middle and every at in 1..route.size {
    @touches_no_other(link, Leg { from: route[at - 1], to: route[at] })
  }
}

spec fn Board.ties(self, link: Link, route: [Pixel]) -> Bool {
  @sets_out(link, route) and route[route.size - 1] == @posts.get(link.to)?.middle
}

// The points that each link's thread goes through. Each keeps apart from those before it, unless
// they share a piece. The posts' areas must leave a way between them.
export fn routes(board: Board, links: List<Link>) -> List<List<Pixel>> {
  claim result.size == links.size
  claim every at, route in result { board.ties(links[at], route) }

  pegs = board.pegs()
  var found = List<List<Pixel>>()
  for link in links {
    var strangers = List<List<Leg>>()
    for at, route in found {
      if not link.has(links[at].from) and not link.has(links[at].to) {
        strangers.push(legs_of(route))
      }
    }

    found.push(board.cheapest_route(link, pegs, strangers) else panic("a piece is walled in"))
  }

  found
}

fn Board.pegs(self) -> List<Pixel> {
  var pegs = List<Pixel>()
  for post in @posts {
    for place in 0..pegs_at_a_corner {
      off = 1 + place * peg_spacing
      for x in [post.area.left - off, post.area.right + off] {
        for y in [post.area.top - off, post.area.bottom + off] { pegs.push(Pixel { x, y }) }
      }
    }
  }

  pegs.filter(peg => @bounds.has(peg) and not @posts.any(post => post.area.has(peg)))
}

// A leg from a stop that has been reached to another. `cost` is that of the route so far, and the
// rest of it will cost at least `rest`.
data Step { from: Size, to: Size, cost: F64, rest: F64, is_inspected: Bool = false }

fn is_cheaper(a: Step, b: Step) -> Bool { a.cost + a.rest < b.cost + b.rest }

// An A* search. Most steps are never needed, so each is inspected only once it seems the cheapest.
fn Board.cheapest_route(self, link: Link, pegs: [Pixel], strangers: [List<Leg>]) -> List<Pixel>? {
  claim if result is some(route) { @ties(link, route) }

  goal = @posts[link.to].middle
  stops = [@posts[link.from].middle, goal] + pegs
  rests = stops.map(from => if from == goal { 0.0 } else { @least_cost(Leg { from, to: goal }) })
  var ways = List.filled(stops.size, List<Pixel>()), steps = Heap<Step>()
  steps.push(Step { from: 0, to: 0, cost: 0.0, rest: rests[0], is_inspected: true }, is_cheaper)
  while steps.pop(is_cheaper) is some(step) {
    invariant @leads_to(link, stops, ways)
    invariant every waiting in steps.items() { @follows(link, stops, ways, waiting) }

    if not ways[step.to].is_empty() { continue }
    leg = Leg { from: stops[step.from], to: stops[step.to] }
    if not step.is_inspected {
      if not @is_clear(link, leg) { continue }
      cost = step.cost + crowding(leg, strangers)
      steps.push(Step { ..step, cost, is_inspected: true }, is_cheaper)
      continue
    }

    ways[step.to] = ways[step.from] + [leg.to]
    if leg.to == goal { return ways[step.to] }
    for next, stop in stops {
      if not ways[next].is_empty() { continue }
      cost = step.cost + @least_cost(Leg { from: leg.to, to: stop })
      steps.push(Step { from: step.to, to: next, cost, rest: rests[next] }, is_cheaper)
    }
  }

  none
}

fn Board.is_clear(self, link: Link, leg: Leg) -> Bool {
  claim if result { @touches_no_other(link, leg) }

  for at, post in @posts {
    if not link.has(at) and not leg.misses(post.area) { return false }
  }

  true
}

// What a leg costs if no other thread is near it.
fn Board.least_cost(self, leg: Leg) -> F64 {
  backward = if @is_upright { leg.from.y - leg.to.y } else { leg.from.x - leg.to.x }
  leg.length() + cost_of_bend + cost_of_pixel_backward * F64(max(backward, 0))
}

fn crowding(leg: Leg, strangers: [List<Leg>]) -> F64 {
  length = leg.length()
  var cost = 0.0
  for stranger in strangers {
    var together = 0.0
    for other in stranger {
      stretch = leg.stretch_near(other, nearness) else continue
      together += length * (stretch.to - stretch.from)
      if stretch.to == 1.0 { cost += cost_of_fork }
    }

    cost += cost_of_pixel_merged * max(together - longest_crossing, 0.0)
  }

  cost
}
