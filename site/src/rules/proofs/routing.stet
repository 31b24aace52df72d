part of routing

// What holds all through the search for a route. None of this is built.

// Each stop that has been reached has a way to it.
spec fn Board.leads_to(self, link: Link, stops: [Pixel], ways: [List<Pixel>]) -> Bool {
  ways.size == stops.size and every at, way in ways {
    way.is_empty() or (@sets_out(link, way) and way[way.size - 1] == stops[at])
  }
}

// The step is the first, or goes on from a stop that has been reached.
spec fn Board.follows(self, link: Link, stops: [Pixel], ways: [List<Pixel>], step: Step) -> Bool {
  if step.from >= ways.size or ways.size != stops.size or step.to >= stops.size { return false }
  if step.from == 0 and step.to == 0 { return true }
  not ways[step.from].is_empty()
    and (not step.is_inspected
      or @touches_no_other(link, Leg { from: stops[step.from], to: stops[step.to] }))
}
