// Finds shortest crossings, by a breadth-first search of the 128 positions.
part proofs/solver

import ./soup { Condition, Group, Position, goal, group_count, reached_by, start, trip }

// For each position, the loads that lead there from the start.
pub type Routes = Map<Position, List<Group>>

pub fn shortest_crossing(conditions: [Condition]) -> List<Group>? {
  claim if result is some(loads) { reached_by(conditions, loads) == goal }

  // If there's any crossing at all then one is found, and none is shorter.
  claim every other: List<Group> {
    if reached_by(conditions, other) == goal { result is some(loads) and loads.size <= other.size }
  }

  routes = shortest_routes(conditions)
  prove every other: List<Group> { has_route_as_short(conditions, routes, other) } by {
    no_route_is_shorter(conditions, routes, other)
  }

  routes.get(goal)
}

// Returns a shortest route to every position that can be reached.
pub fn shortest_routes(conditions: [Condition]) -> Routes {
  claim are_legal(conditions, result)
  claim has_route(result, start, 0)
  claim every from, route in result { is_explored(conditions, result, from, route.size) }

  var routes = Routes(), frontier = Routes(), depth = 0
  routes[start] = []
  frontier[start] = []
  while not frontier.is_empty() {
    invariant are_legal(conditions, routes) and are_legal(conditions, frontier)
    invariant has_route(routes, start, 0)
    invariant every _, route in frontier { route.size == depth }
    invariant every _, route in routes { route.size <= depth }
    invariant every from, route in routes {
      (frontier.has(from) and route.size == depth)
        or is_explored(conditions, routes, from, route.size)
    }

    found = next_frontier(conditions, frontier, routes, depth)
    spec before = routes
    add_all(edit routes, found)
    prove every from, route in before { is_explored(conditions, routes, from, route.size) } by {
      if frontier.has(from) and route.size == depth {
        becomes_explored(conditions, before, found, routes, from, depth)
      } else {
        stays_explored(conditions, before, routes, from, route.size)
      }
    }

    frontier = found
    depth += 1
  }

  routes
}

// Returns the positions that are one trip beyond the frontier, and aren't yet known.
fn next_frontier(conditions: [Condition], frontier: Routes, known: Routes, depth: Int) -> Routes {
  proved require are_legal(conditions, frontier)
  proved require every _, route in frontier { route.size == depth }
  claim are_new(conditions, result, known, depth + 1)
  claim every from, _ in frontier { leads_into(conditions, from, known, result) }

  var found = Routes()
  for from, route in frontier {
    invariant are_new(conditions, found, known, depth + 1)
    invariant every done, _ in frontier {
      _rest.has(done) or leads_into(conditions, done, known, found)
    }

    explore(conditions, from, route, known, edit found)
  }

  found
}

// Tries every load from one position, and adds the positions that aren't yet `known` to `found`.
fn explore(
  conditions: [Condition],
  from: Position,
  route: [Group],
  known: Routes,
  edit found: Routes,
) {
  proved require reached_by(conditions, route) == from
  proved require are_new(conditions, found, known, route.size + 1)
  claim are_new(conditions, found, known, route.size + 1)
  claim every position, _ in old found { found.has(position) }
  claim leads_into(conditions, from, known, found)

  for bits in 0..group_count {
    invariant every load: Group {
      if load.bits < bits and trip(conditions, from, load) is some(next) {
        known.has(next) or found.has(next)
      }
    }

    load = Group { bits: u8(bits) }
    if trip(conditions, from, load) is some(next) and not known.has(next) and not found.has(next) {
      found[next] = route + [load]
    }
  }
}

fn add_all(edit routes: Routes, found: Routes) {
  claim every position: Position {
    routes.get(position) == (found.get(position) else (old routes).get(position))
  }

  for position, route in found { routes[position] = route }
}

spec fn leads_into(conditions: [Condition], from: Position, known: Routes, found: Routes) -> Bool {
  every load: Group {
    if trip(conditions, from, load) is some(next) { known.has(next) or found.has(next) }
  }
}

spec fn are_new(conditions: [Condition], found: Routes, known: Routes, trips: Int) -> Bool {
  every position, route in found {
    reached_by(conditions, route) == position and route.size == trips and not known.has(position)
  }
}

spec fn are_legal(conditions: [Condition], routes: Routes) -> Bool {
  every position, route in routes { reached_by(conditions, route) == position }
}

spec fn has_route(routes: Routes, to: Position, max_trips: Int) -> Bool {
  routes.get(to) is some(route) and route.size <= max_trips
}

// Wherever one more trip leads from here, there's a route that takes at most one more trip.
spec fn is_explored(conditions: [Condition], routes: Routes, from: Position, trips: Int) -> Bool {
  every load: Group {
    if trip(conditions, from, load) is some(next) { has_route(routes, next, trips + 1) }
  }
}

spec fn has_route_as_short(conditions: [Condition], routes: Routes, loads: [Group]) -> Bool {
  if reached_by(conditions, loads) is some(end) { has_route(routes, end, loads.size) } else { true }
}
