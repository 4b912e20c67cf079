// Lemmas for the proof that the search finds shortest routes.
part of solver

proof fn no_route_is_shorter(conditions: [Condition], routes: Routes, loads: [Group]) {
  require has_route(routes, start, 0)
  require every from, route in routes { is_explored(conditions, routes, from, route.size) }
  claim has_route_as_short(conditions, routes, loads)

  if not loads.is_empty() {
    no_route_is_shorter(conditions, routes, loads[..loads.size - 1])
  }
}

proof fn stays_explored(
  conditions: [Condition],
  before: Routes,
  after: Routes,
  from: Position,
  trips: Int,
) {
  require is_explored(conditions, before, from, trips)
  require every position, route in before { after.get(position) == route }
  claim is_explored(conditions, after, from, trips)
}

proof fn becomes_explored(
  conditions: [Condition],
  before: Routes,
  found: Routes,
  after: Routes,
  from: Position,
  trips: Int,
) {
  require leads_into(conditions, from, before, found)
  require every position, _ in before { has_route(after, position, trips + 1) }
  require every position, _ in found { has_route(after, position, trips + 1) }
  claim is_explored(conditions, after, from, trips)
}
