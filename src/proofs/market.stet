part of market

proof fn route_leads(market: Market, route: Route, start: Grade, goal: Grade) {
  require market.is_route(route, start, goal)
  claim market.leads_to(start, goal)
}

proof fn leads_to_itself(market: Market, grade: Grade) {
  claim market.leads_to(grade, grade)

  route_leads(market, Route { stops: [grade] }, grade, grade)
}

proof fn leads_on(market: Market, start: Grade, middle: Grade, goal: Grade) {
  require market.leads_to(start, middle), market.sorts_into(middle, goal)
  claim market.leads_to(start, goal)

  prove every route: Route {
    if market.is_route(route, start, middle) { market.leads_to(start, goal) }
  } by {
    route_leads(market, Route { stops: route.stops + [goal] }, start, goal)
  }
}

// Each grade that the search found is the start, or a product of one that it found earlier.
spec fn is_search(market: Market, found: [Grade], start: Grade) -> Bool {
  every at, grade in found {
    grade == start or any earlier in 0..at { market.sorts_into(found[earlier], grade) }
  }
}

// The search found every product of each grade that it found.
spec fn is_complete(market: Market, found: [Grade]) -> Bool {
  every grade in found {
    every product: Grade {
      if market.sorts_into(grade, product) { found.has(product) }
    }
  }
}

proof fn found_has_route(market: Market, found: [Grade], start: Grade, at: Int) {
  require is_search(market, found, start), 0 <= at < found.size
  decreases at
  claim market.leads_to(start, found[at])

  leads_to_itself(market, start)
  prove every earlier in 0..at {
    if market.sorts_into(found[earlier], found[at]) { market.leads_to(start, found[at]) }
  } by {
    found_has_route(market, found, start, earlier)
    leads_on(market, start, found[earlier], found[at])
  }
}

proof fn route_is_found(
  market: Market,
  found: [Grade],
  route: Route,
  start: Grade,
  goal: Grade,
  at: Int,
) {
  require is_complete(market, found), found.has(start), market.is_route(route, start, goal)
  require 0 <= at < route.stops.size
  decreases at
  claim found.has(route.stops[at])

  if at > 0 { route_is_found(market, found, route, start, goal, at - 1) }
}

proof fn search_finds_routes(market: Market, found: [Grade], start: Grade, goal: Grade) {
  require found.has(start), is_search(market, found, start), is_complete(market, found)
  claim found.has(goal) == market.leads_to(start, goal)

  if found.find(goal) is some(at) { found_has_route(market, found, start, at) }
  prove every route: Route {
    if market.is_route(route, start, goal) { found.has(goal) }
  } by {
    route_is_found(market, found, route, start, goal, route.stops.size - 1)
  }
}
