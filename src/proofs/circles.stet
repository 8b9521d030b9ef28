part of circles

proof fn route_leads(market: Market, route: Route, start: Grade, goal: Grade) {
  require is_route(market, route, start, goal)
  claim leads_to(market, start, goal)
}

proof fn leads_to_itself(market: Market, grade: Grade) {
  claim leads_to(market, grade, grade)

  route_leads(market, Route { stops: [grade] }, grade, grade)
}

proof fn leads_on(market: Market, start: Grade, middle: Grade, goal: Grade) {
  require leads_to(market, start, middle), sorts_into(market, middle, goal)
  claim leads_to(market, start, goal)

  prove every route: Route {
    if is_route(market, route, start, middle) { leads_to(market, start, goal) }
  } by {
    route_leads(market, Route { stops: route.stops + [goal] }, start, goal)
  }
}

// Each grade that the search found is the start, or a product of one that it found earlier.
spec fn is_search(market: Market, found: [Grade], start: Grade) -> Bool {
  every at, grade in found {
    grade == start or any earlier in 0..at { sorts_into(market, found[earlier], grade) }
  }
}

// The search found every product of each grade that it found.
spec fn is_complete(market: Market, found: [Grade]) -> Bool {
  every grade in found {
    every product: Grade {
      if sorts_into(market, grade, product) { found.has(product) }
    }
  }
}

proof fn found_has_route(market: Market, found: [Grade], start: Grade, at: Int) {
  require is_search(market, found, start), 0 <= at < found.size
  decreases at
  claim leads_to(market, start, found[at])

  leads_to_itself(market, start)
  prove every earlier in 0..at {
    if sorts_into(market, found[earlier], found[at]) { leads_to(market, start, found[at]) }
  } by {
    found_has_route(market, found, start, earlier)
    leads_on(market, start, found[earlier], found[at])
  }
}

proof fn route_is_found(
  market: Market,
  found: [Grade],
  route: Route,
  start: Grade,
  goal: Grade,
  at: Int,
) {
  require is_complete(market, found), found.has(start), is_route(market, route, start, goal)
  require 0 <= at < route.stops.size
  decreases at
  claim found.has(route.stops[at])

  if at > 0 { route_is_found(market, found, route, start, goal, at - 1) }
}

proof fn search_finds_routes(market: Market, found: [Grade], start: Grade, goal: Grade) {
  require found.has(start), is_search(market, found, start), is_complete(market, found)
  claim found.has(goal) == leads_to(market, start, goal)

  if found.find(goal) is some(at) { found_has_route(market, found, start, at) }
  prove every route: Route {
    if is_route(market, route, start, goal) { found.has(goal) }
  } by {
    route_is_found(market, found, route, start, goal, route.stops.size - 1)
  }
}

proof fn leads_from(market: Market, start: Grade, middle: Grade, goal: Grade) {
  require sorts_into(market, start, middle), leads_to(market, middle, goal)
  claim leads_to(market, start, goal)

  prove every route: Route {
    if is_route(market, route, middle, goal) { leads_to(market, start, goal) }
  } by {
    route_leads(market, Route { stops: [start] + route.stops }, start, goal)
  }
}

// How many grades that have a yield can be reached from this one.
pub spec fn reach(market: Market, grade: Grade) -> Int {
  opaque

  claim 0 <= result <= market.yields.size

  market.yields.entry_list().count(entry => leads_to(market, grade, entry.key))
}

proof fn fewer_are_reached(
  market: Market,
  entries: [MapEntry<Grade, Yield>],
  source: Grade,
  product: Grade,
) {
  require sorts_into(market, source, product)
  decreases entries.size
  claim entries.count(entry => leads_to(market, product, entry.key))
      + entries.count(entry => entry.key == source and not leads_to(market, product, source))
    <= entries.count(entry => leads_to(market, source, entry.key))

  if entries.last() is some(last) {
    fewer_are_reached(market, entries[..entries.size - 1], source, product)
    leads_to_itself(market, source)
    if leads_to(market, product, last.key) { leads_from(market, source, product, last.key) }
  }
}

pub proof fn product_reaches_fewer(market: Market, source: Grade, product: Grade) {
  require sorts_into(market, source, product)
  claim reach(market, product) <= reach(market, source)
  claim if not leads_to(market, product, source) { reach(market, product) < reach(market, source) }

  fewer_are_reached(market, market.yields.entry_list(), source, product)
}
