part of market

proof fn route_leads(market: Market, route: Route, start: Grade, goal: Grade) {
  require market.is_route(route, start, goal)
  claim market.leads_to(start, goal)
}

proof fn leads_to_itself(market: Market, grade: Grade) {
  claim market.leads_to(grade, grade)

  route_leads(market, Route { stops: [grade] }, grade, grade)
}

proof fn leads_on(market: Market, start: Grade, middle: Grade, goal: Grade) {
  require market.leads_to(start, middle), market.sorts_into(middle, goal)
  claim market.leads_to(start, goal)

  prove every route: Route {
    if market.is_route(route, start, middle) { market.leads_to(start, goal) }
  } by {
    route_leads(market, Route { stops: route.stops + [goal] }, start, goal)
  }
}

// Each grade that the search found is the start, or a product of one that it found earlier.
spec fn is_search(market: Market, found: [Grade], start: Grade) -> Bool {
  every at, grade in found {
    grade == start or any earlier in 0..at { market.sorts_into(found[earlier], grade) }
  }
}

// The search found every product of each grade that it found.
spec fn is_complete(market: Market, found: [Grade]) -> Bool {
  every grade in found {
    every product: Grade {
      if market.sorts_into(grade, product) { found.has(product) }
    }
  }
}

proof fn found_has_route(market: Market, found: [Grade], start: Grade, at: Int) {
  require is_search(market, found, start), 0 <= at < found.size
  decreases at
  claim market.leads_to(start, found[at])

  leads_to_itself(market, start)
  prove every earlier in 0..at {
    if market.sorts_into(found[earlier], found[at]) { market.leads_to(start, found[at]) }
  } by {
    found_has_route(market, found, start, earlier)
    leads_on(market, start, found[earlier], found[at])
  }
}

proof fn route_is_found(
  market: Market,
  found: [Grade],
  route: Route,
  start: Grade,
  goal: Grade,
  at: Int,
) {
  require is_complete(market, found), found.has(start), market.is_route(route, start, goal)
  require 0 <= at < route.stops.size
  decreases at
  claim found.has(route.stops[at])

  if at > 0 { route_is_found(market, found, route, start, goal, at - 1) }
}

proof fn search_finds_routes(market: Market, found: [Grade], start: Grade, goal: Grade) {
  require found.has(start), is_search(market, found, start), is_complete(market, found)
  claim found.has(goal) == market.leads_to(start, goal)

  if found.find(goal) is some(at) { found_has_route(market, found, start, at) }
  prove every route: Route {
    if market.is_route(route, start, goal) { found.has(goal) }
  } by {
    route_is_found(market, found, route, start, goal, route.stops.size - 1)
  }
}

proof fn leads_from(market: Market, start: Grade, middle: Grade, goal: Grade) {
  require market.sorts_into(start, middle), market.leads_to(middle, goal)
  claim market.leads_to(start, goal)

  prove every route: Route {
    if market.is_route(route, middle, goal) { market.leads_to(start, goal) }
  } by {
    route_leads(market, Route { stops: [start] + route.stops }, start, goal)
  }
}

// How many grades that have a yield can be reached from this one.
spec fn Market.reach(self, grade: Grade) -> Int {
  opaque

  claim 0 <= result <= @yields.size

  @yields.entry_list().count(entry => @leads_to(grade, entry.key))
}

proof fn fewer_are_reached(
  market: Market,
  entries: [MapEntry<Grade, Yield>],
  source: Grade,
  product: Grade,
) {
  require market.sorts_into(source, product)
  decreases entries.size
  claim entries.count(entry => market.leads_to(product, entry.key))
      + entries.count(entry => entry.key == source and not market.leads_to(product, source))
    <= entries.count(entry => market.leads_to(source, entry.key))

  if entries.last() is some(last) {
    fewer_are_reached(market, entries[..entries.size - 1], source, product)
    leads_to_itself(market, source)
    if market.leads_to(product, last.key) { leads_from(market, source, product, last.key) }
  }
}

proof fn product_reaches_fewer(market: Market, source: Grade, product: Grade) {
  require market.sorts_into(source, product)
  claim market.reach(product) <= market.reach(source)
  claim if not market.leads_to(product, source) { market.reach(product) < market.reach(source) }

  fewer_are_reached(market, market.yields.entry_list(), source, product)
}

// A grade goes through no more stages of sorting than this.
spec fn Market.stages(self, grade: Grade) -> Int {
  opaque

  claim result > 0

  if @is_usually_sorted(grade) { @reach(grade) + 1 } else { @yields.size + 2 }
}

// Going into a circle leaves as many stages, but can't be done twice running.
spec fn Market.depth(self, grade: Grade, in_circle: Bool) -> Int {
  2 * @stages(grade) + if in_circle { 0 } else { 1 }
}

spec fn Market.depth_after(self, source: Grade, product: Grade, in_circle: Bool) -> Int {
  if @is_followed(source, product) { return @depth(product, false) }
  if @is_usually_sorted(product) and not in_circle { @depth(product, true) } else { 0 }
}

// This is why following the products always comes to an end.
proof fn stages_shrink(market: Market, source: Grade, at: Int) {
  require 0 <= at < market.products_of(source).size

  spec next = market.products_of(source)[at]
  claim if market.is_followed(source, next.key) { market.stages(next.key) < market.stages(source) }
  claim if market.is_usually_sorted(next.key) { market.stages(next.key) <= market.stages(source) }

  if market.is_usually_sorted(source) { product_reaches_fewer(market, source, next.key) }
}

proof fn first_products_add_up(
  market: Market,
  grade: Grade,
  count: Int,
  purpose: Purpose,
  in_circle: Bool,
  side: Side,
) {
  require 0 <= count <= market.products_of(grade).size
  decreases count
  claim market.first_products(grade, count, purpose, in_circle, side)
    == market.of_products(grade, market.products_of(grade)[..count], purpose, in_circle, side)

  if count > 0 {
    first_products_add_up(market, grade, count - 1, purpose, in_circle, side)
  }
}

// The yard's own yield is the case where the jobs are all of the grade's.
proof fn all_jobs_are_all_sorted(
  market: Market,
  grade: Grade,
  jobs: Yield,
  purpose: Purpose,
  in_circle: Bool,
) {
  require identical(market.yields.get(grade), jobs)
  claim market.all_of(grade, jobs, purpose, in_circle, :revenue)
    == market.all_sorted(grade, purpose, in_circle, :revenue)
  claim market.all_of(grade, jobs, purpose, in_circle, :expense)
    == market.all_sorted(grade, purpose, in_circle, :expense)

  first_products_add_up(market, grade, jobs.products.size, purpose, in_circle, :revenue)
  first_products_add_up(market, grade, jobs.products.size, purpose, in_circle, :expense)
}

// What pays off for one unit does for any weight, at no more than that price for each.
pub proof fn pays_off_by_weight(
  market: Market,
  grade: Grade,
  jobs: Yield?,
  margin: Margin,
  price: Int,
  cost: Int,
  weight: Int,
) {
  require market.pays_off(grade, jobs, margin, price, 1), weight >= 0, cost <= price * weight
  claim market.pays_off(grade, jobs, margin, cost, weight)
}

// Only a grade that has a yield is ever searched from.
pub proof fn searches_are_few(market: Market, known: Known, purpose: Purpose) {
  require market.is_right(known, purpose)
  claim known.searches() <= market.yields.size

  pigeonhole(known.reached.keys(), grade => grade, market.yields.keys())
}
