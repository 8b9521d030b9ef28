// Which grades the usual sorting jobs turn into which. A product that leads back to the grade that
// it came from is in a circle.
must only panic explicitly

part proofs/circles

import graph
import ./grade { Grade }
import ./market { Market }
import ./yields { Yield }

pub spec fn sorts_into(market: Market, grade: Grade, product: Grade) -> Bool {
  market.is_usually_sorted(grade) and market.total(grade, :yielded(product)) > 0
}

spec data Route { stops: List<Grade> }

spec fn is_route(market: Market, route: Route, start: Grade, goal: Grade) -> Bool {
  route.stops.first() == start
    and route.stops.last() == goal
    and every at in 1..route.stops.size { sorts_into(market, route.stops[at - 1], route.stops[at]) }
}

// Some number of the usual sorting jobs, which may be none, turn the one grade into the other.
pub spec fn leads_to(market: Market, start: Grade, goal: Grade) -> Bool {
  opaque
  any route: Route { is_route(market, route, start, goal) }
}

fn usual_products(market: Market, grade: Grade) -> List<Grade> {
  claim every product: Grade { result.has(product) == sorts_into(market, grade, product) }

  market.usual_yield(grade)?.products.keys() else []
}

pub fn reached_from(market: Market, start: Grade) -> Set<Grade> {
  claim every goal: Grade { result.has(goal) == leads_to(market, start, goal) }

  reached = graph.reachable([start], grade => usual_products(market, grade))
  prove every grade: Grade { reached.has(grade) == reached.keys().has(grade) }
  prove every goal: Grade { reached.keys().has(goal) == leads_to(market, start, goal) } by {
    search_finds_routes(market, reached.keys(), start, goal)
  }

  reached
}
