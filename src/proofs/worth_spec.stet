part of worth_spec

// A grade goes through no more stages of sorting than this.
spec fn stages(market: Market, grade: Grade) -> Int {
  opaque

  claim result > 0

  if market.is_usually_sorted(grade) { reach(market, grade) + 1 } else { market.yields.size + 2 }
}

// Going into a circle leaves as many stages, but can't be done twice running.
spec fn depth(market: Market, grade: Grade, position: Position) -> Int {
  2 * stages(market, grade) + if position is :inside_circle { 0 } else { 1 }
}

spec fn depth_after(market: Market, source: Grade, product: Grade, position: Position) -> Int {
  if is_followed(market, source, product) { return depth(market, product, :outside_circle) }
  if market.is_usually_sorted(product) and position is :outside_circle {
    depth(market, product, :inside_circle)
  } else {
    0
  }
}

// This is why following the products always comes to an end.
proof fn stages_shrink(market: Market, source: Grade, at: Int) {
  require 0 <= at < products_of(market, source).size

  spec next = products_of(market, source)[at]
  claim if is_followed(market, source, next.key) {
    stages(market, next.key) < stages(market, source)
  }

  claim if market.is_usually_sorted(next.key) { stages(market, next.key) <= stages(market, source) }

  if market.is_usually_sorted(source) { product_reaches_fewer(market, source, next.key) }
}

proof fn first_products_add_up(
  market: Market,
  grade: Grade,
  count: Int,
  purpose: Purpose,
  position: Position,
  side: Side,
) {
  require 0 <= count <= products_of(market, grade).size
  decreases count
  claim first_products(market, grade, count, purpose, position, side)
    == of_products(market, grade, products_of(market, grade)[..count], purpose, position, side)

  if count > 0 {
    first_products_add_up(market, grade, count - 1, purpose, position, side)
  }
}

// The yard's own yield is the case where the jobs are all of the grade's.
pub proof fn all_jobs_are_all_sorted(
  market: Market,
  grade: Grade,
  jobs: Yield,
  purpose: Purpose,
  position: Position,
) {
  require identical(market.yields.get(grade), jobs)
  claim all_of(market, grade, jobs, purpose, position, :revenue)
    == all_sorted(market, grade, purpose, position, :revenue)
  claim all_of(market, grade, jobs, purpose, position, :expense)
    == all_sorted(market, grade, purpose, position, :expense)

  first_products_add_up(market, grade, jobs.products.size, purpose, position, :revenue)
  first_products_add_up(market, grade, jobs.products.size, purpose, position, :expense)
}

// What pays off for one unit does for any weight, at no more than that price for each.
pub proof fn pays_off_by_weight(
  market: Market,
  grade: Grade,
  jobs: Yield?,
  margin: Margin,
  price: Int,
  cost: Int,
  weight: Int,
) {
  require pays_off(market, grade, jobs, margin, price, 1), weight >= 0, cost <= price * weight
  claim pays_off(market, grade, jobs, margin, cost, weight)
}
