part of worth_spec

// A grade goes through no more stages of sorting than this.
spec fn stages(market: Market, grade: Grade) -> Int {
  opaque

  claim result > 0

  if market.is_usually_sorted(grade) { reach(market, grade) + 1 } else { market.yields.size + 2 }
}

// Going into a circle leaves as many stages, but can't be done twice running.
spec fn depth(market: Market, grade: Grade, in_circle: Bool) -> Int {
  2 * stages(market, grade) + if in_circle { 0 } else { 1 }
}

spec fn depth_after(market: Market, source: Grade, product: Grade, in_circle: Bool) -> Int {
  if is_followed(market, source, product) { return depth(market, product, false) }
  if market.is_usually_sorted(product) and not in_circle { depth(market, product, true) } else { 0 }
}

// This is why following the products always comes to an end.
proof fn stages_shrink(market: Market, source: Grade, at: Int) {
  require 0 <= at < products_of(market, source).size

  spec next = products_of(market, source)[at]
  claim if is_followed(market, source, next.key) {
    stages(market, next.key) < stages(market, source)
  }

  claim if market.is_usually_sorted(next.key) { stages(market, next.key) <= stages(market, source) }

  if market.is_usually_sorted(source) { product_reaches_fewer(market, source, next.key) }
}

proof fn first_products_add_up(
  market: Market,
  grade: Grade,
  count: Int,
  purpose: Purpose,
  in_circle: Bool,
  side: Side,
) {
  require 0 <= count <= products_of(market, grade).size
  decreases count
  claim first_products(market, grade, count, purpose, in_circle, side)
    == of_products(market, grade, products_of(market, grade)[..count], purpose, in_circle, side)

  if count > 0 {
    first_products_add_up(market, grade, count - 1, purpose, in_circle, side)
  }
}

// The yard's own yield is the case where the jobs are all of the grade's.
pub proof fn all_jobs_are_all_sorted(
  market: Market,
  grade: Grade,
  jobs: Yield,
  purpose: Purpose,
  in_circle: Bool,
) {
  require identical(market.yields.get(grade), jobs)
  claim all_of(market, grade, jobs, purpose, in_circle, :revenue)
    == all_sorted(market, grade, purpose, in_circle, :revenue)
  claim all_of(market, grade, jobs, purpose, in_circle, :expense)
    == all_sorted(market, grade, purpose, in_circle, :expense)

  first_products_add_up(market, grade, jobs.products.size, purpose, in_circle, :revenue)
  first_products_add_up(market, grade, jobs.products.size, purpose, in_circle, :expense)
}

// What pays off for one unit does for any weight, at no more than that price for each.
pub proof fn pays_off_by_weight(
  market: Market,
  grade: Grade,
  jobs: Yield?,
  margin: Margin,
  price: Int,
  cost: Int,
  weight: Int,
) {
  require pays_off(market, grade, jobs, margin, price, 1), weight >= 0, cost <= price * weight
  claim pays_off(market, grade, jobs, margin, cost, weight)
}
