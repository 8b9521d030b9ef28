part of market

// A grade goes through no more stages of sorting than this.
spec fn Market.stages(self, grade: Grade) -> Int {
  opaque

  claim result > 0

  if @is_usually_sorted(grade) { reach(self, grade) + 1 } else { @yields.size + 2 }
}

// Going into a circle leaves as many stages, but can't be done twice running.
spec fn Market.depth(self, grade: Grade, in_circle: Bool) -> Int {
  2 * @stages(grade) + if in_circle { 0 } else { 1 }
}

spec fn Market.depth_after(self, source: Grade, product: Grade, in_circle: Bool) -> Int {
  if @is_followed(source, product) { return @depth(product, false) }
  if @is_usually_sorted(product) and not in_circle { @depth(product, true) } else { 0 }
}

// This is why following the products always comes to an end.
proof fn stages_shrink(market: Market, source: Grade, at: Int) {
  require 0 <= at < market.products_of(source).size

  spec next = market.products_of(source)[at]
  claim if market.is_followed(source, next.key) { market.stages(next.key) < market.stages(source) }
  claim if market.is_usually_sorted(next.key) { market.stages(next.key) <= market.stages(source) }

  if market.is_usually_sorted(source) { product_reaches_fewer(market, source, next.key) }
}

proof fn first_products_add_up(
  market: Market,
  grade: Grade,
  count: Int,
  purpose: Purpose,
  in_circle: Bool,
  side: Side,
) {
  require 0 <= count <= market.products_of(grade).size
  decreases count
  claim market.first_products(grade, count, purpose, in_circle, side)
    == market.of_products(grade, market.products_of(grade)[..count], purpose, in_circle, side)

  if count > 0 {
    first_products_add_up(market, grade, count - 1, purpose, in_circle, side)
  }
}

// The yard's own yield is the case where the jobs are all of the grade's.
proof fn all_jobs_are_all_sorted(
  market: Market,
  grade: Grade,
  jobs: Yield,
  purpose: Purpose,
  in_circle: Bool,
) {
  require identical(market.yields.get(grade), jobs)
  claim market.all_of(grade, jobs, purpose, in_circle, :revenue)
    == market.all_sorted(grade, purpose, in_circle, :revenue)
  claim market.all_of(grade, jobs, purpose, in_circle, :expense)
    == market.all_sorted(grade, purpose, in_circle, :expense)

  first_products_add_up(market, grade, jobs.products.size, purpose, in_circle, :revenue)
  first_products_add_up(market, grade, jobs.products.size, purpose, in_circle, :expense)
}

// What pays off for one unit does for any weight, at no more than that price for each.
pub proof fn pays_off_by_weight(
  market: Market,
  grade: Grade,
  jobs: Yield?,
  margin: Margin,
  price: Int,
  cost: Int,
  weight: Int,
) {
  require market.pays_off(grade, jobs, margin, price, 1), weight >= 0, cost <= price * weight
  claim market.pays_off(grade, jobs, margin, cost, weight)
}

// Only a grade that has a yield is ever searched from.
pub proof fn searches_are_few(market: Market, known: Known, purpose: Purpose) {
  require market.is_right(known, purpose)
  claim known.searches() <= market.yields.size

  pigeonhole(known.reached.keys(), grade => grade, market.yields.keys())
}
