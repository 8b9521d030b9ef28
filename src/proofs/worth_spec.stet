part of worth_spec

// A grade goes through no more stages of sorting than this.
spec fn stages(market: Market, grade: Grade) -> Int {
  opaque

  claim 0 < result <= market.yields.size + 2

  if market.is_usually_sorted(grade) { reach(market, grade) + 1 } else { market.yields.size + 2 }
}

// Going into a circle leaves as many stages, but can't be done twice running.
spec fn depth(market: Market, grade: Grade, position: Position) -> Int {
  2 * stages(market, grade) + if position is :inside_circle { 0 } else { 1 }
}

spec fn depth_after(market: Market, source: Grade, product: Grade, position: Position) -> Int {
  if is_followed(market, source, product) { return depth(market, product, :outside_circle) }
  if market.is_usually_sorted(product) and position is :outside_circle {
    depth(market, product, :inside_circle)
  } else {
    0
  }
}

// A supplier's jobs could list any product, so they start deeper than any grade.
spec fn depth_of_products(
  market: Market,
  source: Grade,
  products: [MapEntry<Grade, LoadWeight>],
  position: Position,
) -> Int {
  if every product in products { market.total(source, :yielded(product.key)) > 0 } {
    depth(market, source, position)
  } else {
    2 * (market.yields.size + 3)
  }
}

spec fn product_count(market: Market, grade: Grade) -> Int {
  market.yields.get(grade)?.products.size else 0
}

// This is why following the products always comes to an end.
proof fn depth_shrinks(
  market: Market,
  source: Grade,
  products: [MapEntry<Grade, LoadWeight>],
  position: Position,
) {
  require not products.is_empty()

  spec now = depth_of_products(market, source, products, position)
  spec last = products[products.size - 1].key
  claim depth_after(market, source, last, position) < now
  claim depth_of_products(market, source, products[..products.size - 1], position) <= now

  if sorts_into(market, source, last) { product_reaches_fewer(market, source, last) }
}

// A price that leaves the margin on one unit's rounded worth also does on the exact totals.
pub proof fn rounded_worth_leaves_margin(
  revenue: Int,
  expense: Int,
  weight: Int,
  price: Int,
  margin: Margin,
) {
  require weight > 0
  require leaves_margin(
    spread(revenue, weight, :revenue),
    price + spread(expense, weight, :expense),
    margin,
  )
  claim leaves_margin(revenue, price * weight + expense, margin)

  (unit_revenue, unit_expense) =
    (spread(revenue, weight, :revenue), spread(expense, weight, :expense))
  prove unit_revenue * weight <= revenue, unit_expense * weight >= expense
}

// What pays off for one unit does for any weight, at no more than that price for each.
pub proof fn pays_off_by_weight(
  market: Market,
  grade: Grade,
  jobs: Yield?,
  margin: Margin,
  price: Int,
  cost: Int,
  weight: Int,
) {
  require pays_off(market, grade, jobs, margin, price, 1), weight >= 0, cost <= price * weight
  claim pays_off(market, grade, jobs, margin, cost, weight)
}
