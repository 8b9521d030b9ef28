// The rules for what a grade is worth, as the claims state them. The code that they check, in
// worths.stet and pricing.stet, shares Purpose and Position with them, but no arithmetic.
part proofs/worth_spec

import ./amounts { LoadWeight, Margin, TotalWeight }
import ./amounts_spec { in_value_units, spread_expense, unit_expense }
import ./circles { leads_to, product_reaches_fewer, reach, sorts_into }
import ./grade { Grade }
import ./ledger { Load, Product }
import ./market { Market }
import ./offer { Ceiling, Worth, exact_offer, leaves_margin }
import ./yields { Yield }

// What a worth is wanted for. Saved books' profits depend on the rules for dividing a job's cost.
pub type Purpose = dividing_cost | offer(Margin)

// An offer goes one stage into a circle and no further, so a grade's worth depends on whether it's
// reached as a product that leads back to its source.
pub type Position = outside_circle | inside_circle

// A worth has these two sides. The spec functions below give either one, in a rate's units.
pub type Side = revenue | expense

spec fn side_of(worth: Worth, side: Side) -> Int {
  if side is :revenue { worth.revenue.units } else { worth.expense.units }
}

// Spreads a total over a weight, and rounds it in the owner's favor.
pub spec fn spread(total: Int, weight: Int, side: Side) -> Int {
  if side is :expense { return spread_expense(total, weight) }
  if weight <= 0 { 0 } else { total.floor_div(weight) }
}

// A product that's usually sorted again is worth what it yields in turn. But if that leads back to
// its source, following it would never end.
spec fn is_followed(market: Market, source: Grade, product: Grade) -> Bool {
  market.is_usually_sorted(product) and not leads_to(market, product, source)
}

// No sale has tested this product's price, and it's only not followed because it leads back.
spec fn is_guess_in_circle(market: Market, source: Grade, product: Grade) -> Bool {
  market.is_usually_sorted(product)
    and leads_to(market, product, source)
    and product != source
    and market.total(product, :sold) == 0
}

// A grade's shares are spread over all of it that's mixed, or all that's sorted and sold.
pub spec fn unit_mixing(market: Market, grade: Grade, purpose: Purpose) -> Int {
  if purpose is :dividing_cost { return 0 }
  weight =
    max(market.total(grade, :mixed), market.total(grade, :sorted) + market.total(grade, :sold))
  unit_expense(market.total(grade, :mixing_expense), weight)
}

spec fn unit_own_selling(market: Market, grade: Grade) -> Int {
  unit_expense(market.total(grade, :selling_expense), market.total(grade, :sold))
}

pub spec fn blends_of(market: Market, grade: Grade) -> [MapEntry<Grade, TotalWeight>] {
  blends = market.blends.by_grade.get(grade) else return []
  blends.entry_list()
}

// The weight that's in a blend counts at the expense of the blend's own sales, if it has any.
pub spec fn blends_expense(market: Market, blends: [MapEntry<Grade, TotalWeight>]) -> Int {
  blends.sum(blend => blend.value * unit_own_selling(market, blend.key))
}

pub spec fn blends_weight(market: Market, blends: [MapEntry<Grade, TotalWeight>]) -> Int {
  blends.sum(blend => if market.total(blend.key, :sold) > 0 { blend.value } else { 0 })
}

pub spec fn unit_selling(market: Market, grade: Grade, purpose: Purpose) -> Int {
  if purpose is :dividing_cost { return unit_own_selling(market, grade) }
  expense = in_value_units(market.total(grade, :selling_expense))
    + blends_expense(market, blends_of(market, grade))
  spread_expense(
    expense,
    market.total(grade, :sold) + blends_weight(market, blends_of(market, grade)),
  )
}

// One unit that's sold as it is brings the latest price, and takes the average expenses of mixing
// and selling.
pub spec fn unit_as_is(market: Market, grade: Grade, purpose: Purpose, side: Side) -> Int {
  if side is :revenue { return market.prices.get(grade)?.units else 0 }
  unit_mixing(market, grade, purpose) + unit_selling(market, grade, purpose)
}

// One unit of a grade that's sorted as the whole yard has sorted it.
spec fn unit_sorted(
  market: Market,
  grade: Grade,
  purpose: Purpose,
  position: Position,
  side: Side,
) -> Int {
  decreases (depth(market, grade, position), product_count(market, grade) + 2)

  jobs = market.yields.get(grade) else return 0
  spread(of_jobs(market, grade, jobs, purpose, position, side), jobs.input.units, side)
}

// All that went into these jobs, in the units of a rate times a weight. They may be the yard's or
// one supplier's, but the mixing and the products' worths are always the yard's.
pub spec fn of_jobs(
  market: Market,
  grade: Grade,
  jobs: Yield,
  purpose: Purpose,
  position: Position,
  side: Side,
) -> Int {
  decreases (
    depth_of_products(market, grade, jobs.products.entry_list(), position),
    jobs.products.size + 1,
  )

  labor =
    in_value_units(jobs.expense.units) + unit_mixing(market, grade, purpose) * jobs.input.units
  of_products(market, grade, jobs.products.entry_list(), purpose, position, side)
    + if side is :expense { labor } else { 0 }
}

// This is a sum, but the prover can't follow a recursion that goes through `sum`.
pub spec fn of_products(
  market: Market,
  source: Grade,
  products: [MapEntry<Grade, LoadWeight>],
  purpose: Purpose,
  position: Position,
  side: Side,
) -> Int {
  decreases (depth_of_products(market, source, products, position), products.size)

  last = products.last() else return 0
  depth_shrinks(market, source, products, position)
  of_products(market, source, products[..products.size - 1], purpose, position, side)
    + last.value.units * unit_of_product(market, source, last.key, purpose, position, side)
}

// One unit of a product, through all the stages that it usually goes on to. An offer also goes one
// stage into a circle, and takes what it finds there if that's worth less than a guess.
pub spec fn unit_of_product(
  market: Market,
  source: Grade,
  product: Grade,
  purpose: Purpose,
  position: Position,
  side: Side,
) -> Int {
  decreases (depth_after(market, source, product, position), product_count(market, product) + 3)

  if is_followed(market, source, product) {
    return unit_sorted(market, product, purpose, :outside_circle, side)
  }

  if purpose is :offer(margin)
      and position is :outside_circle
      and is_guess_in_circle(market, source, product) {
    by_jobs = exact_offer(
      unit_sorted(market, product, purpose, :inside_circle, :revenue),
      unit_sorted(market, product, purpose, :inside_circle, :expense),
      margin,
    )

    by_price = exact_offer(
      unit_as_is(market, product, purpose, :revenue),
      unit_as_is(market, product, purpose, :expense),
      margin,
    )

    if by_jobs < by_price {
      return unit_sorted(market, product, purpose, :inside_circle, side)
    }
  }

  unit_as_is(market, product, purpose, side)
}

pub spec fn is_worth_as_is(market: Market, grade: Grade, purpose: Purpose, worth: Worth) -> Bool {
  market.prices.has(grade) and every side: Side {
    side_of(worth, side) == unit_as_is(market, grade, purpose, side)
  }
}

pub spec fn is_worth_sorted(
  market: Market,
  grade: Grade,
  purpose: Purpose,
  position: Position,
  worth: Worth,
) -> Bool {
  market.yields.has(grade)
    and worth.revenue.units == unit_sorted(market, grade, purpose, position, :revenue)
    and worth.expense.units == unit_sorted(market, grade, purpose, position, :expense)
}

pub spec fn is_worth_of_jobs(
  market: Market,
  grade: Grade,
  jobs: Yield,
  purpose: Purpose,
  worth: Worth,
) -> Bool {
  revenue = of_jobs(market, grade, jobs, purpose, :outside_circle, :revenue)
  expense = of_jobs(market, grade, jobs, purpose, :outside_circle, :expense)
  worth.revenue.units == spread(revenue, jobs.input.units, :revenue)
    and worth.expense.units == spread(expense, jobs.input.units, :expense)
}

// A product's value is what it will bring, less what's still to be spent on it. One that costs more
// than it brings has no value, and not a negative one, which would give its pile a negative cost.
pub spec fn are_valued(market: Market, source: Grade, loads: [Load], products: [Product]) -> Bool {
  products.map(product => product.load) == loads and every product in products {
    revenue =
      unit_of_product(market, source, product.load.grade, :dividing_cost, :outside_circle, :revenue)
    expense =
      unit_of_product(market, source, product.load.grade, :dividing_cost, :outside_circle, :expense)
    product.price.units == max(revenue - expense, 0)
  }
}

// Paying `cost` for `weight` units that are really there leaves the margin if they're sorted as in
// `jobs`. Unless the grade is usually sorted, it also does if they're sold as they are.
pub spec fn pays_off(
  market: Market,
  grade: Grade,
  jobs: Yield?,
  margin: Margin,
  cost: Int,
  weight: Int,
) -> Bool {
  purpose = Purpose.offer(margin)
  when_sorted = if jobs is some(learned) {
    leaves_margin(
      weight * of_jobs(market, grade, learned, purpose, :outside_circle, :revenue),
      cost * learned.input.units
        + weight * of_jobs(market, grade, learned, purpose, :outside_circle, :expense),
      margin,
    )
  } else {
    true
  }

  as_is = leaves_margin(
    weight * unit_as_is(market, grade, purpose, :revenue),
    cost + weight * unit_as_is(market, grade, purpose, :expense),
    margin,
  )

  when_sorted and (market.is_usually_sorted(grade) or as_is)
}

// The figures beside a price are those of its basis, where the grade is sorted as in `jobs`.
pub spec fn has_worth_of_basis(
  market: Market,
  grade: Grade,
  jobs: Yield?,
  margin: Margin,
  ceiling: Ceiling,
) -> Bool {
  purpose = Purpose.offer(margin)
  match ceiling.basis {
    :sorted =>
      jobs is some(learned) and is_worth_of_jobs(market, grade, learned, purpose, ceiling.worth)
    :as_is =>
      is_worth_as_is(market, grade, purpose, ceiling.worth) and not market.is_usually_sorted(grade)
  }
}
