// Makes the offers: the most that's worth paying for a grade, in general or to one supplier.
must only panic explicitly

import graph
import ./accounts { Account }
import ./amounts { Margin }
import ./amounts_spec { in_value_units, unit_expense }
import ./grade { Grade }
import ./market { Bought, Market }
import ./offer { Ceiling, Offer, exact_offer, is_highest }
import ./worth_spec {
  Purpose, has_worth_of_basis, of_jobs, pays_off, pays_off_by_weight, rounded_worth_leaves_margin,
}
import ./worths { Known, worth_as_is, worth_if_sorted }
import ./yields { Yield }

// Every offer starts here. If a supplier has jobs of their own, the yield and the sorting expense
// come from those. All else is the whole yard's.
fn ceiling_for(
  market: Market,
  grade: Grade,
  own_jobs: Yield?,
  margin: Margin,
  edit known: Known,
) -> Ceiling {
  proved require known.is_right_for(market, :offer(margin))
  claim known.is_right_for(market, :offer(margin))
  claim graph.reachable.calls.size == known.searches() - (old known).searches()

  spec jobs = own_jobs else market.yields.get(grade)
  claim if succeeds and result.price is some(price) {
    pays_off(market, grade, jobs, margin, price.units, 1)
  }

  // It's no lower than it has to be, and the figures beside it are those of its basis.
  claim if succeeds { is_highest(result.price, result.worth, margin, 0) }
  claim if succeeds { has_worth_of_basis(market, grade, jobs, margin, result) }

  purpose = Purpose.offer(margin)
  as_is: Ceiling? = if market.usual_yield(grade) is none {
    worth_as_is(market, grade, purpose, edit known).ceiling(:as_is, margin)
  } else {
    none
  }

  // A grade that nobody has sorted isn't usually sorted, so it has a ceiling as it is.
  sorted =
    worth_if_sorted(market, grade, own_jobs, purpose, edit known) else return as_is else never
  ceiling = sorted.ceiling(:sorted, margin).or_lower(as_is)
  proof if jobs is some(learned) and ceiling.price is some(price) {
    rounded_worth_leaves_margin(
      of_jobs(market, grade, learned, purpose, :outside_circle, :revenue),
      of_jobs(market, grade, learned, purpose, :outside_circle, :expense),
      learned.input.units,
      price.units,
      margin,
    )
  }

  ceiling
}

// The yard's ceiling, less the grade's freight.
pub fn yard_offer(market: Market, grade: Grade, margin: Margin, edit known: Known) -> Offer {
  proved require known.is_right_for(market, :offer(margin))
  claim known.is_right_for(market, :offer(margin))
  claim graph.reachable.calls.size == known.searches() - (old known).searches()

  spec bought = market.total(grade, :bought)
  spec freight = unit_expense(market.total(grade, :buying_expense), bought)

  // Paying this for all that has been bought, and paying for its trucks, would leave the margin.
  claim if succeeds and result.price is some(price) and bought > 0 {
    cost = price.units * bought + in_value_units(market.total(grade, :buying_expense))
    pays_off(market, grade, market.yields.get(grade), margin, cost, bought)
  }

  claim if succeeds and result.price is some(price) {
    pays_off(market, grade, market.yields.get(grade), margin, price.units + freight, 1)
  }

  // It's the highest price for the figures beside it.
  claim if succeeds {
    is_highest(result.price, result.ceiling.worth, margin, freight)
  }

  claim if succeeds {
    has_worth_of_basis(market, grade, market.yields.get(grade), margin, result.ceiling)
  }

  claim if succeeds and result.price is not none { result.freight.units == freight }

  ceiling = ceiling_for(market, grade, none, margin, edit known)
  purchases = market.bought.get(grade) else Bought {}
  offer = ceiling.cut(none, purchases.expense, purchases.weight)
  proof if ceiling.price is some(high) and offer.price is some(low) and bought > 0 {
    cost = low.units * bought + in_value_units(market.total(grade, :buying_expense))
    pays_off_by_weight(market, grade, market.yields.get(grade), margin, high.units, cost, bought)
  }

  offer
}

// The ceiling at the supplier's own yield, if they have one, less their short share and freight.
pub fn supplier_offer(
  market: Market,
  grade: Grade,
  account: Account,
  margin: Margin,
  edit known: Known,
) -> Offer {
  proved require known.is_right_for(market, :offer(margin))
  claim known.is_right_for(market, :offer(margin))
  claim graph.reachable.calls.size == known.searches() - (old known).searches()

  spec learned = account.jobs else market.yields.get(grade)
  spec kept = account.bought.units - account.short.units
  spec trucks = in_value_units(account.buying_expense.units)

  // Paying this for all that was bought, and paying for its trucks, leaves the margin, though only
  // what's kept brings anything.
  claim if succeeds and result.price is some(price) {
    pays_off(market, grade, learned, margin, price.units * account.bought.units + trucks, kept)
  }

  // It's the highest price for the figures beside it, less just the short share and the freight.
  claim if succeeds {
    worth = result.ceiling.worth
    most = exact_offer(worth.revenue.units, worth.expense.units, margin)
    net = most / 10_000 * kept / account.bought.units
      - unit_expense(account.buying_expense.units, account.bought.units)
    match result.price {
      some(price) => most >= 0 and price.units == net
      none => most < 0 or net < 0
    }
  }

  claim if succeeds {
    has_worth_of_basis(market, grade, learned, margin, result.ceiling)
  }

  ceiling = ceiling_for(market, grade, account.jobs, margin, edit known)
  offer = ceiling.cut(account.shortage(), account.buying_expense.units, account.bought.units)
  proof if ceiling.price is some(high) and offer.price is some(low) {
    cost = low.units * account.bought.units + trucks
    pays_off_by_weight(market, grade, learned, margin, high.units, cost, kept)
  }

  offer
}
