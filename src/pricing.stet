// Makes the offers: the most that's worth paying for a grade, in general or to one supplier.
must only panic explicitly

import graph
import ./accounts { Account }
import ./amounts { Margin }
import ./grade { Grade }
import ./market { Bought, Market }
import ./offer { Ceiling, Offer, Worth, exact_offer, is_highest, unit_freight }
import ./worth_spec {
  is_worth_as_is, is_worth_sorted, of_jobs, pays_off, pays_off_by_weight, spread,
}
import ./worths { Known, outcome, worth_as_is }
import ./yields { Yield }

pub fn yard_offer(market: Market, grade: Grade, margin: Margin, edit known: Known) -> Offer {
  proved require known.is_right_for(market, :offer(margin))
  claim known.is_right_for(market, :offer(margin))
  claim graph.reachable.calls.size == known.searches() - (old known).searches()

  spec bought = market.total(grade, :bought)
  spec freight = unit_freight(market.total(grade, :freight), bought)

  // Paying this for all that has been bought, and paying for its trucks, would leave the margin.
  claim if succeeds and result.price is some(price) and bought > 0 {
    cost = price.units * bought + market.total(grade, :freight) * 100_000
    pays_off(market, grade, market.yields.get(grade), margin, cost, bought)
  }

  claim if succeeds and result.price is some(price) {
    pays_off(market, grade, market.yields.get(grade), margin, price.units + freight, 1)
  }

  // It's the highest price for the figures beside it.
  claim if succeeds {
    is_highest(result.price, result.ceiling.worth, margin, freight)
  }

  claim if succeeds { has_worth_of_basis(market, grade, margin, result.ceiling) }
  claim if succeeds and result.price is not none { result.freight.units == freight }

  delivered = delivered_offer(market, grade, margin, edit known)
  purchases = market.bought.get(grade) else Bought {}
  offer = delivered.cut(none, purchases.freight, purchases.weight)
  proof if delivered.price is some(high) and offer.price is some(low) and bought > 0 {
    cost = low.units * bought + market.total(grade, :freight) * 100_000
    pays_off_by_weight(market, grade, market.yields.get(grade), margin, high.units, cost, bought)
  }

  offer
}

spec fn has_worth_of_basis(market: Market, grade: Grade, margin: Margin, ceiling: Ceiling) -> Bool {
  match ceiling.basis {
    :sorted => is_worth_sorted(market, grade, :offer(margin), :outside_circle, ceiling.worth)
    :as_is => is_worth_as_is(market, grade, :offer(margin), ceiling.worth)
      and not market.is_usually_sorted(grade)
  }
}

// The most that a load may cost once it's in the yard.
pub fn delivered_offer(market: Market, grade: Grade, margin: Margin, edit known: Known) -> Ceiling {
  proved require known.is_right_for(market, :offer(margin))
  claim known.is_right_for(market, :offer(margin))
  claim graph.reachable.calls.size == known.searches() - (old known).searches()

  claim if succeeds and result.price is some(price) {
    pays_off(market, grade, market.yields.get(grade), margin, price.units, 1)
  }

  // It's no lower than it has to be, and the figures beside it are those of its basis.
  claim if succeeds { is_highest(result.price, result.worth, margin, 0) }
  claim if succeeds { has_worth_of_basis(market, grade, margin, result) }

  learned = market.yields.get(grade)
    else return worth_as_is(market, grade, :offer(margin), edit known).ceiling(margin)
  offer_at(market, grade, learned, margin, edit known)
}

// A delivered offer whose yield and sorting expense come from `learned`, which may be just some of
// the grade's jobs. All else is the whole yard's.
pub fn offer_at(
  market: Market,
  grade: Grade,
  learned: Yield,
  margin: Margin,
  edit known: Known,
) -> Ceiling {
  proved require known.is_right_for(market, :offer(margin))
  claim known.is_right_for(market, :offer(margin))
  claim graph.reachable.calls.size == known.searches() - (old known).searches()

  spec revenue = of_jobs(market, grade, learned, :offer(margin), :outside_circle, :revenue)
  spec expense = of_jobs(market, grade, learned, :offer(margin), :outside_circle, :expense)
  claim if succeeds and result.price is some(price) {
    pays_off(market, grade, learned, margin, price.units, 1)
  }

  claim if succeeds { is_highest(result.price, result.worth, margin, 0) }
  claim if succeeds {
    match result.basis {
      :sorted => result.worth.revenue.units == spread(revenue, learned.input.units, :revenue)
        and result.worth.expense.units == spread(expense, learned.input.units, :expense)
      :as_is => is_worth_as_is(market, grade, :offer(margin), result.worth)
        and not market.is_usually_sorted(grade)
    }
  }

  as_is: Worth? = if market.usual_yield(grade) is none {
    worth_as_is(market, grade, :offer(margin), edit known)
  } else {
    none
  }

  outcome(market, grade, learned, :offer(margin), :outside_circle, edit known)
    .ceiling(margin, as_is)
}

pub fn supplier_offer(
  market: Market,
  grade: Grade,
  account: Account,
  margin: Margin,
  edit known: Known,
) -> Offer {
  proved require known.is_right_for(market, :offer(margin))
  claim known.is_right_for(market, :offer(margin))
  claim graph.reachable.calls.size == known.searches() - (old known).searches()

  spec learned = account.jobs else market.yields.get(grade)
  spec kept = account.bought.units - account.short.units
  spec trucks = account.freight.units * 100_000

  // Paying this for all that was bought, and paying for its trucks, leaves the margin, though only
  // what's kept brings anything.
  claim if succeeds and result.price is some(price) {
    pays_off(market, grade, learned, margin, price.units * account.bought.units + trucks, kept)
  }

  // It's the highest price for the figures beside it, less just the short share and the freight.
  claim if succeeds {
    worth = result.ceiling.worth
    most = exact_offer(worth.revenue.units, worth.expense.units, margin)
    net = most / 10_000 * kept / account.bought.units
      - unit_freight(account.freight.units, account.bought.units)
    match result.price {
      some(price) => most >= 0 and price.units == net
      none => most < 0 or net < 0
    }
  }

  in_full = if account.jobs is some(jobs) {
    offer_at(market, grade, jobs, margin, edit known)
  } else {
    delivered_offer(market, grade, margin, edit known)
  }

  offer = in_full.cut(account.shortage(), account.freight.units, account.bought.units)
  proof if in_full.price is some(high) and offer.price is some(low) {
    cost = low.units * account.bought.units + trucks
    pays_off_by_weight(market, grade, learned, margin, high.units, cost, kept)
  }

  offer
}
