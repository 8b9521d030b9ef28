// Works out what a grade is worth, through all the stages of sorting that it usually goes on to.
// The claims here hold it to the rules in worth_spec.stet.
must only panic explicitly

import graph
import ./amounts {
  BigTotal, Price, TooLarge, TotalWeight, checked_total, expense_per_unit, grow, spread_value,
  value_units_per_cent,
}
import ./amounts_spec { in_value_units, spread_expense }
import ./circles { leads_to, reached_from }
import ./grade { Grade }
import ./ledger { Load, Product }
import ./market { Market }
import ./offer { Outcome, Part, Worth, exact_expense, exact_revenue, makes_no_weight }
import ./worth_spec {
  Position, Purpose, are_valued, blends_expense, blends_of, blends_weight, is_worth_as_is,
  is_worth_of_jobs, is_worth_sorted, of_jobs, of_products, unit_mixing, unit_of_product,
  unit_selling,
}
import ./yields { Yield }

pub data NeedsPrice { grade: Grade }

// What has been worked out so far, which saves searching from a grade or valuing it twice. It holds
// for one market and one purpose, so all of a report's offers share one.
pub type Known {
  reached: Map<Grade, Set<Grade>> = Map(),
  as_is: Map<Grade, Worth> = Map(),
  sorted: Map<(Grade, Position), Worth> = Map(),
}

pub fn Known.new() -> Known { Known {} }

pub spec fn Known.searches(self) -> Int { @reached.size }

pub spec fn Known.is_right_for(self, market: Market, purpose: Purpose) -> Bool {
  (every grade, worth in @as_is { is_worth_as_is(market, grade, purpose, worth) })
    and (every key, worth in @sorted { is_worth_sorted(market, key.0, purpose, key.1, worth) })
    and every start, reached in @reached {
      market.yields.has(start)
        and every goal: Grade { reached.has(goal) == leads_to(market, start, goal) }
    }
}

// Only a grade that has a yield is ever searched from.
pub proof fn searches_are_few(market: Market, known: Known, purpose: Purpose) {
  require known.is_right_for(market, purpose)
  claim known.searches() <= market.yields.size

  pigeonhole(known.reached.keys(), grade => grade, market.yields.keys())
}

fn mixing_expense(market: Market, grade: Grade, purpose: Purpose) -> Price {
  claim if succeeds { result.units == unit_mixing(market, grade, purpose) }
  claim if purpose is :dividing_cost { succeeds }

  if purpose is :dividing_cost { return 0 }
  sorted = market.yields.get(grade)?.input.units else 0
  sold = market.sold.get(grade)?.weight.units else 0
  mixed = market.mixes.of(grade)
  expense_per_unit(mixed.shares, max(mixed.weight, i128(sorted) + sold))
}

fn selling_expense(market: Market, grade: Grade, purpose: Purpose) -> Price {
  claim if succeeds { result.units == unit_selling(market, grade, purpose) }

  own = market.sold.get(grade)
  var weight: TotalWeight = own?.weight.units else 0
  var value: BigTotal = i128(own?.expense.units else 0) * value_units_per_cent
  if purpose is :offer(_) and market.blends.by_grade.get(grade) is some(blends) {
    spec entries = blends.entry_list()
    for blend, mixed in blends {
      invariant value
        == in_value_units(market.total(grade, :selling_expense))
          + blends_expense(market, entries[..entries.size - _rest.size()])
      invariant weight
        == market.total(grade, :sold)
          + blends_weight(market, entries[..entries.size - _rest.size()])

      sold = market.sold.get(blend) else continue
      rate = expense_per_unit(sold.expense.units, sold.weight.units)
      weight = grow(weight, mixed)
      value = mixed.checked_mul(rate.units)?.checked_add(value) else fail TooLarge {}
    }

    prove value
      == in_value_units(market.total(grade, :selling_expense))
        + blends_expense(market, blends_of(market, grade))
    prove weight == market.total(grade, :sold) + blends_weight(market, blends_of(market, grade))
  }

  prove unit_selling(market, grade, purpose) == spread_expense(value, weight)
  if weight == 0 { 0 } else { spread_value(value, weight, :ceiling) }
}

pub fn worth_as_is(market: Market, grade: Grade, purpose: Purpose, edit known: Known) -> Worth {
  proved require known.is_right_for(market, purpose)
  claim known.is_right_for(market, purpose) and known.searches() == (old known).searches()
  claim if succeeds { is_worth_as_is(market, grade, purpose, result) }

  if known.as_is.get(grade) is some(worth) { return worth }

  revenue = market.prices.get(grade) else fail NeedsPrice { grade }
  expense =
    checked_total(mixing_expense(market, grade, purpose), selling_expense(market, grade, purpose))
  worth = Worth { revenue, expense }
  known.as_is[grade] = worth
  worth
}

fn product_worth(
  market: Market,
  source: Grade,
  product: Grade,
  purpose: Purpose,
  position: Position,
  edit known: Known,
) -> Worth {
  proved require known.is_right_for(market, purpose)
  claim known.is_right_for(market, purpose)
  claim graph.reachable.calls.size == known.searches() - (old known).searches()
  claim if succeeds {
    result.revenue.units == unit_of_product(market, source, product, purpose, position, :revenue)
      and result.expense.units
        == unit_of_product(market, source, product, purpose, position, :expense)
  }

  learned =
    market.usual_yield(product) else return worth_as_is(market, product, purpose, edit known)
  if not known.reached.has(product) { known.reached[product] = reached_from(market, product) }
  if known.reached[product].has(source) {
    own = worth_as_is(market, product, purpose, edit known)
    :offer(margin) = purpose else return own
    if position is :inside_circle or product == source or market.sold.has(product) { return own }
    by_jobs = worth_sorted(market, product, learned, purpose, :inside_circle, edit known)
    return if by_jobs.affords_less(own, margin) { by_jobs } else { own }
  }

  worth_sorted(market, product, learned, purpose, :outside_circle, edit known)
}

fn worth_sorted(
  market: Market,
  grade: Grade,
  learned: Yield,
  purpose: Purpose,
  position: Position,
  edit known: Known,
) -> Worth {
  proved require known.is_right_for(market, purpose), identical(market.yields.get(grade), learned)
  claim known.is_right_for(market, purpose)
  claim graph.reachable.calls.size == known.searches() - (old known).searches()
  claim if succeeds { is_worth_sorted(market, grade, purpose, position, result) }

  if known.sorted.get((grade, position)) is some(worth) { return worth }

  worth = outcome(market, grade, learned, purpose, position, edit known).worth()
  prove is_worth_sorted(market, grade, purpose, position, worth)
  known.sorted[(grade, position)] = worth
  worth
}

fn outcome(
  market: Market,
  grade: Grade,
  learned: Yield,
  purpose: Purpose,
  position: Position,
  edit known: Known,
) -> Outcome {
  proved require known.is_right_for(market, purpose)
  claim known.is_right_for(market, purpose)
  claim graph.reachable.calls.size == known.searches() - (old known).searches()
  claim if succeeds {
    result.input == learned.input
      and makes_no_weight(result)
      and exact_revenue(result) == of_jobs(market, grade, learned, purpose, position, :revenue)
      and exact_expense(result) == of_jobs(market, grade, learned, purpose, position, :expense)
  }

  var parts = List<Part>()
  spec entries = learned.products.entry_list()
  for product, weight in learned.products {
    // The parts so far are the first products, at the yard's worths. The proof is slow without
    // this.
    invariant known.is_right_for(market, purpose)
    invariant graph.reachable.calls.size == known.searches() - (old known).searches()
    invariant parts.sum(part => part.weight) == entries[..parts.size].sum(entry => entry.value)
    invariant parts.size + _rest.size() == entries.size
    invariant parts.sum(part => part.weight.units * part.worth.revenue.units)
      == of_products(market, grade, entries[..parts.size], purpose, position, :revenue)
    invariant parts.sum(part => part.weight.units * part.worth.expense.units)
      == of_products(market, grade, entries[..parts.size], purpose, position, :expense)

    parts.push(Part {
      weight,
      worth: product_worth(market, grade, product, purpose, position, edit known),
    })
  }

  mixing = mixing_expense(market, grade, purpose)
  Outcome { input: learned.input, expense: learned.expense, mixing, parts }
}

// What a unit is worth if it's sorted as in a supplier's own jobs, or else as in the yard's.
pub fn worth_if_sorted(
  market: Market,
  grade: Grade,
  own_jobs: Yield?,
  purpose: Purpose,
  edit known: Known,
) -> Worth? {
  proved require known.is_right_for(market, purpose)
  claim known.is_right_for(market, purpose)
  claim graph.reachable.calls.size == known.searches() - (old known).searches()

  spec jobs = own_jobs else market.yields.get(grade)
  claim if succeeds { (result is none) == (jobs is none) }
  claim if succeeds and result is some(worth) and jobs is some(learned) {
    is_worth_of_jobs(market, grade, learned, purpose, worth)
  }

  if own_jobs is some(theirs) {
    return outcome(market, grade, theirs, purpose, :outside_circle, edit known).worth()
  }

  // Thousands of suppliers may have no jobs, but `known` keeps this worth for them all.
  worth_sorted(market, grade, try market.yields.get(grade), purpose, :outside_circle, edit known)
}

pub fn value_products(market: Market, source: Grade, loads: [Load]) -> List<Product> {
  claim if succeeds { are_valued(market, source, loads, result) }

  // Every command values every job in the book, so a job may only search once from each grade.
  claim if succeeds { graph.reachable.calls.size <= market.yields.size }

  var known = Known(), products = List<Product>()
  for load in loads {
    // What was worked out for one product is right for the next.
    invariant known.is_right_for(market, :dividing_cost)
    invariant graph.reachable.calls.size == known.searches()

    worth = product_worth(market, source, load.grade, :dividing_cost, :outside_circle, edit known)
    products.push(Product { load, price: max(worth.revenue - worth.expense, 0) })
  }

  proof searches_are_few(market, known, :dividing_cost)
  products
}
