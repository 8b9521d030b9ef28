// What the yard has learned about each grade: what it sells for, what sorting it yields, and what
// is spent on it.
must only panic explicitly

part proofs/market

import graph
import ./amounts {
  Amount, LoadWeight, Margin, Price, TooLarge, Units, checked_total, expense_per_unit, grow,
  per_unit, spread_value, value_units_per_cent,
}
import ./circles { leads_to, reached_from }
import ./grade { Grade }
import ./ledger { Load, Product, weight_of }
import ./mixing { Blends, Mixes, blended, shares_of }
import ./offer {
  Offer, Outcome, Part, Worth, exact_expense, exact_revenue, is_highest, leaves_margin,
  makes_no_weight, unit_freight,
}
import ./worth_spec {
  Purpose, all_jobs_are_all_sorted, all_of, all_sorted, are_valued, blends_expense, blends_of,
  blends_weight, is_worth_as_is, is_worth_sorted, of_products, pays_off, pays_off_by_weight, spread,
  unit_as_is, unit_mixing, unit_of_product, unit_selling,
}
import ./yields { Yield }

// The weight of all of a grade's purchases, and their expenses in cents.
data Bought { weight: Units = 0, freight: Units = 0 }

// The totals of all of a grade's sales.
data Sold { weight: LoadWeight, expense: Amount }

pub data NeedsPrice { grade: Grade }

pub type Market {
  pub readonly prices: Map<Grade, Price> = Map(),
  pub readonly yields: Map<Grade, Yield> = Map(),
  bought: Map<Grade, Bought> = Map(),
  sold: Map<Grade, Sold> = Map(),
  mixes: Mixes = Mixes(),
  pub readonly blends: Blends = Blends(),
}

// These are the totals that a market keeps for a grade, which are 0 until it has some.
pub type Total =
  | bought
  | freight
  | jobs
  | sorted
  | sorting_expense
  | yielded(Grade)
  | sold
  | selling_expense
  | mixed
  | mixing_expense
  | blended_into(Grade)

pub spec fn Market.total(self, grade: Grade, total: Total) -> Int {
  match total {
    :bought => @bought.get(grade)?.weight else 0
    :freight => @bought.get(grade)?.freight else 0
    :jobs => @yields.get(grade)?.jobs else 0
    :sorted => @yields.get(grade)?.input.units else 0
    :sorting_expense => @yields.get(grade)?.expense.units else 0
    :yielded(product) => @yields.get(grade)?.products.get(product)?.units else 0
    :sold => @sold.get(grade)?.weight.units else 0
    :selling_expense => @sold.get(grade)?.expense.units else 0
    :mixed => @mixes.of(grade).weight
    :mixing_expense => @mixes.of(grade).shares
    :blended_into(blend) => @blends.weight(grade, blend)
  }
}

pub spec fn added_by_purchase(load: Load, expense: Amount, grade: Grade, total: Total) -> Int {
  if grade != load.grade { return 0 }
  match total {
    :bought => load.weight.units
    :freight => expense.units
    else => 0
  }
}

pub spec fn added_by_job(
  input: Load,
  products: [Load],
  expense: Amount,
  grade: Grade,
  total: Total,
) -> Int {
  if grade != input.grade { return 0 }
  match total {
    :jobs => 1
    :sorted => input.weight.units
    :sorting_expense => expense.units
    :yielded(product) => weight_of(products, product).units
    else => 0
  }
}

pub spec fn added_by_sale(load: Load, expense: Amount, grade: Grade, total: Total) -> Int {
  if grade != load.grade { return 0 }
  match total {
    :sold => load.weight.units
    :selling_expense => expense.units
    else => 0
  }
}

pub spec fn added_by_mix(
  inputs: [Load],
  into: Grade,
  expense: Amount,
  grade: Grade,
  total: Total,
) -> Int {
  match total {
    :mixed => weight_of(inputs, grade).units
    :mixing_expense => shares_of(inputs, grade, expense, inputs.sum(input => input.weight.units))
    :blended_into(blend) => blended(inputs, into, grade, blend)
    else => 0
  }
}

// A sale's price, in a rate's units, rounded down.
pub spec fn price_of_sale(load: Load, received: Amount) -> Int {
  received.units * 100_000 / load.weight.units
}

pub fn Market.new() -> Market { Market {} }

pub fn Market.set_price(edit self, grade: Grade, price: Price) { @prices[grade] = price }

// Only offers count what's learned from purchases, so two markets like these value every job alike.
pub spec fn Market.differs_only_in_purchases(self, other: Market) -> Bool {
  identical(self, Market { ..other, bought: @bought })
}

pub fn Market.learn_purchase(edit self, load: Load, expense: Amount) {
  // This can't be a reason to refuse a book.
  claim succeeds
  claim @differs_only_in_purchases(old self)
  claim every grade: Grade, total: Total {
    @total(grade, total)
      == (old self).total(grade, total) + added_by_purchase(load, expense, grade, total)
  }

  edit bought = @bought.get_or_insert(load.grade, Bought {})
  bought.weight = grow(bought.weight, load.weight.units)
  bought.freight = grow(bought.freight, expense.units)
}

pub fn Market.learn_sale(edit self, load: Load, received: Amount, expense: Amount) {
  claim if succeeds {
    every grade: Grade {
      @prices.get(grade)?.units
        == if grade == load.grade {
          price_of_sale(load, received)
        } else {
          (old @prices).get(grade)?.units
        }
    }
  }

  claim if succeeds {
    every grade: Grade, total: Total {
      @total(grade, total)
        == (old self).total(grade, total) + added_by_sale(load, expense, grade, total)
    }
  }

  @set_price(load.grade, per_unit(received, load.weight, :floor))
  if edit @sold.get(load.grade) is some(sold) {
    sold.weight = checked_total(sold.weight, load.weight)
    sold.expense = checked_total(sold.expense, expense)
  } else {
    @sold[load.grade] = Sold { weight: load.weight, expense }
  }
}

pub fn Market.learn_job(edit self, input: Load, products: [Load], expense: Amount) {
  proved require products.sum(product => product.weight) <= input.weight
  claim identical(@prices, old @prices)
  claim if succeeds {
    every grade: Grade, total: Total {
      @total(grade, total)
        == (old self).total(grade, total) + added_by_job(input, products, expense, grade, total)
    }
  }

  if edit @yields.get(input.grade) is some(learned) {
    learned.add_job(input.weight, products, expense)
  } else {
    @yields[input.grade] = Yield(input.weight, products, expense)
  }
}

pub fn Market.learn_mix(edit self, inputs: [Load], into: Grade, expense: Amount) {
  // This can't be a reason to refuse a book.
  claim succeeds
  claim identical(self, Market { ..old self, mixes: @mixes, blends: @blends })
  claim every grade: Grade, total: Total {
    @total(grade, total)
      == (old self).total(grade, total) + added_by_mix(inputs, into, expense, grade, total)
  }

  @mixes.add(inputs, expense)
  @blends.add(inputs, into)
}

// It has been sorted, and at least as much as it has been sold as it is.
pub spec fn Market.is_usually_sorted(self, grade: Grade) -> Bool {
  @total(grade, :sorted) >= max(@total(grade, :sold), 1)
}

// Returns the grade's yield, unless more of it has been sold as it is than sorted.
pub fn Market.usual_yield(self, grade: Grade) -> read Yield? {
  learned = try @yields.get(grade)
  if @sold.get(grade) is some(sold) and sold.weight > learned.input { none } else { learned }
}

// What has been worked out so far, which saves searching from a grade or valuing it twice. It holds
// for one market and one purpose, so all of a report's offers share one.
pub type Known {
  reached: Map<Grade, Set<Grade>> = Map(),
  as_is: Map<Grade, Worth> = Map(),
  sorted: Map<(Grade, Bool), Worth> = Map(),  // By the grade, and whether it's in a circle.
}

pub fn Known.new() -> Known { Known {} }

pub spec fn Known.searches(self) -> Int { @reached.size }

pub spec fn Market.is_right(self, known: Known, purpose: Purpose) -> Bool {
  (every grade, worth in known.as_is { is_worth_as_is(self, grade, purpose, worth) })
    and (every key, worth in known.sorted { is_worth_sorted(self, key.0, purpose, key.1, worth) })
    and every start, reached in known.reached {
      @yields.has(start) and every goal: Grade { reached.has(goal) == leads_to(self, start, goal) }
    }
}

fn Market.mixing_expense(self, grade: Grade, purpose: Purpose) -> Price {
  claim if succeeds { result.units == unit_mixing(self, grade, purpose) }
  claim if purpose is :dividing_cost { succeeds }

  if purpose is :dividing_cost { return 0 }
  sorted = @yields.get(grade)?.input.units else 0
  sold = @sold.get(grade)?.weight.units else 0
  mixed = @mixes.of(grade)
  expense_per_unit(mixed.shares, max(mixed.weight, i128(sorted) + sold))
}

fn Market.selling_expense(self, grade: Grade, purpose: Purpose) -> Price {
  claim if succeeds { result.units == unit_selling(self, grade, purpose) }

  own = @sold.get(grade)
  var weight: Units = own?.weight.units else 0
  var value: Units = i128(own?.expense.units else 0) * value_units_per_cent
  if purpose is :offer(_) and @blends.by_grade.get(grade) is some(blends) {
    spec entries = blends.entry_list()
    for blend, mixed in blends {
      invariant value
        == @total(grade, :selling_expense) * 100_000
          + blends_expense(self, entries[..entries.size - _rest.size()])
      invariant weight
        == @total(grade, :sold) + blends_weight(self, entries[..entries.size - _rest.size()])

      sold = @sold.get(blend) else continue
      rate = per_unit(sold.expense, sold.weight, :ceiling)
      weight = grow(weight, mixed)
      value = mixed.checked_mul(rate.units)?.checked_add(value) else fail TooLarge {}
    }

    prove value
      == @total(grade, :selling_expense) * 100_000 + blends_expense(self, blends_of(self, grade))
    prove weight == @total(grade, :sold) + blends_weight(self, blends_of(self, grade))
  }

  prove unit_selling(self, grade, purpose) == spread(value, weight, :expense)
  if weight == 0 { 0 } else { spread_value(value, weight, :ceiling) }
}

fn Market.worth_as_is(self, grade: Grade, purpose: Purpose, edit known: Known) -> Worth {
  proved require @is_right(known, purpose)
  claim @is_right(known, purpose) and known.searches() == (old known).searches()
  claim if succeeds { is_worth_as_is(self, grade, purpose, result) }

  if known.as_is.get(grade) is some(worth) { return worth }

  revenue = @prices.get(grade) else fail NeedsPrice { grade }
  expense = checked_total(@mixing_expense(grade, purpose), @selling_expense(grade, purpose))
  worth = Worth { revenue, expense }
  known.as_is[grade] = worth
  worth
}

fn Market.product_worth(
  self,
  source: Grade,
  product: Grade,
  purpose: Purpose,
  in_circle: Bool,
  edit known: Known,
) -> Worth {
  proved require @is_right(known, purpose)
  claim @is_right(known, purpose)
  claim graph.reachable.calls.size == known.searches() - (old known).searches()
  claim if succeeds {
    result.revenue.units == unit_of_product(self, source, product, purpose, in_circle, :revenue)
      and result.expense.units
        == unit_of_product(self, source, product, purpose, in_circle, :expense)
  }

  learned = @usual_yield(product) else return @worth_as_is(product, purpose, edit known)
  if not known.reached.has(product) { known.reached[product] = reached_from(self, product) }
  if known.reached[product].has(source) {
    own = @worth_as_is(product, purpose, edit known)
    :offer(margin) = purpose else return own
    if in_circle or product == source or @sold.has(product) { return own }
    by_jobs = @worth_sorted(product, learned, purpose, in_circle: true, edit known)
    return if by_jobs.affords_less(own, margin) { by_jobs } else { own }
  }

  @worth_sorted(product, learned, purpose, in_circle: false, edit known)
}

fn Market.worth_sorted(
  self,
  grade: Grade,
  learned: Yield,
  purpose: Purpose,
  in_circle: Bool,
  edit known: Known,
) -> Worth {
  proved require @is_right(known, purpose), identical(@yields.get(grade), learned)
  claim @is_right(known, purpose)
  claim graph.reachable.calls.size == known.searches() - (old known).searches()
  claim if succeeds { is_worth_sorted(self, grade, purpose, in_circle, result) }

  if known.sorted.get((grade, in_circle)) is some(worth) { return worth }

  proof all_jobs_are_all_sorted(self, grade, learned, purpose, in_circle)
  worth = @outcome(grade, learned, purpose, in_circle, edit known).worth()
  prove is_worth_sorted(self, grade, purpose, in_circle, worth)
  known.sorted[(grade, in_circle)] = worth
  worth
}

fn Market.outcome(
  self,
  grade: Grade,
  learned: Yield,
  purpose: Purpose,
  in_circle: Bool,
  edit known: Known,
) -> Outcome {
  proved require @is_right(known, purpose)
  claim @is_right(known, purpose)
  claim graph.reachable.calls.size == known.searches() - (old known).searches()
  claim if succeeds {
    result.input == learned.input
      and makes_no_weight(result)
      and exact_revenue(result) == all_of(self, grade, learned, purpose, in_circle, :revenue)
      and exact_expense(result) == all_of(self, grade, learned, purpose, in_circle, :expense)
  }

  var parts = List<Part>()
  spec entries = learned.products.entry_list()
  for product, weight in learned.products {
    // The parts so far are the first products, at the yard's worths. The proof is slow without
    // this.
    invariant @is_right(known, purpose)
    invariant graph.reachable.calls.size == known.searches() - (old known).searches()
    invariant parts.sum(part => part.weight) == entries[..parts.size].sum(entry => entry.value)
    invariant parts.size + _rest.size() == entries.size
    invariant parts.sum(part => part.weight.units * part.worth.revenue.units)
      == of_products(self, grade, entries[..parts.size], purpose, in_circle, :revenue)
    invariant parts.sum(part => part.weight.units * part.worth.expense.units)
      == of_products(self, grade, entries[..parts.size], purpose, in_circle, :expense)

    parts.push(Part {
      weight,
      worth: @product_worth(grade, product, purpose, in_circle, edit known),
    })
  }

  mixing = @mixing_expense(grade, purpose)
  Outcome { input: learned.input, expense: learned.expense, mixing, parts }
}

pub fn Market.value_products(self, source: Grade, loads: [Load]) -> List<Product> {
  claim if succeeds { are_valued(self, source, loads, result) }

  // Every command values every job in the book, so a job may only search once from each grade.
  claim if succeeds { graph.reachable.calls.size <= @yields.size }

  var known = Known(), products = List<Product>()
  for load in loads {
    // What was worked out for one product is right for the next.
    invariant @is_right(known, :dividing_cost)
    invariant graph.reachable.calls.size == known.searches()

    worth = @product_worth(source, load.grade, :dividing_cost, in_circle: false, edit known)
    products.push(Product { load, price: max(worth.revenue - worth.expense, 0) })
  }

  proof searches_are_few(self, known, :dividing_cost)
  products
}

pub fn Market.offer(self, grade: Grade, margin: Margin, edit known: Known) -> Offer {
  proved require @is_right(known, :offer(margin))
  claim @is_right(known, :offer(margin))
  claim graph.reachable.calls.size == known.searches() - (old known).searches()

  spec bought = @total(grade, :bought)
  spec freight = unit_freight(@total(grade, :freight), bought)

  // Paying this for all that has been bought, and paying for its trucks, would leave the margin.
  claim if succeeds and result.price is some(price) and bought > 0 {
    cost = price.units * bought + @total(grade, :freight) * 100_000
    pays_off(self, grade, @yields.get(grade), margin, cost, bought)
  }

  claim if succeeds and result.price is some(price) {
    pays_off(self, grade, @yields.get(grade), margin, price.units + freight, 1)
  }

  // It's the highest price for the figures beside it.
  claim if succeeds { is_highest(result.price, result.worth, margin, freight) }
  claim if succeeds { @has_worth_of_basis(grade, margin, result) }
  claim if succeeds and result.price is not none { result.freight.units == freight }

  delivered = @delivered_offer(grade, margin, edit known)
  purchases = @bought.get(grade) else Bought {}
  offer = delivered.less_freight(purchases.freight, purchases.weight)
  proof if delivered.price is some(high) and offer.price is some(low) and bought > 0 {
    cost = low.units * bought + @total(grade, :freight) * 100_000
    pays_off_by_weight(self, grade, @yields.get(grade), margin, high.units, cost, bought)
  }

  offer
}

spec fn Market.has_worth_of_basis(self, grade: Grade, margin: Margin, offer: Offer) -> Bool {
  match offer.basis {
    :sorted => is_worth_sorted(self, grade, :offer(margin), false, offer.worth)
    :as_is =>
      is_worth_as_is(self, grade, :offer(margin), offer.worth) and not @is_usually_sorted(grade)
  }
}

// The most that a load may cost once it's in the yard.
pub fn Market.delivered_offer(self, grade: Grade, margin: Margin, edit known: Known) -> Offer {
  proved require @is_right(known, :offer(margin))
  claim @is_right(known, :offer(margin))
  claim graph.reachable.calls.size == known.searches() - (old known).searches()

  // Buying all that has been sorted of the grade at this price would leave the margin.
  claim if succeeds and result.price is some(price) {
    cost = price.units * @total(grade, :sorted)
      + all_sorted(self, grade, :offer(margin), false, :expense)
    leaves_margin(all_sorted(self, grade, :offer(margin), false, :revenue), cost, margin)
  }

  // So would selling it as it is, unless it's usually sorted.
  claim if succeeds and result.price is some(price) and not @is_usually_sorted(grade) {
    cost = price.units + unit_as_is(self, grade, :offer(margin), :expense)
    leaves_margin(unit_as_is(self, grade, :offer(margin), :revenue), cost, margin)
  }

  claim if succeeds and result.price is some(price) {
    pays_off(self, grade, @yields.get(grade), margin, price.units, 1)
  }

  // It's no lower than it has to be, and the figures beside it are those of its basis.
  claim if succeeds { is_highest(result.price, result.worth, margin, 0) }
  claim if succeeds { @has_worth_of_basis(grade, margin, result) }

  learned =
    @yields.get(grade) else return @worth_as_is(grade, :offer(margin), edit known).offer(margin)
  proof all_jobs_are_all_sorted(self, grade, learned, :offer(margin), false)
  @offer_at(grade, learned, margin, edit known)
}

// A delivered offer whose yield and sorting expense come from `learned`, which may be just some of
// the grade's jobs. All else is the whole yard's.
pub fn Market.offer_at(
  self,
  grade: Grade,
  learned: Yield,
  margin: Margin,
  edit known: Known,
) -> Offer {
  proved require @is_right(known, :offer(margin))
  claim @is_right(known, :offer(margin))
  claim graph.reachable.calls.size == known.searches() - (old known).searches()

  spec revenue = all_of(self, grade, learned, :offer(margin), false, :revenue)
  spec expense = all_of(self, grade, learned, :offer(margin), false, :expense)
  claim if succeeds and result.price is some(price) {
    pays_off(self, grade, learned, margin, price.units, 1)
  }

  claim if succeeds { is_highest(result.price, result.worth, margin, 0) }
  claim if succeeds {
    match result.basis {
      :sorted => result.worth.revenue.units == spread(revenue, learned.input.units, :revenue)
        and result.worth.expense.units == spread(expense, learned.input.units, :expense)
      :as_is =>
        is_worth_as_is(self, grade, :offer(margin), result.worth) and not @is_usually_sorted(grade)
    }
  }

  as_is: Worth? = if @usual_yield(grade) is none {
    @worth_as_is(grade, :offer(margin), edit known)
  } else {
    none
  }

  @outcome(grade, learned, :offer(margin), in_circle: false, edit known).offer(margin, as_is)
}
