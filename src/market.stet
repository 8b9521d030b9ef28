// What the yard has learned about each grade: what it sells for, what sorting it yields, and what
// is spent on it.
must only panic explicitly

part proofs/market

import graph
import ./amounts {
  Amount, LoadWeight, Margin, Price, TooLarge, Units, Weight, WeightChange, checked_total,
  expense_per_unit, fits, grow, per_unit, spread_value, value_units_per_cent,
}
import ./circles { leads_to, product_reaches_fewer, reach, reached_from }
import ./grade { Grade }
import ./ledger { Load, Product, weight_of }
import ./mixing { Blends, Mixes, blended, shares_of }
import ./offer {
  Offer, Outcome, Part, Worth, exact_expense, exact_offer, exact_revenue, is_highest, leaves_margin,
  makes_no_weight, unit_freight,
}
import ./yields { Yield }

// The weight of all of a grade's purchases, and their expenses in cents.
data Bought { weight: Units = 0, freight: Units = 0 }

// The totals of all of a grade's sales.
data Sold { weight: LoadWeight, expense: Amount }

pub data NeedsPrice { grade: Grade }

pub type Market {
  pub readonly prices: Map<Grade, Price> = Map(),
  pub readonly yields: Map<Grade, Yield> = Map(),
  bought: Map<Grade, Bought> = Map(),
  sold: Map<Grade, Sold> = Map(),
  mixes: Mixes = Mixes(),
  blends: Blends = Blends(),
}

// These are the totals that a market keeps for a grade, which are 0 until it has some.
pub type Total =
  | bought
  | freight
  | jobs
  | sorted
  | sorting_expense
  | yielded(Grade)
  | sold
  | selling_expense
  | mixed
  | mixing_expense
  | blended_into(Grade)

pub spec fn Market.total(self, grade: Grade, total: Total) -> Int {
  match total {
    :bought => @bought.get(grade)?.weight else 0
    :freight => @bought.get(grade)?.freight else 0
    :jobs => @yields.get(grade)?.jobs else 0
    :sorted => @yields.get(grade)?.input.units else 0
    :sorting_expense => @yields.get(grade)?.expense.units else 0
    :yielded(product) => @yields.get(grade)?.products.get(product)?.units else 0
    :sold => @sold.get(grade)?.weight.units else 0
    :selling_expense => @sold.get(grade)?.expense.units else 0
    :mixed => @mixes.of(grade).weight
    :mixing_expense => @mixes.of(grade).shares
    :blended_into(blend) => @blends.weight(grade, blend)
  }
}

pub spec fn added_by_purchase(load: Load, expense: Amount, grade: Grade, total: Total) -> Int {
  if grade != load.grade { return 0 }
  match total {
    :bought => load.weight.units
    :freight => expense.units
    else => 0
  }
}

pub spec fn added_by_job(
  input: Load,
  products: [Load],
  expense: Amount,
  grade: Grade,
  total: Total,
) -> Int {
  if grade != input.grade { return 0 }
  match total {
    :jobs => 1
    :sorted => input.weight.units
    :sorting_expense => expense.units
    :yielded(product) => weight_of(products, product).units
    else => 0
  }
}

pub spec fn added_by_sale(load: Load, expense: Amount, grade: Grade, total: Total) -> Int {
  if grade != load.grade { return 0 }
  match total {
    :sold => load.weight.units
    :selling_expense => expense.units
    else => 0
  }
}

pub spec fn added_by_mix(
  inputs: [Load],
  into: Grade,
  expense: Amount,
  grade: Grade,
  total: Total,
) -> Int {
  match total {
    :mixed => weight_of(inputs, grade).units
    :mixing_expense => shares_of(inputs, grade, expense, inputs.sum(input => input.weight.units))
    :blended_into(blend) => blended(inputs, into, grade, blend)
    else => 0
  }
}

// A sale's price, in a rate's units, rounded down.
pub spec fn price_of_sale(load: Load, received: Amount) -> Int {
  received.units * 100_000 / load.weight.units
}

pub fn Market.new() -> Market { Market {} }

pub fn Market.set_price(edit self, grade: Grade, price: Price) { @prices[grade] = price }

// Only offers count what's learned from purchases, so two markets like these value every job alike.
pub spec fn Market.differs_only_in_purchases(self, other: Market) -> Bool {
  identical(self, Market { ..other, bought: @bought })
}

pub fn Market.learn_purchase(edit self, load: Load, expense: Amount) {
  // This can't be a reason to refuse a book.
  claim succeeds
  claim @differs_only_in_purchases(old self)
  claim every grade: Grade, total: Total {
    @total(grade, total)
      == (old self).total(grade, total) + added_by_purchase(load, expense, grade, total)
  }

  edit bought = @bought.get_or_insert(load.grade, Bought {})
  bought.weight = grow(bought.weight, load.weight.units)
  bought.freight = grow(bought.freight, expense.units)
}

pub fn Market.learn_sale(edit self, load: Load, received: Amount, expense: Amount) {
  claim if succeeds {
    every grade: Grade {
      @prices.get(grade)?.units
        == if grade == load.grade {
          price_of_sale(load, received)
        } else {
          (old @prices).get(grade)?.units
        }
    }
  }

  claim if succeeds {
    every grade: Grade, total: Total {
      @total(grade, total)
        == (old self).total(grade, total) + added_by_sale(load, expense, grade, total)
    }
  }

  @set_price(load.grade, per_unit(received, load.weight, :floor))
  if edit @sold.get(load.grade) is some(sold) {
    sold.weight = checked_total(sold.weight, load.weight)
    sold.expense = checked_total(sold.expense, expense)
  } else {
    @sold[load.grade] = Sold { weight: load.weight, expense }
  }
}

pub fn Market.learn_job(edit self, input: Load, products: [Load], expense: Amount) {
  proved require products.sum(product => product.weight) <= input.weight
  claim identical(@prices, old @prices)
  claim if succeeds {
    every grade: Grade, total: Total {
      @total(grade, total)
        == (old self).total(grade, total) + added_by_job(input, products, expense, grade, total)
    }
  }

  if edit @yields.get(input.grade) is some(learned) {
    learned.add_job(input.weight, products, expense)
  } else {
    @yields[input.grade] = Yield(input.weight, products, expense)
  }
}

pub fn Market.learn_mix(edit self, inputs: [Load], into: Grade, expense: Amount) {
  // This can't be a reason to refuse a book.
  claim succeeds
  claim identical(self, Market { ..old self, mixes: @mixes, blends: @blends })
  claim every grade: Grade, total: Total {
    @total(grade, total)
      == (old self).total(grade, total) + added_by_mix(inputs, into, expense, grade, total)
  }

  @mixes.add(inputs, expense)
  @blends.add(inputs, into)
}

// It has been sorted, and at least as much as it has been sold as it is.
pub spec fn Market.is_usually_sorted(self, grade: Grade) -> Bool {
  @total(grade, :sorted) >= max(@total(grade, :sold), 1)
}

// Returns the grade's yield, unless more of it has been sold as it is than sorted.
pub fn Market.usual_yield(self, grade: Grade) -> read Yield? {
  learned = try @yields.get(grade)
  if @sold.get(grade) is some(sold) and sold.weight > learned.input { none } else { learned }
}

// A product that's usually sorted again is worth what it yields in turn. But if that leads back to
// its source, following it would never end.
spec fn Market.is_followed(self, source: Grade, product: Grade) -> Bool {
  @is_usually_sorted(product) and not leads_to(self, product, source)
}

// No sale has tested this product's price, and it's only not followed because it leads back.
spec fn Market.is_guess_in_circle(self, source: Grade, product: Grade) -> Bool {
  @is_usually_sorted(product)
    and leads_to(self, product, source)
    and product != source
    and @total(product, :sold) == 0
}

// What a worth is wanted for. Saved books' profits depend on the rules for dividing a job's cost.
pub type Purpose = dividing_cost | offer(Margin)

// A worth has these two sides. The spec functions below give either one, in a rate's units.
type Side = revenue | expense

spec fn side_of(worth: Worth, side: Side) -> Int {
  if side is :revenue { worth.revenue.units } else { worth.expense.units }
}

// Spreads a total over a weight, and rounds it in the owner's favor.
spec fn spread(total: Int, weight: Int, side: Side) -> Int {
  if weight <= 0 { return 0 }
  if side is :revenue { total / weight } else { (total + weight - 1) / weight }
}

// A grade's shares are spread over all of it that's mixed, or all that's sorted and sold.
spec fn Market.unit_mixing(self, grade: Grade, purpose: Purpose) -> Int {
  if purpose is :dividing_cost { return 0 }
  weight = max(@total(grade, :mixed), @total(grade, :sorted) + @total(grade, :sold))
  spread(@total(grade, :mixing_expense) * 100_000, weight, :expense)
}

spec fn Market.unit_own_selling(self, grade: Grade) -> Int {
  spread(@total(grade, :selling_expense) * 100_000, @total(grade, :sold), :expense)
}

spec fn Market.blends_of(self, grade: Grade) -> [MapEntry<Grade, Units>] {
  blends = @blends.by_grade.get(grade) else return []
  blends.entry_list()
}

// The weight that's in a blend counts at the expense of the blend's own sales, if it has any.
spec fn Market.blends_expense(self, blends: [MapEntry<Grade, Units>]) -> Int {
  blends.sum(blend => blend.value * @unit_own_selling(blend.key))
}

spec fn Market.blends_weight(self, blends: [MapEntry<Grade, Units>]) -> Int {
  blends.sum(blend => if @total(blend.key, :sold) > 0 { blend.value } else { 0 })
}

spec fn Market.unit_selling(self, grade: Grade, purpose: Purpose) -> Int {
  if purpose is :dividing_cost { return @unit_own_selling(grade) }
  expense = @total(grade, :selling_expense) * 100_000 + @blends_expense(@blends_of(grade))
  spread(expense, @total(grade, :sold) + @blends_weight(@blends_of(grade)), :expense)
}

// One unit that's sold as it is brings the latest price, and takes the average expenses of mixing
// and selling.
spec fn Market.unit_as_is(self, grade: Grade, purpose: Purpose, side: Side) -> Int {
  if side is :revenue { return @prices.get(grade)?.units else 0 }
  @unit_mixing(grade, purpose) + @unit_selling(grade, purpose)
}

spec fn Market.labor(self, grade: Grade, purpose: Purpose, side: Side) -> Int {
  if side is :revenue { return 0 }
  @total(grade, :sorting_expense) * 100_000 + @unit_mixing(grade, purpose) * @total(grade, :sorted)
}

spec fn Market.products_of(self, grade: Grade) -> [MapEntry<Grade, LoadWeight>] {
  learned = @yields.get(grade) else return []
  learned.products.entry_list()
}

// All that has been sorted of a grade, in the units of a rate times a weight. `in_circle` says that
// the grade is itself a product that leads back to its source.
spec fn Market.all_sorted(
  self,
  grade: Grade,
  purpose: Purpose,
  in_circle: Bool,
  side: Side,
) -> Int {
  decreases (@depth(grade, in_circle), @products_of(grade).size + 1)

  @labor(grade, purpose, side)
    + @first_products(grade, @products_of(grade).size, purpose, in_circle, side)
}

spec fn Market.unit_sorted(
  self,
  grade: Grade,
  purpose: Purpose,
  in_circle: Bool,
  side: Side,
) -> Int {
  decreases (@depth(grade, in_circle), @products_of(grade).size + 2)

  spread(@all_sorted(grade, purpose, in_circle, side), @total(grade, :sorted), side)
}

spec fn Market.first_products(
  self,
  grade: Grade,
  count: Int,
  purpose: Purpose,
  in_circle: Bool,
  side: Side,
) -> Int {
  decreases (@depth(grade, in_circle), max(count, 0))

  if not 0 < count <= @products_of(grade).size { return 0 }
  last = @products_of(grade)[count - 1]
  stages_shrink(self, grade, count - 1)
  @first_products(grade, count - 1, purpose, in_circle, side)
    + last.value.units * @unit_of_product(grade, last.key, purpose, in_circle, side)
}

// One unit of a product, through all the stages that it usually goes on to. An offer also goes one
// stage into a circle, and takes what it finds there if that's worth less than a guess.
spec fn Market.unit_of_product(
  self,
  source: Grade,
  product: Grade,
  purpose: Purpose,
  in_circle: Bool,
  side: Side,
) -> Int {
  decreases (@depth_after(source, product, in_circle), @products_of(product).size + 3)

  if @is_followed(source, product) { return @unit_sorted(product, purpose, false, side) }
  if purpose is :offer(margin) and not in_circle and @is_guess_in_circle(source, product) {
    by_jobs = exact_offer(
      @unit_sorted(product, purpose, true, :revenue),
      @unit_sorted(product, purpose, true, :expense),
      margin,
    )

    by_price = exact_offer(
      @unit_as_is(product, purpose, :revenue),
      @unit_as_is(product, purpose, :expense),
      margin,
    )

    if by_jobs < by_price { return @unit_sorted(product, purpose, true, side) }
  }

  @unit_as_is(product, purpose, side)
}

spec fn Market.of_products(
  self,
  source: Grade,
  products: [MapEntry<Grade, LoadWeight>],
  purpose: Purpose,
  in_circle: Bool,
  side: Side,
) -> Int {
  products.sum(product => {
    product.value.units * @unit_of_product(source, product.key, purpose, in_circle, side)
  })
}

// As `all_sorted`, but for just these jobs of the grade. Mixing and the products are the yard's.
spec fn Market.all_of(
  self,
  grade: Grade,
  jobs: Yield,
  purpose: Purpose,
  in_circle: Bool,
  side: Side,
) -> Int {
  labor = jobs.expense.units * 100_000 + @unit_mixing(grade, purpose) * jobs.input.units
  @of_products(grade, jobs.products.entry_list(), purpose, in_circle, side)
    + if side is :expense { labor } else { 0 }
}

spec fn Market.is_worth_as_is(self, grade: Grade, purpose: Purpose, worth: Worth) -> Bool {
  @prices.has(grade)
    and every side: Side { side_of(worth, side) == @unit_as_is(grade, purpose, side) }
}

spec fn Market.is_worth_sorted(
  self,
  grade: Grade,
  purpose: Purpose,
  in_circle: Bool,
  worth: Worth,
) -> Bool {
  @yields.has(grade)
    and worth.revenue.units == @unit_sorted(grade, purpose, in_circle, :revenue)
    and worth.expense.units == @unit_sorted(grade, purpose, in_circle, :expense)
}

// What has been worked out so far, which saves searching from a grade or valuing it twice. It holds
// for one market and one purpose, so all of a report's offers share one.
pub type Known {
  reached: Map<Grade, Set<Grade>> = Map(),
  as_is: Map<Grade, Worth> = Map(),
  sorted: Map<(Grade, Bool), Worth> = Map(),  // By the grade, and whether it's in a circle.
}

pub fn Known.new() -> Known { Known {} }

pub spec fn Known.searches(self) -> Int { @reached.size }

pub spec fn Market.is_right(self, known: Known, purpose: Purpose) -> Bool {
  (every grade, worth in known.as_is { @is_worth_as_is(grade, purpose, worth) })
    and (every key, worth in known.sorted { @is_worth_sorted(key.0, purpose, key.1, worth) })
    and every start, reached in known.reached {
      @yields.has(start) and every goal: Grade { reached.has(goal) == leads_to(self, start, goal) }
    }
}

fn Market.mixing_expense(self, grade: Grade, purpose: Purpose) -> Price {
  claim if succeeds { result.units == @unit_mixing(grade, purpose) }
  claim if purpose is :dividing_cost { succeeds }

  if purpose is :dividing_cost { return 0 }
  sorted = @yields.get(grade)?.input.units else 0
  sold = @sold.get(grade)?.weight.units else 0
  mixed = @mixes.of(grade)
  expense_per_unit(mixed.shares, max(mixed.weight, i128(sorted) + sold))
}

fn Market.selling_expense(self, grade: Grade, purpose: Purpose) -> Price {
  claim if succeeds { result.units == @unit_selling(grade, purpose) }

  own = @sold.get(grade)
  var weight: Units = own?.weight.units else 0
  var value: Units = i128(own?.expense.units else 0) * value_units_per_cent
  if purpose is :offer(_) and @blends.by_grade.get(grade) is some(blends) {
    spec entries = blends.entry_list()
    for blend, mixed in blends {
      invariant value
        == @total(grade, :selling_expense) * 100_000
          + @blends_expense(entries[..entries.size - _rest.size()])
      invariant weight
        == @total(grade, :sold) + @blends_weight(entries[..entries.size - _rest.size()])

      sold = @sold.get(blend) else continue
      rate = per_unit(sold.expense, sold.weight, :ceiling)
      weight = grow(weight, mixed)
      value = mixed.checked_mul(rate.units)?.checked_add(value) else fail TooLarge {}
    }

    prove value == @total(grade, :selling_expense) * 100_000 + @blends_expense(@blends_of(grade))
    prove weight == @total(grade, :sold) + @blends_weight(@blends_of(grade))
  }

  prove @unit_selling(grade, purpose) == spread(value, weight, :expense)
  if weight == 0 { 0 } else { spread_value(value, weight, :ceiling) }
}

fn Market.worth_as_is(self, grade: Grade, purpose: Purpose, edit known: Known) -> Worth {
  proved require @is_right(known, purpose)
  claim @is_right(known, purpose) and known.searches() == (old known).searches()
  claim if succeeds { @is_worth_as_is(grade, purpose, result) }

  if known.as_is.get(grade) is some(worth) { return worth }

  revenue = @prices.get(grade) else fail NeedsPrice { grade }
  expense = checked_total(@mixing_expense(grade, purpose), @selling_expense(grade, purpose))
  worth = Worth { revenue, expense }
  known.as_is[grade] = worth
  worth
}

fn Market.product_worth(
  self,
  source: Grade,
  product: Grade,
  purpose: Purpose,
  in_circle: Bool,
  edit known: Known,
) -> Worth {
  proved require @is_right(known, purpose)
  claim @is_right(known, purpose)
  claim graph.reachable.calls.size == known.searches() - (old known).searches()
  claim if succeeds {
    result.revenue.units == @unit_of_product(source, product, purpose, in_circle, :revenue)
      and result.expense.units == @unit_of_product(source, product, purpose, in_circle, :expense)
  }

  learned = @usual_yield(product) else return @worth_as_is(product, purpose, edit known)
  if not known.reached.has(product) { known.reached[product] = reached_from(self, product) }
  if known.reached[product].has(source) {
    own = @worth_as_is(product, purpose, edit known)
    :offer(margin) = purpose else return own
    if in_circle or product == source or @sold.has(product) { return own }
    by_jobs = @worth_sorted(product, learned, purpose, in_circle: true, edit known)
    return if by_jobs.affords_less(own, margin) { by_jobs } else { own }
  }

  @worth_sorted(product, learned, purpose, in_circle: false, edit known)
}

fn Market.worth_sorted(
  self,
  grade: Grade,
  learned: Yield,
  purpose: Purpose,
  in_circle: Bool,
  edit known: Known,
) -> Worth {
  proved require @is_right(known, purpose), identical(@yields.get(grade), learned)
  claim @is_right(known, purpose)
  claim graph.reachable.calls.size == known.searches() - (old known).searches()
  claim if succeeds { @is_worth_sorted(grade, purpose, in_circle, result) }

  if known.sorted.get((grade, in_circle)) is some(worth) { return worth }

  proof all_jobs_are_all_sorted(self, grade, learned, purpose, in_circle)
  worth = @outcome(grade, learned, purpose, in_circle, edit known).worth()
  prove @is_worth_sorted(grade, purpose, in_circle, worth)
  known.sorted[(grade, in_circle)] = worth
  worth
}

fn Market.outcome(
  self,
  grade: Grade,
  learned: Yield,
  purpose: Purpose,
  in_circle: Bool,
  edit known: Known,
) -> Outcome {
  proved require @is_right(known, purpose)
  claim @is_right(known, purpose)
  claim graph.reachable.calls.size == known.searches() - (old known).searches()
  claim if succeeds {
    result.input == learned.input
      and makes_no_weight(result)
      and exact_revenue(result) == @all_of(grade, learned, purpose, in_circle, :revenue)
      and exact_expense(result) == @all_of(grade, learned, purpose, in_circle, :expense)
  }

  var parts = List<Part>()
  spec entries = learned.products.entry_list()
  for product, weight in learned.products {
    // The parts so far are the first products, at the yard's worths. The proof is slow without
    // this.
    invariant @is_right(known, purpose)
    invariant graph.reachable.calls.size == known.searches() - (old known).searches()
    invariant parts.sum(part => part.weight) == entries[..parts.size].sum(entry => entry.value)
    invariant parts.size + _rest.size() == entries.size
    invariant parts.sum(part => part.weight.units * part.worth.revenue.units)
      == @of_products(grade, entries[..parts.size], purpose, in_circle, :revenue)
    invariant parts.sum(part => part.weight.units * part.worth.expense.units)
      == @of_products(grade, entries[..parts.size], purpose, in_circle, :expense)

    parts.push(Part {
      weight,
      worth: @product_worth(grade, product, purpose, in_circle, edit known),
    })
  }

  mixing = @mixing_expense(grade, purpose)
  Outcome { input: learned.input, expense: learned.expense, mixing, parts }
}

// A product's value is what it will bring, less what's still to be spent on it. One that costs more
// than it brings has no value, and not a negative one, which would give its pile a negative cost.
pub spec fn Market.are_valued(self, source: Grade, loads: [Load], products: [Product]) -> Bool {
  products.map(product => product.load) == loads and every product in products {
    revenue = @unit_of_product(source, product.load.grade, :dividing_cost, false, :revenue)
    expense = @unit_of_product(source, product.load.grade, :dividing_cost, false, :expense)
    product.price.units == max(revenue - expense, 0)
  }
}

pub fn Market.value_products(self, source: Grade, loads: [Load]) -> List<Product> {
  claim if succeeds { @are_valued(source, loads, result) }

  // Every command values every job in the book, so a job may only search once from each grade.
  claim if succeeds { graph.reachable.calls.size <= @yields.size }

  var known = Known(), products = List<Product>()
  for load in loads {
    // What was worked out for one product is right for the next.
    invariant @is_right(known, :dividing_cost)
    invariant graph.reachable.calls.size == known.searches()

    worth = @product_worth(source, load.grade, :dividing_cost, in_circle: false, edit known)
    products.push(Product { load, price: max(worth.revenue - worth.expense, 0) })
  }

  proof searches_are_few(self, known, :dividing_cost)
  products
}

// Paying `cost` for `weight` units that are really there leaves the margin if they're sorted as in
// `jobs`. Unless the grade is usually sorted, it also does if they're sold as they are.
pub spec fn Market.pays_off(
  self,
  grade: Grade,
  jobs: Yield?,
  margin: Margin,
  cost: Int,
  weight: Int,
) -> Bool {
  purpose = Purpose.offer(margin)
  when_sorted = if jobs is some(learned) {
    leaves_margin(
      weight * @all_of(grade, learned, purpose, false, :revenue),
      cost * learned.input.units + weight * @all_of(grade, learned, purpose, false, :expense),
      margin,
    )
  } else {
    true
  }

  as_is = leaves_margin(
    weight * @unit_as_is(grade, purpose, :revenue),
    cost + weight * @unit_as_is(grade, purpose, :expense),
    margin,
  )

  when_sorted and (@is_usually_sorted(grade) or as_is)
}

pub fn Market.offer(self, grade: Grade, margin: Margin, edit known: Known) -> Offer {
  proved require @is_right(known, :offer(margin))
  claim @is_right(known, :offer(margin))
  claim graph.reachable.calls.size == known.searches() - (old known).searches()

  spec bought = @total(grade, :bought)
  spec freight = unit_freight(@total(grade, :freight), bought)

  // Paying this for all that has been bought, and paying for its trucks, would leave the margin.
  claim if succeeds and result.price is some(price) and bought > 0 {
    cost = price.units * bought + @total(grade, :freight) * 100_000
    @pays_off(grade, @yields.get(grade), margin, cost, bought)
  }

  claim if succeeds and result.price is some(price) {
    @pays_off(grade, @yields.get(grade), margin, price.units + freight, 1)
  }

  // It's the highest price for the figures beside it.
  claim if succeeds { is_highest(result.price, result.worth, margin, freight) }
  claim if succeeds { @has_worth_of_basis(grade, margin, result) }
  claim if succeeds and result.price is not none { result.freight.units == freight }

  delivered = @delivered_offer(grade, margin, edit known)
  purchases = @bought.get(grade) else Bought {}
  offer = delivered.less_freight(purchases.freight, purchases.weight)
  proof if delivered.price is some(high) and offer.price is some(low) and bought > 0 {
    cost = low.units * bought + @total(grade, :freight) * 100_000
    pays_off_by_weight(self, grade, @yields.get(grade), margin, high.units, cost, bought)
  }

  offer
}

spec fn Market.has_worth_of_basis(self, grade: Grade, margin: Margin, offer: Offer) -> Bool {
  match offer.basis {
    :sorted => @is_worth_sorted(grade, :offer(margin), false, offer.worth)
    :as_is => @is_worth_as_is(grade, :offer(margin), offer.worth) and not @is_usually_sorted(grade)
  }
}

// The most that a load may cost once it's in the yard.
pub fn Market.delivered_offer(self, grade: Grade, margin: Margin, edit known: Known) -> Offer {
  proved require @is_right(known, :offer(margin))
  claim @is_right(known, :offer(margin))
  claim graph.reachable.calls.size == known.searches() - (old known).searches()

  // Buying all that has been sorted of the grade at this price would leave the margin.
  claim if succeeds and result.price is some(price) {
    cost =
      price.units * @total(grade, :sorted) + @all_sorted(grade, :offer(margin), false, :expense)
    leaves_margin(@all_sorted(grade, :offer(margin), false, :revenue), cost, margin)
  }

  // So would selling it as it is, unless it's usually sorted.
  claim if succeeds and result.price is some(price) and not @is_usually_sorted(grade) {
    cost = price.units + @unit_as_is(grade, :offer(margin), :expense)
    leaves_margin(@unit_as_is(grade, :offer(margin), :revenue), cost, margin)
  }

  claim if succeeds and result.price is some(price) {
    @pays_off(grade, @yields.get(grade), margin, price.units, 1)
  }

  // It's no lower than it has to be, and the figures beside it are those of its basis.
  claim if succeeds { is_highest(result.price, result.worth, margin, 0) }
  claim if succeeds { @has_worth_of_basis(grade, margin, result) }

  learned =
    @yields.get(grade) else return @worth_as_is(grade, :offer(margin), edit known).offer(margin)
  proof all_jobs_are_all_sorted(self, grade, learned, :offer(margin), false)
  @offer_at(grade, learned, margin, edit known)
}

// A delivered offer whose yield and sorting expense come from `learned`, which may be just some of
// the grade's jobs. All else is the whole yard's.
pub fn Market.offer_at(
  self,
  grade: Grade,
  learned: Yield,
  margin: Margin,
  edit known: Known,
) -> Offer {
  proved require @is_right(known, :offer(margin))
  claim @is_right(known, :offer(margin))
  claim graph.reachable.calls.size == known.searches() - (old known).searches()

  spec revenue = @all_of(grade, learned, :offer(margin), false, :revenue)
  spec expense = @all_of(grade, learned, :offer(margin), false, :expense)
  claim if succeeds and result.price is some(price) {
    @pays_off(grade, learned, margin, price.units, 1)
  }

  claim if succeeds { is_highest(result.price, result.worth, margin, 0) }
  claim if succeeds {
    match result.basis {
      :sorted => result.worth.revenue.units == spread(revenue, learned.input.units, :revenue)
        and result.worth.expense.units == spread(expense, learned.input.units, :expense)
      :as_is =>
        @is_worth_as_is(grade, :offer(margin), result.worth) and not @is_usually_sorted(grade)
    }
  }

  as_is: Worth? = if @usual_yield(grade) is none {
    @worth_as_is(grade, :offer(margin), edit known)
  } else {
    none
  }

  @outcome(grade, learned, :offer(margin), in_circle: false, edit known).offer(margin, as_is)
}
