// Where the money is. This is the only module that moves cost, and it can't lose or invent a cent.
must only panic explicitly

part proofs/ledger

import ./amounts {
  Amount, LoadWeight, Money, Price, TooLarge, Weight, WeightChange, checked_total, fits,
}
import ./grade { Grade }
import ./pile { Pile, is_fair_removal, keeps_unit_cost, rounding_adds_up }

pub data Load { grade: Grade, weight: LoadWeight }

// In a sale and a loss, `entry` is the number of the entry that caused it.
pub data Sale { entry: Int, load: Load, received: Amount, cost: Amount }
pub data Loss { entry: Int, load: Load, cost: Amount }

pub fn Sale.profit(self) -> Money { @received - @cost }

pub data NoSuchPile { grade: Grade }
pub data NotEnough { wanted: Load, held: Weight }

pub type Piles = Map<Grade, Pile>

pub type Ledger {
  pub readonly piles: Piles = Map(),
  pub readonly sales: List<Sale> = [],
  pub readonly losses: List<Loss> = [],
  // These totals are checked for overflow as they grow, so any sum of their parts fits too.
  pub readonly spent: Amount = 0,
  pub readonly received: Amount = 0,
  pub readonly weight: Weight = 0,
}
  // Every cent spent is in a pile, in a sale's cost or in a recorded loss.
  claim @spent == cost_in(@piles) + @sales.sum(sale => sale.cost) + @losses.sum(loss => loss.cost)
  claim @received == @sales.sum(sale => sale.received)
  claim @weight == weight_in(@piles)

spec fn cost_in(piles: Piles) -> Money { piles.values().sum(pile => pile.cost) }

spec fn weight_in(piles: Piles) -> WeightChange { piles.values().sum(pile => pile.weight) }

pub fn Ledger.new() -> Ledger { Ledger {} }

// A grade that has never been in the yard has an empty pile.
pub fn Ledger.pile(self, grade: Grade) -> Pile { @piles.get(grade) else Pile() }

spec fn pile_in(piles: Piles, grade: Grade) -> Pile { piles.get(grade) else Pile() }

spec fn keeps_other_piles(before: Piles, after: Piles, grade: Grade) -> Bool {
  every other: Grade {
    other == grade or pile_in(after, other) == pile_in(before, other)
  }
}

spec fn keeps_records(before: Ledger, after: Ledger) -> Bool {
  after.sales == before.sales and after.losses == before.losses
}

fn add_load(edit piles: Piles, load: Load, cost: Amount) {
  proved require fits(weight_in(piles).units + load.weight.units),
    fits(cost_in(piles).units + cost.units)

  piles.get_or_insert(load.grade, Pile()).add(load.weight, cost)
}

pub fn check_holds(piles: Piles, load: Load) {
  pile = piles.get(load.grade) else fail NoSuchPile { grade: load.grade }
  if load.weight > pile.weight { fail NotEnough { wanted: load, held: pile.weight } }
}

// Returns the cost that leaves with the load.
fn remove_load(edit piles: Piles, load: Load) -> Amount {
  check_holds(piles, load)
  piles[load.grade].remove(load.weight)
}

// The load and what was paid for it go onto its grade's pile, and nothing else changes.
pub spec fn is_purchase(before: Ledger, after: Ledger, load: Load, paid: Amount) -> Bool {
  (was, now) = (before.pile(load.grade), after.pile(load.grade))
  now.weight == was.weight + load.weight
    and now.cost == was.cost + paid
    and keeps_other_piles(before.piles, after.piles, load.grade)
    and keeps_records(before, after)
}

pub fn Ledger.buy(edit self, load: Load, paid: Amount) {
  claim if succeeds { @spent == old @spent + paid }
  claim if succeeds { is_purchase(old self, self, load, paid) }
  claim succeeds
    == (fits((old @spent).units + paid.units) and fits((old @weight).units + load.weight.units))

  spent = checked_total(@spent, paid)
  @weight = checked_total(@weight, load.weight)
  @spent = spent
  add_load(edit @piles, load, paid)
}

// One sale is recorded. Its cost is the load's fair share of its pile, and its own expense.
pub spec fn is_sale(
  before: Ledger,
  after: Ledger,
  entry: Int,
  load: Load,
  received: Amount,
  expense: Amount,
) -> Bool {
  (was, now) = (before.pile(load.grade), after.pile(load.grade))
  is_fair_removal(was, load.weight, now)
    and keeps_other_piles(before.piles, after.piles, load.grade)
    and after.losses == before.losses
    and after.sales.last() is some(sale)
    and after.sales == before.sales + [sale]
    and (sale.entry, sale.load, sale.received) == (entry, load, received)
    and sale.cost == was.cost - now.cost + expense
}

// `expense` is what it cost to make the sale, such as freight.
pub fn Ledger.sell(edit self, entry: Int, load: Load, received: Amount, expense: Amount) {
  claim if succeeds { @spent == old @spent + expense }
  claim if succeeds { is_sale(old self, self, entry, load, received, expense) }

  // A sale is refused if the scrap isn't there, and otherwise only if a total would overflow.
  claim succeeds
    == (load.weight <= (old self).pile(load.grade).weight
      and fits((old @spent).units + expense.units)
      and fits((old @received).units + received.units))

  spent = checked_total(@spent, expense)
  all_received = checked_total(@received, received)
  cost = remove_load(edit @piles, load) + expense
  @sales.push(Sale { entry, load, received, cost })
  @spent = spent
  @received = all_received
  @weight -= load.weight
}

// The scale is right. Missing weight takes its fair share into one loss, and extra weight is free.
pub spec fn is_weighing(
  before: Ledger,
  after: Ledger,
  entry: Int,
  grade: Grade,
  found: Weight,
) -> Bool {
  (was, now) = (before.pile(grade), after.pile(grade))
  now.weight == found
    and keeps_other_piles(before.piles, after.piles, grade)
    and after.sales == before.sales
    and if found >= was.weight {
      now.cost == was.cost and after.losses == before.losses
    } else {
      after.losses.last() is some(loss)
        and after.losses == before.losses + [loss]
        and (loss.entry, loss.load.grade) == (entry, grade)
        and is_fair_removal(was, loss.load.weight, now)
        and loss.cost == was.cost - now.cost
    }
}

pub fn Ledger.weigh(edit self, entry: Int, grade: Grade, found: Weight) {
  claim @spent == old @spent
  claim if succeeds { is_weighing(old self, self, entry, grade, found) }
  claim if fails { identical(self, old self) }

  // It's refused if the grade has never been in the yard, or the yard's weight would overflow.
  claim succeeds
    == ((old @piles).get(grade) is some(pile)
      and fits((old @weight).units - pile.weight.units + found.units))

  expected = @piles.get(grade)?.weight else fail NoSuchPile { grade }
  if found > expected {
    @buy(Load { grade, weight: found - expected }, 0)
  } else if found < expected {
    load = Load { grade, weight: expected - found }
    cost = remove_load(edit @piles, load)
    @losses.push(Loss { entry, load, cost })
    @weight -= load.weight
  }
}

pub spec fn weight_of(loads: [Load], grade: Grade) -> WeightChange {
  loads.sum(load => if load.grade == grade { load.weight } else { WeightChange(0) })
}

spec fn times_listed(loads: [Load], grade: Grade) -> Int {
  loads.count(load => load.grade == grade)
}

// The pile gave up its grade's loads with their share of its cost, to half a cent for each load. So
// if it has none among them, it's as it was.
spec fn gave_fair_shares(was: Pile, loads: [Load], grade: Grade, now: Pile) -> Bool {
  now.weight == was.weight - weight_of(loads, grade)
    and keeps_unit_cost(was, now, times_listed(loads, grade))
}

// The mixed pile gains the expense, and all the weight and cost that the other piles gave up.
pub spec fn is_mix(
  before: Ledger,
  after: Ledger,
  inputs: [Load],
  into: Grade,
  expense: Amount,
) -> Bool {
  (was, now) = (before.pile(into), after.pile(into))
  given_up = (cost_in(before.piles) - was.cost) - (cost_in(after.piles) - now.cost)
  now.cost == was.cost + given_up + expense
    and now.weight == was.weight + inputs.sum(input => input.weight) - weight_of(inputs, into)
    and keeps_records(before, after)
    and every other: Grade {
      other == into or gave_fair_shares(before.pile(other), inputs, other, after.pile(other))
    }
}

pub fn Ledger.mix(edit self, inputs: [Load], into: Grade, expense: Amount) {
  require not inputs.is_empty()
  claim if succeeds { @spent == old @spent + expense }
  claim @weight == old @weight and @sales == old @sales and @losses == old @losses
  claim if succeeds { is_mix(old self, self, inputs, into, expense) }

  // A mix is refused if the scrap isn't there, and otherwise only if the spending would overflow.
  claim succeeds
    == (fits((old @spent).units + expense.units)
      and every grade: Grade { weight_of(inputs, grade) <= (old self).pile(grade).weight })

  // Working on a copy leaves the ledger as it was if a later input is refused.
  var piles = copy @piles, batch = Pile()
  for at, input in inputs {
    invariant cost_in(piles) + batch.cost == cost_in(@piles)
    invariant weight_in(piles) + batch.weight == @weight
    invariant batch.weight == inputs[..at].sum(done => done.weight)
    invariant every grade: Grade {
      gave_fair_shares(@pile(grade), inputs[..at], grade, pile_in(piles, grade))
    }

    spec was = pile_in(piles, input.grade)
    prove weight_of(inputs[..=at], input.grade) <= weight_of(inputs, input.grade)
    batch.add(input.weight, remove_load(edit piles, input))
    proof rounding_adds_up(
      @pile(input.grade),
      was,
      pile_in(piles, input.grade),
      input.weight,
      times_listed(inputs[..at], input.grade),
    )
  }

  @spent = checked_total(@spent, expense)
  batch.add_expense(expense)
  add_load(edit piles, Load { grade: into, weight: batch.weight }, batch.cost)
  @piles = piles
}

// What came out of a sorting job, and what each unit of it is worth.
pub data Product { load: Load, price: Price }

spec fn exact_value(product: Product) -> Int { product.load.weight.units * product.price.units }

// The share is less than `cents_off` from its exact part of the cost, and is 0 if it has no value.
spec fn is_share(share: Money, cost: Money, value: Int, whole: Int, cents_off: Int) -> Bool {
  if value == 0 { return share == 0 }
  (share.units * whole - cost.units * value).abs() < cents_off * whole
}

// Returns each product's share of the cost, or none if none of them has any value.
fn divide_by_value(cost: Amount, products: [Product]) -> List<Money>? {
  spec whole = products.sum(exact_value)
  claim succeeds == every product in products { fits(exact_value(product)) }
  claim if succeeds { (result is none) == (whole == 0) }
  claim if succeeds and result is some(shares) {
    shares.size == products.size and shares.sum(share => share) == cost
  }

  // Each share is less than a cent from the product's exact part of the value.
  claim if succeeds and result is some(shares) {
    every at, product in products {
      shares[at] >= 0 and is_share(shares[at], cost, exact_value(product), whole, 1)
    }
  }

  values = products.map(product => {
    product.load.weight.units.checked_mul(product.price.units) else fail TooLarge {}
  })

  cost.split_by_weights(values)
}

pub data ProductsTooHeavy { input: Load, total: Weight }

// Each pile gained its own grade's products and their share of the cost, to less than a cent for
// each. So if it has none among them, it's as it was. `whole` is the value of all that the job
// made.
spec fn took_shares(
  before: Piles,
  after: Piles,
  products: [Product],
  cost: Money,
  whole: Int,
) -> Bool {
  every grade: Grade {
    (was, now) = (pile_in(before, grade), pile_in(after, grade))
    own = products.filter(product => product.load.grade == grade)
    now.weight == was.weight + own.sum(product => product.load.weight)
      and is_share(now.cost - was.cost, cost, own.sum(exact_value), whole, own.size)
  }
}

fn add_products(edit piles: Piles, products: [Product], shares: [Money], cost: ProofOnly<Money>) {
  spec whole = products.sum(exact_value)
  spec weight = products.sum(product => product.load.weight)
  proved require shares.size == products.size
  proved require every at, product in products {
    shares[at] >= 0 and is_share(shares[at], cost, exact_value(product), whole, 1)
  }

  proved require fits(cost_in(piles).units + shares.sum(share => share).units)
  proved require fits(weight_in(piles).units + weight.units)
  claim cost_in(piles) == cost_in(old piles) + shares.sum(share => share)
  claim weight_in(piles) == weight_in(old piles) + weight
  claim took_shares(old piles, piles, products, cost, whole)

  for at, product in products {
    invariant cost_in(piles) == cost_in(old piles) + shares[..at].sum(share => share)
    invariant weight_in(piles)
      == weight_in(old piles) + products[..at].sum(done => done.load.weight)
    invariant took_shares(old piles, piles, products[..at], cost, whole)

    spec so_far = piles
    prove shares[..at + 1].sum(share => share) <= shares.sum(share => share)
    prove products[..at + 1].sum(done => done.load.weight) <= weight
    add_load(edit piles, product.load, shares[at])
    proof next_share_is_taken(old piles, so_far, piles, products, at, cost)
  }
}

// The job's cost is its input's fair share of its pile, and its own expense. The products share
// that by value, and waste takes none. If they have no value, it's all one loss.
pub spec fn is_sorting(
  before: Ledger,
  after: Ledger,
  entry: Int,
  input: Load,
  products: [Product],
  expense: Amount,
) -> Bool {
  any rest: Piles {
    is_sorting_from(rest, before, after, entry, input, products, expense)
  }
}

// `rest` is the piles while the input is out of them.
spec fn is_sorting_from(
  rest: Piles,
  before: Ledger,
  after: Ledger,
  entry: Int,
  input: Load,
  products: [Product],
  expense: Amount,
) -> Bool {
  (was, left) = (before.pile(input.grade), pile_in(rest, input.grade))
  (cost, whole) = (was.cost - left.cost + expense, products.sum(exact_value))
  is_fair_removal(was, input.weight, left)
    and keeps_other_piles(before.piles, rest, input.grade)
    and took_shares(rest, after.piles, products, cost, whole)
    and after.sales == before.sales
    and if whole > 0 {
      after.losses == before.losses
    } else {
      after.losses.last() is some(loss)
        and after.losses == before.losses + [loss]
        and (loss.entry, loss.load) == (entry, input)
        and loss.cost == cost
    }
}

pub fn Ledger.sort(edit self, entry: Int, input: Load, products: [Product], expense: Amount) {
  claim if succeeds { @spent == old @spent + expense }
  claim @weight <= old @weight and @sales == old @sales
  claim if products.sum(exact_value) > 0 { @losses == old @losses }
  claim if succeeds { is_sorting(old self, self, entry, input, products, expense) }

  // A job is refused if the scrap isn't there or the products outweigh it, and otherwise only if a
  // figure would overflow.
  claim succeeds
    == (products.sum(product => product.load.weight)
        <= input.weight
        <= (old self).pile(input.grade).weight
      and fits((old @spent).units + expense.units)
      and every product in products { fits(exact_value(product)) })

  var total: Weight = 0
  for product in products { total = checked_total(total, product.load.weight) }
  if total > input.weight { fail ProductsTooHeavy { input, total } }
  spent = checked_total(@spent, expense)

  prove @pile(input.grade).cost <= cost_in(@piles) <= @spent
  var piles = copy @piles
  cost = remove_load(edit piles, input) + expense
  divided = divide_by_value(cost, products)
  if divided is none { @losses.push(Loss { entry, load: input, cost }) }
  shares = divided else List.filled(products.size, Money(0))
  spec rest = piles
  prove is_fair_removal(pile_in(@piles, input.grade), input.weight, pile_in(rest, input.grade))
  prove keeps_other_piles(@piles, rest, input.grade)
  add_products(edit piles, products, shares, proof_only(cost))
  @piles = piles
  @spent = spent
  @weight -= input.weight - total
  prove is_sorting_from(rest, old self, self, entry, input, products, expense)
}
