// What the yard has learned about each supplier's scrap. No pile's cost depends on it.
must only panic explicitly

import ./amounts { Amount, LoadWeight, Margin, Weight, WeightChange, checked_total }
import ./grade { Grade }
import ./ledger { Load }
import ./market { Market, Yield, pays_off_by_weight }
import ./offer { Offer, exact_offer }
import ./supplier { Supplier }

pub data Delivery { weight: LoadWeight, paid: Amount }

// The totals of the entries that name one supplier, for one grade.
pub type Account {
  pub readonly bought: LoadWeight,
  pub readonly paid: Amount,
  pub readonly latest: Delivery,
  pub readonly short: Weight = 0,
  pub readonly jobs: Yield? = none,
}
  // No more of their scrap is sorted or missing than was bought from them.
  claim (@jobs?.input.units else 0) + @short.units <= @bought.units

pub fn Account.sorted(self) -> Weight { @jobs?.input else WeightChange(0) }

// The weight that's paid for and missing brings nothing, so the rest has to make up for it.
pub fn Account.less_short(self, offer: Offer) -> Offer {
  claim (result.basis, result.worth) == (offer.basis, offer.worth)
  claim result.price?.units
    == offer.price.map(price => price.units * (@bought - @short).units / @bought.units)

  in_full = offer.price else return offer
  Offer { ..offer, price: in_full.mul_div_decimal(@bought - @short, @bought, :floor) else never }
}

pub fn Account.offer(self, market: Market, grade: Grade, margin: Margin) -> Offer {
  spec learned = @jobs else market.yields.get(grade)
  spec kept = @bought.units - @short.units

  // Paying this for all that was bought leaves the margin, though only what's kept brings anything.
  claim if succeeds and result.price is some(price) {
    market.pays_off(grade, learned, margin, price.units * @bought.units, kept)
  }

  // It's the highest price for the figures beside it, less just the short share.
  claim if succeeds {
    most = exact_offer(result.worth.revenue.units, result.worth.expense.units, margin)
    match result.price {
      some(price) => most >= 0 and price.units == most / 10_000 * kept / @bought.units
      none => most < 0
    }
  }

  in_full = if @jobs is some(jobs) {
    market.offer_at(grade, jobs, margin)
  } else {
    market.offer(grade, margin)
  }

  offer = @less_short(in_full)
  proof if in_full.price is some(high) and offer.price is some(low) {
    pays_off_by_weight(market, grade, learned, margin, high.units, low.units * @bought.units, kept)
  }

  offer
}

pub data NeverBought { supplier: Supplier, grade: Grade }
pub data MoreThanBought { supplier: Supplier, wanted: Load, left: Weight }

pub type Accounts { pub readonly all: Map<(Supplier, Grade), Account> = Map() }

pub fn Accounts.new() -> Accounts { Accounts {} }

pub fn Accounts.yields(self, supplier: Supplier) -> Map<Grade, Yield> {
  var yields = Map<Grade, Yield>()
  for (name, grade), account in @all {
    if name == supplier and account.jobs is some(jobs) { yields[grade] = jobs }
  }

  yields
}

pub fn Accounts.learn_purchase(edit self, supplier: Supplier, load: Load, paid: Amount) {
  latest = Delivery { weight: load.weight, paid }
  if edit @all.get((supplier, load.grade)) is some(account) {
    account.bought = checked_total(account.bought, load.weight)
    account.paid = checked_total(account.paid, paid)
    account.latest = latest
  } else {
    @all[(supplier, load.grade)] = Account { bought: load.weight, paid, latest }
  }
}

// Fails unless this much of what was bought from them is neither sorted nor short yet.
pub fn Accounts.check_covers(self, supplier: Supplier, grade: Grade, weight: Weight) {
  account = @all.get((supplier, grade)) else fail NeverBought { supplier, grade }
  left = account.bought - account.sorted() - account.short
  if weight > left {
    fail MoreThanBought { supplier, wanted: Load { grade, weight }, left }
  }
}

pub fn Accounts.learn_job(
  edit self,
  supplier: Supplier,
  input: Load,
  products: [Load],
  expense: Amount,
) {
  proved require products.sum(product => product.weight) <= input.weight

  @check_covers(supplier, input.grade, input.weight)
  edit account = @all[(supplier, input.grade)]
  if edit account.jobs is some(jobs) {
    jobs.add_job(input.weight, products, expense)
  } else {
    account.jobs = Yield(input.weight, products, expense)
  }
}

pub fn Accounts.blame(edit self, supplier: Supplier, grade: Grade, missing: Weight) {
  @check_covers(supplier, grade, missing)
  @all[(supplier, grade)].short += missing
}
