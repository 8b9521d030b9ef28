// What the yard has learned about each supplier's scrap. No pile's cost depends on it.
must only panic explicitly

import ./amounts { Amount, LoadWeight, Weight, WeightChange, checked_total }
import ./grade { Grade }
import ./ledger { Load, weight_of }
import ./offer { Shortage }
import ./supplier { Supplier }
import ./yields { Yield }

pub data Delivery { weight: LoadWeight, paid: Amount }

// The totals of the entries that name one supplier, for one grade.
pub type Account {
  pub readonly bought: LoadWeight,
  pub readonly paid: Amount,
  pub readonly freight: Amount,
  pub readonly latest: Delivery,
  pub readonly short: Weight = 0,
  pub readonly jobs: Yield? = none,
}
  // No more of their scrap is sorted or missing than was bought from them.
  claim (@jobs?.input.units else 0) + @short.units <= @bought.units

pub fn Account.sorted(self) -> Weight { @jobs?.input else WeightChange(0) }

pub fn Account.shortage(self) -> Shortage { Shortage { missing: @short, bought: @bought } }

pub data NeverBought { supplier: Supplier, grade: Grade }
pub data MoreThanBought { supplier: Supplier, wanted: Load, left: Weight }

pub type Accounts { pub readonly all: Map<(Supplier, Grade), Account> = Map() }

// These are the totals that are kept for a supplier and a grade, which are 0 until they have some.
pub type Tally = bought | paid | freight | short | jobs | sorted | sorting_expense | yielded(Grade)

pub spec fn Accounts.tally(self, supplier: Supplier, grade: Grade, tally: Tally) -> Int {
  account = @all.get((supplier, grade)) else return 0
  match tally {
    :bought => account.bought.units
    :paid => account.paid.units
    :freight => account.freight.units
    :short => account.short.units
    :jobs => account.jobs?.jobs else 0
    :sorted => account.jobs?.input.units else 0
    :sorting_expense => account.jobs?.expense.units else 0
    :yielded(product) => account.jobs?.products.get(product)?.units else 0
  }
}

pub spec fn tallied_by_purchase(load: Load, paid: Amount, expense: Amount, tally: Tally) -> Int {
  match tally {
    :bought => load.weight.units
    :paid => paid.units
    :freight => expense.units
    :short | :jobs | :sorted | :sorting_expense | :yielded(_) => 0
  }
}

pub spec fn tallied_by_job(input: Load, products: [Load], expense: Amount, tally: Tally) -> Int {
  match tally {
    :jobs => 1
    :sorted => input.weight.units
    :sorting_expense => expense.units
    :yielded(product) => weight_of(products, product).units
    :bought | :paid | :freight | :short => 0
  }
}

pub fn Accounts.new() -> Accounts { Accounts {} }

pub fn Accounts.yields(self, supplier: Supplier) -> Map<Grade, Yield> {
  var yields = Map<Grade, Yield>()
  for (name, grade), account in @all {
    if name == supplier and account.jobs is some(jobs) { yields[grade] = jobs }
  }

  yields
}

pub fn Accounts.learn_purchase(
  edit self,
  supplier: Supplier,
  load: Load,
  paid: Amount,
  expense: Amount,
) {
  claim if succeeds {
    every name: Supplier, grade: Grade, tally: Tally {
      @tally(name, grade, tally)
        == (old self).tally(name, grade, tally)
          + if name == supplier and grade == load.grade {
            tallied_by_purchase(load, paid, expense, tally)
          } else {
            0
          }
    }
  }

  latest = Delivery { weight: load.weight, paid }
  if edit @all.get((supplier, load.grade)) is some(account) {
    account.bought = checked_total(account.bought, load.weight)
    account.paid = checked_total(account.paid, paid)
    account.freight = checked_total(account.freight, expense)
    account.latest = latest
  } else {
    @all[(supplier, load.grade)] = Account { bought: load.weight, paid, freight: expense, latest }
  }
}

// Fails unless this much of what was bought from them is neither sorted nor short yet.
pub fn Accounts.check_covers(self, supplier: Supplier, grade: Grade, weight: Weight) {
  spec bought = @tally(supplier, grade, :bought)
  spec used = @tally(supplier, grade, :sorted) + @tally(supplier, grade, :short)
  claim succeeds == (bought > 0 and used + weight.units <= bought)

  account = @all.get((supplier, grade)) else fail NeverBought { supplier, grade }
  left = account.bought - account.sorted() - account.short
  if weight > left {
    fail MoreThanBought { supplier, wanted: Load { grade, weight }, left }
  }
}

pub fn Accounts.learn_job(
  edit self,
  supplier: Supplier,
  input: Load,
  products: [Load],
  expense: Amount,
) {
  proved require products.sum(product => product.weight) <= input.weight
  claim if succeeds {
    every name: Supplier, grade: Grade, tally: Tally {
      @tally(name, grade, tally)
        == (old self).tally(name, grade, tally)
          + if name == supplier and grade == input.grade {
            tallied_by_job(input, products, expense, tally)
          } else {
            0
          }
    }
  }

  @check_covers(supplier, input.grade, input.weight)
  edit account = @all[(supplier, input.grade)]
  if edit account.jobs is some(jobs) {
    jobs.add_job(input.weight, products, expense)
  } else {
    account.jobs = Yield(input.weight, products, expense)
  }
}

pub fn Accounts.blame(edit self, supplier: Supplier, grade: Grade, missing: Weight) {
  claim if succeeds {
    every name: Supplier, other: Grade, tally: Tally {
      @tally(name, other, tally)
        == (old self).tally(name, other, tally)
          + if name == supplier and other == grade and tally is :short { missing.units } else { 0 }
    }
  }

  @check_covers(supplier, grade, missing)
  @all[(supplier, grade)].short += missing
}
