// What the yard has learned about each supplier's scrap. No pile's cost depends on it.
must only panic explicitly

import ./amounts { Amount, LoadWeight, Weight, WeightChange, checked_total }
import ./grade { Grade }
import ./ledger { Load }
import ./offer { Shortage }
import ./supplier { Supplier }
import ./totals { Total, added_by_job, added_by_payment, added_by_purchase, total_of_jobs }
import ./yields { Yield }

pub data Delivery { weight: LoadWeight, paid: Amount }

// The totals of the entries that name one supplier, for one grade.
pub type Account {
  pub readonly bought: LoadWeight,
  pub readonly paid: Amount,
  pub readonly buying_expense: Amount,  // What it cost to get their loads to the yard.
  pub readonly latest: Delivery,
  pub readonly short: Weight = 0,
  pub readonly jobs: Yield? = none,
}
  // No more of their scrap is sorted or missing than was bought from them.
  claim (@jobs?.input.units else 0) + @short.units <= @bought.units

pub fn Account.sorted(self) -> Weight { @jobs?.input else WeightChange(0) }

pub fn Account.shortage(self) -> Shortage { Shortage { missing: @short, bought: @bought } }

pub data NeverBought { supplier: Supplier, grade: Grade }
pub data MoreThanBought { supplier: Supplier, wanted: Load, left: Weight }

pub type Accounts { pub readonly all: Map<(Supplier, Grade), Account> = Map() }

pub spec fn Accounts.total(self, supplier: Supplier, grade: Grade, total: Total) -> Int {
  account = @all.get((supplier, grade)) else return 0
  match total {
    :bought => account.bought.units
    :paid => account.paid.units
    :buying_expense => account.buying_expense.units
    :short => account.short.units
    :jobs | :sorted | :sorting_expense | :yielded(_) => total_of_jobs(account.jobs, total)
    :sold | :selling_expense | :mixed | :mixing_expense | :blended_into(_) => 0
  }
}

pub fn Accounts.new() -> Accounts { Accounts {} }

pub fn Accounts.yields(self, supplier: Supplier) -> Map<Grade, Yield> {
  var yields = Map<Grade, Yield>()
  for (name, grade), account in @all {
    if name == supplier and account.jobs is some(jobs) { yields[grade] = jobs }
  }

  yields
}

pub fn Accounts.learn_purchase(
  edit self,
  supplier: Supplier,
  load: Load,
  paid: Amount,
  expense: Amount,
) {
  claim if succeeds {
    every name: Supplier, grade: Grade, total: Total {
      @total(name, grade, total)
        == (old self).total(name, grade, total)
          + if name == supplier {
            added_by_purchase(load, expense, grade, total)
              + added_by_payment(load, paid, grade, total)
          } else {
            0
          }
    }
  }

  latest = Delivery { weight: load.weight, paid }
  if edit @all.get((supplier, load.grade)) is some(account) {
    account.bought = checked_total(account.bought, load.weight)
    account.paid = checked_total(account.paid, paid)
    account.buying_expense = checked_total(account.buying_expense, expense)
    account.latest = latest
  } else {
    @all[(supplier, load.grade)] = Account {
      bought: load.weight,
      paid,
      buying_expense: expense,
      latest,
    }
  }
}

// Fails unless this much of what was bought from them is neither sorted nor short yet.
pub fn Accounts.check_covers(self, supplier: Supplier, grade: Grade, weight: Weight) {
  spec bought = @total(supplier, grade, :bought)
  spec used = @total(supplier, grade, :sorted) + @total(supplier, grade, :short)
  claim succeeds == (bought > 0 and used + weight.units <= bought)

  account = @all.get((supplier, grade)) else fail NeverBought { supplier, grade }
  left = account.bought - account.sorted() - account.short
  if weight > left {
    fail MoreThanBought { supplier, wanted: Load { grade, weight }, left }
  }
}

pub fn Accounts.learn_job(
  edit self,
  supplier: Supplier,
  input: Load,
  products: [Load],
  expense: Amount,
) {
  proved require products.sum(product => product.weight) <= input.weight
  claim if succeeds {
    every name: Supplier, grade: Grade, total: Total {
      @total(name, grade, total)
        == (old self).total(name, grade, total)
          + if name == supplier { added_by_job(input, products, expense, grade, total) } else { 0 }
    }
  }

  @check_covers(supplier, input.grade, input.weight)
  edit account = @all[(supplier, input.grade)]
  if edit account.jobs is some(jobs) {
    jobs.add_job(input.weight, products, expense)
  } else {
    account.jobs = Yield(input.weight, products, expense)
  }
}

pub fn Accounts.blame(edit self, supplier: Supplier, grade: Grade, missing: Weight) {
  claim if succeeds {
    every name: Supplier, other: Grade, total: Total {
      @total(name, other, total)
        == (old self).total(name, other, total)
          + if name == supplier and other == grade and total is :short { missing.units } else { 0 }
    }
  }

  @check_covers(supplier, grade, missing)
  @all[(supplier, grade)].short += missing
}
