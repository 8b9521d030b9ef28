// The totals that are learned from the entries, as the claims state them. None of this is built.
import ./amounts { Amount }
import ./grade { Grade }
import ./ledger { Load, weight_of }
import ./mixing { blended, shares_of }
import ./yields { Yield }

// The market keeps a grade's totals for the whole yard, and an account keeps those of the entries
// that name its supplier. Each is 0 until something adds to it.
pub type Total =
  | bought
  | buying_expense
  | paid   // Only an account has this.
  | short  // Only an account has this.
  | jobs
  | sorted
  | sorting_expense
  | yielded(Grade)
  | sold
  | selling_expense
  | mixed
  | mixing_expense
  | blended_into(Grade)

// The totals that come from a grade's sorting jobs.
pub spec fn total_of_jobs(jobs: Yield?, total: Total) -> Int {
  learned = jobs else return 0
  match total {
    :jobs => learned.jobs
    :sorted => learned.input.units
    :sorting_expense => learned.expense.units
    :yielded(product) => learned.products.get(product)?.units else 0
    else => 0
  }
}

pub spec fn added_by_purchase(load: Load, expense: Amount, grade: Grade, total: Total) -> Int {
  if grade != load.grade { return 0 }
  match total {
    :bought => load.weight.units
    :buying_expense => expense.units
    else => 0
  }
}

pub spec fn added_by_payment(load: Load, paid: Amount, grade: Grade, total: Total) -> Int {
  if grade == load.grade and total is :paid { paid.units } else { 0 }
}

pub spec fn added_by_job(
  input: Load,
  products: [Load],
  expense: Amount,
  grade: Grade,
  total: Total,
) -> Int {
  if grade != input.grade { return 0 }
  match total {
    :jobs => 1
    :sorted => input.weight.units
    :sorting_expense => expense.units
    :yielded(product) => weight_of(products, product).units
    else => 0
  }
}

pub spec fn added_by_sale(load: Load, expense: Amount, grade: Grade, total: Total) -> Int {
  if grade != load.grade { return 0 }
  match total {
    :sold => load.weight.units
    :selling_expense => expense.units
    else => 0
  }
}

pub spec fn added_by_mix(
  inputs: [Load],
  into: Grade,
  expense: Amount,
  grade: Grade,
  total: Total,
) -> Int {
  match total {
    :mixed => weight_of(inputs, grade).units
    :mixing_expense => shares_of(inputs, grade, expense, inputs.sum(input => input.weight.units))
    :blended_into(blend) => blended(inputs, into, grade, blend)
    else => 0
  }
}
