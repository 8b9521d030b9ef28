// What sorting a grade has yielded so far.
must only panic explicitly

import ./amounts { Amount, LoadWeight, Weight, WeightChange, checked_total, fits }
import ./grade { Grade }
import ./ledger { Load, weight_of }

// The totals of a grade's sorting jobs, for the whole yard or for one supplier.
pub type Yield {
  pub readonly jobs: Int,
  pub readonly input: LoadWeight,
  pub readonly expense: Amount,
  pub readonly products: Map<Grade, LoadWeight>,
}
  // Sorting never seems to make weight.
  claim @products.values().sum(weight => weight) <= @input

pub fn Yield.new(input: LoadWeight, products: [Load], expense: Amount) -> Yield {
  proved require products.sum(product => product.weight) <= input

  var weights = Map<Grade, LoadWeight>()
  add_weights(edit weights, products)
  Yield { jobs: 1, input, expense, products: weights }
}

pub fn Yield.add_job(edit self, input: LoadWeight, products: [Load], expense: Amount) {
  proved require products.sum(product => product.weight) <= input

  @jobs += 1
  @input = checked_total(@input, input)
  @expense = checked_total(@expense, expense)
  add_weights(edit @products, products)
}

pub fn Yield.waste(self) -> Weight { @input - @products.values().sum(weight => weight) }

fn add_weights(edit totals: Map<Grade, LoadWeight>, loads: [Load]) {
  spec added = loads.sum(load => load.weight)
  proved require fits(totals.values().sum(weight => weight).units + added.units)
  claim totals.values().sum(weight => weight) == (old totals).values().sum(weight => weight) + added
  claim every grade: Grade {
    (totals.get(grade) else WeightChange(0))
      == ((old totals).get(grade) else WeightChange(0)) + weight_of(loads, grade)
  }

  for load in loads {
    totals[load.grade] = load.weight + (totals.get(load.grade) else WeightChange(0))
  }
}
