must only panic explicitly

import ./amounts { Amount, LoadWeight, Money, Weight, fits }

// Scrap of one grade. It's all alike, so each unit of weight carries the same cost.
pub type Pile { pub readonly weight: Weight = 0, pub readonly cost: Amount = 0 }
  // An empty pile carries no cost.
  claim if @weight == 0 { @cost == 0 }

pub fn Pile.new() -> Pile { Pile {} }

pub fn Pile.add(edit self, weight: LoadWeight, cost: Amount) {
  proved require fits(@weight.units + weight.units), fits(@cost.units + cost.units)
  claim @weight == old @weight + weight and @cost == old @cost + cost

  @weight += weight
  @cost += cost
}

pub fn Pile.add_expense(edit self, expense: Amount) {
  require @weight > 0
  proved require fits(@cost.units + expense.units)

  @cost += expense
}

// A load takes its share of the cost by weight, to the nearest cent.
pub spec fn is_fair_removal(before: Pile, weight: LoadWeight, after: Pile) -> Bool {
  share = before.cost.units - after.cost.units
  error = share * before.weight.units - before.cost.units * weight.units
  after.weight == before.weight - weight and 2 * error.abs() <= before.weight.units
}

// Returns the cost that leaves with this weight.
pub fn Pile.remove(edit self, weight: LoadWeight) -> Amount {
  // No pile has a negative weight.
  proved require weight <= @weight
  claim never panics
  claim is_fair_removal(old self, weight, self) and result == old @cost - @cost

  share = @cost.mul_div(weight.units, @weight.units, :half_even) else never
  @weight -= weight
  @cost -= share
  share
}

// How far what's left is from its exact cost, in cents times the weight that there was.
spec fn drift(before: Pile, after: Pile) -> Int {
  after.cost.units * before.weight.units - before.cost.units * after.weight.units
}

// What's left costs as much for each unit as before, give or take half a cent for each removal.
pub spec fn keeps_unit_cost(before: Pile, after: Pile, removals: Int) -> Bool {
  2 * drift(before, after).abs() <= removals * before.weight.units
}

pub proof fn rounding_adds_up(
  first: Pile,
  was: Pile,
  now: Pile,
  weight: LoadWeight,
  removals: Int,
) {
  require removals >= 0, keeps_unit_cost(first, was, removals), is_fair_removal(was, weight, now)
  claim keeps_unit_cost(first, now, removals + 1)

  earlier = drift(first, was) * now.weight.units
  latest = drift(was, now) * first.weight.units
  prove drift(first, now) * was.weight.units == earlier + latest
  prove 2 * earlier.abs() <= removals * first.weight.units * was.weight.units
}

test "the last load takes the last cent" {
  var pile = Pile()
  pile.add(3, 1.00)
  expect pile.remove(1) == 0.33
  expect pile.remove(1) == 0.34
  expect pile.remove(1) == 0.33
  expect pile == Pile()
}
