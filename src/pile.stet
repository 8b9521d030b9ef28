import ./amounts { Amount, LoadWeight, Money, Weight }

// Scrap of one grade. It's all alike, so each unit of weight carries the same cost.
pub type Pile { pub readonly weight: Weight = 0, pub readonly cost: Amount = 0 }
  // An empty pile carries no cost.
  claim if @weight == 0 { @cost == 0 }

pub fn Pile.new() -> Pile { Pile {} }

pub fn Pile.add(edit self, weight: LoadWeight, cost: Amount) {
  claim @weight == old @weight + weight and @cost == old @cost + cost

  @weight += weight
  @cost += cost
}

pub fn Pile.add_expense(edit self, expense: Amount) {
  require @weight > 0

  @cost += expense
}

// A load takes its share of the cost by weight, to the nearest cent.
pub spec fn is_fair_removal(before: Pile, weight: LoadWeight, after: Pile) -> Bool {
  share = before.cost.units - after.cost.units
  error = share * before.weight.units - before.cost.units * weight.units
  after.weight == before.weight - weight and 2 * error.abs() <= before.weight.units
}

// Returns the cost that leaves with this weight.
pub fn Pile.remove(edit self, weight: LoadWeight) -> Amount {
  // No pile has a negative weight.
  proved require weight <= @weight
  claim never panics
  claim is_fair_removal(old self, weight, self) and result == old @cost - @cost

  share = @cost.mul_div(weight.units, @weight.units, :half_even) else never
  @weight -= weight
  @cost -= share
  share
}

test "the last load takes the last cent" {
  var pile = Pile()
  pile.add(3, 1.00)
  expect pile.remove(1) == 0.33
  expect pile.remove(1) == 0.34
  expect pile.remove(1) == 0.33
  expect pile == Pile()
}
