import ./amounts { TooLarge }

fn load(grade: Grade, weight: LoadWeight) -> Load { Load { grade, weight } }

fn Ledger.holds(self, grade: Grade, weight: Weight, cost: Amount) -> Bool {
  @pile(grade).weight == weight and @pile(grade).cost == cost
}

fn with_cable() -> Ledger {
  var ledger = Ledger()
  ledger.buy(load("cable", 600), 200)
  ledger.buy(load("cable", 400), 300)
  ledger
}

test "a sale costs the pile's average, and its own expense" {
  var ledger = with_cable()
  ledger.sell(3, load("cable", 100), 80, 5)
  expect ledger.sales == [Sale { entry: 3, load: load("cable", 100), received: 80, cost: 55 }]
  expect ledger.sales[0].profit() == 25
  expect ledger.holds("cable", 900, 450)
  expect ledger.spent == 505
}

test "scrap that isn't there can't be sold" {
  var ledger = with_cable()
  expect ledger.sell(3, load("cable", 1000.001), 80, 5) fails NotEnough { held: 1000, .. }
  expect ledger.sell(3, load("tin", 1), 80, 5) fails NoSuchPile { .. }
  expect ledger == with_cable()
}

test "a short weighing is a loss, and a heavy one is free" {
  var ledger = with_cable()
  ledger.weigh(3, "cable", 900)
  expect ledger.holds("cable", 900, 450)
  ledger.weigh(4, "cable", 950)
  ledger.weigh(5, "cable", 950)
  expect ledger.holds("cable", 950, 450)
  ledger.weigh(6, "cable", 0)
  expect ledger.holds("cable", 0, 0)
  expect ledger.losses.map(loss => "{loss.entry}: {loss.cost}") == ["3: 50.00", "6: 450.00"]
  expect ledger.weigh(7, "cabel", 5) fails NoSuchPile { .. }
}

test "totals that wouldn't fit are refused" {
  var ledger = with_cable()
  expect ledger.buy(load("tin", 1), Money.units(Int.max_value())) fails TooLarge {}
  expect ledger.buy(load("tin", 9_223_372_036_854_775), 1) fails TooLarge {}
  expect ledger == with_cable()
}
