fn load(grade: Grade, weight: LoadWeight) -> Load { Load { grade, weight } }

fn Ledger.holds(self, grade: Grade, weight: Weight, cost: Amount) -> Bool {
  @pile(grade).weight == weight and @pile(grade).cost == cost
}

fn with_cable() -> Ledger {
  var ledger = Ledger()
  ledger.buy(load("cable", 600), 200)
  ledger.buy(load("cable", 400), 300)
  ledger
}

test "a sale costs the pile's average, and its own expense" {
  var ledger = with_cable()
  ledger.sell(3, load("cable", 100), 80, 5)
  expect ledger.sales == [Sale { entry: 3, load: load("cable", 100), received: 80, cost: 55 }]
  expect ledger.sales[0].profit() == 25
  expect ledger.holds("cable", 900, 450)
  expect ledger.spent == 505
}

test "scrap that isn't there can't be sold" {
  var ledger = with_cable()
  expect ledger.sell(3, load("cable", 1000.001), 80, 5) fails NotEnough { held: 1000, .. }
  expect ledger.sell(3, load("tin", 1), 80, 5) fails NoSuchPile { .. }
  expect ledger == with_cable()
}

test "a short weighing is a loss, and a heavy one is free" {
  var ledger = with_cable()
  ledger.weigh(3, "cable", 900)
  expect ledger.holds("cable", 900, 450)
  ledger.weigh(4, "cable", 950)
  ledger.weigh(5, "cable", 950)
  expect ledger.holds("cable", 950, 450)
  ledger.weigh(6, "cable", 0)
  expect ledger.holds("cable", 0, 0)
  expect ledger.losses.map(loss => "{loss.entry}: {loss.cost}") == ["3: 50.00", "6: 450.00"]
  expect ledger.weigh(7, "cabel", 5) fails NoSuchPile { .. }
}

test "totals that wouldn't fit are refused" {
  var ledger = with_cable()
  expect ledger.buy(load("tin", 1), Money.units(Int.max_value())) fails TooLarge {}
  expect ledger.buy(load("tin", 9_223_372_036_854_775), 1) fails TooLarge {}
  expect ledger == with_cable()
}

fn product(grade: Grade, weight: LoadWeight, price: Price) -> Product {
  Product { load: load(grade, weight), price }
}

test "products share a job's cost by value, and waste takes none" {
  var ledger = with_cable()
  products = [product("copper", 300, 3), product("aluminum", 200, 0.5), product("trash", 100, 0)]
  ledger.sort(3, load("cable", 1000), products, 100)
  expect ledger.holds("cable", 0, 0)
  expect ledger.holds("copper", 300, 540)
  expect ledger.holds("aluminum", 200, 60)
  expect ledger.holds("trash", 100, 0)
  expect ledger.losses.is_empty()
}

test "a cent that won't divide goes to the first of equal products" {
  products = [product("a", 1, 1), product("b", 1, 1), product("c", 1, 1)]
  expect divide_by_value(1, products) is some(shares) and shares == [0.34, 0.33, 0.33]
}

test "a job that yields nothing of value is a loss" {
  var ledger = with_cable()
  ledger.sort(3, load("cable", 100), [product("trash", 100, 0)], 7)
  ledger.sort(4, load("cable", 100), [], 0)
  expect ledger.losses.map(loss => "{loss.entry}: {loss.cost}") == ["3: 57.00", "4: 50.00"]
}

test "a job can't make weight" {
  var ledger = with_cable()
  products = [product("copper", 60, 3), product("aluminum", 40.001, 1)]
  expect ledger.sort(3, load("cable", 100), products, 0) fails ProductsTooHeavy { .. }
  expect ledger == with_cable()
}

test "mixing carries each input's cost" {
  var ledger = with_cable()
  ledger.buy(load("cords", 100), 10)
  ledger.mix([load("cable", 200), load("cords", 100)], "cords", 4)
  expect ledger.holds("cords", 300, 114)
  expect ledger.holds("cable", 800, 400)
}

test "a mix can't use the same scrap twice" {
  var ledger = with_cable()
  expect ledger.mix([load("cable", 600), load("cable", 600)], "wire", 4) fails NotEnough { .. }
  expect ledger == with_cable()
}
