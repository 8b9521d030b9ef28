import ./amounts { Amount, LoadWeight, Price }
import ./ledger { Load }
import ./offer { Worth }
import ./worths { NeedsPrice, value_products }

fn load(grade: Grade, weight: LoadWeight) -> Load { Load { grade, weight } }

fn Market.value(self, source: Grade, product: Grade) -> Price {
  value_products(self, source, [load(product, 1)])[0].price
}

fn Market.lone_offer(self, grade: Grade, margin: Margin) -> Offer {
  var known = Known()
  yard_offer(self, grade, margin, edit known)
}

// Cable is half wire, and wire is 60% copper.
fn with_two_stages() -> Market {
  var market = Market()
  market.set_price("copper", 4)
  market.set_price("wire", 1)
  market.learn_job(load("cable", 1000), [load("wire", 500)], 0)
  market.learn_job(load("wire", 100), [load("copper", 60)], 20)
  market
}

test "a yield is the average of the jobs, by weight" {
  var market = Market()
  market.set_price("copper", 1)
  market.learn_job(load("cable", 900), [load("copper", 100), load("copper", 170)], 0)
  market.learn_job(load("cable", 100), [load("copper", 80)], 0)
  expect market.yields["cable"].waste() == 650
  expect market.lone_offer("cable", 0).price == 0.35
}

test "an offer follows every stage to the latest price" {
  var market = with_two_stages()
  expect market.value("cable", "wire") == 2.2
  expect market.lone_offer("cable", 25).price == 0.8
  market.learn_sale(load("copper", 10), 20, 0)
  expect market.lone_offer("cable", 25).price == 0.35
}

test "a product that's usually sold as it is counts at its own price" {
  var market = with_two_stages()
  market.learn_sale(load("wire", 100), 100, 0)
  expect market.value("cable", "wire") == 2.2  // A tie goes to the yield.
  market.learn_sale(load("wire", 1), 1, 0)
  expect market.value("cable", "wire") == 1
  expect market.lone_offer("cable", 0).price == 0.5
  expect market.lone_offer("wire", 0).price == 1

  // However well it sells, the offer still has to leave the margin at the learned yield.
  market.set_price("wire", 9)
  expect market.lone_offer("wire", 0).price == 2.2
}

test "a fee for dumping trash lowers the offer, but gives the trash no negative value" {
  var market = Market()
  market.set_price("copper", 4)
  market.learn_job(load("cable", 100), [load("copper", 25), load("trash", 75)], 0)
  market.learn_sale(load("trash", 75), 0, 30)
  expect market.lone_offer("cable", 0).price == 0.7
  expect market.lone_offer("trash", 0).price is none
  expect market.value("cable", "trash") == 0
}

test "a grade that yields itself counts at its own price" {
  var market = Market()
  market.set_price("copper", 4)
  market.learn_job(load("steel", 1000), [load("steel", 990), load("copper", 10)], 0)
  expect market.lone_offer("steel", 0) fails NeedsPrice { grade: "steel" }
  market.set_price("steel", 0.1)
  expect market.lone_offer("steel", 0).price == 0.139
}

test "grades that yield each other count at their own prices, unless their jobs yield less" {
  var market = with_two_stages()
  market.set_price("cable", 0.5)
  market.learn_job(load("wire", 100), [load("copper", 60), load("cable", 20)], 20)
  expect market.lone_offer("wire", 0).price == 2.25
  expect market.lone_offer("cable", 0).price == 0.5
}

// Cable is all wire. Wire is half copper, with 1% of cable that's worth nothing.
fn with_circle(wire_price: Price, wire_expense: Amount) -> Market {
  var market = Market()
  market.set_price("copper", 4)
  market.set_price("cable", 0)
  market.set_price("wire", wire_price)
  market.learn_job(load("cable", 100), [load("wire", 100)], 0)
  market.learn_job(load("wire", 100), [load("copper", 50), load("cable", 1)], wire_expense)
  market
}

test "a guess is compared with its jobs at the margin, and wins a tie" {
  market = with_circle(1.5, 40)
  expect market.lone_offer("cable", each(0, 20)).ceiling.worth == Worth { revenue: 1.5, expense: 0 }
  expect market.lone_offer("cable", 20.01).ceiling.worth == Worth { revenue: 2, expense: 0.4 }
}

test "a guess loses to jobs that cost more than they bring, even a guess of 0" {
  expect with_circle(0, 300).lone_offer("cable", 0).ceiling.worth
    == Worth { revenue: 2, expense: 3 }
}

test "an offer goes one stage into a circle, and no further" {
  var market = Market()
  for (grade, next) in [("a", "b"), ("b", "c"), ("c", "a")] {
    market.learn_job(load(Grade(grade), 2), [load(Grade(next), 1)], 0)
  }

  // Either figure for b may lack its price, and a's is never needed.
  expect market.lone_offer("a", 0) fails NeedsPrice { grade: "b" }
  market.set_price("b", 9)
  expect market.lone_offer("a", 0) fails NeedsPrice { grade: "c" }
  market.set_price("c", 8)
  expect market.lone_offer("a", 0).price == 2
}

test "a second circle, further on, gets its own stage" {
  var market = with_circle(9, 0)
  market.set_price("tinned", 9)
  market.learn_job(load("copper", 2), [load("tinned", 2)], 0)
  market.learn_job(load("tinned", 2), [load("copper", 1)], 0)
  expect market.lone_offer("cable", 0).price == 1
}

test "many routes to one product are followed once" {
  var market = Market()
  for side in ["a", "b"] {
    market.set_price(Grade("{side}40"), 1)
    for stage in 0..40 {
      next = [load(Grade("a{stage + 1}"), 1), load(Grade("b{stage + 1}"), 1)]
      market.learn_job(load(Grade("{side}{stage}"), 2), next, 0)
    }
  }

  expect market.lone_offer("a0", 0).price == 1
}

test "each listed input's share of a mix is rounded up to the cent" {
  var market = Market()
  for grade in [Grade("tin"), Grade("lead")] { market.set_price(grade, 1) }
  market.learn_mix([load("tin", 1), load("lead", 1), load("tin", 1)], "solder", 0.01)
  expect market.lone_offer(each("tin", "lead"), 0).ceiling.worth.expense == 0.01
}

test "a grade's shares are spread over what's mixed, or what's sorted and sold if that's more" {
  var market = with_two_stages()
  market.learn_mix([load("wire", 100)], "wire", 30)
  market.learn_mix([load("wire", 50)], "wire", 0)
  expect market.lone_offer("wire", 0).ceiling.worth.expense == 0.4
  expect market.lone_offer("cable", 0).ceiling.worth.expense == 0.2
  expect market.value("cable", "wire") == 2.2

  market.learn_sale(load("wire", 200), 200, 0)
  expect market.lone_offer("wire", 0).ceiling.worth == Worth { revenue: 1, expense: 0.1 }
}

test "an offer follows a grade through one mix, and never to the blend's price" {
  var market = Market()
  market.set_price("copper", 3)
  market.learn_mix([load("copper", 100)], "bales", 0)
  market.learn_mix([load("bales", 90)], "export", 0)
  market.learn_sale(load("export", 90), 900, 45)
  expect market.lone_offer("copper", 0).ceiling.worth == Worth { revenue: 3, expense: 0 }

  market.learn_sale(load("bales", 10), 10, 1)
  expect market.lone_offer("bales", 0).ceiling.worth == Worth { revenue: 1, expense: 0.46 }
  expect market.lone_offer("copper", 0).ceiling.worth == Worth { revenue: 3, expense: 0.1 }
}
