import ./amounts { Rate, WeightChange }
import ./model {
  Bid, Heap, Kind, Model, NamedStep, Outgoing, Seller, Step, named_opening, opening, unnamed,
}
import ./pricing { supplier_offer, yard_offer }
import ./worths { Known, NeedsPrice }

fn Yard.bid(self, grade: Grade, account: accounts.Account?, edit known: Known) -> Bid? {
  margin = @margin else 0
  offer = {
    if account is some(theirs) {
      supplier_offer(@market, grade, theirs, margin, edit known)
    } else {
      yard_offer(@market, grade, margin, edit known)
    }
  } catch NeedsPrice(_) {
    return none
  }

  Bid {
    is_sorted: offer.ceiling.basis is :sorted,
    revenue: offer.ceiling.worth.revenue.units,
    expense: offer.ceiling.worth.expense.units,
    price: offer.price?.units,
    freight: offer.freight.units,
  }
}

fn expect_to_match_model(steps: [NamedStep]) {
  var yard = Yard(), expected = Model {}
  for (step, seller) in steps {
    (entry, event) = (expected.events.size + 1, expected.event(step, seller))
    expected = expected.after(event) else {
      var scratch = copy yard
      expect scratch.apply(entry, event) fails _
      continue
    }

    yard.apply(entry, event)
    var known = Known()  // The offers share this, as a report's do.
    for grade in Kind.all.map(kind => kind.grade()) {
      pile = yard.ledger.pile(grade)
      expect Heap { weight: pile.weight.units, cost: pile.cost.units } == expected.heap(grade)
      expect yard.bid(grade, none, edit known) == expected.offer(grade)
    }

    for (supplier, grade), account in yard.accounts.all {
      expect yard.bid(grade, account, edit known) == expected.offer(grade, supplier)
    }
  }

  expect expected.sales == yard.ledger.sales.map(sale => {
    Outgoing {
      entry: sale.entry,
      load: sale.load,
      received: sale.received.units,
      cost: sale.cost.units,
    }
  })

  expect expected.losses == yard.ledger.losses.map(loss => {
    Outgoing { entry: loss.entry, load: loss.load, received: 0, cost: loss.cost.units }
  })
}

test "the piles, sales, losses and offers match the model's" (unknown: Kind?, steps: List<Step>) {
  expect_to_match_model(unnamed(opening(unknown) + steps))
}

test "suppliers' offers and refusals match the model's" (unknown: Kind?, steps: List<NamedStep>) {
  expect_to_match_model(named_opening(unknown) + steps)
}

// Drawn steps seldom make a long circle, so this tries every way for three grades to yield each
// other, before and after one of them is mostly sold.
test "grades that lead back to each other match the model's" {
  set_time_limit(120s)
  kinds = [Kind.cable, :wire, :copper]
  for links in 0..1 << 9 {
    var steps = opening(none)
    for at, source in kinds {
      products = kinds.filter(kind => (links >> (3 * at + Int(kind))) % 2 == 1)
      steps.push(:sort(source, products.map(kind => (kind, (at, 333))), (0, 7), 3))
    }

    last_job = Step.sort(:cable, [(:wire, (1, 1)), (:copper, (2, 1))], none, 0)
    expect_to_match_model(unnamed(steps + [last_job, :sell(:wire, :half, 4321, 17), last_job]))
  }
}

type UpToTwelve = Int where 1 <= it <= 12
type Cents = Int where 0 <= it <= 5000

fn load(kind: Kind, weight: Int) -> Load {
  Load { grade: kind.grade(), weight: WeightChange(weight) }
}

// These build events, with their money in cents.
fn job(input: Load, products: List<Load>, expense: Int, supplier: Supplier? = none) -> Event {
  :sort(SortingJob { input, products, expense: Money.units(expense), supplier })
}

fn mix(input: Load, into: Grade, expense: Int) -> Event {
  :mix(MixingJob { inputs: [input], into, expense: Money.units(expense) })
}

fn sale(sold: Load, received: Int, expense: Int) -> Event {
  :sell(Shipment { load: sold, received: Money.units(received), expense: Money.units(expense) })
}

fn sale_at(sold: Load, price: Int, expense: Int = 0) -> Event {
  sale(sold, price * sold.weight.units / 1000, expense)
}

// A load comes in two halves. Each is delivered, or costs this much to collect.
type Trucks = [Cents?; 2]

fn Yard.collect(edit self, whole: Load, price: Price, trucks: Trucks, supplier: Supplier? = none) {
  half = Load { ..whole, weight: WeightChange.units(whole.weight.units / 2) }
  paid = Money.units(price.units * half.weight.units / 100_000)
  for truck in trucks {
    @apply(0, :buy(Purchase { load: half, paid, expense: Money.units(truck else 0), supplier }))
  }
}

// This takes the owner's side, and looks only at the money that came in and went out. `work` turns
// the load into sales, and every grade starts with a guessed price.
fn expect_offer_to_leave_margin(
  bought: Load,
  trucks: Trucks,
  guess: Price,
  work: [Event],
  margin: Margin,
) {
  // A free load teaches the yields and the prices.
  var yard = Yard()
  for kind in Kind.all {
    yard.apply(0, :price(Quote { grade: kind.grade(), price: guess }))
  }

  yard.collect(bought, 0, trucks)
  for event in work { yard.apply(0, event) }
  before = yard.ledger

  var known = Known()
  offered = yard_offer(yard.market, bought.grade, margin, edit known).price else return
  yard.collect(bought, offered, trucks)
  for event in work { yard.apply(0, event) }
  received = yard.ledger.received - before.received
  profit = received - (yard.ledger.spent - before.spent)
  expect profit * 10_000 >= received * margin.units
}

test "a load bought at the offer, sorted twice and sold, leaves the margin" (
  copper: UpToTwelve,
  insulation: UpToTwelve,
  trash: UpToTwelve,
  price: Cents,
  expenses: [UpToTwelve; 3],
  trucks: Trucks,
  margin: Margin,
) {
  wire = copper + insulation
  cable = load(:cable, wire + trash)
  work = [
    job(cable, [load(:wire, wire), load(:trash, trash)], 100 * expenses[0]),
    job(load(:wire, wire), [load(:copper, copper)], expenses[1]),
    sale(load(:copper, copper), price, expenses[2]),
    sale(load(:trash, trash), 0, expenses[2]),
  ]

  expect_offer_to_leave_margin(cable, trucks, 50, work, margin)
}

// How much of a load is baled, if any, and for what.
type Baling = (UpToTwelve, Cents)?

fn bale(whole: Load, baling: Baling) -> List<Event> {
  (weight, expense) = baling else return []
  part = Load { ..whole, weight: min(whole.weight, WeightChange(weight)) }
  [mix(part, whole.grade, expense)]
}

// Some of the cable comes out of its own job, so cable may be baled going in, coming out or both.
test "a load bought at the offer leaves the margin, at whichever stages it's baled" (
  weights: [UpToTwelve; 3],
  prices: [Cents; 2],
  labor: UpToTwelve,
  balings: [Baling; 4],
  trucks: Trucks,
  margin: Margin,
) {
  (copper, wire) = (load(:copper, weights[0]), load(:wire, weights[0] + weights[1]))
  (rest, cable) = (load(:cable, weights[2]), load(:cable, weights.sum()))
  work = bale(cable, balings[0])
    + [job(cable, [wire, rest], labor)]
    + bale(wire, balings[1])
    + [job(wire, [copper], labor)]
    + bale(copper, balings[2])
    + bale(rest, balings[3])
    + [sale_at(copper, prices[0]), sale_at(rest, prices[1])]
  expect_offer_to_leave_margin(cable, trucks, 50, work, margin)
}

// One lot of copper, the name that it's shipped under and what shipping it costs.
type Label = copper | bales | blend
data Lot { weight: UpToTwelve, label: Label, shipping: Cents }

// The load is copper, or cable that yields it. Each name sells at copper's price.
test "a load bought at the offer leaves the margin, whatever names it's shipped under" (
  lots: [Lot; 3],
  price: Cents,
  is_sorted: Bool,
  trucks: Trucks,
  margin: Margin,
) {
  copper = load(:copper, lots.sum(lot => lot.weight))
  bought = if is_sorted { load(:cable, 2 * lots.sum(lot => lot.weight)) } else { copper }
  var work: List<Event> = if is_sorted { [job(bought, [copper], 0)] } else { [] }
  for lot in lots {
    part = load(:copper, lot.weight)
    shipped = Load { ..part, grade: Grade(lot.label.name) }
    work.push(mix(part, shipped.grade, 0))
    work.push(sale_at(shipped, price, lot.shipping))
  }

  expect_offer_to_leave_margin(bought, trucks, Rate.units(100 * price), work, margin)
}

// The wire is never sold, and gives back some cable. The load is cable, or motors that yield it.
test "a load bought at the offer leaves the margin, whatever was guessed for a grade in a circle" (
  weights: [UpToTwelve; 3],
  prices: [Cents; 3],
  labor: [Cents; 2],
  baling: Baling,
  starts_earlier: Bool,
  trucks: Trucks,
  margin: Margin,
) {
  (copper, stray) = (load(:copper, weights[0]), load(:cable, weights[1]))
  (wire, cable) = (load(:wire, weights.sum()), load(:cable, 2 * weights.sum()))
  work = [job(cable, [wire], labor[0])]
    + bale(wire, baling)
    + [job(wire, [copper, stray], labor[1]), sale_at(copper, prices[0]), sale_at(stray, prices[1])]
  guess = Rate.units(100 * prices[2])
  if starts_earlier {
    motors = Load { ..cable, grade: "motors" }
    expect_offer_to_leave_margin(motors, trucks, guess, [job(motors, [cable], 0)] + work, margin)
  } else {
    expect_offer_to_leave_margin(cable, trucks, guess, work, margin)
  }
}

// What one load of cable turns out to be, and what collecting and stripping it cost.
data Quality {
  copper: UpToTwelve,
  waste: UpToTwelve,
  short: UpToTwelve?,
  labor: Cents,
  trucks: Trucks,
}

fn Quality.paid_for(self) -> Load { load(:cable, @copper + @waste + (@short else 0)) }

// Buys the load, weighs it, sorts it, and bales and sells its copper. `rates` are the price, the
// baling and the selling expense for each unit.
fn Yard.work_through(edit self, seller: Seller, quality: Quality, price: Price, rates: [Cents; 3]) {
  supplier = seller.supplier()
  @collect(quality.paid_for(), price, quality.trucks, supplier)
  (cable, copper) = (load(:cable, quality.copper + quality.waste), load(:copper, quality.copper))
  totals = rates.map(rate => rate * quality.copper)
  events: List<Event> = [
    :weigh(Weighing { grade: cable.grade, found: cable.weight, supplier }),
    job(cable, [copper], quality.labor, supplier),
    mix(copper, copper.grade, totals[1]),
    sale(copper, totals[0], totals[2]),
  ]
  for event in events { @apply(0, event) }
}

test "a supplier's load, bought at their offer, leaves the margin whatever others' loads yield" (
  theirs: Quality,
  others: List<Quality>,
  copper_price: Cents,
  expenses: [UpToTwelve; 2],
  margin: Margin,
) {
  rates: [Cents; 3] = [copper_price, expenses[0], expenses[1]]
  var yard = Yard()
  yard.apply(0, :price(Quote { grade: "copper", price: 50 }))
  yard.work_through(:ridge, theirs, 0, rates)
  for other in others { yard.work_through(:acme, other, 0, rates) }
  before = yard.ledger

  account = yard.accounts.all[("ridge", "cable")]
  var known = Known()
  offered = supplier_offer(yard.market, "cable", account, margin, edit known).price else return
  yard.work_through(:ridge, theirs, offered, rates)
  received = yard.ledger.received - before.received
  profit = received - (yard.ledger.spent - before.spent)
  expect profit * 10_000 >= received * margin.units
}
