// Compares the yard with a plain model, which counts in cents and whole units of weight.
import ./amounts { Rate, WeightChange }

// A grade is only sorted into later ones here. market.tests has the grades that lead back.
type Kind = cable | wire | copper | trash
type Units = Int where 1 <= it <= 12
type Cents = Int where 0 <= it <= 5000

type Step =
  | buy(Kind, Units, Cents)
  | sort(Kind, Units, List<(Kind, Units)>, Cents)
  | mix(Kind, Units, Kind, Units, Kind, Cents)
  | sell(Kind, Units, Cents, Cents)
  | weigh(Kind, Units?)
  | price(Kind, Cents)

data Job { source: Kind, weight: Int, products: List<(Kind, Int)>, cents: Int }

data Model {
  weights: [Int; 4] = [0; 4],
  costs: [Int; 4] = [0; 4],
  prices: [Int; 4] = [0; 4],  // in hundredths of a cent
  jobs: List<Job> = [],
  shipments: List<Job> = [],
  profits: List<Int> = [],
  lost: Int = 0,
}

fn Model.add(edit self, kind: Kind, weight: Int, cost: Int) {
  @weights[Int(kind)] += weight
  @costs[Int(kind)] += cost
}

fn Model.remove(edit self, kind: Kind, weight: Int) -> Int? {
  if weight > @weights[Int(kind)] { return none }
  cost = try @costs[Int(kind)].mul_div(weight, @weights[Int(kind)], :half_even)
  @add(kind, -weight, -cost)
  cost
}

// Returns the revenue and the expense for each unit, by the route that most of the grade took.
fn Model.worth(self, kind: Kind) -> (Int, Int) {
  jobs = @jobs.filter(job => job.source == kind)
  shipments = @shipments.filter(shipment => shipment.source == kind)
  (sorted, sold) = (jobs.sum(job => job.weight), shipments.sum(shipment => shipment.weight))
  if sorted == 0 or sold > sorted {
    freight = shipments.sum(shipment => shipment.cents * 100)
    return (@prices[Int(kind)], if sold == 0 { 0 } else { freight.ceil_div(sold) })
  }

  var revenue = 0, expense = jobs.sum(job => job.cents * 100)
  for (product, weight) in jobs.flat_map(job => job.products) {
    worth = @worth(product)
    revenue += weight * worth.0
    expense += weight * worth.1
  }

  (revenue / sorted, expense.ceil_div(sorted))
}

fn Model.divide(edit self, cost: Int, products: [(Kind, Int)]) {
  values = products.map(((kind, weight)) => weight * max(@worth(kind).0 - @worth(kind).1, 0))
  whole = values.sum()
  var shares = values.map(value => if whole == 0 { 0 } else { cost * value / whole })
  if whole == 0 {
    @lost += cost
  } else {
    order = List.filled_by(values.size, at => at).sorted_by(at => -(cost * values[at] % whole))
    for at in order[..cost - shares.sum()] { shares[at] += 1 }
  }

  for at, (kind, weight) in products { @add(kind, weight, shares[at]) }
}

fn later_than(source: Kind, products: [(Kind, Units)]) -> List<(Kind, Int)> {
  products.filter(((kind, _)) => Int(kind) > Int(source)).map(((kind, n)) => (kind, Int(n)))
}

// Returns none if the step should be refused.
fn Model.after(take self, step: Step) -> Model? {
  match step {
    :buy(kind, weight, cents) => @add(kind, weight * 10, cents)
    :sort(source, waste, listed, cents) => {
      products = later_than(source, listed)
      weight = waste + products.sum(product => product.1)
      cost = try @remove(source, weight)
      @divide(cost + cents, products)
      @jobs.push(Job { source, weight, products, cents })
    }
    :mix(first, first_weight, second, second_weight, into, cents) => {
      first_cost = try @remove(first, first_weight)
      second_cost = try @remove(second, second_weight)
      @add(into, first_weight + second_weight, first_cost + second_cost + cents)
    }
    :sell(source, weight, received, cents) => {
      cost = try @remove(source, weight)
      @profits.push(received - cost - cents)
      @prices[Int(source)] = received * 100 / weight
      @shipments.push(Job { source, weight, products: [], cents })
    }
    :weigh(kind, found) => {
      missing = @weights[Int(kind)] - (found else 0) * 10
      if missing > 0 { @lost += try @remove(kind, missing) } else { @add(kind, -missing, 0) }
    }
    :price(kind, cents) => @prices[Int(kind)] = cents * 100
  }

  self
}

fn load(kind: Kind, weight: Int) -> Load {
  Load { grade: Grade(kind.name), weight: WeightChange(weight) }
}

fn Step.event(self) -> Event {
  match self {
    :buy(kind, weight, cents) =>
      :buy(Purchase { load: load(kind, weight * 10), paid: Money.units(cents) })
    :sort(source, waste, listed, cents) => {
      products = later_than(source, listed)
      :sort(SortingJob {
        input: load(source, waste + products.sum(product => product.1)),
        products: products.map(((kind, weight)) => load(kind, weight)),
        expense: Money.units(cents),
      })
    }
    :mix(first, first_weight, second, second_weight, into, cents) => :mix(MixingJob {
      inputs: [load(first, first_weight), load(second, second_weight)],
      into: Grade(into.name),
      expense: Money.units(cents),
    })
    :sell(kind, weight, received, cents) => :sell(Shipment {
      load: load(kind, weight),
      received: Money.units(received),
      expense: Money.units(cents),
    })
    :weigh(kind, found) =>
      :weigh(Weighing { grade: Grade(kind.name), found: WeightChange((found else 0) * 10) })
    :price(kind, cents) => :price(Quote { grade: Grade(kind.name), price: Rate.units(cents * 100) })
  }
}

test "the piles, profits and losses match the model's" (steps: List<Step>) {
  var yard = Yard(), model = Model {}, opening = List<Step>()
  for kind in Kind.all {
    opening += [:buy(kind, 12, 4999), :price(kind, 70 * Int(kind))]
  }

  for entry, step in opening + steps {
    model = model.after(step) else {
      var scratch = copy yard
      expect scratch.apply(entry, step.event()) fails _
      continue
    }

    yard.apply(entry, step.event())
    for at, kind in Kind.all {
      expect yard.ledger.pile(Grade(kind.name)).weight == WeightChange(model.weights[at])
      expect yard.ledger.pile(Grade(kind.name)).cost.units == model.costs[at]
    }
  }

  expect yard.ledger.sales.map(sale => sale.profit().units) == model.profits
  expect yard.ledger.losses.sum(loss => loss.cost.units) == model.lost
}

// This takes the owner's side, and looks only at the money that came in and went out.
test "a load bought at the offer, sorted twice and sold, leaves the margin" (
  copper: Units,
  insulation: Units,
  trash: Units,
  price: Cents,
  expenses: [Units; 3],
  margin: Margin,
) {
  wire = copper + insulation
  cable = load(:cable, wire + trash)
  work: List<Event> = [
    :sort(SortingJob {
      input: cable,
      products: [load(:wire, wire), load(:trash, trash)],
      expense: Money(expenses[0]),
    }),
    Step.sort(:wire, insulation, [(:copper, copper)], expenses[1]).event(),
    Step.sell(:copper, copper, price, expenses[2]).event(),
    Step.sell(:trash, trash, 0, expenses[2]).event(),
  ]

  // A free load teaches the yields and the prices.
  var yard = Yard()
  for kind in Kind.all { yard.apply(0, Step.price(kind, 5000).event()) }
  yard.apply(0, :buy(Purchase { load: cable, paid: 0 }))
  for event in work { yard.apply(0, event) }
  before = yard.ledger

  offered = yard.market.offer("cable", margin).price else return
  paid = Money.units(offered.units * (wire + trash) / 100)
  yard.apply(0, :buy(Purchase { load: cable, paid }))
  for event in work { yard.apply(0, event) }
  received = yard.ledger.received - before.received
  profit = received - (yard.ledger.spent - before.spent)
  expect profit * 10_000 >= received * margin.units
}
