// A slow, plain yard that follows NOTES.md, and shares no arithmetic with the real one. It counts
// money in cents, weights in thousandths and prices in ten-thousandths, and it learns nothing as it
// goes: each price and yield is worked out from all the events so far. It writes out 100_000, a
// cent in the units of a price times a weight, so that a slip in the code's constant would show.
import ./amounts { Money, Percent, Rate, WeightChange }
import ./grade { Grade }
import ./ledger { Load }
import ./supplier { Supplier }
import ./yard { Event, MixingJob, Purchase, Quote, Shipment, SortingJob, Weighing }

pub data Heap { weight: Int = 0, cost: Int = 0 }
pub data Outgoing { entry: Int, load: Load, received: Int, cost: Int }
pub data Bid { is_sorted: Bool, revenue: Int, expense: Int, price: Int?, freight: Int = 0 }

pub data Model {
  events: List<Event> = [],
  heaps: Map<Grade, Heap> = Map(),
  sales: List<Outgoing> = [],
  losses: List<Outgoing> = [],
  margin: Int = 0,
}

pub fn Model.heap(self, grade: Grade) -> Heap { @heaps.get(grade) else Heap {} }

fn Model.add(edit self, grade: Grade, weight: Int, cost: Int) {
  was = @heap(grade)
  @heaps[grade] = Heap { weight: was.weight + weight, cost: was.cost + cost }
}

fn Model.remove(edit self, load: Load) -> Int? {
  heap = @heap(load.grade)
  if load.weight.units > heap.weight { return none }
  exact = heap.cost * load.weight.units
  (low, twice_rest) = (exact / heap.weight, 2 * (exact % heap.weight))
  rounds_up = twice_rest > heap.weight or (twice_rest == heap.weight and low % 2 == 1)
  cost = if rounds_up { low + 1 } else { low }
  @add(load.grade, -load.weight.units, -cost)
  cost
}

// The whole yard's jobs, or one supplier's.
pub fn Model.jobs(self, grade: Grade, supplier: Supplier? = none) -> List<SortingJob> {
  @events
    .filter_map(event => if event is :sort(job) { job } else { none })
    .filter(job => job.input.grade == grade and (supplier is none or job.supplier == supplier))
}

// The whole yard's purchases, or one supplier's.
pub fn Model.purchases(self, grade: Grade, supplier: Supplier?) -> List<Purchase> {
  @events
    .filter_map(event => if event is :buy(purchase) { purchase } else { none })
    .filter(buy => buy.load.grade == grade and (supplier is none or buy.supplier == supplier))
}

pub fn Model.bought(self, grade: Grade, supplier: Supplier?) -> Int {
  @purchases(grade, supplier).sum(purchase => purchase.load.weight.units)
}

pub fn Model.short(self, grade: Grade, supplier: Supplier) -> Int {
  @losses
    .filter(loss => @events[loss.entry - 1] is :weigh(weighing) and weighing.supplier == supplier)
    .sum(loss => if loss.load.grade == grade { loss.load.weight.units } else { 0 })
}

fn Model.can_name(self, grade: Grade, supplier: Supplier?) -> Bool {
  name = supplier else return true
  0 < @bought(grade, name) and @sorted(grade, name) + @short(grade, name) <= @bought(grade, name)
}

fn Model.shipments(self, grade: Grade) -> List<Shipment> {
  @events
    .filter_map(event => if event is :sell(shipment) { shipment } else { none })
    .filter(shipment => shipment.load.grade == grade)
}

pub fn Model.sorted(self, grade: Grade, supplier: Supplier? = none) -> Int {
  @jobs(grade, supplier).sum(job => job.input.weight.units)
}

fn Model.sold(self, grade: Grade) -> Int { @shipments(grade).sum(sale => sale.load.weight.units) }

pub fn Model.products(self, grade: Grade, supplier: Supplier? = none) -> List<Load> {
  @jobs(grade, supplier).flat_map(job => job.products)
}

fn Model.is_usually_sorted(self, grade: Grade) -> Bool {
  @sorted(grade) > 0 and @sorted(grade) >= @sold(grade)
}

pub fn Model.price(self, grade: Grade) -> Int? {
  for event in @events.reversed() {
    if event is :price(quote) and quote.grade == grade { return quote.price.units }
    if event is :sell(sale) and sale.load.grade == grade {
      return sale.received.units * 100_000 / sale.load.weight.units
    }
  }

  none
}

fn Model.leads_to(self, start: Grade, goal: Grade) -> Bool {
  var reached = Set.of([start])
  for _ in Kind.all {
    for grade in reached.keys() {
      if not @is_usually_sorted(grade) { continue }
      reached.extend(@products(grade).map(product => product.grade))
    }
  }

  reached.has(goal)
}

fn Model.mixing_expense(self, grade: Grade) -> Int {
  var shares = 0, mixed = 0
  for event in @events {
    :mix(job) = event else continue
    whole = job.inputs.sum(input => input.weight.units)
    for input in job.inputs.filter(input => input.grade == grade) {
      shares += (job.expense.units * input.weight.units).ceil_div(whole)
      mixed += input.weight.units
    }
  }

  if mixed == 0 { return 0 }
  (shares * 100_000).ceil_div(max(mixed, @sorted(grade) + @sold(grade)))
}

fn Model.selling_expense(self, grade: Grade, with_blends: Bool) -> Int {
  var expense = @shipments(grade).sum(sale => sale.expense.units * 100_000), weight = @sold(grade)
  for event in @events {
    :mix(job) = event else continue
    if not with_blends or job.into == grade or @sold(job.into) == 0 { continue }
    for input in job.inputs.filter(input => input.grade == grade) {
      expense += input.weight.units * @selling_expense(job.into, with_blends: false)
      weight += input.weight.units
    }
  }

  if weight == 0 { 0 } else { expense.ceil_div(weight) }
}

// These three return the revenue and the expense for each unit, or none if a price is missing.
fn Model.worth_as_is(self, grade: Grade, for_offer: Bool) -> (Int, Int)? {
  selling = @selling_expense(grade, with_blends: for_offer)
  (try @price(grade), selling + if for_offer { @mixing_expense(grade) } else { 0 })
}

fn Model.worth_sorted(
  self,
  grade: Grade,
  for_offer: Bool,
  in_circle: Bool = false,
  supplier: Supplier? = none,
) -> (Int, Int)? {
  var revenue = 0, expense = @jobs(grade, supplier).sum(job => job.expense.units * 100_000)
  for product in @products(grade, supplier) {
    worth = try @worth_of_product(grade, product.grade, for_offer, in_circle)
    revenue += product.weight.units * worth.0
    expense += product.weight.units * worth.1
  }

  mixing = if for_offer { @mixing_expense(grade) } else { 0 }
  (revenue / @sorted(grade, supplier), expense.ceil_div(@sorted(grade, supplier)) + mixing)
}

fn Model.worth_of_product(
  self,
  source: Grade,
  product: Grade,
  for_offer: Bool,
  in_circle: Bool = false,
) -> (Int, Int)? {
  if not @is_usually_sorted(product) { return @worth_as_is(product, for_offer) }
  if not @leads_to(product, source) { return @worth_sorted(product, for_offer) }

  var worths: List<(Int, Int)> = [try @worth_as_is(product, for_offer)]
  if for_offer and not in_circle and product != source and @shipments(product).is_empty() {
    worths.push(try @worth_sorted(product, for_offer, in_circle: true))
  }

  try worths.min_by(((revenue, expense)) => revenue * (10_000 - @margin) - expense * 10_000)
}

fn Model.bid(self, is_sorted: Bool, worth: (Int, Int)) -> Bid {
  price = worth.0 * (10_000 - @margin) / 10_000 - worth.1
  Bid { is_sorted, revenue: worth.0, expense: worth.1, price: if price < 0 { none } else { price } }
}

// The offer before its freight. Returns none if a price is missing.
pub fn Model.delivered_offer(self, grade: Grade, supplier: Supplier?) -> Bid? {
  var bids = List<Bid>()
  if @sorted(grade) > 0 {
    whose = if @sorted(grade, supplier) > 0 { supplier } else { none }
    bids.push(@bid(true, try @worth_sorted(grade, for_offer: true, supplier: whose)))
  }

  if not @is_usually_sorted(grade) {
    bids.push(@bid(false, try @worth_as_is(grade, for_offer: true)))
  }

  lowest = try bids.min_by(bid => bid.price else -1)
  name = supplier else return lowest
  (bought, short) = (@bought(grade, name), @short(grade, name))
  if short == 0 { return lowest }
  Bid { ..lowest, price: lowest.price.map(price => price * (bought - short) / bought) }
}

pub fn Model.offer(self, grade: Grade, supplier: Supplier? = none) -> Bid? {
  bid = try @delivered_offer(grade, supplier)
  price = bid.price else return bid
  whose = if @bought(grade, supplier) > 0 { supplier } else { none }
  trucks = @purchases(grade, whose).sum(purchase => purchase.expense.units * 100_000)
  freight = if trucks == 0 { 0 } else { trucks.ceil_div(@bought(grade, whose)) }
  Bid { ..bid, price: if freight > price { none } else { price - freight }, freight }
}

fn Model.after_job(take self, entry: Int, job: SortingJob) -> Model? {
  if job.products.sum(product => product.weight) > job.input.weight { return none }
  if not @can_name(job.input.grade, job.supplier) { return none }
  cost = (try @remove(job.input)) + job.expense.units
  var values = List<i128>()
  for product in job.products {
    worth = try @worth_of_product(job.input.grade, product.grade, for_offer: false)
    values.push(product.weight.units * max(worth.0 - worth.1, 0))
  }

  whole = values.sum()
  var shares = values.map(value => if whole == 0 { 0 } else { Int(value * cost / whole) })
  if whole == 0 {
    @losses.push(Outgoing { entry, load: job.input, received: 0, cost })
  } else {
    order = List.filled_by(values.size, at => at).sorted_by(at => -Int(values[at] * cost % whole))
    for at in order[..cost - shares.sum()] { shares[at] += 1 }
  }

  for at, product in job.products { @add(product.grade, product.weight.units, shares[at]) }
  self
}

// Returns none if the event should be refused. Events are numbered from 1.
pub fn Model.after(take self, event: Event) -> Model? {
  @events.push(event)
  entry = @events.size
  match event {
    :buy(Purchase { load, paid, expense, .. }) =>
      @add(load.grade, load.weight.units, paid.units + expense.units)
    :sort(job) => return @after_job(entry, job)
    :mix(job) => {
      var cost = job.expense.units
      for input in job.inputs { cost += try @remove(input) }
      @add(job.into, job.inputs.sum(input => input.weight.units), cost)
    }
    :sell(sale) => {
      cost = (try @remove(sale.load)) + sale.expense.units
      @sales.push(Outgoing { entry, load: sale.load, received: sale.received.units, cost })
    }
    :weigh(Weighing { grade, found, supplier }) => {
      missing = (try @heaps.get(grade)).weight - found.units
      if missing > 0 {
        load = Load { grade, weight: WeightChange.units(missing) }
        cost = try @remove(load)
        @losses.push(Outgoing { entry, load, received: 0, cost })
      } else {
        @add(grade, -missing, 0)
      }

      if not @can_name(grade, supplier) { return none }
    }
    :price(_) => {}
    :margin(margin) => @margin = margin.units
  }

  self
}

// What the tests draw. Any grade can be sorted into any other, and into itself.
pub type Kind = cable | wire | copper | trash
pub type Seller = acme | ridge
type Cents = Int where 0 <= it <= 5000
type Hundredths = Int where 0 <= it <= 10_000
type WholeWeight = Int where 0 <= it <= 12
type Thousandths = Int where 1 <= it <= 1000
type Mass = (WholeWeight, Thousandths)

// How much of a pile to take, or to find on the scale.
pub type Helping = some_of(Mass) | half | all | too_much

pub type Step =
  | buy(Kind, Mass, paid: Cents, expense: Cents?)
  | sort(Kind, List<(Kind, Mass)>, waste: Mass?, Cents)
  | sort_into(Kind, Helping, Kind, Helping, Cents)
  | mix((Kind, Helping), List<(Kind, Helping)>, into: Kind, Cents)
  | sell(Kind, Helping, received: Cents, expense: Cents?)
  | weigh(Kind, Helping?)
  | price(Kind, Cents, Hundredths)
  | margin(Hundredths)

pub fn Kind.grade(self) -> Grade { Grade(@name) }

pub fn Seller.supplier(self) -> Supplier { Supplier(@name) }

fn thousandths(mass: Mass) -> Int { mass.0 * 1000 + mass.1 }

fn Helping.of(self, whole: Int) -> Int {
  match self {
    :some_of(mass) => thousandths(mass)
    :half => whole / 2
    :all => whole
    :too_much => whole + 1
  }
}

fn Kind.load(self, weight: Int) -> Load {
  Load { grade: @grade(), weight: WeightChange.units(max(weight, 1)) }
}

fn Model.helping(self, kind: Kind, helping: Helping) -> Load {
  kind.load(helping.of(@heap(kind.grade()).weight))
}

// A step that can't name a supplier ignores the seller.
pub fn Model.event(self, step: Step, seller: Seller? = none) -> Event {
  supplier = seller?.supplier()
  match step {
    :buy(kind, mass, paid, expense) => :buy(Purchase {
      load: kind.load(thousandths(mass) * 9),
      paid: Money.units(paid),
      expense: Money.units(expense else 0),
      supplier,
    })
    :sort(source, listed, waste, expense) => {
      products = listed.first_items(4).map(((kind, mass)) => kind.load(thousandths(mass)))
      weight = products.sum(product => product.weight.units) + (waste.map(thousandths) else 0)
      :sort(SortingJob {
        input: source.load(weight),
        products,
        expense: Money.units(expense),
        supplier,
      })
    }
    :sort_into(source, taken, product, part, expense) => {
      input = @helping(source, taken)
      products = [product.load(part.of(input.weight.units))]
      :sort(SortingJob { input, products, expense: Money.units(expense), supplier })
    }
    :mix(first, others, into, expense) => :mix(MixingJob {
      inputs: ([first] + others.first_items(2)).map(((kind, taken)) => @helping(kind, taken)),
      into: into.grade(),
      expense: Money.units(expense),
    })
    :sell(kind, taken, received, expense) => :sell(Shipment {
      load: @helping(kind, taken),
      received: Money.units(received),
      expense: Money.units(expense else 0),
    })
    :weigh(kind, found) => :weigh(Weighing {
      grade: kind.grade(),
      found: WeightChange.units(found?.of(@heap(kind.grade()).weight) else 0),
      supplier,
    })
    :price(kind, cents, rest) =>
      :price(Quote { grade: kind.grade(), price: Rate.units(cents * 100 + rest) })
    :margin(hundredths) => :margin(Percent.units(hundredths))
  }
}

// Stocks and prices every grade but `unknown`, so that most later steps are possible.
pub fn opening(unknown: Kind?) -> List<Step> {
  var steps: List<Step> = [:margin(1250)]
  for kind in Kind.all {
    if kind == unknown { continue }
    steps += [:buy(kind, (12, 337), 4999, none), :price(kind, 70 * ((Int(kind) + 1) % 4), 0)]
  }

  steps
}

pub type NamedStep = (Step, Seller?)

pub fn unnamed(steps: [Step]) -> List<NamedStep> { steps.map(step => (step, none)) }

// Acme has also sold most of each pile, and Ridge some cable, so that most named steps are
// possible.
pub fn named_opening(unknown: Kind?) -> List<NamedStep> {
  var steps = unnamed(opening(unknown))
  for kind in Kind.all.filter(kind => kind != unknown) {
    steps.push((:buy(kind, (12, 999), 3001, none), :acme))
    if kind is :cable { steps.push((:buy(kind, (9, 1), 777, 250), :ridge)) }
  }

  steps
}
