// What the yard has learned about each grade: what it sells for, and what sorting it yields.
import graph
import ./amounts { Amount, LoadWeight, Margin, Price, Weight, checked_total, per_unit }
import ./grade { Grade }
import ./ledger { Load, Product }
import ./offer { Offer, Outcome, Part, Worth }

// The totals of all of a grade's sorting jobs.
pub data Yield { jobs: Int, input: LoadWeight, expense: Amount, products: Map<Grade, Weight> }

pub fn Yield.waste(self) -> Weight { @input - @products.values().sum(weight => weight) }

// The totals of all of a grade's sales.
data Sold { weight: Weight = 0, expense: Amount = 0 }

pub data NeedsPrice { grade: Grade }

pub type Market {
  pub readonly prices: Map<Grade, Price> = Map(),
  pub readonly yields: Map<Grade, Yield> = Map(),
  sold: Map<Grade, Sold> = Map(),
}

pub fn Market.new() -> Market { Market {} }

pub fn Market.set_price(edit self, grade: Grade, price: Price) { @prices[grade] = price }

pub fn Market.learn_sale(edit self, load: Load, received: Amount, expense: Amount) {
  @set_price(load.grade, per_unit(received, load.weight, :floor))
  edit sold = @sold.get_or_insert(load.grade, Sold {})
  sold.weight = checked_total(sold.weight, load.weight)
  sold.expense = checked_total(sold.expense, expense)
}

pub fn Market.learn_job(edit self, input: Load, products: [Load], expense: Amount) {
  if edit @yields.get(input.grade) is some(learned) {
    learned.jobs += 1
    learned.input = checked_total(learned.input, input.weight)
    learned.expense = checked_total(learned.expense, expense)
  } else {
    @yields[input.grade] = Yield { jobs: 1, input: input.weight, expense, products: Map() }
  }

  for product in products {
    edit total = @yields[input.grade].products.get_or_insert(product.grade, 0)
    total = checked_total(total, product.weight)
  }
}

// Returns the grade's yield, unless more of it has been sold as it is than sorted.
fn Market.usual_yield(self, grade: Grade) -> read Yield? {
  learned = try @yields.get(grade)
  if @sold.get(grade) is some(sold) and sold.weight > learned.input { none } else { learned }
}

fn Market.worth_as_is(self, grade: Grade) -> Worth {
  revenue = @prices.get(grade) else fail NeedsPrice { grade }
  sold = @sold.get(grade) else return Worth { revenue, expense: 0 }
  Worth { revenue, expense: per_unit(sold.expense, sold.weight, :ceiling) }
}

fn Market.turns_into(self, start: Grade, goal: Grade) -> Bool {
  graph.reachable([start], grade => @usual_yield(grade)?.products.keys() else []).has(goal)
}

// A product that's usually sorted again is worth what it yields in turn. But if that leads back to
// its source, only its own price can say. `known` saves following a product more than once.
fn Market.product_worth(
  self,
  source: Grade,
  product: Grade,
  edit known: Map<Grade, Worth>,
) -> Worth {
  learned = @usual_yield(product) else return @worth_as_is(product)
  if @turns_into(product, source) { return @worth_as_is(product) }
  if known.get(product) is some(worth) { return worth }

  worth = @outcome(product, learned, edit known).worth()
  known[product] = worth
  worth
}

fn Market.outcome(self, grade: Grade, learned: Yield, edit known: Map<Grade, Worth>) -> Outcome {
  var parts = List<Part>()
  for product, weight in learned.products {
    parts.push(Part { weight, worth: @product_worth(grade, product, edit known) })
  }

  Outcome { input: learned.input, expense: learned.expense, parts }
}

// A product's value is what it will bring, less what's still to be spent on it. One that costs more
// than it brings has no value, and not a negative one, which would give its pile a negative cost.
pub fn Market.value_products(self, source: Grade, loads: [Load]) -> List<Product> {
  var known = Map<Grade, Worth>()
  loads.map(load => {
    worth = @product_worth(source, load.grade, edit known)
    Product { load, price: max(worth.revenue - worth.expense, 0) }
  })
}

pub fn Market.offer(self, grade: Grade, margin: Margin) -> Offer {
  learned = @yields.get(grade) else return @worth_as_is(grade).offer(margin)
  as_is: Worth? = if @usual_yield(grade) is none { @worth_as_is(grade) } else { none }
  var known = Map<Grade, Worth>()
  @outcome(grade, learned, edit known).offer(margin, as_is)
}
