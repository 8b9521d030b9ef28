// The rows that each report should have, by the model, as `rows_of` in main.tests reads them.
import ./amounts { Money, Percent, Rate, WeightChange }
import ./grade { Grade }
import ./model { Bid, Kind, Model, Outgoing }
import ./supplier { Supplier }

fn cents(units: Int) -> Text { Money.units(units).text() }

fn mass(units: Int) -> Text { WeightChange.units(units).text().without_trailing_zeros() }

fn outgoing_cells(line: Outgoing) -> Text {
  "#{line.entry} 2020-03-02 {line.load.grade} {mass(line.load.weight.units)}"
}

pub fn grades_of(model: Model) -> List<Grade> {
  Kind.all
    .map(kind => kind.grade())
    .filter(grade => model.heaps.has(grade) or model.price(grade) is not none)
    .sorted()
}

pub fn pile_rows(model: Model) -> List<Text> {
  stocked = grades_of(model).filter(grade => model.heap(grade).weight > 0)
  in_piles = stocked.sum(grade => model.heap(grade).cost)
  (in_sales, in_losses) = (model.sales.sum(sale => sale.cost), model.losses.sum(loss => loss.cost))
  var rows =
    stocked.map(grade => "{grade} {mass(model.heap(grade).weight)} {cents(model.heap(grade).cost)}")
  rows += ["", "In piles {cents(in_piles)}", "In sales' cost {cents(in_sales)}"]
  rows + ["In losses {cents(in_losses)}", "Spent {cents(in_piles + in_sales + in_losses)}"]
}

fn profit_cells(received: Int, cost: Int) -> Text {
  "{cents(received)} {cents(cost)} {cents(received - cost)}"
}

pub fn sale_rows(model: Model) -> List<Text> {
  total = profit_cells(model.sales.sum(sale => sale.received), model.sales.sum(sale => sale.cost))
  model.sales.map(sale => "{outgoing_cells(sale)} {profit_cells(sale.received, sale.cost)}")
    + ["Total {total}"]
}

pub fn loss_rows(model: Model) -> List<Text> {
  rows = model.losses.map(loss => {
    cause = if model.events[loss.entry - 1] is :sort(_) {
      "yielded no value"
    } else {
      "weighed short"
    }

    "{outgoing_cells(loss)} {cents(loss.cost)} {cause}"
  })

  rows + ["Total {cents(model.losses.sum(loss => loss.cost))}"]
}

fn percent(part: Int, whole: Int) -> Text { "{Percent.units((part * 20_000 / whole + 1) / 2)}%" }

pub fn yield_rows(model: Model, grade: Grade, supplier: Supplier? = none) -> List<Text> {
  (input, products) = (model.sorted(grade, supplier), model.products(grade, supplier))
  var weights = Map<Text, Int>()
  for product in products {
    weights.get_or_insert("{product.grade}", 0) += product.weight.units
  }

  waste = input - products.sum(product => product.weight.units)
  if waste > 0 { weights["(waste)"] = waste }
  var rows = weights.map((name, weight) => "{name} {percent(weight, input)}")
  if input > 0 {
    rows[0] = "{grade} {model.jobs(grade, supplier).size} {mass(input)} {rows[0]}"
  }

  rows
}

fn price_cell(bid: Bid) -> Text {
  bid.price.map(units => Rate.units(units).text()) else "don't buy"
}

pub fn offer_row(model: Model, grade: Grade, unknown: Kind?, supplier: Supplier? = none) -> Text {
  bid = model.offer(grade, supplier)
    else return "{grade} ? needs a price for {unknown?.name else "nothing"}"
  var basis: Text = if bid.is_sorted { "sorted" } else { "sold as is" }
  if supplier is some(name) {
    if bid.is_sorted and model.sorted(grade, name) > 0 { basis = "their jobs" }
    if model.delivered_offer(grade, name)?.price is not none and model.short(grade, name) > 0 {
      basis += " {percent(model.short(grade, name), model.bought(grade, name))} short"
    }
  }

  if bid.freight > 0 { basis += " {Rate.units(bid.freight)} freight" }
  "{grade} {price_cell(bid)} {Rate.units(bid.revenue)} {Rate.units(bid.expense)} {basis}"
}

pub fn supplier_row(model: Model, supplier: Supplier, grade: Grade) -> Text? {
  purchases = model.purchases(grade, supplier)
  last = try purchases.last()
  weights = [
    model.bought(grade, supplier),
    model.sorted(grade, supplier),
    model.short(grade, supplier),
  ].map(mass)
  paid = cents(purchases.sum(purchase => purchase.paid.units))
  last_paid = Rate.units((last.paid.units * 200_000 / last.load.weight.units + 1) / 2)
  offered = model.offer(grade, supplier).map(price_cell) else "?"
  "{supplier} {grade} {weights.join(" ")} {paid} {last_paid} {offered}"
}
