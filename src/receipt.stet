// Puts an entry into words, and says what changing the book did to the yard.
import ./amounts { Amount, Money, money_text, percent_text, weight_text }
import ./book { Change, Correction, Entry }
import ./ledger { Ledger, Load }
import ./yard { Event }

fn load_text(load: Load) -> Text { "{weight_text(load.weight)} {load.grade}" }

fn loads_text(loads: [Load]) -> Text { loads.map(load_text).join(" + ") }

fn expense_text(expense: Amount) -> Text {
  if expense == 0 { "" } else { ", with {money_text(expense)} of expense" }
}

fn event_text(event: Event) -> Text {
  match event {
    :buy(purchase) => "bought {load_text(purchase.load)} for {money_text(purchase.paid)}"
      + expense_text(purchase.expense)
    :sort(job) => {
      products: Text = if job.products.is_empty() { "waste" } else { loads_text(job.products) }
      "sorted {load_text(job.input)} into {products}{expense_text(job.expense)}"
    }
    :mix(job) => "mixed {loads_text(job.inputs)} into {job.into}{expense_text(job.expense)}"
    :sell(sale) =>
      "sold {load_text(sale.load)} for {money_text(sale.received)}{expense_text(sale.expense)}"
    :weigh(weighing) => "weighed {weighing.grade} at {weight_text(weighing.found)}"
    :price(quote) => "priced {quote.grade} at {quote.price}"
    :margin(margin) => "set the margin to {percent_text(margin)}"
  }
}

pub fn entry_text(entry: Entry) -> Text {
  mark = if entry.is_void { "(void) " } else { "" }
  source: Text = if entry.event.supplier() is some(supplier) { ", from {supplier}" } else { "" }
  "#{entry.number} {entry.date} {mark}{event_text(entry.event)}{source}"
}

pub fn entry_lines(entries: [Entry]) -> Text {
  entries.map(entry => "{entry_text(entry)}\n").join("")
}

// A correction doesn't take over the supplier, which is easy to forget.
fn dropped_supplier(correction: Correction) -> Text {
  supplier = correction.voided.event.supplier() else return ""
  if correction.added.event.supplier() is none { "  no longer from {supplier}\n" } else { "" }
}

// Lists each pile, sale and loss that differs. A correction may change those of later entries.
pub fn for_change(change: Change, before: Ledger, after: Ledger) -> Text {
  warning: Text = if change is :corrected(correction) { dropped_supplier(correction) } else { "" }
  entry_lines(change.entries())
    + pile_changes(before, after)
    + sale_changes(before, after)
    + loss_changes(before, after)
    + warning
}

fn pile_changes(before: Ledger, after: Ledger) -> Text {
  var lines = ""
  for grade in Set.of(before.piles.keys() + after.piles.keys()).keys().sorted() {
    (was, now) = (before.pile(grade), after.pile(grade))
    if now == was { continue }
    lines += "  {grade}: weight {weight_text(was.weight)} -> {weight_text(now.weight)}, "
    lines += "cost {money_text(was.cost)} -> {money_text(now.cost)}\n"
  }

  lines
}

fn sale_changes(before: Ledger, after: Ledger) -> Text {
  profits = Map.of(before.sales, sale => (sale.entry, sale.profit()))
  var lines = ""
  for sale in after.sales {
    earlier = profits.get(sale.entry)
    if earlier == sale.profit() { continue }
    lines += "  sale #{sale.entry}: cost {money_text(sale.cost)}, "
    lines += "profit {money_text(sale.profit())}{earlier_text(earlier)}\n"
  }

  lines
}

fn loss_changes(before: Ledger, after: Ledger) -> Text {
  was = Map.of(before.losses, loss => (loss.entry, loss.cost))
  now = Map.of(after.losses, loss => (loss.entry, loss.cost))
  var lines = ""
  for entry in Set.of(was.keys() + now.keys()).keys().sorted() {
    if now.get(entry) == was.get(entry) { continue }
    lines += "  loss #{entry}: {money_text(now.get(entry) else 0)}{earlier_text(was.get(entry))}\n"
  }

  lines
}

fn earlier_text(earlier: Money?) -> Text {
  if earlier is some(money) { " (was {money_text(money)})" } else { "" }
}
