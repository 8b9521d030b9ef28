import graph
import time { Date }
import unicode { format_table }
import ./accounts { Account }
import ./amounts {
  LoadWeight, Margin, Percent, TooLarge, Weight, money_text, per_unit, percent_text, weight_text,
}
import ./book { Book, Entry }
import ./grade { Grade }
import ./ledger { Ledger, Load }
import ./market { Market }
import ./offer { Offer }
import ./pricing { supplier_offer, yard_offer }
import ./receipt
import ./supplier { Supplier }
import ./worths { Known, NeedsPrice, searches_are_few }
import ./yard { Yard }

pub fn piles(ledger: Ledger) -> Text {
  var rows: List<List<Text>> = [["Pile", "Weight", "Cost"]]
  for grade in ledger.piles.keys().sorted() {
    pile = ledger.pile(grade)
    if pile.weight == 0 { continue }
    rows.push(["{grade}", weight_text(pile.weight), money_text(pile.cost)])
  }

  totals: List<List<Text>> = [
    ["In piles", money_text(ledger.piles.values().sum(pile => pile.cost))],
    ["In sales' cost", money_text(ledger.sales.sum(sale => sale.cost))],
    ["In losses", money_text(ledger.losses.sum(loss => loss.cost))],
    ["Spent", money_text(ledger.spent)],
  ]
  format_table(rows, [:left, :right, :right]) + "\n" + format_table(totals, [:left, :right])
}

// Returns the entries by number, in the order that they took effect.
fn entries_since(book: Book, since: Date?) -> Map<Int, Entry> {
  recent = book.entries.filter(entry => entry.date >= (since else entry.date))
  Map.of(recent, entry => (entry.number, entry))
}

fn load_cells(entry: Entry, load: Load) -> List<Text> {
  ["#{entry.number}", "{entry.date}", "{load.grade}", weight_text(load.weight)]
}

pub fn sales(book: Book, ledger: Ledger, since: Date?) -> Text {
  entries = entries_since(book, since)
  shown = ledger.sales.filter(sale => entries.has(sale.entry))
  var rows: List<List<Text>> = [["Sale", "Date", "Grade", "Weight", "Received", "Cost", "Profit"]]
  for sale in shown {
    figures = [sale.received, sale.cost, sale.profit()].map(money_text)
    rows.push(load_cells(entries[sale.entry], sale.load) + figures)
  }

  (received, cost) = (shown.sum(sale => sale.received), shown.sum(sale => sale.cost))
  rows.push(["Total", "", "", ""] + [received, cost, received - cost].map(money_text))
  format_table(rows, [:left, :left, :left, :right, :right, :right, :right])
}

pub fn losses(book: Book, ledger: Ledger, since: Date?) -> Text {
  entries = entries_since(book, since)
  shown = ledger.losses.filter(loss => entries.has(loss.entry))
  var rows: List<List<Text>> = [["Loss", "Date", "Grade", "Weight", "Cost", "Cause"]]
  for loss in shown {
    entry = entries[loss.entry]
    cause = if entry.event is :weigh(_) { "weighed short" } else { "yielded no value" }
    rows.push(load_cells(entry, loss.load) + [money_text(loss.cost), cause])
  }

  rows.push(["Total", "", "", "", money_text(shown.sum(loss => loss.cost))])
  format_table(rows, [:left, :left, :left, :right, :right])
}

pub fn log(book: Book, since: Date?) -> Text {
  receipt.entry_lines(entries_since(book, since).values())
}

fn share_text(part: Weight, whole: LoadWeight) -> Text {
  share = Percent(100).mul_div_decimal(part, whole, :half_up)
  "{share else panic("a part can't outweigh its whole")}%"
}

pub fn yields(yard: Yard, supplier: Supplier? = none) -> Text {
  by_grade = if supplier is some(name) { yard.accounts.yields(name) } else { yard.market.yields }
  var rows: List<List<Text>> = [["Grade", "Jobs", "Sorted", "Product", "Yield"]]
  for grade in by_grade.keys().sorted() {
    learned = by_grade[grade]
    var parts: List<(Text, Weight)> =
      learned.products.map((product, weight) => ("{product}", weight))
    if learned.waste() > 0 { parts.push(("(waste)", learned.waste())) }
    var heading: List<Text> = ["{grade}", "{learned.jobs}", weight_text(learned.input)]
    for (name, weight) in parts {
      rows.push(heading + [name, share_text(weight, learned.input)])
      heading = ["", "", ""]
    }
  }

  format_table(rows, [:left, :right, :right, :left, :right])
}

fn price_text(offer: Offer) -> Text { offer.price?.text() else "don't buy" }

fn basis_text(offer: Offer, account: Account?) -> Text {
  basis = offer.ceiling.basis
  var text: Text = if basis is :sorted and account?.jobs is not none {
    "their jobs"
  } else {
    basis.label
  }

  if offer.shortage is some(shortage) and shortage.missing > 0 {
    text += ", {share_text(shortage.missing, shortage.bought)} short"
  }

  if offer.freight > 0 { text += ", {offer.freight} freight" }
  text
}

fn offer_row(
  market: Market,
  grade: Grade,
  account: Account?,
  margin: Margin,
  edit known: Known,
) -> List<Text> {
  proved require known.is_right_for(market, :offer(margin))
  claim known.is_right_for(market, :offer(margin))
  claim graph.reachable.calls.size == known.searches() - (old known).searches()

  offer = {
    if account is some(theirs) {
      supplier_offer(market, grade, theirs, margin, edit known)
    } else {
      yard_offer(market, grade, margin, edit known)
    }
  } catch e {
    return match e {
      NeedsPrice(missing) => ["{grade}", "?", "", "", "needs a price for {missing.grade}"]
      TooLarge(_) => ["{grade}", "?", "", "", "its expense per unit is too large to work out"]
    }
  }

  [
    "{grade}",
    price_text(offer),
    "{offer.ceiling.worth.revenue}",
    "{offer.ceiling.worth.expense}",
    basis_text(offer, account),
  ]
}

pub fn offers(yard: Yard, margin: Margin, supplier: Supplier? = none) -> Text {
  // However many rows there are, it only searches once from each grade.
  claim if succeeds { graph.reachable.calls.size <= yard.market.yields.size }

  var known = Known()
  var rows: List<List<Text>> = [["Grade", "Pay up to", "Brings", "Expense", "Basis"]]
  for grade in yard.grades().keys().sorted() {
    // What was worked out for one row is right for the next.
    invariant known.is_right_for(yard.market, :offer(margin))
    invariant graph.reachable.calls.size == known.searches()

    account = if supplier is some(name) { yard.accounts.all.get((name, grade)) } else { none }
    rows.push(offer_row(yard.market, grade, account, margin, edit known))
  }

  proof searches_are_few(yard.market, known, :offer(margin))
  source: Text = if supplier is some(name) { " from {name}" } else { "" }
  "Per unit of weight{source}, leaving a margin of {percent_text(margin)}:\n"
    + format_table(rows, [:left, :right, :right, :right])
}

pub fn suppliers(yard: Yard) -> Text {
  // However many rows there are, it only searches once from each grade.
  claim if succeeds { graph.reachable.calls.size <= yard.market.yields.size }

  var known = Known()
  var rows: List<List<Text>> = [
    ["Supplier", "Grade", "Bought", "Sorted", "Short", "Paid", "Last paid", "Pay up to"],
  ]
  for (supplier, grade) in yard.accounts.all.keys().sorted() {
    // What was worked out for one row is right for the next.
    invariant if yard.margin is some(margin) {
      known.is_right_for(yard.market, :offer(margin))
    } else {
      known.searches() == 0
    }

    invariant graph.reachable.calls.size == known.searches()

    account = yard.accounts.all[(supplier, grade)]
    weights = [account.bought, account.sorted(), account.short].map(weight_text)
    latest = account.latest
    last_paid = per_unit(latest.paid, latest.weight, :half_up).text() catch TooLarge(_) { "?" }

    offered: Text = if yard.margin is some(margin) {
      price_text(supplier_offer(yard.market, grade, account, margin, edit known)) catch _ { "?" }
    } else {
      "?"
    }

    rows.push(["{supplier}", "{grade}"] + weights + [money_text(account.paid), last_paid, offered])
  }

  proof if yard.margin is some(margin) { searches_are_few(yard.market, known, :offer(margin)) }
  format_table(rows, [:left, :left, :right, :right, :right, :right, :right, :right])
}
