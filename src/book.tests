import ./amounts { Amount, LoadWeight }
import ./ledger { Load }
import ./yard { Purchase, Shipment }

fn on(day: time.Day) -> Placement { :on(Date { year: 2027, month: 1, day }) }

fn buy(weight: LoadWeight, paid: Amount, expense: Amount = 0) -> Event {
  :buy(Purchase { load: Load { grade: "brass", weight }, paid, expense })
}

fn sell(weight: LoadWeight, received: Amount) -> Event {
  :sell(Shipment { load: Load { grade: "brass", weight }, received, expense: 0 })
}

fn with_a_sale() -> Book {
  var book = Book()
  _ = book.add(buy(100, 100), on(4))
  _ = book.add(sell(100, 300), on(6))
  book
}

fn Book.profit(self) -> Money { @replay().ledger.sales.sum(sale => sale.profit()) }

test "a late entry changes the sales after it, and no others" {
  var book = with_a_sale()
  _ = book.add(buy(100, 900), on(6))
  expect book.profit() == 200
  _ = book.add(buy(100, 200), each(on(1), on(5), :before(2)))
  expect book.profit() == 150
}

test "a purchase can be corrected after its scrap was sold" {
  var book = with_a_sale()
  var without = copy book
  _ = without.void(1)
  expect without.replay() fails Impossible { entry: Entry { number: 2, .. }, .. }
  expect book.replace(1, buy(100, 10), :in_place_of(1)).added.date.day == 4
  expect book.profit() == 290
}

test "a purchase's expense is saved, and reaches the cost of a sale" {
  var book = with_a_sale()
  _ = book.add(buy(100, 100, expense: 60), on(5))
  saved = json.encode(book)
  expect json.decode_saved<Book>(saved).profit() == 170
  expect json.decode_saved<Book>(saved.replace(`"expense":60`, `"expense":-60`)) fails json.Error {
    ..,
  }
}

test "only an entry that stands can be voided" {
  var book = with_a_sale()
  _ = book.void(2)
  expect book.void(2) fails BadNumber.already_void(2)
  expect book.void(3) fails BadNumber.missing(3)
}

test "a book reads back, unless it's damaged" {
  saved = json.encode(with_a_sale())
  expect json.decode_saved<Book>(saved) == with_a_sale()
  damaged = each(
    saved.replace("2027-01-06", "2027-01-01"),
    saved.replace(`"number":2`, `"number":1`),
    saved.replace(`"paid":100`, `"paid":-100`),
    saved.replace(`"weight":100`, `"weight":0`),
    `{}`,
  )
  expect json.decode_saved<Book>(damaged) fails json.Error { .. }
}
