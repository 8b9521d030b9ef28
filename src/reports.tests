import ./amounts { Amount, Money, Rate, WeightChange }
import ./yard { Event, MixingJob, Purchase, Quote, Shipment, SortingJob, Weighing }

table Extreme | units: Int {
  least       | 1
  large       | 3_000_000_000
  half        | Int.max_value() / 2
  most        | Int.max_value()
}

type Name = a | b
type Action = buy | sort | mix | sell | weigh | price

data Step {
  action: Action,
  from: Name,
  to: Name,
  weight: Extreme,
  part: Extreme,
  money: Extreme?,
  buying_expense: Extreme? = none,
  is_named: Bool = false,
}

fn Name.load(self, weight: Extreme) -> Load {
  Load { grade: Grade(@name), weight: WeightChange.units(weight.units) }
}

fn Step.event(self) -> Event {
  (load, part) = (@from.load(@weight), @to.load(@part))
  money: Amount = Money.units(@money?.units else 0)
  supplier: Supplier? = if @is_named { Supplier("ridge") } else { none }
  match @action {
    :buy => :buy(Purchase {
      load,
      paid: money,
      expense: Money.units(@buying_expense?.units else 0),
      supplier,
    })
    :sort => :sort(SortingJob { input: load, products: [part, part], expense: money, supplier })
    :mix => :mix(MixingJob { inputs: [load, part], into: part.grade, expense: money })
    :sell => :sell(Shipment { load, received: Money.units(@part.units), expense: money })
    :weigh => :weigh(Weighing { grade: load.grade, found: load.weight, supplier })
    :price => :price(Quote { grade: load.grade, price: Rate.units(money.units) })
  }
}

test "extreme figures are refused or reported, and never crash a report" (steps: List<Step>) {
  var opening = List<Step>()
  for name in Name.all {
    for action in [Action.buy, Action.price] {
      opening.push(Step {
        action,
        from: name,
        to: name,
        weight: :half,
        part: :least,
        money: :large,
        is_named: true,
      })
    }
  }

  var book = Book()
  _ = book.add(:margin(20), :on(Date { year: 2027, month: 1, day: 4 }))
  for step in opening + steps {
    var changed = copy book
    _ = changed.add(step.event(), :on(Date { year: 2027, month: 1, day: 4 }))
    _ = changed.replay() catch _ { continue }
    book = changed
  }

  yard = book.replay()
  expect piles(yard.ledger).ends_with(" {money_text(yard.ledger.spent)}\n")
  expect sales(book, yard.ledger, none).lines().size == yard.ledger.sales.size + 2
  expect losses(book, yard.ledger, none).lines().size == yard.ledger.losses.size + 2
  expect yields(yard).lines().size > yard.market.yields.size
  expect offers(yard, 20).lines().size == 4
  expect yields(yard, "ridge").lines().size <= yields(yard).lines().size
  expect offers(yard, 20, "ridge").lines().size == 4
  expect suppliers(yard).lines().size == 3
}
