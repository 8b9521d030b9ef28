// Drawn entries are typed in, and the reports are compared with the model's or another book's.
import server/scenarios { run_command }
import ../ledger { Load }
import ../main { enter, expect_refused, rows_of, saved_book, scrap, with_book }
import ../model { Kind, Model, NamedStep, Seller, Step, named_opening, opening, unnamed }
import ../model_rows {
  grades_of, loss_rows, offer_row, pile_rows, sale_rows, supplier_row, yield_rows,
}
import ../yard { Event }

fn portions(loads: [Load]) -> Text { loads.map(load => "{load.grade}={load.weight}").join(" ") }

fn command_for(event: Event) -> Text {
  match event {
    :buy(buy) => "buy {buy.load.grade} {buy.load.weight} {buy.paid} --expense {buy.expense}"
    :sort(job) =>
      "sort {job.input.grade} {job.input.weight} {portions(job.products)} --expense {job.expense}"
    :mix(job) => "mix {job.into} {portions(job.inputs)} --expense {job.expense}"
    :sell(sale) =>
      "sell {sale.load.grade} {sale.load.weight} {sale.received} --expense {sale.expense}"
    :weigh(weighing) => "weigh {weighing.grade} {weighing.found}"
    :price(quote) => "price {quote.grade} {quote.price}"
    :margin(margin) => "margin {margin}"
  }
}

fn name_option(event: Event) -> Text { event.supplier().map(name => " --from {name}") else "" }

// Returns the model, once the steps have been typed in and the whole yard's reports compared.
fn expect_commands_to_match_model(unknown: Kind?, steps: [NamedStep]) -> Model {
  var expected = Model {}
  for (step, seller) in steps {
    event = expected.event(step, seller)
    command = command_for(event) + name_option(event)
    if expected.after(event) is some(next) {
      _ = enter(command)
      expected = next
    } else {
      before = saved_book()
      expect run_command(command).exit_code == 1 and saved_book() == before
    }
  }

  expect rows_of("piles") == pile_rows(expected)
  expect rows_of("sales") == sale_rows(expected)
  expect rows_of("losses") == loss_rows(expected)
  expect rows_of("yields") == grades_of(expected).flat_map(grade => yield_rows(expected, grade))
  expect rows_of("offers")[1..]
    == grades_of(expected).map(grade => offer_row(expected, grade, unknown))
  expected
}

test "what's typed in is refused or reported just as the model says" (
  unknown: Kind?,
  steps: [Step; 12],
) with scenarios {
  with_book([], () => {
    _ = expect_commands_to_match_model(unknown, unnamed(opening(unknown) + steps))
  })
}

test "what's typed in with suppliers is refused or reported just as the model says" (
  unknown: Kind?,
  steps: [NamedStep; 12],
) with scenarios {
  with_book([], () => {
    expected = expect_commands_to_match_model(unknown, named_opening(unknown) + steps)
    grades = grades_of(expected)
    var all_rows = List<Text>()
    for name in Seller.all.map(seller => seller.supplier()) {
      rows = grades.filter_map(grade => supplier_row(expected, name, grade))
      if rows.is_empty() {
        expect_refused("offers --from {name}", "there's no purchase from {name}")
        continue
      }

      all_rows += rows
      expect rows_of("yields --from {name}")
        == grades.flat_map(grade => yield_rows(expected, grade, name))
      expect rows_of("offers --from {name}")[1..]
        == grades.map(grade => offer_row(expected, grade, unknown, name))
    }

    expect rows_of("suppliers") == all_rows
  })
}

test "naming a supplier changes no pile, profit or loss, and nothing in plain offers or yields" (
  steps: [NamedStep; 12],
) with scenarios {
  with_book([], () => {
    var model = Model {}
    for (step, seller) in named_opening(none) + steps {
      event = model.event(step, seller)
      model = model.after(event) else continue
      _ = enter("{command_for(event)}{name_option(event)} --book named")
      _ = enter(command_for(event))
    }

    for report in ["piles", "sales", "losses", "yields", "offers"] {
      expect scrap("{report} --book named") == scrap(report)
    }
  })
}

// Each offer's grade, Brings and Expense, and the first word of its Basis.
fn worths_in(report: Str) -> List<Text> {
  rows_of(report)[1..].map(row => {
    cells = row.replace("don't buy", "-").words().map(word => Text(word))
    (cells[..1] + cells[2..5]).join(" ")
  })
}

test "a purchase with an expense leaves the same figures as one for both amounts together" (
  steps: [NamedStep; 12],
) with scenarios {
  with_book([], () => {
    var model = Model {}
    for (step, seller) in named_opening(none) + steps {
      event = model.event(step, seller)
      model = model.after(event) else continue
      together: Text = match event {
        :buy(buy) => "buy {buy.load.grade} {buy.load.weight} {buy.paid + buy.expense}"
        else => command_for(event)
      }

      _ = enter("{together}{name_option(event)} --book together")
      _ = enter(command_for(event) + name_option(event))
    }

    for report in ["piles", "sales", "losses", "yields"] {
      expect scrap("{report} --book together") == scrap(report)
    }

    // The freight comes off an offer's price, but doesn't change what it's worked out from.
    for report in ["offers", "offers --from acme", "offers --from ridge"] {
      expect worths_in("{report} --book together") == worths_in(report)
    }
  })
}
