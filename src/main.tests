// These tests, and those in scenes/, run the real main on a simulated machine. This file has the
// helpers that they all use, and the tests of the command line.
import server/scenarios {
  CommandResult, check_all_or_nothing, check_concurrent, read_file, run_command, write_file,
}
import ./amounts { Money, Percent, Rate, WeightChange }
import ./grade { Grade }
import ./ledger { Load }
import ./model {
  Bid, Kind, Model, NamedStep, Outgoing, Seller, Step, named_opening, opening, unnamed,
}
import ./scenes/books { collected_loads, some_cable }

// Runs a command that has to succeed, and returns its output without the last line break.
pub fn scrap(command: Str) -> Text {
  outcome = run_command(command)
  expect outcome.stderr == "" and outcome.exit_code == 0
  outcome.stdout.trim_suffix("\n")
}

// Enters a command on 2020-03-02, unless it says where it goes.
pub fn enter(command: Str) -> Text {
  is_placed = ["--date", "--before", "--replace"].any(option => command.contains(option))
  if is_placed { scrap(command) } else { scrap("{command} --date 2020-03-02") }
}

pub fn enter_all(commands: [Str]) {
  for command in commands { _ = enter(command) }
}

// Enters the commands in a new book, or in the one that's `saved`, and then plays the scene.
pub fn with_book(commands: [Str], saved: [u8]? = none, scene: fn()) {
  files: List<(Str, [u8])> = if saved is some(contents) { [("scrap.json", contents)] } else { [] }
  scenarios.run(main, autostart: false, files: files, () => {
    enter_all(commands)
    scene()
  })
}

// A report's lines after its heading, with no commas and one space between words.
pub fn rows_of(report: Str) -> List<Text> {
  text = scrap(report).replace(",", "")
  text.lines()[1..].map(line => line.words().list().join(" "))
}

pub fn saved_book() -> Text { read_file("scrap.json") else panic("there's no book yet") }

pub fn expect_refused(command: Str, reason: Str) {
  before = read_file("scrap.json")
  expect run_command(command)
    == CommandResult { exit_code: 1, stderr: "scrap: refused: {reason}\n" }
  expect read_file("scrap.json") == before
}

test "cost follows a load from its purchase to its sale" with scenarios {
  with_book(some_cable, () => {
    expect enter("sort Cable 1000 copper=300 aluminum=200 --expense 100") == """
      #4 2020-03-02 sorted 1,000 cable into 300 copper + 200 aluminum, with 100.00 of expense
        aluminum: weight 0 -> 200, cost 0.00 -> 60.00
        cable: weight 1,000 -> 0, cost 500.00 -> 0.00
        copper: weight 0 -> 300, cost 0.00 -> 540.00
      """
    expect enter("weigh copper 290") == """
      #5 2020-03-02 weighed copper at 290
        copper: weight 300 -> 290, cost 540.00 -> 522.00
        loss #5: 18.00
      """
    expect enter("mix 'light metal' copper=10 aluminum=200") == """
      #6 2020-03-02 mixed 10 copper + 200 aluminum into light metal
        aluminum: weight 200 -> 0, cost 60.00 -> 0.00
        copper: weight 290 -> 280, cost 522.00 -> 504.00
        light metal: weight 0 -> 210, cost 0.00 -> 78.00
      """
    expect enter("sell copper 200 @3.10 --expense 20") == """
      #7 2020-03-02 sold 200 copper for 620.00, with 20.00 of expense
        copper: weight 280 -> 80, cost 504.00 -> 144.00
        sale #7: cost 380.00, profit 240.00
      """
    expect scrap("piles") == """
      Pile         Weight    Cost
      copper           80  144.00
      light metal     210   78.00

      In piles        222.00
      In sales' cost  380.00
      In losses        18.00
      Spent           620.00
      """
  })
}

test "the reports show each profit and loss, from a date if one is given" with scenarios {
  with_book(some_cable, () => {
    _ = enter("sell cable 100 80")
    _ = enter("sort cable 10 --expense 2")
    _ = scrap("sell cable 200 @0.45 --date 2020-03-03")
    _ = scrap("weigh cable 650 --date 2020-03-03")
    expect scrap("sales") == """
      Sale   Date        Grade  Weight  Received    Cost  Profit
      #4     2020-03-02  cable     100     80.00   50.00   30.00
      #6     2020-03-03  cable     200     90.00  100.00  -10.00
      Total                               170.00  150.00   20.00
      """
    expect scrap("losses") == """
      Loss   Date        Grade  Weight   Cost  Cause
      #5     2020-03-02  cable      10   7.00  yielded no value
      #7     2020-03-03  cable      40  20.00  weighed short
      Total                             27.00
      """
    expect scrap("sales --since 2020-03-03").ends_with("    90.00  100.00  -10.00")
    expect scrap("losses --since 2020-03-03").ends_with("    20.00")
    expect scrap("log --since 2020-03-03") == """
      #6 2020-03-03 sold 200 cable for 90.00
      #7 2020-03-03 weighed cable at 650
      """
  })
}

const saved_correction: [u8] = embed "fixtures/correction_at_end_of_day.json"

test "a correction that was saved at the end of its day stays there" with scenarios {
  with_book([], saved: saved_correction, () => {
    _ = scrap("margin 20 --date 2020-03-03")
    expect scrap("log") == """
      #1 2020-03-02 bought 100 brass for 100.00
      #2 2020-03-03 (void) bought 100 brass for 300.00
      #3 2020-03-03 sold 100 brass for 400.00
      #4 2020-03-03 bought 100 brass for 310.00
      #5 2020-03-03 set the margin to 20%
      """
    expect scrap("sales").ends_with("400.00  100.00  300.00")

    // The owner can still move it.
    expect scrap("buy brass 100 310 --replace 4 --before 2").ends_with("profit 195.00 (was 300.00)")
  })
}

test "a purchase's expense is on its receipt, and goes on its pile" with scenarios {
  with_book([], () => {
    expect enter(collected_loads[0]) == """
      #1 2020-03-03 bought 1,000 cable for 500.00, with 60.00 of expense
        cable: weight 0 -> 1,000, cost 0.00 -> 560.00
      """
    expect enter(collected_loads[1]) == """
      #2 2020-03-03 bought 500 cable for 375.00, with 40.50 of expense, from ridge
        cable: weight 1,000 -> 1,500, cost 560.00 -> 975.50
      """
    expect enter(collected_loads[2]) == """
      #3 2020-03-03 bought 2,000 steel for 0.00, with 80.00 of expense, from ridge
        steel: weight 0 -> 2,000, cost 0.00 -> 80.00
      """
    expect enter(collected_loads[3]) == """
      #4 2020-03-03 sold 600 cable for 540.00, with 10.00 of expense
        cable: weight 1,500 -> 900, cost 975.50 -> 585.30
        sale #4: cost 400.20, profit 139.80
      """
  })
}

test "a purchase's expense is a total in cents, and is in the help" with scenarios {
  with_book(some_cable, () => {
    expect scrap("buy --help").contains("--expense TOTAL")
    before = saved_book()
    outcome = run_command("buy cable 100 50 --expense {each("@0.05", "0.005")} --date 2020-03-03")
    expect outcome.exit_code == 2 and outcome.stdout == "" and outcome.stderr.contains("decimal")
    expect saved_book() == before
  })
}

const saved_without_freight: [u8] = embed "fixtures/before_freight.json"

// These are the figures that were printed by the build that saved the book.
test "a book that was saved before purchases had expenses keeps its figures" with scenarios {
  with_book([], saved: saved_without_freight, () => {
    if each(false, true) { _ = scrap("margin 20") }  // This saves the book again.
    expect rows_of("piles") == [
      "cable 400 224.00",
      "copper 50 72.00",
      "",
      "In piles 296.00",
      "In sales' cost 298.00",
      "In losses 56.00",
      "Spent 650.00",
    ]
    expect rows_of("sales")[0] == "#6 2020-03-03 copper 200 600.00 298.00 302.00"
    expect rows_of("losses")[0] == "#4 2020-03-03 cable 100 56.00 weighed short"
    expect rows_of("suppliers") == ["ridge cable 1000 500 100 560.00 0.5600 0.9135"]
  })
}

fn portions(loads: [Load]) -> Text { loads.map(load => "{load.grade}={load.weight}").join(" ") }

fn command_for(event: Event) -> Text {
  match event {
    :buy(buy) => "buy {buy.load.grade} {buy.load.weight} {buy.paid} --expense {buy.expense}"
    :sort(job) =>
      "sort {job.input.grade} {job.input.weight} {portions(job.products)} --expense {job.expense}"
    :mix(job) => "mix {job.into} {portions(job.inputs)} --expense {job.expense}"
    :sell(sale) =>
      "sell {sale.load.grade} {sale.load.weight} {sale.received} --expense {sale.expense}"
    :weigh(weighing) => "weigh {weighing.grade} {weighing.found}"
    :price(quote) => "price {quote.grade} {quote.price}"
    :margin(margin) => "margin {margin}"
  }
}

fn name_option(event: Event) -> Text { event.supplier().map(name => " --from {name}") else "" }

fn cents(units: Int) -> Text { Money.units(units).text() }

fn mass(units: Int) -> Text { WeightChange.units(units).text().without_trailing_zeros() }

fn outgoing_cells(line: Outgoing) -> Text {
  "#{line.entry} 2020-03-02 {line.load.grade} {mass(line.load.weight.units)}"
}

fn Model.grades(self) -> List<Grade> {
  Kind.all
    .map(kind => kind.grade())
    .filter(grade => @heaps.has(grade) or @price(grade) is not none)
    .sorted()
}

fn Model.pile_rows(self) -> List<Text> {
  stocked = @grades().filter(grade => @heap(grade).weight > 0)
  in_piles = stocked.sum(grade => @heap(grade).cost)
  (in_sales, in_losses) = (@sales.sum(sale => sale.cost), @losses.sum(loss => loss.cost))
  var rows = stocked.map(grade => "{grade} {mass(@heap(grade).weight)} {cents(@heap(grade).cost)}")
  rows += ["", "In piles {cents(in_piles)}", "In sales' cost {cents(in_sales)}"]
  rows + ["In losses {cents(in_losses)}", "Spent {cents(in_piles + in_sales + in_losses)}"]
}

fn profit_cells(received: Int, cost: Int) -> Text {
  "{cents(received)} {cents(cost)} {cents(received - cost)}"
}

fn Model.sale_rows(self) -> List<Text> {
  total = profit_cells(@sales.sum(sale => sale.received), @sales.sum(sale => sale.cost))
  @sales.map(sale => "{outgoing_cells(sale)} {profit_cells(sale.received, sale.cost)}")
    + ["Total {total}"]
}

fn Model.loss_rows(self) -> List<Text> {
  rows = @losses.map(loss => {
    cause = if @events[loss.entry - 1] is :sort(_) { "yielded no value" } else { "weighed short" }
    "{outgoing_cells(loss)} {cents(loss.cost)} {cause}"
  })

  rows + ["Total {cents(@losses.sum(loss => loss.cost))}"]
}

fn percent(part: Int, whole: Int) -> Text { "{Percent.units((part * 20_000 / whole + 1) / 2)}%" }

fn Model.yield_rows(self, grade: Grade, supplier: Supplier? = none) -> List<Text> {
  (input, products) = (@sorted(grade, supplier), @products(grade, supplier))
  var weights = Map<Text, Int>()
  for product in products {
    weights.get_or_insert("{product.grade}", 0) += product.weight.units
  }

  waste = input - products.sum(product => product.weight.units)
  if waste > 0 { weights["(waste)"] = waste }
  var rows = weights.map((name, weight) => "{name} {percent(weight, input)}")
  if input > 0 {
    rows[0] = "{grade} {@jobs(grade, supplier).size} {mass(input)} {rows[0]}"
  }

  rows
}

fn price_cell(bid: Bid) -> Text {
  bid.price.map(units => Rate.units(units).text()) else "don't buy"
}

fn Model.offer_row(self, grade: Grade, unknown: Kind?, supplier: Supplier? = none) -> Text {
  bid = @offer(grade, supplier)
    else return "{grade} ? needs a price for {unknown?.name else "nothing"}"
  var basis: Text = if bid.is_sorted { "sorted" } else { "sold as is" }
  if supplier is some(name) {
    if bid.is_sorted and @sorted(grade, name) > 0 { basis = "their jobs" }
    if @delivered_offer(grade, name)?.price is not none and @short(grade, name) > 0 {
      basis += " {percent(@short(grade, name), @bought(grade, name))} short"
    }
  }

  if bid.freight > 0 { basis += " {Rate.units(bid.freight)} freight" }
  "{grade} {price_cell(bid)} {Rate.units(bid.revenue)} {Rate.units(bid.expense)} {basis}"
}

fn Model.supplier_row(self, supplier: Supplier, grade: Grade) -> Text? {
  purchases = @purchases(grade, supplier)
  last = try purchases.last()
  weights = [@bought(grade, supplier), @sorted(grade, supplier), @short(grade, supplier)].map(mass)
  paid = cents(purchases.sum(purchase => purchase.paid.units))
  last_paid = Rate.units((last.paid.units * 200_000 / last.load.weight.units + 1) / 2)
  offered = @offer(grade, supplier).map(price_cell) else "?"
  "{supplier} {grade} {weights.join(" ")} {paid} {last_paid} {offered}"
}

// Returns the model, once the steps have been typed in and the whole yard's reports compared.
fn expect_commands_to_match_model(unknown: Kind?, steps: [NamedStep]) -> Model {
  var expected = Model {}
  for (step, seller) in steps {
    event = expected.event(step, seller)
    command = command_for(event) + name_option(event)
    if expected.after(event) is some(next) {
      _ = enter(command)
      expected = next
    } else {
      before = saved_book()
      expect run_command(command).exit_code == 1 and saved_book() == before
    }
  }

  expect rows_of("piles") == expected.pile_rows()
  expect rows_of("sales") == expected.sale_rows()
  expect rows_of("losses") == expected.loss_rows()
  expect rows_of("yields") == expected.grades().flat_map(grade => expected.yield_rows(grade))
  expect rows_of("offers")[1..]
    == expected.grades().map(grade => expected.offer_row(grade, unknown))
  expected
}

test "what's typed in is refused or reported just as the model says" (
  unknown: Kind?,
  steps: [Step; 12],
) with scenarios {
  with_book([], () => {
    _ = expect_commands_to_match_model(unknown, unnamed(opening(unknown) + steps))
  })
}

test "what's typed in with suppliers is refused or reported just as the model says" (
  unknown: Kind?,
  steps: [NamedStep; 12],
) with scenarios {
  with_book([], () => {
    expected = expect_commands_to_match_model(unknown, named_opening(unknown) + steps)
    grades = expected.grades()
    var all_rows = List<Text>()
    for name in Seller.all.map(seller => seller.supplier()) {
      rows = grades.filter_map(grade => expected.supplier_row(name, grade))
      if rows.is_empty() {
        expect_refused("offers --from {name}", "there's no purchase from {name}")
        continue
      }

      all_rows += rows
      expect rows_of("yields --from {name}")
        == grades.flat_map(grade => expected.yield_rows(grade, name))
      expect rows_of("offers --from {name}")[1..]
        == grades.map(grade => expected.offer_row(grade, unknown, name))
    }

    expect rows_of("suppliers") == all_rows
  })
}

test "naming a supplier changes no pile, profit or loss, and nothing in plain offers or yields" (
  steps: [NamedStep; 12],
) with scenarios {
  with_book([], () => {
    var model = Model {}
    for (step, seller) in named_opening(none) + steps {
      event = model.event(step, seller)
      model = model.after(event) else continue
      _ = enter("{command_for(event)}{name_option(event)} --book named")
      _ = enter(command_for(event))
    }

    for report in ["piles", "sales", "losses", "yields", "offers"] {
      expect scrap("{report} --book named") == scrap(report)
    }
  })
}

// Each offer's grade, Brings and Expense, and the first word of its Basis.
fn worths_in(report: Str) -> List<Text> {
  rows_of(report)[1..].map(row => {
    cells = row.replace("don't buy", "-").words().map(word => Text(word))
    (cells[..1] + cells[2..5]).join(" ")
  })
}

test "a purchase with an expense leaves the same figures as one for both amounts together" (
  steps: [NamedStep; 12],
) with scenarios {
  with_book([], () => {
    var model = Model {}
    for (step, seller) in named_opening(none) + steps {
      event = model.event(step, seller)
      model = model.after(event) else continue
      together: Text = match event {
        :buy(buy) => "buy {buy.load.grade} {buy.load.weight} {buy.paid + buy.expense}"
        else => command_for(event)
      }

      _ = enter("{together}{name_option(event)} --book together")
      _ = enter(command_for(event) + name_option(event))
    }

    for report in ["piles", "sales", "losses", "yields"] {
      expect scrap("{report} --book together") == scrap(report)
    }

    // The freight comes off an offer's price, but doesn't change what it's worked out from.
    for report in ["offers", "offers --from acme", "offers --from ridge"] {
      expect worths_in("{report} --book together") == worths_in(report)
    }
  })
}

test "a refused entry changes nothing" with scenarios {
  with_book(some_cable, () => {
    expect_refused("sell cable 1001 5", "it takes 1,001 of cable, and the pile has only 1,000")
    expect_refused("sort cabel 5 tin=1", "there's no pile of cabel")
    expect_refused("sort cable 5 copper=6", "the products weigh 6, and only 5 went in")
    expect_refused(
      "sort cable 5 tin=1 --date 2020-03-02",
      "dividing its cost needs a price for tin, dated 2020-03-02 or earlier",
    )
    expect_refused("mix wire cable=5 tin=1", "there's no pile of tin")
    expect_refused("buy tin 1 1 --date 2999-01-01", "2999-01-01 is in the future")
    expect_refused("buy tin 1e15 @1e14", "the amount is too large to keep")
    expect_refused("buy tin 1 92233720368547758", "a total or a price would be too large to keep")
    expect_refused("buy tin 1 5e16 --expense 5e16", "a total or a price would be too large to keep")
  })
}

test "a correction that lacks a price says how to get one ahead of it" with scenarios {
  with_book(some_cable, () => {
    _ = enter("sort cable 1000 copper=300")
    correction = "sort cable 1000 copper=300 tin=5 --replace 4"
    expect_refused(correction, "dividing its cost needs a price for tin, entered with --before 4")
    _ = scrap("price tin 2 --before 4")
    expect scrap(correction).contains("tin: weight 0 -> 5")
  })
}

// Runs a command that's refused for want of a price, and enters one just as the refusal says.
fn expect_advice_to_work(command: Str) {
  outcome = run_command(command)
  (_, wanted) = outcome.stderr.trim().cut_text("needs a price for ")
  expect outcome.exit_code == 1
  advice = wanted else panic("it wasn't refused for a price")
  _ = match advice.replace(",", "").words().list() {
    [grade, "dated", date, "or", "earlier"] => scrap("price {grade} 2 --date {date}")
    [grade, "entered", "with", "--before", number] => scrap("price {grade} 2 --before {number}")
    else => panic("the refusal gives no advice")
  }

  _ = scrap(command)
}

test "doing what a refusal for a missing price says is enough, wherever the job is" with scenarios {
  with_book(some_cable, () => {
    _ = enter("sort cable 100 copper=30")
    _ = enter("sell cable 100 80")
    _ = scrap("sell cable 100 90 --replace 5 {each("", "--date 2020-03-03", "--before 4")}")
    job = "sort cable 100 tin=5"
    expect_advice_to_work(
      each(
        job,
        "{job} --date 2020-03-01",
        "{job} --date 2020-03-02",
        "{job} --before 4",
        "{job} --before 5",
        "{job} --replace 4",
        "{job} --replace 6",
        "{job} --replace 4 --date 2020-03-01",
        "{job} --replace 6 --before 4",
        "{job} --replace 6 --before 5",
        "void 1",
        "price lead 3 --replace 1",
        "price copper 3 --replace 1 --date 2020-03-02",
      )
    )
  })
}

test "a pasted no-break space doesn't start a second pile of a grade" with scenarios {
  with_book(some_cable, () => {
    _ = enter("buy 'mixed cable' 100 100")
    expect_refused(
      "buy 'mixed\u{a0}cable' 100 300",
      "mixed\u{a0}cable looks just like another grade, but for an unusual space or an invisible "
        + "character. Copy that one's name from the log",
    )
  })
}

test "a saved book that has both spellings keeps both piles" with scenarios {
  with_book(some_cable, () => {
    _ = enter("buy 'mixed cable' 100 100")
    _ = enter("buy other 100 300")
    write_file("scrap.json", saved_book().replace("other", "mixed\u{a0}cable"))
    expect enter("mix 'mixed cable' 'mixed\u{a0}cable=100'").contains("cost 100.00 -> 400.00")
  })
}

// These all print as "bare wire".
table Spelling | typed: Str {
  plain        | "bare wire"
  no_break     | "bare\u{a0}wire"
  narrow       | "bare\u{202f}wire"
  padded       | "bare \u{3000}wire"
  zero_width   | "bare wire\u{200b}"
  soft_hyphen  | "ba\u{ad}re wire"
}

test "however a grade comes into the book, no second one can look just like it" (
  spellings: [(Spelling, u8); 2],
) with scenarios {
  with_book(some_cable, () => {
    _ = enter("margin 20")
    commands = ["buy 'G' 1 1", "price 'G' 1", "mix 'G' cable=1", "price 'G' 1 --before 1"]
    for (spelling, way) in spellings {
      outcome = run_command(commands[Int(way) % commands.size].replace("G", spelling.typed))
      expect outcome.exit_code == if spelling == spellings[0].0 { 0 } else { 1 }
    }

    expect rows_of("offers").count(row => row.starts_with("ba")) == 1
  })
}

test "no supplier can look just like another, though one can look like a grade" (
  first: Spelling,
  second: Spelling,
) with scenarios {
  with_book(some_cable, () => {
    _ = enter("buy 'bare wire' 1 1 --from '{first.typed}'")
    command = "buy tin 1 1 --from '{second.typed}' {each("", "--before 1")}"
    outcome = run_command(command)
    expect outcome.exit_code == if first == second { 0 } else { 1 }
    expect outcome.stderr.contains("looks just like another supplier") == (first != second)
  })
}

// The simulated clock starts just after 09:00 UTC on 2027-03-01.
test "today is the local day, and tomorrow is refused" with scenarios {
  with_book(some_cable, () => {
    expect scrap("TZ=HST10 margin 5") == "#4 2027-02-28 set the margin to 5%"
    expect_refused("TZ=HST10 margin 5 --date 2027-03-01", "2027-03-01 is in the future")
    expect scrap("TZ=UTC margin 5 --date 2027-03-01") == "#5 2027-03-01 set the margin to 5%"
    expect run_command("TZ=No/Where margin 5").exit_code == 2
  })
}

test "a wrong command line exits with 2" with scenarios {
  with_book(some_cable, () => {
    for command in [
      "",
      "buy tin 0 5",
      "buy tin -1 5",
      "buy tin 1 -5",
      "weigh cable -1",
      "mix wire",
      "margin 101",
      "margin 5 --before 1 --date 2020-03-01",
      "piles --date 2020-03-01",
      "void 3 --replace 2",
      "price tin -1",
      "sell cable 1 1 --expense -1",
      "sell cable 1 1 --expense 1 --expense 2",
      "buy tin 1 1 --expense -1",
      "buy tin 1 1 --expense 1 --expense 2",
      "buy tin 1 1 --from ''",
      "buy tin 1 1 --from a=b",
      "buy tin 1 1 --from a --from b",
      "mix wire cable=1 --from ridge",
      "sell cable 1 1 --from ridge",
      "price tin 1 --from ridge",
      "margin 5 --from ridge",
      "void 3 --from ridge",
      "piles --from ridge",
      "sales --from ridge",
      "losses --from ridge",
      "log --from ridge",
      "suppliers --from ridge",
    ] {
      expect run_command(command).exit_code == 2
    }
  })
}

test "a damaged book is reported, and left as it is" with scenarios {
  with_book(some_cable, () => {
    write_file("scrap.json", `{"entries":[`)
    outcome = run_command(each("piles", "buy tin 1 1"))
    expect outcome.exit_code == 2 and outcome.stderr.starts_with("scrap: the book is damaged: ")
    expect read_file("scrap.json") == `{"entries":[`
  })
}

test "a book whose entries are impossible is reported, and left as it is" with scenarios {
  with_book(some_cable, () => {
    _ = enter("sell cable 900 700")
    edited = saved_book().replace(`"weight":1000`, `"weight":100`)
    write_file("scrap.json", edited)
    expect run_command(each("piles", "buy tin 1 1", "void 4")) == CommandResult {
      exit_code: 2,
      stderr: "scrap: the book is damaged: #4 2020-03-02 sold 900 cable for 700.00: "
        + "it takes 900 of cable, and the pile has only 100\n",
    }

    expect saved_book() == edited
  })
}

test "--book chooses another book, which a report doesn't create" with scenarios {
  with_book(some_cable, () => {
    expect run_command("piles --book other")
      == CommandResult { exit_code: 2, stderr: "scrap: other: no such file or folder\n" }
    expect enter("margin 12.5 --book other") == "#1 2020-03-02 set the margin to 12.5%"
  })
}

test "whatever fails, an entry is saved whole or not at all" with scenarios {
  with_book(some_cable, () => check_all_or_nothing("sort cable 100 copper=30", reads: ["piles"]))
}

test "whatever fails, an entry isn't voided without its replacement" with scenarios {
  with_book(some_cable, () => check_all_or_nothing("buy cable 900 400 --replace 3", reads: ["log"]))
}

table Concurrent | arguments: Str {
  buy            | "buy cable 100 90"
  sell           | "sell cable 600 500"
  void           | "void 3"
  correct        | "buy cable 900 400 --replace 3 --date 2020-03-01"
  read           | "piles"
}

test "two commands at once act as if one ran after the other" (
  first: Concurrent,
  second: Concurrent,
) with scenarios {
  with_book(some_cable, () => check_concurrent(first.arguments, second.arguments, reads: ["piles"]))
}

test "two commands at once can't both use the last of a supplier's weight" with scenarios {
  with_book(some_cable, () => {
    _ = enter("buy cable 100 50 --from ridge")
    second = each("sort cable 70 --from ridge", "weigh cable 1030 --from ridge", "void 4")
    check_concurrent("sort cable 60 copper=20 --from ridge", second, reads: ["log"])
  })
}
