// What replacing or voiding an entry does to the figures, and what its receipt says.
import server/scenarios { run_command, write_file }
import ../main { enter, enter_all, expect_refused, saved_book, scrap, with_book }
import ./books { collected_loads, some_cable, three_suppliers, with_ridge }

test "a correction reaches the sales and losses that came after it" with scenarios {
  with_book(some_cable, () => {
    _ = enter("sort cable 1000 copper=300")
    _ = enter("sell copper 270 900")
    _ = enter("weigh copper 0")
    expect scrap("buy cable 1000 400 --replace 3") == """
      #3 2020-03-01 (void) bought 1,000 cable for 500.00
      #7 2020-03-01 bought 1,000 cable for 400.00
        sale #5: cost 360.00, profit 540.00 (was 450.00)
        loss #6: 40.00 (was 50.00)
      """
    expect scrap("sell copper 30 100 --before 6") == """
      #8 2020-03-02 sold 30 copper for 100.00
        sale #8: cost 40.00, profit 60.00
        loss #6: 0.00 (was 40.00)
      """
    expect scrap("void 8") == """
      #8 2020-03-02 (void) sold 30 copper for 100.00
        loss #6: 40.00
      """
  })
}

test "a correction can't leave a later entry impossible" with scenarios {
  with_book(some_cable, () => {
    _ = enter("sell cable 900 700")
    broken = "that would break #4 2020-03-02 sold 900 cable for 700.00"
    expect_refused("void 3", "{broken}: there's no pile of cable")
    expect_refused(
      "buy cable 1000 500 --replace 3 --date 2020-03-03",
      "{broken}: there's no pile of cable",
    )
    expect_refused(
      "weigh cable 800 --date 2020-03-01",
      "{broken}: it takes 900 of cable, and the pile has only 800",
    )
    expect_refused("buy tin 1 1 --replace 5", "there's no entry #5")
    _ = scrap("void 4")
    expect_refused("sell cable 1 1 --replace 4", "#4 is already void")
  })
}

test "a price with --before puts right the loss that a free sample caused" with scenarios {
  with_book(some_cable, () => {
    enter_all(["buy copper 10 20", "sell copper 1 0"])
    expect enter("sort cable 1000 copper=300").ends_with("loss #6: 500.00")
    expect scrap("price copper 3 --before 6").ends_with("loss #6: 0.00 (was 500.00)")
  })
}

test "a weighing in place of a job of only waste puts right the loss that it caused"
    with scenarios {
  with_book(some_cable, () => {
    enter_all(["buy copper 10 20", "sort copper 2"])
    expect enter("sort cable 1000 copper=300").ends_with("loss #6: 500.00")
    expect scrap("price copper 3 --before 6") == "#7 2020-03-02 priced copper at 3.0000"
    expect scrap("weigh copper 8 --replace 5").contains("loss #6: 0.00 (was 500.00)")
  })
}

test "voiding a supplier's short weighing reaches the later losses and mixes" with scenarios {
  with_book(three_suppliers, () => {
    expect scrap("mix shred cable=70 copper=20 --expense 5 --date 2020-03-03") == """
      #12 2020-03-03 mixed 70 cable + 20 copper into shred, with 5.00 of expense
        cable: weight 470 -> 400, cost 380.70 -> 324.00
        copper: weight 50 -> 30, cost 116.67 -> 70.00
        shred: weight 0 -> 90, cost 0.00 -> 108.37
      """
    expect scrap("void 7") == """
      #7 2020-03-03 (void) weighed cable at 300, from vale
        cable: weight 400 -> 400, cost 324.00 -> 306.66
        shred: weight 90 -> 90, cost 108.37 -> 105.34
        loss #7: 0.00 (was 55.00)
        loss #9: 92.00 (was 16.20)
        loss #11: 9.67 (was 10.10)
      """
  })
}

test "a truck's late bill reaches the piles and profits, but isn't the supplier's" with scenarios {
  with_book(collected_loads, () => {
    expect scrap("buy cable 1000 500 --expense 90 --replace 1") == """
      #1 2020-03-03 (void) bought 1,000 cable for 500.00, with 60.00 of expense
      #5 2020-03-03 bought 1,000 cable for 500.00, with 90.00 of expense
        cable: weight 900 -> 900, cost 585.30 -> 603.30
        sale #4: cost 412.20, profit 127.80 (was 139.80)
      """
    expect scrap("suppliers") == """
      Supplier  Grade  Bought  Sorted  Short    Paid  Last paid  Pay up to
      ridge     cable     500       0      0  375.00     0.7500          ?
      ridge     steel   2,000       0      0    0.00     0.0000          ?
      """
    expect scrap("piles") == """
      Pile   Weight    Cost
      cable     900  603.30
      steel   2,000   80.00

      In piles          683.30
      In sales' cost    412.20
      In losses           0.00
      Spent           1,095.50
      """
  })
}

test "a correction can drop a purchase's expense, or add one" with scenarios {
  with_book(collected_loads, () => {
    expect scrap("buy cable 1000 500 --replace 1{each("", " --expense 0")}") == """
      #1 2020-03-03 (void) bought 1,000 cable for 500.00, with 60.00 of expense
      #5 2020-03-03 bought 1,000 cable for 500.00
        cable: weight 900 -> 900, cost 585.30 -> 549.30
        sale #4: cost 376.20, profit 163.80 (was 139.80)
      """
    expect scrap("buy cable 1000 500 --expense 60 --replace 5").ends_with("139.80 (was 163.80)")
    expect scrap("log") == """
      #6 2020-03-03 bought 1,000 cable for 500.00, with 60.00 of expense
      #5 2020-03-03 (void) bought 1,000 cable for 500.00
      #1 2020-03-03 (void) bought 1,000 cable for 500.00, with 60.00 of expense
      #2 2020-03-03 bought 500 cable for 375.00, with 40.50 of expense, from ridge
      #3 2020-03-03 bought 2,000 steel for 0.00, with 80.00 of expense, from ridge
      #4 2020-03-03 sold 600 cable for 540.00, with 10.00 of expense
      """
  })
}

test "a correction can add, change or drop a supplier's name" with scenarios {
  with_ridge(() => {
    expect scrap("buy cable 1500 900 --replace 4 --from 'Acme Wire'") == """
      #4 2020-03-03 (void) bought 1,500 cable for 900.00
      #11 2020-03-03 bought 1,500 cable for 900.00, from acme wire
      """
    _ = scrap("buy cable 1500 900 --replace 11 --from cable")
    _ = scrap("buy cable 1500 900 --replace 12")
    log = scrap("log")
    expect log.lines()[3..7].join("\n") == """
      #13 2020-03-03 bought 1,500 cable for 900.00
      #12 2020-03-03 (void) bought 1,500 cable for 900.00, from cable
      #11 2020-03-03 (void) bought 1,500 cable for 900.00, from acme wire
      #4 2020-03-03 (void) bought 1,500 cable for 900.00
      """
  })
}

test "a correction that drops the supplier says so" with scenarios {
  with_book(["margin 20"], () => {
    for _ in 0..2 { _ = enter("buy cable 1000 500 --from ridge") }
    _ = enter("weigh cable 1900 --from ridge")
    expect scrap("buy cable 1000 500 --expense 60 --replace 2") == """
      #2 2020-03-02 (void) bought 1,000 cable for 500.00, from ridge
      #5 2020-03-02 bought 1,000 cable for 500.00, with 60.00 of expense
        cable: weight 1,900 -> 1,900, cost 950.00 -> 1,007.00
        loss #4: 53.00 (was 50.00)
        no longer from ridge
      """
    expect scrap("buy cable 1000 500 --expense 60 --replace 5 --from ridge") == """
      #5 2020-03-02 (void) bought 1,000 cable for 500.00, with 60.00 of expense
      #6 2020-03-02 bought 1,000 cable for 500.00, with 60.00 of expense, from ridge
      """
  })
}

// These are each kind of entry, with each name that it can have.
fn entries_with_names() -> List<(Text, Text?)> {
  var entries: List<(Text, Text?)> = []
  for command in ["buy cable 10 5", "sort cable 10 copper=3", "weigh cable 1190"] {
    entries.push((command, none))
    for name in ["ridge", "acme"] { entries.push(("{command} --from {name}", Text(name))) }
  }

  for command in ["mix bales cable=10", "sell cable 10 9", "price tin 1", "margin 5"] {
    entries.push((command, none))
  }

  entries
}

test "whatever replaces whatever, the receipt warns just when a name gives way to none"
    with scenarios {
  entries = entries_with_names()
  ((first, was), (second, now)) = (each(entries), each(entries))
  with_book(some_cable, () => {
    for name in ["ridge", "acme"] { _ = enter("buy cable 100 50 --from {name}") }
    expect not enter(first).contains("no longer")

    receipt_text = scrap("{second} --replace 6")
    warnings = receipt_text.lines().filter(line => line.contains("no longer"))
    if was is some(name) and now is none {
      expect warnings == ["  no longer from {name}"] and receipt_text.ends_with(warnings[0])
    } else {
      expect warnings.is_empty()
    }

    expect not scrap("void 7").contains("no longer")
  })
}

type Action = buy | sort | mix | sell | weigh | price | margin
type Metal = brass | tin
type Figure = Int where 1 <= it <= 30
type Day = Int where 2 <= it <= 3

// What the owner types in for one entry.
data Slip {
  action: Action,
  metal: Metal,
  weight: Figure,
  money: Figure,
  expense: Figure?,
  is_named: Bool,
}

fn Slip.command(self) -> Text {
  other = if @metal is :brass { "tin" } else { "brass" }
  command: Text = match @action {
    :buy | :sell => "{@action.name} {@metal.name} {@weight} {@money}"
      + (@expense.map(expense => " --expense {expense}") else "")
    :sort => "sort {@metal.name} {@weight + 2} {other}={@weight} {@metal.name}=1 --expense {@money}"
    :mix => "mix {other} {@metal.name}={@weight} --expense {@money}"
    :weigh => "weigh {@metal.name} {@weight}"
    :price => "price {@metal.name} {@money}"
    :margin => "margin {@money}"
  }

  if @is_named and @action is :buy | :sort | :weigh { "{command} --from ridge" } else { command }
}

data Typed { command: Text, day: Day }

fn Typed.dated(self) -> Text { "{@command} --date 2020-03-0{@day}" }

// The reports, without the entries' numbers, which a correction does change.
fn figures(has_margin: Bool) -> List<Text> {
  var shown = ["piles", "sales", "losses", "yields", "suppliers"].map(report => scrap(report))
  if has_margin {
    shown.push(scrap("offers"))
  } else {
    expect_refused("offers", "set a margin first, as in: scrap margin 20")
  }

  text = shown.join("\n")
  text.lines().map(line => line.words().filter(word => not word.starts_with("#")).join(" "))
}

// Starts a new book with these entries. Returns false if one is refused.
fn start_book(entries: [Typed]) -> Bool {
  write_file("scrap.json", `{"entries":[]}`)
  for entry in entries {
    outcome = run_command(entry.dated())
    if outcome.exit_code == 1 { return false }
    expect outcome.exit_code == 0
  }

  true
}

test "a correction is as if its entry had been right, with its own date or with none" (
  work: [(Slip, Day); 5],
  corrections: [(u8, Slip); 3],
) with scenarios {
  with_book([], () => {
    var entries = [
      "margin 20",
      "price brass 2",
      "price tin 5",
      "buy brass 60 70 --from ridge",
      "buy tin 60 190",
    ].map(command => Typed { command, day: 2 })
    expect start_book(entries)
    for (slip, day) in work.sorted_by(pair => pair.1) {
      entry = Typed { command: slip.command(), day }
      if run_command(entry.dated()).exit_code == 0 { entries.push(entry) }
    }

    var numbers = List.filled_by(entries.size, at => at + 1), last_number = entries.size
    for (choice, slip) in corrections {
      at = Int(choice) % entries.size
      var right = copy entries
      right[at].command = slip.command()
      has_margin = right.any(entry => entry.command.starts_with("margin"))

      before = saved_book()
      expected: List<Text>? = if start_book(right) { figures(has_margin) } else { none }

      write_file("scrap.json", before)
      undated = (run_command("{right[at].command} --replace {numbers[at]}"), saved_book())

      write_file("scrap.json", before)
      outcome = run_command("{right[at].dated()} --replace {numbers[at]}")
      if expected is none {
        expect outcome.exit_code == 1 and saved_book() == before
      } else {
        expect outcome.exit_code == 0 and figures(has_margin) == expected
        entries = right
        last_number += 1
        numbers[at] = last_number
      }

      expect (outcome, saved_book()) == undated
    }
  })
}
