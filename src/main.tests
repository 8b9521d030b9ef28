// These tests, and those in scenes/, run the real main on a simulated machine. This file has the
// helpers that they all use, and the tests of the command line.
import server/scenarios {
  CommandResult, check_all_or_nothing, check_concurrent, read_file, run_command, write_file,
}
import ./scenes/books { collected_loads, some_cable }

// Runs a command that has to succeed, and returns its output without the last line break.
pub fn scrap(command: Str) -> Text {
  outcome = run_command(command)
  expect outcome.stderr == "" and outcome.exit_code == 0
  outcome.stdout.trim_suffix("\n")
}

// Enters a command on 2020-03-02, unless it says where it goes.
pub fn enter(command: Str) -> Text {
  is_placed = ["--date", "--before", "--replace"].any(option => command.contains(option))
  if is_placed { scrap(command) } else { scrap("{command} --date 2020-03-02") }
}

pub fn enter_all(commands: [Str]) {
  for command in commands { _ = enter(command) }
}

// Enters the commands in a new book, or in the one that's `saved`, and then plays the scene.
pub fn with_book(commands: [Str], saved: [u8]? = none, scene: fn()) {
  files: List<(Str, [u8])> = if saved is some(contents) { [("scrap.json", contents)] } else { [] }
  scenarios.run(main, autostart: false, files: files, () => {
    enter_all(commands)
    scene()
  })
}

// A report's lines after its heading, with no commas and one space between words.
pub fn rows_of(report: Str) -> List<Text> {
  text = scrap(report).replace(",", "")
  text.lines()[1..].map(line => line.words().list().join(" "))
}

pub fn saved_book() -> Text { read_file("scrap.json") else panic("there's no book yet") }

pub fn expect_refused(command: Str, reason: Str) {
  before = read_file("scrap.json")
  expect run_command(command)
    == CommandResult { exit_code: 1, stderr: "scrap: refused: {reason}\n" }
  expect read_file("scrap.json") == before
}

test "cost follows a load from its purchase to its sale" with scenarios {
  with_book(some_cable, () => {
    expect enter("sort Cable 1000 copper=300 aluminum=200 --expense 100") == """
      #4 2020-03-02 sorted 1,000 cable into 300 copper + 200 aluminum, with 100.00 of expense
        aluminum: weight 0 -> 200, cost 0.00 -> 60.00
        cable: weight 1,000 -> 0, cost 500.00 -> 0.00
        copper: weight 0 -> 300, cost 0.00 -> 540.00
      """
    expect enter("weigh copper 290") == """
      #5 2020-03-02 weighed copper at 290
        copper: weight 300 -> 290, cost 540.00 -> 522.00
        loss #5: 18.00
      """
    expect enter("mix 'light metal' copper=10 aluminum=200") == """
      #6 2020-03-02 mixed 10 copper + 200 aluminum into light metal
        aluminum: weight 200 -> 0, cost 60.00 -> 0.00
        copper: weight 290 -> 280, cost 522.00 -> 504.00
        light metal: weight 0 -> 210, cost 0.00 -> 78.00
      """
    expect enter("sell copper 200 @3.10 --expense 20") == """
      #7 2020-03-02 sold 200 copper for 620.00, with 20.00 of expense
        copper: weight 280 -> 80, cost 504.00 -> 144.00
        sale #7: cost 380.00, profit 240.00
      """
    expect scrap("piles") == """
      Pile         Weight    Cost
      copper           80  144.00
      light metal     210   78.00

      In piles        222.00
      In sales' cost  380.00
      In losses        18.00
      Spent           620.00
      """
  })
}

test "the reports show each profit and loss, from a date if one is given" with scenarios {
  with_book(some_cable, () => {
    _ = enter("sell cable 100 80")
    _ = enter("sort cable 10 --expense 2")
    _ = scrap("sell cable 200 @0.45 --date 2020-03-03")
    _ = scrap("weigh cable 650 --date 2020-03-03")
    expect scrap("sales") == """
      Sale   Date        Grade  Weight  Received    Cost  Profit
      #4     2020-03-02  cable     100     80.00   50.00   30.00
      #6     2020-03-03  cable     200     90.00  100.00  -10.00
      Total                               170.00  150.00   20.00
      """
    expect scrap("losses") == """
      Loss   Date        Grade  Weight   Cost  Cause
      #5     2020-03-02  cable      10   7.00  yielded no value
      #7     2020-03-03  cable      40  20.00  weighed short
      Total                             27.00
      """
    expect scrap("sales --since 2020-03-03").ends_with("    90.00  100.00  -10.00")
    expect scrap("losses --since 2020-03-03").ends_with("    20.00")
    expect scrap("log --since 2020-03-03") == """
      #6 2020-03-03 sold 200 cable for 90.00
      #7 2020-03-03 weighed cable at 650
      """
  })
}

const saved_correction: [u8] = embed "fixtures/correction_at_end_of_day.json"

test "a correction that was saved at the end of its day stays there" with scenarios {
  with_book([], saved: saved_correction, () => {
    _ = scrap("margin 20 --date 2020-03-03")
    expect scrap("log") == """
      #1 2020-03-02 bought 100 brass for 100.00
      #2 2020-03-03 (void) bought 100 brass for 300.00
      #3 2020-03-03 sold 100 brass for 400.00
      #4 2020-03-03 bought 100 brass for 310.00
      #5 2020-03-03 set the margin to 20%
      """
    expect scrap("sales").ends_with("400.00  100.00  300.00")

    // The owner can still move it.
    expect scrap("buy brass 100 310 --replace 4 --before 2").ends_with("profit 195.00 (was 300.00)")
  })
}

test "a purchase's expense is on its receipt, and goes on its pile" with scenarios {
  with_book([], () => {
    expect enter(collected_loads[0]) == """
      #1 2020-03-03 bought 1,000 cable for 500.00, with 60.00 of expense
        cable: weight 0 -> 1,000, cost 0.00 -> 560.00
      """
    expect enter(collected_loads[1]) == """
      #2 2020-03-03 bought 500 cable for 375.00, with 40.50 of expense, from ridge
        cable: weight 1,000 -> 1,500, cost 560.00 -> 975.50
      """
    expect enter(collected_loads[2]) == """
      #3 2020-03-03 bought 2,000 steel for 0.00, with 80.00 of expense, from ridge
        steel: weight 0 -> 2,000, cost 0.00 -> 80.00
      """
    expect enter(collected_loads[3]) == """
      #4 2020-03-03 sold 600 cable for 540.00, with 10.00 of expense
        cable: weight 1,500 -> 900, cost 975.50 -> 585.30
        sale #4: cost 400.20, profit 139.80
      """
  })
}

test "a purchase's expense is a total in cents, and is in the help" with scenarios {
  with_book(some_cable, () => {
    expect scrap("buy --help").contains("--expense TOTAL")
    before = saved_book()
    outcome = run_command("buy cable 100 50 --expense {each("@0.05", "0.005")} --date 2020-03-03")
    expect outcome.exit_code == 2 and outcome.stdout == "" and outcome.stderr.contains("decimal")
    expect saved_book() == before
  })
}

const saved_without_freight: [u8] = embed "fixtures/before_freight.json"

// These are the figures that were printed by the build that saved the book.
test "a book that was saved before purchases had expenses keeps its figures" with scenarios {
  with_book([], saved: saved_without_freight, () => {
    if each(false, true) { _ = scrap("margin 20") }  // This saves the book again.
    expect rows_of("piles") == [
      "cable 400 224.00",
      "copper 50 72.00",
      "",
      "In piles 296.00",
      "In sales' cost 298.00",
      "In losses 56.00",
      "Spent 650.00",
    ]
    expect rows_of("sales")[0] == "#6 2020-03-03 copper 200 600.00 298.00 302.00"
    expect rows_of("losses")[0] == "#4 2020-03-03 cable 100 56.00 weighed short"
    expect rows_of("suppliers") == ["ridge cable 1000 500 100 560.00 0.5600 0.9135"]
  })
}

test "a refused entry changes nothing" with scenarios {
  with_book(some_cable, () => {
    expect_refused("sell cable 1001 5", "it takes 1,001 of cable, and the pile has only 1,000")
    expect_refused("sort cabel 5 tin=1", "there's no pile of cabel")
    expect_refused("sort cable 5 copper=6", "the products weigh 6, and only 5 went in")
    expect_refused(
      "sort cable 5 tin=1 --date 2020-03-02",
      "dividing its cost needs a price for tin, dated 2020-03-02 or earlier",
    )
    expect_refused("mix wire cable=5 tin=1", "there's no pile of tin")
    expect_refused("buy tin 1 1 --date 2999-01-01", "2999-01-01 is in the future")
    expect_refused("buy tin 1e15 @1e14", "the amount is too large to keep")
    expect_refused("buy tin 1 92233720368547758", "a total or a price would be too large to keep")
    expect_refused("buy tin 1 5e16 --expense 5e16", "a total or a price would be too large to keep")
  })
}

test "a correction that lacks a price says how to get one ahead of it" with scenarios {
  with_book(some_cable, () => {
    _ = enter("sort cable 1000 copper=300")
    correction = "sort cable 1000 copper=300 tin=5 --replace 4"
    expect_refused(correction, "dividing its cost needs a price for tin, entered with --before 4")
    _ = scrap("price tin 2 --before 4")
    expect scrap(correction).contains("tin: weight 0 -> 5")
  })
}

// Runs a command that's refused for want of a price, and enters one just as the refusal says.
fn expect_advice_to_work(command: Str) {
  outcome = run_command(command)
  (_, wanted) = outcome.stderr.trim().cut_text("needs a price for ")
  expect outcome.exit_code == 1
  advice = wanted else panic("it wasn't refused for a price")
  _ = match advice.replace(",", "").words().list() {
    [grade, "dated", date, "or", "earlier"] => scrap("price {grade} 2 --date {date}")
    [grade, "entered", "with", "--before", number] => scrap("price {grade} 2 --before {number}")
    else => panic("the refusal gives no advice")
  }

  _ = scrap(command)
}

test "doing what a refusal for a missing price says is enough, wherever the job is" with scenarios {
  with_book(some_cable, () => {
    _ = enter("sort cable 100 copper=30")
    _ = enter("sell cable 100 80")
    _ = scrap("sell cable 100 90 --replace 5 {each("", "--date 2020-03-03", "--before 4")}")
    job = "sort cable 100 tin=5"
    expect_advice_to_work(
      each(
        job,
        "{job} --date 2020-03-01",
        "{job} --date 2020-03-02",
        "{job} --before 4",
        "{job} --before 5",
        "{job} --replace 4",
        "{job} --replace 6",
        "{job} --replace 4 --date 2020-03-01",
        "{job} --replace 6 --before 4",
        "{job} --replace 6 --before 5",
        "void 1",
        "price lead 3 --replace 1",
        "price copper 3 --replace 1 --date 2020-03-02",
      )
    )
  })
}

test "a pasted no-break space doesn't start a second pile of a grade" with scenarios {
  with_book(some_cable, () => {
    _ = enter("buy 'mixed cable' 100 100")
    expect_refused(
      "buy 'mixed\u{a0}cable' 100 300",
      "mixed\u{a0}cable looks just like another grade, but for an unusual space or an invisible "
        + "character. Copy that one's name from the log",
    )
  })
}

test "a saved book that has both spellings keeps both piles" with scenarios {
  with_book(some_cable, () => {
    _ = enter("buy 'mixed cable' 100 100")
    _ = enter("buy other 100 300")
    write_file("scrap.json", saved_book().replace("other", "mixed\u{a0}cable"))
    expect enter("mix 'mixed cable' 'mixed\u{a0}cable=100'").contains("cost 100.00 -> 400.00")
  })
}

// These all print as "bare wire".
table Spelling | typed: Str {
  plain        | "bare wire"
  no_break     | "bare\u{a0}wire"
  narrow       | "bare\u{202f}wire"
  padded       | "bare \u{3000}wire"
  zero_width   | "bare wire\u{200b}"
  soft_hyphen  | "ba\u{ad}re wire"
}

test "however a grade comes into the book, no second one can look just like it" (
  spellings: [(Spelling, u8); 2],
) with scenarios {
  with_book(some_cable, () => {
    _ = enter("margin 20")
    commands = ["buy 'G' 1 1", "price 'G' 1", "mix 'G' cable=1", "price 'G' 1 --before 1"]
    for (spelling, way) in spellings {
      outcome = run_command(commands[Int(way) % commands.size].replace("G", spelling.typed))
      expect outcome.exit_code == if spelling == spellings[0].0 { 0 } else { 1 }
    }

    expect rows_of("offers").count(row => row.starts_with("ba")) == 1
  })
}

test "no supplier can look just like another, though one can look like a grade" (
  first: Spelling,
  second: Spelling,
) with scenarios {
  with_book(some_cable, () => {
    _ = enter("buy 'bare wire' 1 1 --from '{first.typed}'")
    command = "buy tin 1 1 --from '{second.typed}' {each("", "--before 1")}"
    outcome = run_command(command)
    expect outcome.exit_code == if first == second { 0 } else { 1 }
    expect outcome.stderr.contains("looks just like another supplier") == (first != second)
  })
}

// The simulated clock starts just after 09:00 UTC on 2027-03-01.
test "today is the local day, and tomorrow is refused" with scenarios {
  with_book(some_cable, () => {
    expect scrap("TZ=HST10 margin 5") == "#4 2027-02-28 set the margin to 5%"
    expect_refused("TZ=HST10 margin 5 --date 2027-03-01", "2027-03-01 is in the future")
    expect scrap("TZ=UTC margin 5 --date 2027-03-01") == "#5 2027-03-01 set the margin to 5%"
    expect run_command("TZ=No/Where margin 5").exit_code == 2
  })
}

test "a wrong command line exits with 2" with scenarios {
  with_book(some_cable, () => {
    for command in [
      "",
      "buy tin 0 5",
      "buy tin -1 5",
      "buy tin 1 -5",
      "weigh cable -1",
      "mix wire",
      "margin 101",
      "margin 5 --before 1 --date 2020-03-01",
      "piles --date 2020-03-01",
      "void 3 --replace 2",
      "price tin -1",
      "sell cable 1 1 --expense -1",
      "sell cable 1 1 --expense 1 --expense 2",
      "buy tin 1 1 --expense -1",
      "buy tin 1 1 --expense 1 --expense 2",
      "buy tin 1 1 --from ''",
      "buy tin 1 1 --from a=b",
      "buy tin 1 1 --from a --from b",
      "mix wire cable=1 --from ridge",
      "sell cable 1 1 --from ridge",
      "price tin 1 --from ridge",
      "margin 5 --from ridge",
      "void 3 --from ridge",
      "piles --from ridge",
      "sales --from ridge",
      "losses --from ridge",
      "log --from ridge",
      "suppliers --from ridge",
    ] {
      expect run_command(command).exit_code == 2
    }
  })
}

test "a damaged book is reported, and left as it is" with scenarios {
  with_book(some_cable, () => {
    write_file("scrap.json", `{"entries":[`)
    outcome = run_command(each("piles", "buy tin 1 1"))
    expect outcome.exit_code == 2 and outcome.stderr.starts_with("scrap: the book is damaged: ")
    expect read_file("scrap.json") == `{"entries":[`
  })
}

test "a book whose entries are impossible is reported, and left as it is" with scenarios {
  with_book(some_cable, () => {
    _ = enter("sell cable 900 700")
    edited = saved_book().replace(`"weight":1000`, `"weight":100`)
    write_file("scrap.json", edited)
    expect run_command(each("piles", "buy tin 1 1", "void 4")) == CommandResult {
      exit_code: 2,
      stderr: "scrap: the book is damaged: #4 2020-03-02 sold 900 cable for 700.00: "
        + "it takes 900 of cable, and the pile has only 100\n",
    }

    expect saved_book() == edited
  })
}

test "--book chooses another book, which a report doesn't create" with scenarios {
  with_book(some_cable, () => {
    expect run_command("piles --book other")
      == CommandResult { exit_code: 2, stderr: "scrap: other: no such file or folder\n" }
    expect enter("margin 12.5 --book other") == "#1 2020-03-02 set the margin to 12.5%"
  })
}

test "whatever fails, an entry is saved whole or not at all" with scenarios {
  with_book(some_cable, () => check_all_or_nothing("sort cable 100 copper=30", reads: ["piles"]))
}

test "whatever fails, an entry isn't voided without its replacement" with scenarios {
  with_book(some_cable, () => check_all_or_nothing("buy cable 900 400 --replace 3", reads: ["log"]))
}

table Concurrent | arguments: Str {
  buy            | "buy cable 100 90"
  sell           | "sell cable 600 500"
  void           | "void 3"
  correct        | "buy cable 900 400 --replace 3 --date 2020-03-01"
  read           | "piles"
}

test "two commands at once act as if one ran after the other" (
  first: Concurrent,
  second: Concurrent,
) with scenarios {
  with_book(some_cable, () => check_concurrent(first.arguments, second.arguments, reads: ["piles"]))
}

test "two commands at once can't both use the last of a supplier's weight" with scenarios {
  with_book(some_cable, () => {
    _ = enter("buy cable 100 50 --from ridge")
    second = each("sort cable 70 --from ridge", "weigh cable 1030 --from ridge", "void 4")
    check_concurrent("sort cable 60 copper=20 --from ridge", second, reads: ["log"])
  })
}
