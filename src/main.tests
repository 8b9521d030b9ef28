// These tests, and those in scenes/, run the real main on a simulated machine. This file has the
// helpers that they all use, and the tests of the command line.
import server/scenarios { CommandResult, read_file, run_command }
import ./scenes/books { some_cable }

// Runs a command that has to succeed, and returns its output without the last line break.
pub fn scrap(command: Str) -> Text {
  outcome = run_command(command)
  expect outcome.stderr == "" and outcome.exit_code == 0
  outcome.stdout.trim_suffix("\n")
}

// Enters a command on 2020-03-02, unless it says where it goes.
pub fn enter(command: Str) -> Text {
  is_placed = ["--date", "--before", "--replace"].any(option => command.contains(option))
  if is_placed { scrap(command) } else { scrap("{command} --date 2020-03-02") }
}

pub fn enter_all(commands: [Str]) {
  for command in commands { _ = enter(command) }
}

// Enters the commands in a new book, or in the one that's `saved`, and then plays the scene.
pub fn with_book(commands: [Str], saved: [u8]? = none, scene: fn()) {
  files: List<(Str, [u8])> = if saved is some(contents) { [("scrap.json", contents)] } else { [] }
  scenarios.run(main, autostart: false, files: files, () => {
    enter_all(commands)
    scene()
  })
}

// A report's lines after its heading, with no commas and one space between words.
pub fn rows_of(report: Str) -> List<Text> {
  text = scrap(report).replace(",", "")
  text.lines()[1..].map(line => line.words().list().join(" "))
}

pub fn saved_book() -> Text { read_file("scrap.json") else panic("there's no book yet") }

pub fn expect_refused(command: Str, reason: Str) {
  before = read_file("scrap.json")
  expect run_command(command)
    == CommandResult { exit_code: 1, stderr: "scrap: refused: {reason}\n" }
  expect read_file("scrap.json") == before
}

test "a purchase's expense is a total in cents, and is in the help" with scenarios {
  with_book(some_cable, () => {
    expect scrap("buy --help").contains("--expense TOTAL")
    before = saved_book()
    outcome = run_command("buy cable 100 50 --expense {each("@0.05", "0.005")} --date 2020-03-03")
    expect outcome.exit_code == 2 and outcome.stdout == "" and outcome.stderr.contains("decimal")
    expect saved_book() == before
  })
}

// The simulated clock starts just after 09:00 UTC on 2027-03-01.
test "today is the local day, and tomorrow is refused" with scenarios {
  with_book(some_cable, () => {
    expect scrap("TZ=HST10 margin 5") == "#4 2027-02-28 set the margin to 5%"
    expect_refused("TZ=HST10 margin 5 --date 2027-03-01", "2027-03-01 is in the future")
    expect scrap("TZ=UTC margin 5 --date 2027-03-01") == "#5 2027-03-01 set the margin to 5%"
    expect run_command("TZ=No/Where margin 5").exit_code == 2
  })
}

test "a wrong command line exits with 2" with scenarios {
  with_book(some_cable, () => {
    for command in [
      "",
      "buy tin 0 5",
      "buy tin -1 5",
      "buy tin 1 -5",
      "weigh cable -1",
      "mix wire",
      "margin 101",
      "margin 5 --before 1 --date 2020-03-01",
      "piles --date 2020-03-01",
      "void 3 --replace 2",
      "price tin -1",
      "sell cable 1 1 --expense -1",
      "sell cable 1 1 --expense 1 --expense 2",
      "buy tin 1 1 --expense -1",
      "buy tin 1 1 --expense 1 --expense 2",
      "buy tin 1 1 --from ''",
      "buy tin 1 1 --from a=b",
      "buy tin 1 1 --from a --from b",
      "mix wire cable=1 --from ridge",
      "sell cable 1 1 --from ridge",
      "price tin 1 --from ridge",
      "margin 5 --from ridge",
      "void 3 --from ridge",
      "piles --from ridge",
      "sales --from ridge",
      "losses --from ridge",
      "log --from ridge",
      "suppliers --from ridge",
    ] {
      expect run_command(command).exit_code == 2
    }
  })
}

test "--book chooses another book, which a report doesn't create" with scenarios {
  with_book(some_cable, () => {
    expect run_command("piles --book other")
      == CommandResult { exit_code: 2, stderr: "scrap: other: no such file or folder\n" }
    expect enter("margin 12.5 --book other") == "#1 2020-03-02 set the margin to 12.5%"
  })
}
