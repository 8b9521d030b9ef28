// Where an entry goes in the book, with --date, --before and --replace.
import server/scenarios { write_file }
import ../main { enter, expect_refused, saved_book, scrap, with_book }

const sold_brass: [Str] = [
  "buy brass 100 100 --date 2020-03-02",
  "buy brass 100 300 --date 2020-03-03",
  "sell brass 100 400 --date 2020-03-03",
]

test "a correction that repeats its date stays ahead of that day's sale" with scenarios {
  with_book(sold_brass, () => {
    expect scrap("buy brass 100 310 --date 2020-03-03 --replace 2") == """
      #2 2020-03-03 (void) bought 100 brass for 300.00
      #4 2020-03-03 bought 100 brass for 310.00
        brass: weight 100 -> 100, cost 200.00 -> 205.00
        sale #3: cost 205.00, profit 195.00 (was 200.00)
      """
    expect scrap("buy brass 100 320 --date 2020-03-03 --replace 4") == """
      #4 2020-03-03 (void) bought 100 brass for 310.00
      #5 2020-03-03 bought 100 brass for 320.00
        brass: weight 100 -> 100, cost 205.00 -> 210.00
        sale #3: cost 210.00, profit 190.00 (was 195.00)
      """
  })
}

test "a correction that repeats its date reaches all of that day's later work" with scenarios {
  with_book([], () => {
    for command in [
      "price copper 3",
      "buy cable 1000 500",
      "sort cable 1000 copper=300",
      "sell copper 150 450",
      "weigh copper 120",
    ] {
      _ = scrap("{command} --date 2020-03-03")
    }

    expect scrap("buy cable 1000 400 --date 2020-03-03 --replace 2") == """
      #2 2020-03-03 (void) bought 1,000 cable for 500.00
      #6 2020-03-03 bought 1,000 cable for 400.00
        copper: weight 120 -> 120, cost 200.00 -> 160.00
        sale #4: cost 200.00, profit 250.00 (was 200.00)
        loss #5: 40.00 (was 50.00)
      """
    expect scrap("sell copper 165 495 --date 2020-03-03 --replace 4") == """
      #4 2020-03-03 (void) sold 150 copper for 450.00
      #7 2020-03-03 sold 165 copper for 495.00
        sale #7: cost 220.00, profit 275.00
        loss #5: 20.00 (was 40.00)
      """
    expect_refused(
      "sort cable 1000 copper=164 --date 2020-03-03 --replace 3",
      "that would break #7 2020-03-03 sold 165 copper for 495.00: "
        + "it takes 165 of copper, and the pile has only 164",
    )
  })
}

test "a correction that repeats its date doesn't depend on today's" with scenarios {
  with_book(sold_brass, () => {
    // An entry is in the future once the clock or the time zone has been put back.
    write_file("scrap.json", saved_book().replace("2020-03-03", "2999-01-01"))
    correction = "TZ={each("UTC", "No/Where")} buy brass 100 310 --date 2999-01-01 --replace 2"
    expect scrap(correction).ends_with("profit 195.00 (was 200.00)")
    expect_refused(correction, "#2 is already void")
  })
}

test "a correction with another date goes after the others of that day" with scenarios {
  with_book(sold_brass, () => {
    expect scrap("buy brass 100 100 --date 2020-03-03 --replace 1") == """
      #1 2020-03-02 (void) bought 100 brass for 100.00
      #4 2020-03-03 bought 100 brass for 100.00
        brass: weight 100 -> 100, cost 200.00 -> 100.00
        sale #3: cost 300.00, profit 100.00 (was 200.00)
      """
  })
}

test "a correction can't move an entry into the future" with scenarios {
  with_book(sold_brass, () => {
    correction = "sell brass 100 400 --date 2999-01-01 --replace {each(3, 4)}"
    expect_refused(correction, "2999-01-01 is in the future")
  })
}

test "a forgotten purchase goes before the sale that it names, even a corrected one"
    with scenarios {
  with_book(sold_brass, () => {
    _ = scrap("sell brass 100 410 --replace 3 --date {each("2020-03-03", "2020-03-02")}")
    _ = scrap("void 2")
    _ = scrap("buy brass 100 300 --before 3")
    expect scrap("sales").ends_with("410.00  200.00  210.00")
  })
}

// Entry 3 was misdated by a year, and entry 4 corrects that.
const corrected_year: [Str] = [
  "buy brass 100 100 --date 2020-01-02",
  "sell brass 100 150 --date 2020-06-01",
  "buy brass 100 200 --date 2020-01-05",
  "buy brass 100 200 --replace 3 --date 2021-01-05",
]

// Entry 5 then corrects its amount.
const corrected_twice: List<Str> =
  corrected_year + ["buy brass 100 220 --replace 4", "sell brass 100 400 --date 2021-01-05"]

test "--before doesn't use a date that has been corrected" with scenarios {
  with_book(corrected_twice, () => {
    expect scrap("buy brass 100 300 --before {each(3, 4, 5)}") == """
      #7 2021-01-05 bought 100 brass for 300.00
        brass: weight 0 -> 100, cost 0.00 -> 260.00
        sale #6: cost 260.00, profit 140.00 (was 180.00)
      """
  })
}

test "--before an earlier version of the entry that's replaced keeps the corrected date"
    with scenarios {
  with_book(corrected_twice, () => {
    expect scrap("buy brass 100 230 --replace 5 --before {each(3, 4, 5)}") == """
      #5 2021-01-05 (void) bought 100 brass for 220.00
      #7 2021-01-05 bought 100 brass for 230.00
        sale #6: cost 230.00, profit 170.00 (was 180.00)
      """
  })
}

test "--before the misdated entry keeps its first correction's date, when that's replaced"
    with scenarios {
  with_book(corrected_year, () => {
    _ = enter("sell brass 100 400 --date 2021-01-05")
    expect scrap("buy brass 100 230 --replace 4 --before 3") == """
      #4 2021-01-05 (void) bought 100 brass for 200.00
      #6 2021-01-05 bought 100 brass for 230.00
        sale #5: cost 230.00, profit 170.00 (was 200.00)
      """
  })
}

test "--before an entry whose corrections are all void goes just before that entry" with scenarios {
  with_book(corrected_twice, () => {
    for command in ["void 6", "void 5"] { _ = scrap(command) }
    expect scrap("margin 20 --before 3") == "#7 2020-01-05 set the margin to 20%"
    expect scrap("margin 20 --before 4") == "#8 2021-01-05 set the margin to 20%"
  })
}

type Day = Int where 2 <= it <= 3

// A revision may correct an entry, and may go before an entry, by any number that that has had.
type Revision = correct(u8) | redate(u8, Day) | move_before(u8, u8) | slip_in(u8)

// The number and the date of each entry that stands, in order.
fn standing_entries() -> List<(Int, Text)> {
  log = scrap("log")
  log.lines().filter(line => not line.contains("(void)")).map(line => {
    words = line.words().list()
    (words[0].trim_prefix("#").to_int() else panic("a line has no number"), Text(words[1]))
  })
}

// Margins are never refused.
test "--before goes just before an entry as it stands, by any number that the entry has had" (
  revisions: [Revision; 8],
) with scenarios {
  with_book(["margin 1 --date 2020-03-02", "margin 2 --date 2020-03-03"], () => {
    // For each number that has been given out, the one that its entry has now.
    var current: List<Int> = [1, 2]
    for revision in revisions {
      count = current.size
      (replaced, named): (Int?, Int?) = match revision {
        :correct(which) | :redate(which, _) => (current[Int(which) % count], none)
        :move_before(which, other) => (current[Int(which) % count], 1 + Int(other) % count)
        :slip_in(other) => (none, 1 + Int(other) % count)
      }

      var command: Text = "margin 5", expected = standing_entries()
      if replaced is some(number) { command += " --replace {number}" }
      if named is some(number) { command += " --before {number}" }
      if revision is :redate(_, day) { command += " --date 2020-03-0{day}" }
      _ = scrap(command)

      if named is some(number) {
        at = expected.find_where(entry => entry.0 == current[number - 1]) else panic("it's lost")
        expected.insert(at, (count + 1, expected[at].1))
        expect standing_entries() == expected.filter(entry => entry.0 != replaced)
      }

      current = current.map(number => if number == replaced { count + 1 } else { number })
      current.push(count + 1)
    }
  })
}
