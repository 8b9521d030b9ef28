// Books that are old or damaged, saves that fail, and commands that run at the same time.
import server/scenarios {
  CommandResult, check_all_or_nothing, check_concurrent, read_file, run_command, write_file,
}
import ../main { enter, rows_of, saved_book, scrap, with_book }
import ./books { some_cable }

const saved_correction: [u8] = embed "../fixtures/correction_at_end_of_day.json"

test "a correction that was saved at the end of its day stays there" with scenarios {
  with_book([], saved: saved_correction, () => {
    _ = scrap("margin 20 --date 2020-03-03")
    expect scrap("log") == """
      #1 2020-03-02 bought 100 brass for 100.00
      #2 2020-03-03 (void) bought 100 brass for 300.00
      #3 2020-03-03 sold 100 brass for 400.00
      #4 2020-03-03 bought 100 brass for 310.00
      #5 2020-03-03 set the margin to 20%
      """
    expect scrap("sales").ends_with("400.00  100.00  300.00")

    // The owner can still move it.
    expect scrap("buy brass 100 310 --replace 4 --before 2").ends_with("profit 195.00 (was 300.00)")
  })
}

const saved_without_freight: [u8] = embed "../fixtures/before_freight.json"

// These are the figures that were printed by the build that saved the book.
test "a book that was saved before purchases had expenses keeps its figures" with scenarios {
  with_book([], saved: saved_without_freight, () => {
    if each(false, true) { _ = scrap("margin 20") }  // This saves the book again.
    expect rows_of("piles") == [
      "cable 400 224.00",
      "copper 50 72.00",
      "",
      "In piles 296.00",
      "In sales' cost 298.00",
      "In losses 56.00",
      "Spent 650.00",
    ]
    expect rows_of("sales")[0] == "#6 2020-03-03 copper 200 600.00 298.00 302.00"
    expect rows_of("losses")[0] == "#4 2020-03-03 cable 100 56.00 weighed short"
    expect rows_of("suppliers") == ["ridge cable 1000 500 100 560.00 0.5600 0.9135"]
  })
}

test "a damaged book is reported, and left as it is" with scenarios {
  with_book(some_cable, () => {
    write_file("scrap.json", `{"entries":[`)
    outcome = run_command(each("piles", "buy tin 1 1"))
    expect outcome.exit_code == 2 and outcome.stderr.starts_with("scrap: the book is damaged: ")
    expect read_file("scrap.json") == `{"entries":[`
  })
}

test "a book whose entries are impossible is reported, and left as it is" with scenarios {
  with_book(some_cable, () => {
    _ = enter("sell cable 900 700")
    edited = saved_book().replace(`"weight":1000`, `"weight":100`)
    write_file("scrap.json", edited)
    expect run_command(each("piles", "buy tin 1 1", "void 4")) == CommandResult {
      exit_code: 2,
      stderr: "scrap: the book is damaged: #4 2020-03-02 sold 900 cable for 700.00: "
        + "it takes 900 of cable, and the pile has only 100\n",
    }

    expect saved_book() == edited
  })
}

test "whatever fails, an entry is saved whole or not at all" with scenarios {
  with_book(some_cable, () => check_all_or_nothing("sort cable 100 copper=30", reads: ["piles"]))
}

test "whatever fails, an entry isn't voided without its replacement" with scenarios {
  with_book(some_cable, () => check_all_or_nothing("buy cable 900 400 --replace 3", reads: ["log"]))
}

table Concurrent | arguments: Str {
  buy            | "buy cable 100 90"
  sell           | "sell cable 600 500"
  void           | "void 3"
  correct        | "buy cable 900 400 --replace 3 --date 2020-03-01"
  read           | "piles"
}

test "two commands at once act as if one ran after the other" (
  first: Concurrent,
  second: Concurrent,
) with scenarios {
  with_book(some_cable, () => check_concurrent(first.arguments, second.arguments, reads: ["piles"]))
}

test "two commands at once can't both use the last of a supplier's weight" with scenarios {
  with_book(some_cable, () => {
    _ = enter("buy cable 100 50 --from ridge")
    second = each("sort cable 70 --from ridge", "weigh cable 1030 --from ridge", "void 4")
    check_concurrent("sort cable 60 copper=20 --from ridge", second, reads: ["log"])
  })
}
