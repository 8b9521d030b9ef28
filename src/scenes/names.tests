// Names of grades and suppliers that look alike.
import server/scenarios { run_command, write_file }
import ../main { enter, expect_refused, rows_of, saved_book, with_book }
import ./books { some_cable }

test "a pasted no-break space doesn't start a second pile of a grade" with scenarios {
  with_book(some_cable, () => {
    _ = enter("buy 'mixed cable' 100 100")
    expect_refused(
      "buy 'mixed\u{a0}cable' 100 300",
      "mixed\u{a0}cable looks just like another grade, but for an unusual space or an invisible "
        + "character. Copy that one's name from the log",
    )
  })
}

test "a saved book that has both spellings keeps both piles" with scenarios {
  with_book(some_cable, () => {
    _ = enter("buy 'mixed cable' 100 100")
    _ = enter("buy other 100 300")
    write_file("scrap.json", saved_book().replace("other", "mixed\u{a0}cable"))
    expect enter("mix 'mixed cable' 'mixed\u{a0}cable=100'").contains("cost 100.00 -> 400.00")
  })
}

// These all print as "bare wire".
table Spelling | typed: Str {
  plain        | "bare wire"
  no_break     | "bare\u{a0}wire"
  narrow       | "bare\u{202f}wire"
  padded       | "bare \u{3000}wire"
  zero_width   | "bare wire\u{200b}"
  soft_hyphen  | "ba\u{ad}re wire"
}

test "however a grade comes into the book, no second one can look just like it" (
  spellings: [(Spelling, u8); 2],
) with scenarios {
  with_book(some_cable, () => {
    _ = enter("margin 20")
    commands = ["buy 'G' 1 1", "price 'G' 1", "mix 'G' cable=1", "price 'G' 1 --before 1"]
    for (spelling, way) in spellings {
      outcome = run_command(commands[Int(way) % commands.size].replace("G", spelling.typed))
      expect outcome.exit_code == if spelling == spellings[0].0 { 0 } else { 1 }
    }

    expect rows_of("offers").count(row => row.starts_with("ba")) == 1
  })
}

test "no supplier can look just like another, though one can look like a grade" (
  first: Spelling,
  second: Spelling,
) with scenarios {
  with_book(some_cable, () => {
    _ = enter("buy 'bare wire' 1 1 --from '{first.typed}'")
    command = "buy tin 1 1 --from '{second.typed}' {each("", "--before 1")}"
    outcome = run_command(command)
    expect outcome.exit_code == if first == second { 0 } else { 1 }
    expect outcome.stderr.contains("looks just like another supplier") == (first != second)
  })
}
