// Entries that are refused, and the advice that a refusal gives.
import server/scenarios { run_command }
import ../main { enter, expect_refused, scrap, with_book }
import ./books { some_cable }

test "a refused entry changes nothing" with scenarios {
  with_book(some_cable, () => {
    expect_refused("sell cable 1001 5", "it takes 1,001 of cable, and the pile has only 1,000")
    expect_refused("sort cabel 5 tin=1", "there's no pile of cabel")
    expect_refused("sort cable 5 copper=6", "the products weigh 6, and only 5 went in")
    expect_refused(
      "sort cable 5 tin=1 --date 2020-03-02",
      "dividing its cost needs a price for tin, dated 2020-03-02 or earlier",
    )
    expect_refused("mix wire cable=5 tin=1", "there's no pile of tin")
    expect_refused("buy tin 1 1 --date 2999-01-01", "2999-01-01 is in the future")
    expect_refused("buy tin 1e15 @1e14", "the amount is too large to keep")
    expect_refused("buy tin 1 92233720368547758", "a total or a price would be too large to keep")
    expect_refused("buy tin 1 5e16 --expense 5e16", "a total or a price would be too large to keep")
  })
}

test "a correction that lacks a price says how to get one ahead of it" with scenarios {
  with_book(some_cable, () => {
    _ = enter("sort cable 1000 copper=300")
    correction = "sort cable 1000 copper=300 tin=5 --replace 4"
    expect_refused(correction, "dividing its cost needs a price for tin, entered with --before 4")
    _ = scrap("price tin 2 --before 4")
    expect scrap(correction).contains("tin: weight 0 -> 5")
  })
}

// Runs a command that's refused for want of a price, and enters one just as the refusal says.
fn expect_advice_to_work(command: Str) {
  outcome = run_command(command)
  (_, wanted) = outcome.stderr.trim().cut_text("needs a price for ")
  expect outcome.exit_code == 1
  advice = wanted else panic("it wasn't refused for a price")
  _ = match advice.replace(",", "").words().list() {
    [grade, "dated", date, "or", "earlier"] => scrap("price {grade} 2 --date {date}")
    [grade, "entered", "with", "--before", number] => scrap("price {grade} 2 --before {number}")
    else => panic("the refusal gives no advice")
  }

  _ = scrap(command)
}

test "doing what a refusal for a missing price says is enough, wherever the job is" with scenarios {
  with_book(some_cable, () => {
    _ = enter("sort cable 100 copper=30")
    _ = enter("sell cable 100 80")
    _ = scrap("sell cable 100 90 --replace 5 {each("", "--date 2020-03-03", "--before 4")}")
    job = "sort cable 100 tin=5"
    expect_advice_to_work(
      each(
        job,
        "{job} --date 2020-03-01",
        "{job} --date 2020-03-02",
        "{job} --before 4",
        "{job} --before 5",
        "{job} --replace 4",
        "{job} --replace 6",
        "{job} --replace 4 --date 2020-03-01",
        "{job} --replace 6 --before 4",
        "{job} --replace 6 --before 5",
        "void 1",
        "price lead 3 --replace 1",
        "price copper 3 --replace 1 --date 2020-03-02",
      )
    )
  })
}
