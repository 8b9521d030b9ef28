// What is kept about each supplier, and when an entry may name one.
import server/scenarios
import ../main { enter, expect_refused, rows_of, scrap, with_book }
import ./books { ridge_load, saved_without_suppliers, some_cable, three_suppliers, with_ridge }

test "a receipt names the supplier, in a book from before there were any" with scenarios {
  with_book([], saved: saved_without_suppliers, () => {
    expect enter(ridge_load[0]) == """
      #8 2020-03-04 bought 1,000 cable for 750.00, from ridge
        cable: weight 500 -> 1,500, cost 300.00 -> 1,050.00
      """
    expect enter(ridge_load[1]) == """
      #9 2020-03-04 weighed cable at 1,400, from ridge
        cable: weight 1,500 -> 1,400, cost 1,050.00 -> 980.00
        loss #9: 70.00
      """
    expect enter(ridge_load[2]) == """
      #10 2020-03-04 sorted 900 cable into 225 copper, with 135.00 of expense, from ridge
        cable: weight 1,400 -> 500, cost 980.00 -> 350.00
        copper: weight 450 -> 675, cost 675.00 -> 1,440.00
      """
  })
}

fn more_than_ridge_has(weight: Str, left: Str) -> Text {
  "it counts {weight} of cable as ridge's, and only {left} of theirs isn't already sorted or short"
}

test "a supplier's weight sorted and short can't exceed what was bought from them" with scenarios {
  with_ridge(() => {
    expect_refused(
      "{each("sort cable 100 copper=25", "weigh cable 400")} --date 2020-03-04 --from ridge",
      more_than_ridge_has("100", "0"),
    )

    // That comes before a pile that's too small, or a missing price.
    expect_refused("sort cable 501 tin=1 --from ridge", more_than_ridge_has("501", "0"))

    // A weighing that isn't short blames nothing, and unnamed entries don't count.
    for command in [
      "weigh cable 500 --from ridge",
      "weigh cable 600 --from ridge",
      "buy cable 10 5 --from ridge",
      "buy cable 50 5",
      "sort cable 100 copper=25",
      "weigh cable 400",
    ] {
      _ = scrap(command)
    }

    expect_refused("sort cable 10.001 --from ridge", more_than_ridge_has("10.001", "10"))
    _ = scrap("sort cable 10 --from ridge")
  })
}

test "a named job or weighing needs a purchase of that grade from them by then" with scenarios {
  with_ridge(() => {
    command = each("sort G 1", "weigh G 9000")
    for (grade, options, supplier) in [
      ("cable", "", "acme"),
      ("brass", "", "ridge"),
      ("tin", "", "ridge"),
      ("cable", "--before 8", "ridge"),
      ("cable", "--date 2020-03-03", "ridge"),
    ] {
      expect_refused(
        "{command.replace("G", grade)} {options} --from {supplier}",
        "no {grade} has been bought from {supplier} by then",
      )
    }
  })
}

test "a change can't leave a later named entry without its purchase" with scenarios {
  with_ridge(() => {
    expect_refused(
      each("void 8", "buy cable 1000 750 --replace 8", "buy cable 1000 750 --replace 8 --from b"),
      "that would break #9 2020-03-04 weighed cable at 1,400, from ridge: "
        + "no cable has been bought from ridge by then",
    )

    // This makes the weighing short by one more.
    expect_refused(
      "buy cable 1 1 --before 9",
      "that would break #10 2020-03-04 sorted 900 cable into 225 copper, with 135.00 of expense, "
        + "from ridge: {more_than_ridge_has("900", "899")}",
    )
  })
}

test "a supplier's yields are their own jobs', which also count in the yard's" with scenarios {
  with_ridge(() => {
    expect scrap("yields --from ridge") == """
      Grade  Jobs  Sorted  Product   Yield
      cable     1     900  copper   25.00%
                           (waste)  75.00%
      """
    expect rows_of("yields")[0] == "cable 2 1900 copper 35.53%"
    _ = scrap("buy cable 1 1 --from acme")
    expect rows_of("yields --from acme").is_empty()
  })
}

test "each supplier's totals are shown beside what to pay them" with scenarios {
  with_ridge(() => {
    _ = scrap("buy cable 1500 900 --replace 4 --from 'Acme Wire'")
    expect scrap("suppliers") == """
      Supplier   Grade  Bought  Sorted  Short    Paid  Last paid  Pay up to
      acme wire  cable   1,500       0      0  900.00     0.6000     0.7499
      ridge      cable   1,000     900    100  750.00     0.7500     0.4050
      """
  })
}

test "the last price paid is that of the purchase that takes effect last" with scenarios {
  with_book(some_cable, () => {
    expect rows_of("suppliers").is_empty()
    _ = enter("buy tin 200 0.05 --from vale")
    _ = scrap("buy tin 100 300 --from vale {each("--before 4", "--date 2020-03-01")}")
    _ = enter("buy lead 3 1 --from vale")
    _ = enter("buy zinc 0.001 9e15 --from acme")
    expect rows_of("suppliers") == [
      "acme zinc 0.001 0 0 9000000000000000.00 ? ?",
      "vale lead 3 0 0 1.00 0.3333 ?",
      "vale tin 300 0 0 300.05 0.0003 ?",
    ]
  })
}

test "a report is refused for a name that has no purchase standing" with scenarios {
  with_ridge(() => {
    _ = scrap("buy cable 1 1 --from acme")
    _ = scrap("void 11")
    name = each("acme", "cable", "nobody")
    expect_refused("{each("yields", "offers")} --from {name}", "there's no purchase from {name}")
  })
}

test "the sales, losses and yields are the whole yard's, whoever is named" with scenarios {
  with_book(three_suppliers, () => {
    expect scrap("sales --since 2020-03-03") == """
      Sale   Date        Grade   Weight  Received    Cost  Profit
      #10    2020-03-03  copper     150    450.00  360.00   90.00
      Total                                450.00  360.00   90.00
      """
    expect scrap("losses") == """
      Loss   Date        Grade  Weight   Cost  Cause
      #7     2020-03-03  cable     100  55.00  weighed short
      #9     2020-03-03  cable      20  16.20  weighed short
      #11    2020-03-03  cable      10  10.10  yielded no value
      Total                             81.30
      """
    expect scrap("yields") == """
      Grade  Jobs  Sorted  Product   Yield
      cable     2   1,010  copper   29.70%
                           (waste)  70.30%
      """
  })
}
