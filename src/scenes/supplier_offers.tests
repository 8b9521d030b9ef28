// What each supplier is offered, after their own yield, short weight and freight.
import server/scenarios
import ../main { enter, enter_all, rows_of, scrap, with_book }
import ./books { three_suppliers, with_ridge }

// The supplier's row for a grade, after the grade's name.
fn offer_from(supplier: Str, grade: Str) -> Text {
  row = rows_of("offers --from {supplier}").first_where(row => row.starts_with("{grade} "))
  (row else panic("there's no such row")).trim_prefix("{grade} ")
}

// Acme's cable yields 45% copper, and Ridge's 25%.
const two_suppliers: [Str] = [
  "margin 20",
  "price copper 3",
  "buy cable 1000 700 --from acme",
  "buy cable 1000 700 --from ridge",
  "sort cable 1000 copper=450 --expense 100 --from acme",
  "sort cable 1000 copper=250 --expense 100 --from ridge",
]

test "a supplier's price list counts their own jobs and their short weight" with scenarios {
  with_ridge(() => {
    expect scrap("offers --from ridge") == """
      Per unit of weight from ridge, leaving a margin of 20%:
      Grade     Pay up to  Brings  Expense  Basis
      aluminum     0.4000  0.5000   0.0000  sold as is
      brass        1.6000  2.0000   0.0000  sold as is
      cable        0.4050  0.7500   0.1500  their jobs, 10.00% short
      copper       2.4000  3.0000   0.0000  sold as is
      """
  })
}

test "each supplier is offered what their own loads are worth" with scenarios {
  with_book(two_suppliers, () => {
    expect rows_of("offers")[1] == "cable 0.7400 1.0500 0.1000 sorted"
    expect offer_from("acme", "cable") == "0.9800 1.3500 0.1000 their jobs"
    expect offer_from("ridge", "cable") == "0.5000 0.7500 0.1000 their jobs"
  })
}

test "a supplier with no jobs gets the yard's offer, less their short weight" with scenarios {
  with_book(two_suppliers, () => {
    _ = enter("buy cable 300 100 --from vale")
    expect offer_from("vale", "cable") == "0.7400 1.0500 0.1000 sorted"
    _ = enter("weigh cable 100 --from vale")
    _ = enter("weigh cable 300 --from vale")
    expect offer_from("vale", "cable") == "0.2466 1.0500 0.1000 sorted 66.67% short"
    _ = enter("weigh cable 200 --from vale")
    expect offer_from("vale", "cable") == "0.0000 1.0500 0.1000 sorted 100.00% short"
  })
}

test "a supplier's jobs count at the yard's products, mixing and selling" with scenarios {
  with_book(two_suppliers, () => {
    enter_all([
      "buy cable 1000 700",
      "mix cable cable=1000 --expense 40",
      "buy copper 100 100 --from ridge",
      "price tin 4",
      "sort copper 100 tin=10 --from ridge",
      "sort copper 100 tin=90",
      "sell tin 100 400 --expense 20",
    ])

    // The yard's copper yields half its weight in tin, though the copper that Ridge sells doesn't.
    expect offer_from("ridge", "cable") == "0.2550 0.5000 0.1450 their jobs"
    expect offer_from("ridge", "copper") == "0.3000 0.4000 0.0200 their jobs"
  })
}

test "the offer as is can win on a price list if the yard mostly sells the grade" with scenarios {
  with_book(two_suppliers, () => {
    _ = enter("buy cable 3000 2000")
    _ = enter("sell cable 2000 @1")
    expect offer_from("acme", "cable") == "0.9800 1.3500 0.1000 their jobs"
    _ = enter("sell cable 1 @1")
    expect offer_from("acme", "cable") == "0.8000 1.0000 0.0000 sold as is"
    expect offer_from("ridge", "cable") == "0.5000 0.7500 0.1000 their jobs"
  })
}

test "a row that has no price leaves out the short weight" with scenarios {
  commands = [
    "margin 20",
    "price copper 3",
    "buy motors 10 1 --from ridge",
    "weigh motors 9 --from ridge",
    "buy cable 10 1 --from ridge",
    "weigh cable 9 --from ridge",
    "sort cable 9 copper=1 --expense 9 --from ridge",
  ]
  with_book(commands, () => {
    expect offer_from("ridge", "motors") == "? needs a price for motors"
    expect offer_from("ridge", "cable") == "don't buy 0.3333 1.0000 their jobs"
    expect rows_of("suppliers")
      == ["ridge cable 10 9 1 1.00 0.1000 don't buy", "ridge motors 10 0 1 1.00 0.1000 ?"]
  })
}

test "suppliers with no jobs start from the same offer, and each has their own cuts"
    with scenarios {
  with_book(three_suppliers, () => {
    expect scrap("suppliers") == """
      Supplier  Grade  Bought  Sorted  Short    Paid  Last paid  Pay up to
      acme      cable     200       0     20  100.00     0.5000  don't buy
      ridge     cable   1,000   1,000      0  600.00     0.6000     0.6080
      vale      cable     400       0    100  200.00     0.5000     0.3999
      """
    expect scrap("offers --from acme") == """
      Per unit of weight from acme, leaving a margin of 20%:
      Grade   Pay up to  Brings  Expense  Basis
      cable   don't buy  0.8910   0.1129  sorted, 10.00% short, 0.7000 freight
      copper     2.3600  3.0000   0.0400  sold as is
      """
  })
}

test "a supplier's offer leaves the margin after their own truck, or the grade's" with scenarios {
  commands = [
    "margin 20",
    "price copper 3",
    "buy cable 1000 740 --from near",
    "sort cable 1000 copper=350 --expense 100 --from near",
    "buy cable 1000 700 --expense 200 --from far",
    "weigh cable 900 --from far",
    "sort cable 900 copper=315 --expense 90 --from far",
    "buy copper 100 200 --expense 30 --from near",
    "buy copper 200 400",
  ]
  with_book(commands, () => {
    expect scrap("suppliers") == """
      Supplier  Grade   Bought  Sorted  Short    Paid  Last paid  Pay up to
      far       cable    1,000     900    100  700.00     0.7000     0.4660
      near      cable    1,000   1,000      0  740.00     0.7400     0.7400
      near      copper     100       0      0  200.00     2.0000     2.1000
      """
    expect scrap("offers --from far") == """
      Per unit of weight from far, leaving a margin of 20%:
      Grade   Pay up to  Brings  Expense  Basis
      cable      0.4660  1.0500   0.1000  their jobs, 10.00% short, 0.2000 freight
      copper     2.3000  3.0000   0.0000  sold as is, 0.1000 freight
      """
  })
}

test "a row shows what was taken off it, unless it was already don't buy" with scenarios {
  commands = [
    "margin 20",
    "price cable 1",
    "buy cable 10 1 --expense 7.21 --from ridge",
    "weigh cable 9 --from ridge",
  ]
  with_book(commands, () => {
    expect offer_from("ridge", "cable")
      == "don't buy 1.0000 0.0000 sold as is 10.00% short 0.7210 freight"
    _ = scrap("buy cable 10 1 --expense 7.20 --from ridge --replace 3")
    expect offer_from("ridge", "cable")
      == "0.0000 1.0000 0.0000 sold as is 10.00% short 0.7200 freight"
    _ = enter("sell cable 1 1 --expense 1")
    expect offer_from("ridge", "cable") == "don't buy 1.0000 1.0000 sold as is"
  })
}
