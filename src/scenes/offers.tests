// What the whole yard offers for each grade.
import server/scenarios
import ../main { enter, enter_all, expect_refused, rows_of, scrap, with_book }
import ./books { some_cable }

fn offer_table() -> Text {
  scrap("offers").trim_prefix("Per unit of weight, leaving a margin of 20%:\n")
}

test "offers come from the learned yields and the latest prices" with scenarios {
  with_book(some_cable, () => {
    expect_refused("offers", "set a margin first, as in: scrap margin 20")
    enter_all([
      "margin 20",
      "price trash 0",
      "buy motors 50 10",
      "sort cable 600 copper=200 aluminum=100 trash=300 --expense 60",
      "sort cable 400 copper=100 aluminum=100 --expense 40",
      "sell copper 100 @4",
      "sell trash 300 0 --expense 15",
    ])

    expect scrap("yields") == """
      Grade  Jobs  Sorted  Product    Yield
      cable     2   1,000  copper    30.00%
                           aluminum  20.00%
                           trash     30.00%
                           (waste)   20.00%
      """
    expect scrap("offers") == """
      Per unit of weight, leaving a margin of 20%:
      Grade     Pay up to  Brings  Expense  Basis
      aluminum     0.4000  0.5000   0.0000  sold as is
      cable        0.9250  1.3000   0.1150  sorted
      copper       3.2000  4.0000   0.0000  sold as is
      motors            ?                   needs a price for motors
      trash     don't buy  0.0000   0.0500  sold as is
      """
  })
}

const baled_copper: [Str] = [
  "margin 20",
  "price copper 3",
  "buy cable 1000 720",
  "sort cable 1000 copper=300",
  "mix copper copper=300 --expense 150",
  "sell copper 300 900",
]

test "baling lowers the offers for a grade and for what yields it, until it's void" with scenarios {
  with_book(baled_copper, () => {
    expect offer_table() == """
      Grade   Pay up to  Brings  Expense  Basis
      cable      0.5700  0.9000   0.1500  sorted
      copper     1.9000  3.0000   0.5000  sold as is
      """
    _ = scrap("void 5")
    expect offer_table() == """
      Grade   Pay up to  Brings  Expense  Basis
      cable      0.7200  0.9000   0.0000  sorted
      copper     2.4000  3.0000   0.0000  sold as is
      """
  })
}

test "baling doesn't change how a job's cost is divided" with scenarios {
  with_book(baled_copper, () => {
    _ = enter("price aluminum 0.5")
    _ = enter("buy cable 1000 500")
    expect enter("sort cable 1000 copper=300 aluminum=200 --expense 100") == """
      #9 2020-03-02 sorted 1,000 cable into 300 copper + 200 aluminum, with 100.00 of expense
        aluminum: weight 0 -> 200, cost 0.00 -> 60.00
        cable: weight 1,000 -> 0, cost 500.00 -> 0.00
        copper: weight 0 -> 300, cost 0.00 -> 540.00
      """
  })
}

test "a mix's inputs share its expense by weight, and the blend has no share" with scenarios {
  commands = [
    "margin 20",
    "price brass 2",
    "price turnings 1",
    "price mixed 1.5",
    "buy brass 1300 1300",
    "buy turnings 400 200",
    "mix mixed brass=300 turnings=400 --expense 100",
    "sell brass 1000 2000 --expense 20",
  ]
  with_book(commands, () => {
    expect offer_table() == """
      Grade     Pay up to  Brings  Expense  Basis
      brass        1.5371  2.0000   0.0629  sold as is
      mixed        1.2000  1.5000   0.0000  sold as is
      turnings     0.6571  1.0000   0.1429  sold as is
      """
  })
}

test "a grade that's mixed and then sorted has both expenses" with scenarios {
  commands = [
    "margin 20",
    "price copper 3",
    "price cords 0.1",
    "buy cable 1000 500",
    "buy cords 100 5",
    "mix cable cable=400 cords=100 --expense 50",
    "sort cable 1000 copper=300 --expense 100",
  ]
  with_book(commands, () => {
    expect offer_table() == """
      Grade   Pay up to  Brings  Expense  Basis
      cable      0.5800  0.9000   0.1400  sorted
      copper     2.4000  3.0000   0.0000  sold as is
      cords   don't buy  0.1000   0.1000  sold as is
      """
  })
}

test "an offer leaves the margin after shipping under another name" with scenarios {
  commands = ["margin 20", "price copper 3", "buy copper 1000 @2.4", "mix bales copper=1000"]
  with_book(commands, () => {
    _ = enter("sell bales 1000 @3 --expense 300")
    expect rows_of("offers").last() == "copper 2.1000 3.0000 0.3000 sold as is"
    _ = scrap("void 5")
    expect rows_of("offers").last() == "copper 2.4000 3.0000 0.0000 sold as is"
  })
}

test "a grade's selling expense averages its own sales and its sold blends', in offers alone"
    with scenarios {
  commands = [
    "margin 20",
    "price copper 3",
    "price brass 2",
    "buy cable 1000 500",
    "sort cable 1000 copper=300",
    "buy copper 700 1680",
    "buy brass 300 450",
    "mix bales copper=600",
    "sell bales 300 870 --expense 100",
    "sell copper 100 300 --expense 5",
    "mix blend copper=200 brass=300",
    "buy cable 1000 500",
  ]
  with_book(commands, () => {
    expect offer_table() == """
      Grade   Pay up to  Brings  Expense  Basis
      bales      1.9866  2.9000   0.3334  sold as is
      blend           ?                   needs a price for blend
      brass      1.6000  2.0000   0.0000  sold as is
      cable      0.6321  0.9000   0.0879  sorted
      copper     2.1070  3.0000   0.2930  sold as is
      """
    expect enter("sort cable 1000 copper=200 brass=205") == """
      #13 2020-03-02 sorted 1,000 cable into 200 copper + 205 brass
        brass: weight 0 -> 205, cost 0.00 -> 205.00
        cable: weight 1,000 -> 0, cost 500.00 -> 0.00
        copper: weight 100 -> 300, cost 218.00 -> 513.00
      """
  })
}

test "a book opens however much it has mixed, and whatever that cost" with scenarios {
  commands = [
    "margin 20",
    "price tin 1",
    "price lead 1",
    "buy tin 9e15 0",
    "mix tin tin=9e15 --expense 9e15",
    "mix tin tin=9e15",
    "buy lead 0.001 0",
    "mix lead lead=0.001 --expense 9e15",
    "sort tin 1 lead=1",
  ]
  with_book(commands, () => {
    expect rows_of("offers")[1..]
      == ["lead", "tin"].map(grade => "{grade} ? its expense per unit is too large to work out")
    _ = scrap("void 9")
    expect rows_of("offers").last() == "tin 0.3000 1.0000 0.5000 sold as is"
  })
}

// Cable yields wire, which has been guessed at this price. The scene sorts the wire.
fn with_guessed_wire(guess: Str, scene: fn()) {
  commands = [
    "margin 20",
    "price wire {guess}",
    "price copper 3",
    "price cable 0.75",
    "buy cable 1000 600",
    "sort cable 1000 wire=500",
  ]
  with_book(commands, scene)
}

test "one stray piece doesn't bring back a guess that's too high" with scenarios {
  with_guessed_wire("2.50", () => {
    _ = enter("sort wire 500 copper=250 cable=1")
    expect offer_table() == """
      Grade   Pay up to  Brings  Expense  Basis
      cable      0.6005  0.7507   0.0000  sorted
      copper     2.4000  3.0000   0.0000  sold as is
      wire       1.2012  1.5015   0.0000  sorted
      """
  })
}

test "a product that leads back keeps its own price if that's the lower" with scenarios {
  with_guessed_wire("1", () => {
    _ = enter("sort wire 500 copper=250 cable=1")
    expect offer_table() == """
      Grade   Pay up to  Brings  Expense  Basis
      cable      0.4000  0.5000   0.0000  sorted
      copper     2.4000  3.0000   0.0000  sold as is
      wire       1.2008  1.5010   0.0000  sorted
      """
  })
}

test "a product that leads back keeps its own price once it has been sold" with scenarios {
  with_guessed_wire("2.50", () => {
    _ = enter("sell wire 100 240")
    _ = enter("sort wire 400 copper=200 cable=1")
    expect offer_table() == """
      Grade   Pay up to  Brings  Expense  Basis
      cable      0.9600  1.2000   0.0000  sorted
      copper     2.4000  3.0000   0.0000  sold as is
      wire       1.2014  1.5018   0.0000  sorted
      """
  })
}

test "a product that's the source itself keeps its own price" with scenarios {
  commands = [
    "margin 20",
    "price steel 0.1",
    "buy steel 1000 50",
    "sort steel 1000 steel=990 --expense 10",
  ]
  with_book(commands, () => {
    expect offer_table() == """
      Grade  Pay up to  Brings  Expense  Basis
      steel     0.0692  0.0990   0.0100  sorted
      """
  })
}

test "a job's cost is divided by the own price of a product that leads back" with scenarios {
  with_guessed_wire("2.50", () => {
    _ = enter("sort wire 500 copper=250 cable=1")
    _ = enter("buy cable 100 100")
    expect enter("sort cable 101 wire=60 copper=10").ends_with("0 -> 60, cost 0.00 -> 83.83")
  })
}

test "an offer leaves the margin after the truck" with scenarios {
  commands = [
    "margin 20",
    "price copper 3",
    "price steel 0.1",
    "buy cable 1000 @0.74 --expense 60",
    "sort cable 1000 copper=350 --expense 100",
    "buy copper 200 400 --expense 10",
    "buy copper 100 200",
    "buy copper 100 200 --expense 90",
    "buy steel 2000 0 --expense 200",
    "buy motors 100 20 --expense 10",
  ]
  with_book(commands, () => {
    _ = scrap("void 8")
    expect offer_table() == """
      Grade   Pay up to  Brings  Expense  Basis
      cable      0.6800  1.0500   0.1000  sorted, 0.0600 freight
      copper     2.3666  3.0000   0.0000  sold as is, 0.0334 freight
      motors          ?                   needs a price for motors
      steel   don't buy  0.1000   0.0000  sold as is, 0.1000 freight
      """
  })
}

test "a book opens however much it has bought, and whatever that cost to collect" with scenarios {
  commands = [
    "margin 20",
    "price tin 1",
    "price lead 1",
    "buy tin 9e15 0 --expense 9e15",
    "weigh tin 0",
    "buy tin 9e15 0",
    "buy lead 0.001 0 --expense 9e15",
  ]
  with_book(commands, () => {
    expect rows_of("offers")[1..] == [
      "lead ? its expense per unit is too large to work out",
      "tin 0.3000 1.0000 0.0000 sold as is 0.5000 freight",
    ]
  })
}
