// The command line. The comments on its fields and cases are the help.
import cli
import time { Date }
import ./amounts {
  Amount, LoadWeight, Margin, Money, Price, Rate, TooLarge, Weight, WeightChange,
  value_units_per_cent,
}
import ./grade { Grade }
import ./ledger { Load }
import ./supplier { Supplier }
import ./yard { Event, MixingJob, Purchase, Quote, Shipment, SortingJob, Weighing }

// Carries the cost of scrap through sorting and mixing, to show each sale's profit and what to pay.
// Use one unit for all weights. An AMOUNT is a total, as in 450, or a price per unit, as in @0.45.
pub data Options {
  book: cli.File?,  // where the entries are kept (default: scrap.json)
  date: Date?,      // the day that this entry happened (default: today)
  before: Int?,     // put this entry just before entry N, on its day
  replace: Int?,    // void entry N, and put this one in its place
  command: Command,
} where date is none or before is none, "give --date or --before, but not both"

pub type Command =
  | buy(grade: Grade, weight: LoadWeight, amount: Payment, Expense, Source)  // enter a purchase
  // enter a sorting or stripping job, with each product as GRADE=WEIGHT
  | sort(grade: Grade, weight: LoadWeight, products: List<Portion>, Expense, Source)
  // enter a mixing job, with each input as GRADE=WEIGHT
  | mix(into: Grade, inputs: SomePortions, Expense)
  | sell(grade: Grade, weight: LoadWeight, amount: Payment, Expense)  // enter a sale
  | weigh(grade: Grade, weight: Weight, Source)  // enter what a whole pile weighs
  | price(grade: Grade, price: Price)  // enter what one unit of a grade sells for
  | margin(percent: Margin)  // enter the share of a selling price to keep
  | void(number: Int)  // cancel an entry
  | piles  // show each pile, and where the money spent is
  | sales(Period)  // show the profit on each sale
  | losses(Period)  // show each recorded loss
  | yields(Source)  // show what each grade usually yields
  | offers(Source)  // show the most that each grade is worth paying
  | suppliers  // show what each supplier has sold you, and what to pay them
  | log(Period)  // show the entries

pub data Expense {
  expense: Amount = 0,  // labor, freight or fees paid for this
}

pub data Source {
  supplier: Supplier?,  // the supplier whose scrap this is
}

pub data Period {
  since: Date?,  // leave out the days before this one
}

pub Options is cli.Cli {
  book as "--book FILE", before as "--before N", replace as "--replace N", command as "COMMAND"
}

pub Expense is cli.Cli { expense as "--expense TOTAL" }
pub Source is cli.Cli { supplier as "--from NAME" }
pub Period is cli.Cli

pub fn Options.places_an_entry(self) -> Bool {
  @date is not none or @before is not none or @replace is not none
}

pub type Payment = total(Amount) | per_unit(Price)

pub Payment is Shown, FromText {
  misfit = "must be a total such as 450.00, or a price per unit such as @0.45"

  fn text(self) -> Text {
    match self {
      :total(amount) => "{amount}"
      :per_unit(price) => "@{price}"
    }
  }

  fn read(text: Str) -> Payment? {
    price = text.strip_prefix("@") else return :total(try Amount.of(try Money.read(text)))
    :per_unit(try Price.of(try Rate.read(price)))
  }
}

fn Payment.amount(self, weight: LoadWeight) -> Amount {
  match self {
    :total(amount) => amount
    :per_unit(price) => {
      cents = price.units.mul_div(weight.units, value_units_per_cent, :half_up)
      Money.units(cents else fail TooLarge {})
    }
  }
}

// A load as it's typed.
pub data Portion { load: Load }
pub type SomePortions = List<Portion> where it.size > 0

pub Portion is Shown, FromText {
  misfit = "must be a grade and a weight above 0, such as copper=420"

  fn text(self) -> Text { "{@load.grade}={@load.weight}" }

  fn read(text: Str) -> Portion? {
    (name, number) = text.cut('=')
    weight = try LoadWeight.of(try WeightChange.read(try number))
    Portion { load: Load { grade: try Grade.read(name), weight } }
  }
}

pub type Report =
  | piles
  | sales(Period)
  | losses(Period)
  | yields(Source)
  | offers(Source)
  | suppliers
  | log(Period)

pub type Request = record(Event) | void(Int) | show(Report)

pub fn Command.request(self) -> Request {
  event: Event = match self {
    :buy(grade, weight, payment, Expense { expense }, Source { supplier }) => :buy(Purchase {
      load: Load { grade, weight },
      paid: payment.amount(weight),
      expense,
      supplier,
    })
    :sort(grade, weight, products, Expense { expense }, Source { supplier }) => :sort(SortingJob {
      input: Load { grade, weight },
      products: products.map(product => product.load),
      expense,
      supplier,
    })
    :mix(into, inputs, Expense { expense }) =>
      :mix(MixingJob { inputs: inputs.map(input => input.load), into, expense })
    :sell(grade, weight, payment, Expense { expense }) =>
      :sell(Shipment { load: Load { grade, weight }, received: payment.amount(weight), expense })
    :weigh(grade, found, Source { supplier }) => :weigh(Weighing { grade, found, supplier })
    :price(grade, price) => :price(Quote { grade, price })
    :margin(margin) => :margin(margin)
    :void(number) => return :void(number)
    :piles => return :show(:piles)
    :sales(period) => return :show(:sales(period))
    :losses(period) => return :show(:losses(period))
    :yields(source) => return :show(:yields(source))
    :offers(source) => return :show(:offers(source))
    :suppliers => return :show(:suppliers)
    :log(period) => return :show(:log(period))
  }

  :record(event)
}

test "a price per unit is rounded to the nearest cent" {
  expect Payment.read("@0.085")?.amount(101) == 8.59
  expect Payment.read("8.5")?.amount(101) == 8.50
  expect Payment.read(each("", "@", "-1", "@-1", "1.005", "1,000")) is none
}

test "a portion needs a grade and a weight" {
  expect Portion.read("Copper=4.5")?.load == Load { grade: "copper", weight: 4.5 }
  expect Portion.read(each("copper", "=4", "copper=", "copper=0", "copper=-1", "a=b=1")) is none
}
