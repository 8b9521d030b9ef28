// The yard's numbers. All are exact, and weights are in whichever one unit the owner uses.
must only panic explicitly

import ./amounts_spec { unit_expense }

pub type Money = Decimal(2)
pub type Amount = Money where it >= 0, "can't be negative"

pub type WeightChange = Decimal(3)
pub type Weight = WeightChange where it >= 0, "can't be negative"
pub type LoadWeight = WeightChange where it > 0, "has to be more than 0"

// Money for each unit of weight.
pub type Rate = Decimal(4)
pub type Price = Rate where it >= 0, "can't be negative"

// The percentage of a selling price that the owner wants to keep.
pub type Percent = Decimal(2)
pub type Margin = Percent where 0 <= it <= 100, "has to be from 0 to 100"

// A rate's units times a weight's units are ten-millionths, so this many make a cent.
pub const value_units_per_cent = 100_000

// A total or a rate doesn't fit in its type.
pub data TooLarge {}

pub spec fn fits(units: Int) -> Bool { units <= Int.max_value() }

pub fn checked_total<D: Decimal>(a: D, b: D) -> D { a.checked_add(b) else fail TooLarge {} }

// Scrap can be bought and lost, or mixed, again and again, so some of a valid book's totals may not
// fit in an Int.
pub type BigTotal = i128 where it >= 0
pub type TotalCents = BigTotal
pub type TotalWeight = BigTotal  // In a weight's units.

pub fn grow(total: BigTotal, added: BigTotal) -> BigTotal {
  total.checked_add(added) else panic("no book has room for that many entries")
}

// `weight` is in a weight's units, and `value` in those of a rate times a weight.
pub fn spread_value(value: i128, weight: i128, rounding: Round) -> Price {
  require value >= 0, weight > 0

  units = value.div_round(weight, rounding) else never
  Rate.units(Int.of(units) else fail TooLarge {})
}

pub fn per_unit(amount: Amount, weight: LoadWeight, rounding: Round) -> Price {
  spread_value(i128(amount.units) * value_units_per_cent, weight.units, rounding)
}

pub fn expense_per_unit(cents: TotalCents, weight: TotalWeight) -> Price {
  claim if succeeds { result.units == unit_expense(cents, weight) }

  if weight == 0 { return 0 }
  spread_value(cents.checked_mul(value_units_per_cent) else fail TooLarge {}, weight, :ceiling)
}

expect per_unit(10, 3, :floor) == 3.3333
expect per_unit(10, 3, :ceiling) == 3.3334
expect per_unit(1_000_000_000_000, 0.001, :floor) fails TooLarge {}

pub fn money_text(money: Money) -> Text { money.text().with_commas() }

pub fn percent_text(percent: Percent) -> Text { "{percent.text().without_trailing_zeros()}%" }

pub fn weight_text(weight: WeightChange) -> Text {
  weight.text().without_trailing_zeros().with_commas()
}

expect weight_text(1200) == "1,200" and weight_text(0.25) == "0.25"
