// The arithmetic of a buying price. Every rounding here is in the owner's favor.
must only panic explicitly

import ./amounts {
  Amount, LoadWeight, Margin, Price, TotalCents, TotalWeight, Weight, checked_total,
  expense_per_unit, spread_value, value_units_per_cent,
}
import ./amounts_spec { in_value_units, unit_expense }

// What one unit of weight brings in the end, and what has to be spent on it first.
pub data Worth { revenue: Price, expense: Price }

// Sorting `input` costs `expense` and gives these parts. Each unit of it also costs `mixing`.
pub data Outcome { input: LoadWeight, expense: Amount, mixing: Price = 0, parts: List<Part> }
pub data Part { weight: Weight, worth: Worth }

pub table Basis | label: Str {
  sorted        | "sorted"
  as_is         | "sold as is"
}

// The most that a unit may cost once it's in the yard, before any cuts. There's no price if even a
// free load wouldn't leave the margin.
pub data Ceiling { basis: Basis, worth: Worth, price: Price? }

// How much of the weight bought from a supplier turned out to be missing.
pub data Shortage { missing: Weight, bought: LoadWeight } where missing <= bought

// The most that a supplier can be paid for a unit, and the cuts that were made from the ceiling to
// reach it. There's no price if those leave less than nothing.
pub data Offer { ceiling: Ceiling, shortage: Shortage? = none, freight: Price = 0, price: Price? }

pub spec fn leaves_margin(revenue: Int, cost: Int, margin: Margin) -> Bool {
  (revenue - cost) * 10_000 >= revenue * margin.units
}

// These two are exact totals, in the units of a rate times a weight.
pub spec fn exact_revenue(outcome: Outcome) -> Int {
  outcome.parts.sum(part => part.weight.units * part.worth.revenue.units)
}

pub spec fn exact_expense(outcome: Outcome) -> Int {
  in_value_units(outcome.expense.units)
    + outcome.mixing.units * outcome.input.units
    + outcome.parts.sum(part => part.weight.units * part.worth.expense.units)
}

pub spec fn makes_no_weight(outcome: Outcome) -> Bool {
  outcome.parts.sum(part => part.weight) <= outcome.input
}

// This is why the totals of an outcome fit in an i128.
proof fn totals_are_bounded(parts: [Part]) {
  spec most = parts.sum(part => part.weight).units * Int.max_value()
  claim 0 <= parts.sum(part => part.weight.units * part.worth.revenue.units) <= most
  claim 0 <= parts.sum(part => part.weight.units * part.worth.expense.units) <= most
}

pub fn Outcome.worth(self) -> Worth {
  proved require makes_no_weight(self)
  claim if succeeds {
    0 <= exact_revenue(self) - result.revenue.units * @input.units < @input.units
  }

  claim if succeeds {
    0 <= result.expense.units * @input.units - exact_expense(self) < @input.units
  }

  proof totals_are_bounded(@parts)
  revenue = @parts.sum(part => i128(part.weight.units) * part.worth.revenue.units)
  later_expense = @parts.sum(part => i128(part.weight.units) * part.worth.expense.units)
  expense = i128(@expense.units) * value_units_per_cent + later_expense
  Worth {
    revenue: spread_value(revenue, @input.units, :floor),
    expense: checked_total(spread_value(expense, @input.units, :ceiling), @mixing),
  }
}

// The prices that leave the margin, after this freight, are exactly those up to the one that's
// offered.
pub spec fn is_highest(offered: Price?, worth: Worth, margin: Margin, freight: Int) -> Bool {
  every price: Price {
    leaves_margin(worth.revenue.units, price.units + freight + worth.expense.units, margin)
      == (offered is some(highest) and price <= highest)
  }
}

// What could be paid for a unit at the margin, in ten-thousandths of a rate's units.
pub spec fn exact_offer(revenue: Int, expense: Int, margin: Margin) -> Int {
  revenue * (10_000 - margin.units) - expense * 10_000
}

// This isn't rounded or stopped at 0, since the rest of a load has to make up any difference.
pub fn Worth.affords_less(self, other: Worth, margin: Margin) -> Bool {
  claim result
    == (exact_offer(@revenue.units, @expense.units, margin)
      < exact_offer(other.revenue.units, other.expense.units, margin))

  extra_revenue = i128(@revenue.units) - other.revenue.units
  extra_expense = i128(@expense.units) - other.expense.units
  extra_revenue * (10_000 - margin.units) < extra_expense * 10_000
}

fn Worth.highest_price(self, margin: Margin) -> Price? {
  claim is_highest(result, self, margin, 0)

  affordable = @revenue.mul_div_decimal(100 - margin, 100, :floor) else never
  Price.of(affordable - @expense)
}

pub fn Worth.ceiling(self, basis: Basis, margin: Margin) -> Ceiling {
  claim (result.basis, result.worth) == (basis, self) and is_highest(result.price, self, margin, 0)

  Ceiling { basis, worth: self, price: @highest_price(margin) }
}

// Having no price is lower than any, and this ceiling wins a tie.
pub fn Ceiling.or_lower(self, other: Ceiling?) -> Ceiling {
  rival = other else return self
  price = @price else return self
  if rival.price is some(rival_price) and rival_price >= price { self } else { rival }
}

// The short share comes off first, and the freight last. A ceiling with no price isn't cut.
spec fn is_cut_from(offer: Offer, ceiling: Ceiling, shortage: Shortage?, freight: Int) -> Bool {
  in_full = ceiling.price else return offer == Offer { ceiling, price: none }
  delivered = if shortage is some(Shortage { missing, bought }) {
    in_full.units * (bought.units - missing.units) / bought.units
  } else {
    in_full.units
  }

  (offer.ceiling, offer.shortage) == (ceiling, shortage)
    and offer.freight.units == freight
    and offer.price?.units == if delivered >= freight { delivered - freight } else { none }
}

// The weight that's paid for and missing brings nothing, so the rest has to make up for it.
fn Shortage.taken_from(self, price: Price) -> Price {
  claim result.units == price.units * (@bought.units - @missing.units) / @bought.units

  price.mul_div_decimal(@bought - @missing, @bought, :floor) else never
}

// Getting `weight` to the yard has cost `expense`, and the freight is that for each unit.
pub fn Ceiling.cut(self, shortage: Shortage?, expense: TotalCents, weight: TotalWeight) -> Offer {
  claim if succeeds {
    is_cut_from(result, self, shortage, unit_expense(expense, weight))
  }

  in_full = @price else return Offer { ceiling: self, price: none }
  delivered = shortage?.taken_from(in_full) else in_full
  freight = expense_per_unit(expense, weight)
  Offer { ceiling: self, shortage, freight, price: Price.of(delivered - freight) }
}
