// The arithmetic of amounts, as the claims state it. None of this is built.

// Turns cents into the units of a rate times a weight. This isn't written with the code's
// `value_units_per_cent`, since a slip in that would then change the claims too, and be proved.
pub spec fn in_value_units(cents: Int) -> Int { cents * 100_000 }

// What's spent on each unit of weight is rounded up, and is 0 if there's no weight.
pub spec fn spread_expense(value: Int, weight: Int) -> Int {
  if weight <= 0 { 0 } else { (value + weight - 1) / weight }
}

// The same, for an expense in cents. The result is in a rate's units.
pub spec fn unit_expense(cents: Int, weight: Int) -> Int {
  spread_expense(in_value_units(cents), weight)
}
