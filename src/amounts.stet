// The yard's numbers. All are exact, and weights are in whichever one unit the owner uses.

pub type Money = Decimal(2)
pub type Amount = Money where it >= 0, "can't be negative"

pub type WeightChange = Decimal(3)
pub type Weight = WeightChange where it >= 0, "can't be negative"
pub type LoadWeight = WeightChange where it > 0, "has to be more than 0"

// Money for each unit of weight.
pub type Rate = Decimal(4)
pub type Price = Rate where it >= 0, "can't be negative"

// A total or a rate doesn't fit in its type.
pub data TooLarge {}

pub fn checked_total<D: Decimal>(a: D, b: D) -> D { a.checked_add(b) else fail TooLarge {} }
