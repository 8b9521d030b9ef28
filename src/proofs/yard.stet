part of yard

fn Event.unnamed(self) -> Event {
  claim result.supplier() is none

  match self {
    :buy(purchase) => :buy(Purchase { ..purchase, supplier: none })
    :sort(job) => :sort(SortingJob { ..job, supplier: none })
    :weigh(weighing) => :weigh(Weighing { ..weighing, supplier: none })
    :mix(_) | :sell(_) | :price(_) | :margin(_) => self
  }
}

// The piles, sales and losses, and all that the plain offers and yields are worked out from.
spec fn has_same_figures(a: Yard, b: Yard) -> Bool {
  identical(a.ledger, b.ledger) and identical(a.market, b.market) and a.margin == b.margin
}

// Naming a supplier changes none of those. This is only here to be proved.
pub fn apply_with_and_without_name(edit named: Yard, edit plain: Yard, entry: Int, event: Event) {
  proved require has_same_figures(named, plain)
  claim if succeeds { has_same_figures(named, plain) }

  named.apply(entry, event)
  plain.apply(entry, event.unnamed())
}

// The piles, sales and losses, and all that a job's cost is divided by.
spec fn has_same_costs(a: Yard, b: Yard) -> Bool {
  identical(a.ledger, b.ledger) and a.market.differs_only_in_purchases(b.market)
}

// A purchase with an expense leaves the same costs as one for the two amounts together. This is
// only here to be proved.
pub fn buy_with_and_without_expense(
  edit itemized: Yard,
  edit lumped: Yard,
  entry: Int,
  purchase: Purchase,
) {
  proved require has_same_costs(itemized, lumped)
  claim if succeeds { has_same_costs(itemized, lumped) }

  total = checked_total(purchase.paid, purchase.expense)
  itemized.apply(entry, :buy(purchase))
  lumped.apply(entry, :buy(Purchase { ..purchase, paid: total, expense: 0 }))
}
