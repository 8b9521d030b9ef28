// What the yard has learned about each grade: what it sells for, what sorting it yields, and what
// is spent on it. worths.stet values grades from these totals, and pricing.stet makes the offers.
must only panic explicitly

import ./amounts {
  Amount, LoadWeight, Price, TotalCents, TotalWeight, checked_total, grow, per_unit,
}
import ./amounts_spec { in_value_units }
import ./grade { Grade }
import ./ledger { Load }
import ./mixing { Blends, Mixes }
import ./totals {
  Total, added_by_job, added_by_mix, added_by_purchase, added_by_sale, total_of_jobs,
}
import ./yields { Yield }

// The totals of all of a grade's purchases.
pub data Bought { weight: TotalWeight = 0, expense: TotalCents = 0 }

// The totals of all of a grade's sales.
pub data Sold { weight: LoadWeight, expense: Amount }

pub type Market {
  pub readonly prices: Map<Grade, Price> = Map(),
  pub readonly yields: Map<Grade, Yield> = Map(),
  pub readonly bought: Map<Grade, Bought> = Map(),
  pub readonly sold: Map<Grade, Sold> = Map(),
  pub readonly mixes: Mixes = Mixes(),
  pub readonly blends: Blends = Blends(),
}

pub spec fn Market.total(self, grade: Grade, total: Total) -> Int {
  match total {
    :bought => @bought.get(grade)?.weight else 0
    :buying_expense => @bought.get(grade)?.expense else 0
    :paid | :short => 0
    :jobs | :sorted | :sorting_expense | :yielded(_) => total_of_jobs(@yields.get(grade), total)
    :sold => @sold.get(grade)?.weight.units else 0
    :selling_expense => @sold.get(grade)?.expense.units else 0
    :mixed => @mixes.of(grade).weight
    :mixing_expense => @mixes.of(grade).shares
    :blended_into(blend) => @blends.weight(grade, blend)
  }
}

// A sale's price, in a rate's units, rounded down.
pub spec fn price_of_sale(load: Load, received: Amount) -> Int {
  in_value_units(received.units) / load.weight.units
}

pub fn Market.new() -> Market { Market {} }

pub fn Market.set_price(edit self, grade: Grade, price: Price) { @prices[grade] = price }

// Only offers count what's learned from purchases, so two markets like these value every job alike.
pub spec fn Market.differs_only_in_purchases(self, other: Market) -> Bool {
  identical(self, Market { ..other, bought: @bought })
}

pub fn Market.learn_purchase(edit self, load: Load, expense: Amount) {
  // This can't be a reason to refuse a book.
  claim succeeds
  claim @differs_only_in_purchases(old self)
  claim every grade: Grade, total: Total {
    @total(grade, total)
      == (old self).total(grade, total) + added_by_purchase(load, expense, grade, total)
  }

  edit bought = @bought.get_or_insert(load.grade, Bought {})
  bought.weight = grow(bought.weight, load.weight.units)
  bought.expense = grow(bought.expense, expense.units)
}

pub fn Market.learn_sale(edit self, load: Load, received: Amount, expense: Amount) {
  claim if succeeds {
    every grade: Grade {
      @prices.get(grade)?.units
        == if grade == load.grade {
          price_of_sale(load, received)
        } else {
          (old @prices).get(grade)?.units
        }
    }
  }

  claim if succeeds {
    every grade: Grade, total: Total {
      @total(grade, total)
        == (old self).total(grade, total) + added_by_sale(load, expense, grade, total)
    }
  }

  @set_price(load.grade, per_unit(received, load.weight, :floor))
  if edit @sold.get(load.grade) is some(sold) {
    sold.weight = checked_total(sold.weight, load.weight)
    sold.expense = checked_total(sold.expense, expense)
  } else {
    @sold[load.grade] = Sold { weight: load.weight, expense }
  }
}

pub fn Market.learn_job(edit self, input: Load, products: [Load], expense: Amount) {
  proved require products.sum(product => product.weight) <= input.weight
  claim identical(@prices, old @prices)
  claim if succeeds {
    every grade: Grade, total: Total {
      @total(grade, total)
        == (old self).total(grade, total) + added_by_job(input, products, expense, grade, total)
    }
  }

  if edit @yields.get(input.grade) is some(learned) {
    learned.add_job(input.weight, products, expense)
  } else {
    @yields[input.grade] = Yield(input.weight, products, expense)
  }
}

pub fn Market.learn_mix(edit self, inputs: [Load], into: Grade, expense: Amount) {
  // This can't be a reason to refuse a book.
  claim succeeds
  claim identical(self, Market { ..old self, mixes: @mixes, blends: @blends })
  claim every grade: Grade, total: Total {
    @total(grade, total)
      == (old self).total(grade, total) + added_by_mix(inputs, into, expense, grade, total)
  }

  @mixes.add(inputs, expense)
  @blends.add(inputs, into)
}

// It has been sorted, and at least as much as it has been sold as it is.
pub spec fn Market.is_usually_sorted(self, grade: Grade) -> Bool {
  @total(grade, :sorted) >= max(@total(grade, :sold), 1)
}

// Returns the grade's yield, unless more of it has been sold as it is than sorted.
pub fn Market.usual_yield(self, grade: Grade) -> read Yield? {
  learned = try @yields.get(grade)
  if @sold.get(grade) is some(sold) and sold.weight > learned.input { none } else { learned }
}
