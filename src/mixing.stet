// Each grade's part of what mixing has cost, and the blends that it has gone into. Only an offer
// counts these.
must only panic explicitly

import ./amounts { Amount, TotalCents, TotalWeight, grow }
import ./grade { Grade }
import ./ledger { Load, weight_of }

// The weight of a grade that has gone into any mix, and its shares of their expenses.
pub data Mixed { weight: TotalWeight = 0, shares: TotalCents = 0 }

pub type Mixes { by_grade: Map<Grade, Mixed> = Map() }

pub fn Mixes.new() -> Mixes { Mixes {} }

pub fn Mixes.of(self, grade: Grade) -> Mixed { @by_grade.get(grade) else Mixed {} }

// Each listed input's share goes by its part of the whole weight, and is rounded up to the cent.
pub spec fn shares_of(inputs: [Load], grade: Grade, expense: Amount, whole: Int) -> Int {
  if whole <= 0 { return 0 }
  inputs.sum(input => {
    if input.grade == grade { (expense.units * input.weight.units + whole - 1) / whole } else { 0 }
  })
}

spec fn Mixes.all_shares(self) -> Int { @by_grade.values().sum(mixed => mixed.shares) }

pub fn Mixes.add(edit self, inputs: [Load], expense: Amount) {
  // No cent of the expense is left out of the shares.
  claim inputs.is_empty() or @all_shares() >= (old self).all_shares() + expense.units
  claim every grade: Grade {
    (was, now) = ((old self).of(grade), @of(grade))
    now.weight == was.weight + weight_of(inputs, grade).units
      and now.shares
        == was.shares + shares_of(inputs, grade, expense, inputs.sum(input => input.weight.units))
  }

  whole = inputs.sum(input => i128(input.weight.units))
  for at, input in inputs {
    invariant (@all_shares() - (old self).all_shares()) * whole
      >= expense.units * inputs[..at].sum(done => done.weight.units)
    invariant every grade: Grade {
      (first, now) = ((old self).of(grade), @of(grade))
      now.weight == first.weight + weight_of(inputs[..at], grade).units
        and now.shares == first.shares + shares_of(inputs[..at], grade, expense, whole)
    }

    share = (i128(expense.units) * input.weight.units).div_round(whole, :ceiling) else never
    was = @of(input.grade)
    spec earlier = @all_shares()
    @by_grade[input.grade] = Mixed {
      weight: grow(was.weight, input.weight.units),
      shares: grow(was.shares, share),
    }

    prove @all_shares() == earlier + share
    prove share * whole >= expense.units * input.weight.units
    prove inputs[..=at].sum(done => done.weight.units)
      == inputs[..at].sum(done => done.weight.units) + input.weight.units
  }
}

// The weight that each grade has put into mixes under each other name.
pub type Blends { pub readonly by_grade: Map<Grade, Map<Grade, TotalWeight>> = Map() }

pub fn Blends.new() -> Blends { Blends {} }

pub spec fn Blends.weight(self, grade: Grade, blend: Grade) -> Int {
  @by_grade.get(grade)?.get(blend) else 0
}

pub spec fn blended(inputs: [Load], into: Grade, grade: Grade, blend: Grade) -> Int {
  if blend == into and grade != into { weight_of(inputs, grade).units } else { 0 }
}

pub fn Blends.add(edit self, inputs: [Load], into: Grade) {
  claim every grade: Grade, blend: Grade {
    @weight(grade, blend) == (old self).weight(grade, blend) + blended(inputs, into, grade, blend)
  }

  for at, input in inputs {
    invariant every grade: Grade, blend: Grade {
      @weight(grade, blend)
        == (old self).weight(grade, blend) + blended(inputs[..at], into, grade, blend)
    }

    if input.grade == into { continue }
    edit weight = @by_grade.get_or_insert(input.grade, Map()).get_or_insert(into, 0)
    weight = grow(weight, input.weight.units)
  }
}
