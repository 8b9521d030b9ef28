part of ledger

proof fn two_shares(
  a: Money,
  b: Money,
  cost: Money,
  a_value: Int,
  b_value: Int,
  whole: Int,
  cents_off: Int,
) {
  require a_value >= 0, b_value >= 0, whole >= 0, cents_off >= 0
  require is_share(a, cost, a_value, whole, cents_off), is_share(b, cost, b_value, whole, 1)
  claim is_share(a + b, cost, a_value + b_value, whole, cents_off + 1)
}

// Putting the product at `at` on its pile, with its share, takes the piles from `so_far` to `now`.
proof fn next_share_is_taken(
  rest: Piles,
  so_far: Piles,
  now: Piles,
  products: [Product],
  at: Int,
  cost: Money,
) {
  require 0 <= at < products.size

  spec next = products[at]
  spec whole = products.sum(exact_value)
  spec share = pile_in(now, next.load.grade).cost - pile_in(so_far, next.load.grade).cost

  require took_shares(rest, so_far, products[..at], cost, whole)
  require keeps_other_piles(so_far, now, next.load.grade)
  require pile_in(now, next.load.grade).weight
    == pile_in(so_far, next.load.grade).weight + next.load.weight
  require is_share(share, cost, exact_value(next), whole, 1)

  claim took_shares(rest, now, products[..at + 1], cost, whole)

  prove products[..at + 1] == products[..at] + [next]
  prove every grade: Grade {
    products[..at + 1].filter(product => product.load.grade == grade)
      == products[..at].filter(product => product.load.grade == grade)
        + if grade == next.load.grade { [next] } else { [] }
  }

  own = products[..at].filter(product => product.load.grade == next.load.grade)
  earlier = pile_in(so_far, next.load.grade).cost - pile_in(rest, next.load.grade).cost
  prove own.sum(exact_value) >= 0, whole >= 0
  two_shares(earlier, share, cost, own.sum(exact_value), exact_value(next), whole, own.size)
}
