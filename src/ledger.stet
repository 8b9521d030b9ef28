// Where the money is. This is the only module that moves cost, and it can't lose or invent a cent.
import ./amounts { Amount, LoadWeight, Money, Weight, checked_total }
import ./grade { Grade }
import ./pile { Pile }

pub data Load { grade: Grade, weight: LoadWeight }

// In a sale and a loss, `entry` is the number of the entry that caused it.
pub data Sale { entry: Int, load: Load, received: Amount, cost: Amount }
pub data Loss { entry: Int, load: Load, cost: Amount }

pub fn Sale.profit(self) -> Money { @received - @cost }

pub data NoSuchPile { grade: Grade }
pub data NotEnough { wanted: Load, held: Weight }

pub type Ledger {
  pub readonly piles: Map<Grade, Pile> = Map(),
  pub readonly sales: List<Sale> = [],
  pub readonly losses: List<Loss> = [],
  // These totals are checked for overflow as they grow, so any sum of their parts fits too.
  pub readonly spent: Amount = 0,
  pub readonly received: Amount = 0,
  pub readonly weight: Weight = 0,
}
  // Every cent spent is in a pile, in a sale's cost or in a recorded loss.
  claim @spent
    == @piles.values().sum(pile => pile.cost)
      + @sales.sum(sale => sale.cost)
      + @losses.sum(loss => loss.cost)
  claim @received == @sales.sum(sale => sale.received)
  claim @weight == @piles.values().sum(pile => pile.weight)

pub fn Ledger.new() -> Ledger { Ledger {} }

// A grade that has never been in the yard has an empty pile.
pub fn Ledger.pile(self, grade: Grade) -> Pile { @piles.get(grade) else Pile() }

fn add_load(edit piles: Map<Grade, Pile>, load: Load, cost: Amount) {
  piles.get_or_insert(load.grade, Pile()).add(load.weight, cost)
}

// Returns the cost that leaves with the load.
fn remove_load(edit piles: Map<Grade, Pile>, load: Load) -> Amount {
  edit pile = piles.get(load.grade) else fail NoSuchPile { grade: load.grade }
  if load.weight > pile.weight { fail NotEnough { wanted: load, held: pile.weight } }
  pile.remove(load.weight)
}

pub fn Ledger.buy(edit self, load: Load, paid: Amount) {
  claim if succeeds { @spent == old @spent + paid }
  claim if succeeds {
    @pile(load.grade).cost == (old self).pile(load.grade).cost + paid
  }

  spent = checked_total(@spent, paid)
  @weight = checked_total(@weight, load.weight)
  @spent = spent
  add_load(edit @piles, load, paid)
}

// `expense` is what it cost to make the sale, such as freight.
pub fn Ledger.sell(edit self, entry: Int, load: Load, received: Amount, expense: Amount) {
  claim if succeeds { @spent == old @spent + expense }

  // The sale's cost is what left its pile, and its own expense.
  claim if succeeds {
    @sales.last() is some(sale)
      and sale.received == received
      and sale.cost == (old self).pile(load.grade).cost - @pile(load.grade).cost + expense
  }

  spent = checked_total(@spent, expense)
  all_received = checked_total(@received, received)
  cost = remove_load(edit @piles, load) + expense
  @sales.push(Sale { entry, load, received, cost })
  @spent = spent
  @received = all_received
  @weight -= load.weight
}

// The scale is right. Missing weight takes its cost into a loss, and extra weight is free.
pub fn Ledger.weigh(edit self, entry: Int, grade: Grade, found: Weight) {
  claim @spent == old @spent
  claim if succeeds { @pile(grade).weight == found }
  claim if found >= (old self).pile(grade).weight { @losses == old @losses }

  expected = @piles.get(grade)?.weight else fail NoSuchPile { grade }
  if found > expected {
    @buy(Load { grade, weight: found - expected }, 0)
  } else if found < expected {
    load = Load { grade, weight: expected - found }
    cost = remove_load(edit @piles, load)
    @losses.push(Loss { entry, load, cost })
    @weight -= load.weight
  }
}
