// The things that the owner enters, and what each does to the yard.
must only panic explicitly

part proofs/yard

import ./accounts { Accounts }
import ./amounts { Amount, Margin, Money, Price, Weight, checked_total }
import ./grade { Grade }
import ./ledger {
  Ledger, Load, Product, check_holds, is_mix, is_purchase, is_sale, is_sorting, is_weighing,
}
import ./market { Market, price_of_sale }
import ./supplier { Supplier }
import ./totals {
  Total, added_by_job, added_by_mix, added_by_payment, added_by_purchase, added_by_sale,
}
import ./worth_spec { are_valued }
import ./worths { value_products }

pub type Event =
  | buy(Purchase)
  | sort(SortingJob)
  | mix(MixingJob)
  | sell(Shipment)
  | weigh(Weighing)
  | price(Quote)
  | margin(Margin)

pub data Purchase {
  load: Load,
  paid: Amount,
  expense: Amount = 0,  // What it cost to get the load to the yard. The supplier gets none of it.
  supplier: Supplier? = none,
}

pub data SortingJob {
  input: Load,
  products: List<Load>,
  expense: Amount,
  supplier: Supplier? = none,
}

pub data MixingJob { inputs: SomeLoads, into: Grade, expense: Amount }
pub data Shipment { load: Load, received: Amount, expense: Amount }
pub data Weighing { grade: Grade, found: Weight, supplier: Supplier? = none }
pub data Quote { grade: Grade, price: Price }
pub type SomeLoads = List<Load> where it.size > 0

// Who sold the load, whose scrap the job sorted, or who's to blame for any missing weight.
pub fn Event.supplier(self) -> Supplier? {
  match self {
    :buy(purchase) => purchase.supplier
    :sort(job) => job.supplier
    :weigh(weighing) => weighing.supplier
    :mix(_) | :sell(_) | :price(_) | :margin(_) => none
  }
}

// The money that leaves the owner's pocket.
pub spec fn outlay(event: Event) -> Money {
  match event {
    :buy(purchase) => purchase.paid + purchase.expense
    :sort(job) => job.expense
    :mix(job) => job.expense
    :sell(shipment) => shipment.expense
    :weigh(_) | :price(_) | :margin(_) => 0
  }
}

// What the event adds to the whole yard's totals.
pub spec fn added_by(event: Event, grade: Grade, total: Total) -> Int {
  match event {
    :buy(purchase) => added_by_purchase(purchase.load, purchase.expense, grade, total)
    :sort(job) => added_by_job(job.input, job.products, job.expense, grade, total)
    :mix(job) => added_by_mix(job.inputs, job.into, job.expense, grade, total)
    :sell(shipment) => added_by_sale(shipment.load, shipment.expense, grade, total)
    :weigh(_) | :price(_) | :margin(_) => 0
  }
}

// What the event adds to a supplier's totals. This leaves out the weight short, which depends on
// the pile too.
pub spec fn added_to_account(event: Event, supplier: Supplier, grade: Grade, total: Total) -> Int {
  match event {
    :buy(purchase) if purchase.supplier == supplier =>
      added_by(event, grade, total) + added_by_payment(purchase.load, purchase.paid, grade, total)
    :sort(job) if job.supplier == supplier => added_by(event, grade, total)
    else => 0
  }
}

spec fn blamed_by(event: Event, supplier: Supplier, grade: Grade, ledger: Ledger) -> Int {
  :weigh(weighing) = event else return 0
  if weighing.supplier != supplier or weighing.grade != grade { return 0 }
  max(ledger.pile(grade).weight.units - weighing.found.units, 0)
}

// The price that the event gives this grade, in a rate's units.
pub spec fn price_set_by(event: Event, grade: Grade) -> Int? {
  match event {
    :price(quote) if quote.grade == grade => quote.price.units
    :sell(shipment) if shipment.load.grade == grade =>
      price_of_sale(shipment.load, shipment.received)
    else => none
  }
}

pub type Yard {
  pub readonly ledger: Ledger,
  pub readonly market: Market,
  pub readonly accounts: Accounts,
  pub readonly margin: Margin? = none,
}

pub fn Yard.new() -> Yard {
  Yard { ledger: Ledger(), market: Market(), accounts: Accounts() }
}

// Each grade that has been in the yard or has a price.
pub fn Yard.grades(self) -> Set<Grade> { Set.of(@ledger.piles.keys() + @market.prices.keys()) }

// Each supplier that has a purchase standing.
pub fn Yard.suppliers(self) -> Set<Supplier> { Set.of(@accounts.all.map((key, _) => key.0)) }

// The event did just what it should to the piles, the sales and the losses.
spec fn is_booked(before: Yard, after: Ledger, entry: Int, event: Event) -> Bool {
  match event {
    :buy(purchase) =>
      is_purchase(before.ledger, after, purchase.load, purchase.paid + purchase.expense)
    :sort(job) => any products: List<Product> {
      are_valued(before.market, job.input.grade, job.products, products)
        and is_sorting(before.ledger, after, entry, job.input, products, job.expense)
    }
    :mix(job) => is_mix(before.ledger, after, job.inputs, job.into, job.expense)
    :sell(sale) => is_sale(before.ledger, after, entry, sale.load, sale.received, sale.expense)
    :weigh(weighing) => is_weighing(before.ledger, after, entry, weighing.grade, weighing.found)
    :price(_) | :margin(_) => identical(after, before.ledger)
  }
}

// A refusal may leave the event half applied, so don't use the yard after one.
pub fn Yard.apply(edit self, entry: Int, event: Event) {
  claim if succeeds { @ledger.spent == old @ledger.spent + outlay(event) }
  claim if succeeds { is_booked(old self, @ledger, entry, event) }
  claim if succeeds {
    every grade: Grade, total: Total {
      @market.total(grade, total)
        == (old @market).total(grade, total) + added_by(event, grade, total)
    }
  }

  claim if succeeds {
    every grade: Grade {
      @market.prices.get(grade)?.units
        == (price_set_by(event, grade) else (old @market).prices.get(grade)?.units)
    }
  }

  claim if succeeds {
    every supplier: Supplier, grade: Grade, total: Total {
      @accounts.total(supplier, grade, total)
        == (old @accounts).total(supplier, grade, total)
          + added_to_account(event, supplier, grade, total)
          + if total is :short { blamed_by(event, supplier, grade, old @ledger) } else { 0 }
    }
  }

  // Even a weighing that blames nothing needs a purchase.
  claim if succeeds and event is :weigh(weighing) and weighing.supplier is some(supplier) {
    @accounts.total(supplier, weighing.grade, :bought) > 0
  }

  claim if succeeds {
    @margin == if event is :margin(margin) { margin } else { old @margin }
  }

  match event {
    :buy(purchase) => {
      @ledger.buy(purchase.load, checked_total(purchase.paid, purchase.expense))
      @market.learn_purchase(purchase.load, purchase.expense)
      if purchase.supplier is some(supplier) {
        @accounts.learn_purchase(supplier, purchase.load, purchase.paid, purchase.expense)
      }
    }
    :sort(job) => {
      // A mistyped supplier, pile or weight is reported before any missing price.
      if job.supplier is some(supplier) {
        @accounts.check_covers(supplier, job.input.grade, job.input.weight)
      }

      check_holds(@ledger.piles, job.input)
      products = value_products(@market, job.input.grade, job.products)
      @ledger.sort(entry, job.input, products, job.expense)
      @market.learn_job(job.input, job.products, job.expense)
      if job.supplier is some(supplier) {
        @accounts.learn_job(supplier, job.input, job.products, job.expense)
      }
    }
    :mix(job) => {
      @ledger.mix(job.inputs, job.into, job.expense)
      @market.learn_mix(job.inputs, job.into, job.expense)
    }
    :sell(shipment) => {
      @ledger.sell(entry, shipment.load, shipment.received, shipment.expense)
      @market.learn_sale(shipment.load, shipment.received, shipment.expense)
    }
    :weigh(weighing) => {
      if weighing.supplier is some(supplier) {
        missing = max(@ledger.pile(weighing.grade).weight - weighing.found, 0)
        @accounts.blame(supplier, weighing.grade, missing)
      }

      @ledger.weigh(entry, weighing.grade, weighing.found)
    }
    :price(quote) => @market.set_price(quote.grade, quote.price)
    :margin(margin) => @margin = margin
  }
}
