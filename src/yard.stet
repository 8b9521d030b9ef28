// The things that the owner enters, and what each does to the yard.
import ./amounts { Amount, Margin, Money, Price, Weight }
import ./grade { Grade }
import ./ledger { Ledger, Load, check_holds }
import ./market { Market }

pub type Event =
  | buy(Purchase)
  | sort(SortingJob)
  | mix(MixingJob)
  | sell(Shipment)
  | weigh(Weighing)
  | price(Quote)
  | margin(Margin)

pub data Purchase { load: Load, paid: Amount }
pub data SortingJob { input: Load, products: List<Load>, expense: Amount }
pub data MixingJob { inputs: SomeLoads, into: Grade, expense: Amount }
pub data Shipment { load: Load, received: Amount, expense: Amount }
pub data Weighing { grade: Grade, found: Weight }
pub data Quote { grade: Grade, price: Price }
pub type SomeLoads = List<Load> where it.size > 0

// The money that leaves the owner's pocket.
pub spec fn outlay(event: Event) -> Money {
  match event {
    :buy(purchase) => purchase.paid
    :sort(job) => job.expense
    :mix(job) => job.expense
    :sell(shipment) => shipment.expense
    :weigh(_) | :price(_) | :margin(_) => 0
  }
}

pub type Yard {
  pub readonly ledger: Ledger,
  pub readonly market: Market,
  pub readonly margin: Margin? = none,
}

pub fn Yard.new() -> Yard { Yard { ledger: Ledger(), market: Market() } }

// A refusal may leave the event half applied, so don't use the yard after one.
pub fn Yard.apply(edit self, entry: Int, event: Event) {
  claim if succeeds { @ledger.spent == old @ledger.spent + outlay(event) }

  match event {
    :buy(purchase) => @ledger.buy(purchase.load, purchase.paid)
    :sort(job) => {
      // A mistyped pile or weight is reported before any missing price.
      check_holds(@ledger.piles, job.input)
      @market.learn_job(job.input, job.products, job.expense)
      products = @market.value_products(job.input.grade, job.products)
      @ledger.sort(entry, job.input, products, job.expense)
    }
    :mix(job) => @ledger.mix(job.inputs, job.into, job.expense)
    :sell(shipment) => {
      @ledger.sell(entry, shipment.load, shipment.received, shipment.expense)
      @market.learn_sale(shipment.load, shipment.received, shipment.expense)
    }
    :weigh(weighing) => @ledger.weigh(entry, weighing.grade, weighing.found)
    :price(quote) => @market.set_price(quote.grade, quote.price)
    :margin(margin) => @margin = margin
  }
}
