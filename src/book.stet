// The owner's entries, which are all that's saved. The yard is worked out from them on each run, so
// a late entry or a correction reaches every sale that came after it.
import json { Json }
import time { Date }
import ./accounts { MoreThanBought, NeverBought, Tally }
import ./amounts { Margin, Money, TooLarge, weight_text }
import ./grade { Grade }
import ./ledger { NoSuchPile, NotEnough, ProductsTooHeavy }
import ./market { Total }
import ./supplier { Supplier }
import ./worths { NeedsPrice }
import ./yard { Event, Yard, added_by, outlay, price_set_by, tallied_by }

pub data Entry {
  number: Int,
  date: Date,
  event: Event,
  is_void: Bool = false,
  corrects: Int? = none,  // The entry's first number, however often it has been corrected.
}

pub fn Entry.first_number(self) -> Int { @corrects else @number }

// Entries are numbered as they're made, and listed in the order that they took effect.
pub type Book { pub readonly entries: List<Entry> }
  where is_in_order(entries), "its entries aren't in order of date",
    is_numbered(entries), "an entry's number is missing or repeated"

pub Book is Json { is_saved = true }

fn is_in_order(entries: [Entry]) -> Bool {
  every at in 1..entries.size { entries[at - 1].date <= entries[at].date }
}

fn is_numbered(entries: [Entry]) -> Bool {
  numbers = entries.map(entry => entry.number).sorted()
  every at, number in numbers { number == at + 1 }
}

pub fn Book.new() -> Book { Book { entries: [] } }

pub type BadNumber = missing(Int) | already_void(Int)

fn Book.position(self, number: Int) -> Size {
  @entries.find_where(entry => entry.number == number) else fail BadNumber.missing(number)
}

// The number of the version of this entry that stands now, or else this same number.
pub fn Book.current_number(self, number: Int) -> Int {
  claim place_for(@entries, :in_place_of(result)) == place_for(@entries, :before(number))

  named = @entries.first_where(entry => entry.number == number) else return number
  @entries.first_where(entry => {
    not entry.is_void and entry.first_number() == named.first_number()
  })?.number else number
}

pub fn Book.date_of(self, number: Int) -> Date? {
  @entries.first_where(entry => entry.number == number)?.date
}

// The number of the entry that follows this one, unless it's the last of its day.
pub fn Book.next_that_day(self, entry: Entry) -> Int? {
  next = try @entries.get((try @entries.find(entry)) + 1)
  if next.date == entry.date { next.number } else { none }
}

// An entry for a date goes after the others of that date. One that goes before an entry goes just
// before the version of it that stands, if there is one.
pub type Placement = on(Date) | before(Int) | in_place_of(Int)

pub spec fn place_for(entries: [Entry], placement: Placement) -> Int? {
  match placement {
    :on(date) => entries.find_where(entry => entry.date > date) else entries.size
    :before(number) => {
      named = try entries.find_where(entry => entry.number == number)
      first = entries[named].corrects else number
      entries.find_where(entry => not entry.is_void and (entry.corrects else entry.number) == first)
        else named
    }
    :in_place_of(number) => entries.find_where(entry => entry.number == number)
  }
}

pub fn Book.add(edit self, event: Event, placement: Placement, corrects: Int? = none) -> Entry {
  spec was = old @entries
  claim succeeds == (place_for(was, placement) is not none)

  // The entry goes where it belongs, and the others keep their order.
  claim if succeeds and place_for(was, placement) is some(at) {
    @entries == was[..at] + [result] + was[at..]
      and (result.event, result.is_void, result.corrects) == (event, false, corrects)
      and result.number == was.size + 1
      and result.date == if placement is :on(date) { date } else { was[at].date }
  }

  at = match placement {
    :on(date) => @entries.partition_point(entry => entry.date <= date)
    :before(number) => @position(@current_number(number))
    :in_place_of(number) => @position(number)
  }

  prove if placement is :on(day) {
    every other_at, other in @entries { (other_at < at) == (other.date <= day) }
  }

  prove place_for(@entries, placement) == at
  date = if placement is :on(chosen) { chosen } else { @entries[at].date }
  entry = Entry { number: @entries.size + 1, date, event, corrects }
  @entries.insert(at, entry)
  entry
}

// A void entry stays in the book, but has no effect.
pub fn Book.void(edit self, number: Int) -> Entry {
  claim if succeeds {
    (old @entries).find_where(entry => entry.number == number) is some(at)
      and @entries == (old @entries).with_item_at(at, Entry { ..(old @entries)[at], is_void: true })
  }

  at = @position(number)
  if @entries[at].is_void { fail BadNumber.already_void(number) }
  @entries[at].is_void = true
  @entries[at]
}

// What the entries say happened, in order. The yard's figures depend on nothing else.
pub spec fn history(entries: [Entry]) -> [(Date, Event)] {
  entries.filter(entry => not entry.is_void).map(entry => (entry.date, entry.event))
}

pub proof fn history_of_replacement(was: [Entry], at: Int, added: Entry, now: [Entry]) {
  require 0 <= at < was.size, not added.is_void

  spec voided = Entry { ..was[at], is_void: true }

  require now == was.with_item_at(at, voided)[..at] + [added] + was.with_item_at(at, voided)[at..]

  claim history(now) == history(was[..at]) + [(added.date, added.event)] + history(was[at + 1..])
}

// This entry can't follow those before it.
pub data Impossible { entry: Entry, reason: Text, lacks_price: Bool }

spec fn paid_out(entries: [Entry]) -> Money {
  entries.sum(entry => if entry.is_void { Money(0) } else { outlay(entry.event) })
}

spec fn sale_numbers(entries: [Entry]) -> [Int] {
  entries.filter(entry => not entry.is_void and entry.event is :sell(_)).map(entry => entry.number)
}

spec fn entered_total(entries: [Entry], grade: Grade, total: Total) -> Int {
  entries.sum(entry => if entry.is_void { 0 } else { added_by(entry.event, grade, total) })
}

spec fn latest_price(entries: [Entry], grade: Grade) -> Int? {
  last = try entries.last()
  if not last.is_void and price_set_by(last.event, grade) is some(price) { return price }
  latest_price(entries[..entries.size - 1], grade)
}

spec fn latest_margin(entries: [Entry]) -> Margin? {
  last = try entries.last()
  if not last.is_void and last.event is :margin(margin) { return margin }
  latest_margin(entries[..entries.size - 1])
}

// Each yield is the total of its grade's jobs, and the prices and the margin are the latest ones.
spec fn has_learned(yard: Yard, entries: [Entry]) -> Bool {
  yard.margin == latest_margin(entries) and every grade: Grade {
    yard.market.prices.get(grade)?.units == latest_price(entries, grade) and every total: Total {
      yard.market.total(grade, total) == entered_total(entries, grade, total)
    }
  }
}

// A supplier's purchases and jobs are the totals of the entries that name them.
spec fn has_tallied(yard: Yard, entries: [Entry]) -> Bool {
  every supplier: Supplier, grade: Grade, tally: Tally {
    tally is :short
      or yard.accounts.tally(supplier, grade, tally) == entries.sum(entry => {
        if entry.is_void { 0 } else { tallied_by(entry.event, supplier, grade, tally) }
      })
  }
}

pub fn Book.replay(self) -> Yard {
  // The money that the ledger accounts for is what the entries say was paid.
  claim if succeeds { result.ledger.spent == paid_out(@entries) }
  claim if succeeds { has_learned(result, @entries) }
  claim if succeeds { has_tallied(result, @entries) }

  // Each entry that stands is booked, and no more than those.
  claim if succeeds {
    Yard.apply.calls.size == @entries.count(entry => not entry.is_void)
      and every entry in @entries {
        entry.is_void or Yard.apply(_, entry.number, entry.event) called
      }
  }

  // Each sale that stands is recorded once, under its own entry's number.
  claim if succeeds {
    result.ledger.sales.map(sale => sale.entry) == sale_numbers(@entries)
  }

  var yard = Yard()
  for at, entry in @entries {
    // The yard has learned just what the entries so far show.
    invariant has_learned(yard, @entries[..at])
    invariant Yard.apply.calls.size == @entries[..at].count(done => not done.is_void)

    if entry.is_void { continue }
    yard.apply(entry.number, entry.event) catch e {
      reason: Text = match e {
        NoSuchPile(pile) => "there's no pile of {pile.grade}"
        NotEnough(short) => "it takes {weight_text(short.wanted.weight)} of {short.wanted.grade}, "
          + "and the pile has only {weight_text(short.held)}"
        ProductsTooHeavy(job) => "the products weigh {weight_text(job.total)}, "
          + "and only {weight_text(job.input.weight)} went in"
        NeverBought(named) => "no {named.grade} has been bought from {named.supplier} by then"
        MoreThanBought(over) => "it counts {weight_text(over.wanted.weight)} of {over.wanted.grade} as {over.supplier}'s, "
          + "and only {weight_text(over.left)} of theirs isn't already sorted or short"
        NeedsPrice(product) => "dividing its cost needs a price for {product.grade}"
        TooLarge(_) => "a total or a price would be too large to keep"
      }

      fail Impossible { entry, reason, lacks_price: e is NeedsPrice(_) }
    }
  }

  yard
}
