// The owner's entries, which are all that's saved. The yard is worked out from them on each run, so
// a late entry or a correction reaches every sale that came after it.
import json { Json }
import time { Date }
import ./accounts { MoreThanBought, NeverBought }
import ./amounts { Margin, Money, TooLarge, weight_text }
import ./grade { Grade }
import ./ledger { NoSuchPile, NotEnough, ProductsTooHeavy }
import ./supplier { Supplier }
import ./totals { Total }
import ./worths { NeedsPrice }
import ./yard { Event, Yard, added_by, added_to_account, outlay, price_set_by }

pub data Entry {
  number: Int,
  date: Date,
  event: Event,
  is_void: Bool = false,
  corrects: Int? = none,  // The entry's first number, however often it has been corrected.
}

fn Entry.first_number(self) -> Int { @corrects else @number }

// Entries are numbered as they're made, and listed in the order that they took effect. Each edit
// checks that again, so a book that wouldn't open is never saved. The check goes through all the
// entries, but so does every command, as it reads and replays them.
pub type Book { pub readonly entries: List<Entry> }
  where is_in_order(entries), "its entries aren't in order of date",
    is_numbered(entries), "an entry's number is missing or repeated"

pub Book is Json { is_saved = true }

fn is_in_order(entries: [Entry]) -> Bool {
  every at in 1..entries.size { entries[at - 1].date <= entries[at].date }
}

fn is_numbered(entries: [Entry]) -> Bool {
  numbers = entries.map(entry => entry.number).sorted()
  every at, number in numbers { number == at + 1 }
}

pub fn Book.new() -> Book { Book { entries: [] } }

pub type BadNumber = missing(Int) | already_void(Int)

fn Book.position(self, number: Int) -> Size {
  @entries.find_where(entry => entry.number == number) else fail BadNumber.missing(number)
}

fn Book.standing_position(self, number: Int) -> Size {
  at = @position(number)
  if @entries[at].is_void { fail BadNumber.already_void(number) }
  at
}

// The position of the version of this entry that stands now, or else its own.
fn Book.current_position(self, number: Int) -> Size {
  named = @position(number)
  first = @entries[named].first_number()
  @entries.find_where(entry => not entry.is_void and entry.first_number() == first) else named
}

pub fn Book.date_of(self, number: Int) -> Date? {
  @entries.first_where(entry => entry.number == number)?.date
}

// The number of the entry that follows this one, unless it's the last of its day.
pub fn Book.next_that_day(self, entry: Entry) -> Int? {
  next = try @entries.get((try @entries.find(entry)) + 1)
  if next.date == entry.date { next.number } else { none }
}

// Where a new entry goes. Unless it's given a date, it takes that of the entry after it.
pub type Placement =
  | on(Date)  // After the others of that date.
  | before(Int)  // Just before the version of that entry that stands, or else before that entry.
  | in_place_of(Int)  // Just before that very entry, which it replaces.

pub spec fn place_for(entries: [Entry], placement: Placement) -> Int? {
  match placement {
    :on(date) => entries.find_where(entry => entry.date > date) else entries.size
    :before(number) => {
      named = try entries.find_where(entry => entry.number == number)
      first = entries[named].corrects else number
      entries.find_where(entry => not entry.is_void and (entry.corrects else entry.number) == first)
        else named
    }
    :in_place_of(number) => entries.find_where(entry => entry.number == number)
  }
}

// `now` is `was` with this new entry at `at`. The others keep their order.
spec fn is_added(was: [Entry], now: [Entry], at: Int, added: Entry, placement: Placement) -> Bool {
  now == was[..at] + [added] + was[at..]
    and not added.is_void
    and added.number == was.size + 1
    and added.date == if placement is :on(date) { date } else { was[at].date }
}

// Makes the next entry, and returns it with the position where it belongs.
fn Book.place(self, event: Event, placement: Placement, corrects: Int?) -> (Size, Entry) {
  claim succeeds == (place_for(@entries, placement) is not none)
  claim if succeeds { place_for(@entries, placement) == result.0 }

  at = match placement {
    :on(date) => @entries.partition_point(entry => entry.date <= date)
    :before(number) => @current_position(number)
    :in_place_of(number) => @position(number)
  }

  prove if placement is :on(day) {
    every other_at, other in @entries { (other_at < at) == (other.date <= day) }
  }

  date = if placement is :on(chosen) { chosen } else { @entries[at].date }
  (at, Entry { number: @entries.size + 1, date, event, corrects })
}

// allow(slow-guard): a command adds one entry at most, and replays them all anyway.
pub fn Book.add(edit self, event: Event, placement: Placement) -> Entry {
  spec was = old @entries
  claim succeeds == (place_for(was, placement) is not none)
  claim if succeeds and place_for(was, placement) is some(at) {
    is_added(was, @entries, at, result, placement)
      and result.event == event
      and result.corrects is none
  }

  (at, entry) = @place(event, placement, corrects: none)

  @entries.insert(at, entry)
  entry
}

// A void entry stays in the book, but has no effect.
// allow(slow-guard): a command voids one entry at most, and replays them all anyway.
pub fn Book.void(edit self, number: Int) -> Entry {
  claim if succeeds {
    (old @entries).find_where(entry => entry.number == number) is some(at)
      and @entries == (old @entries).with_item_at(at, Entry { ..(old @entries)[at], is_void: true })
  }

  at = @standing_position(number)

  @entries[at].is_void = true
  @entries[at]
}

pub data Correction { voided: Entry, added: Entry }

// The placement goes by the book as the owner saw it, while the replaced entry still stood.
// allow(slow-guard): a command replaces one entry at most, and replays them all anyway.
pub fn Book.replace(edit self, number: Int, event: Event, placement: Placement) -> Correction {
  spec was = old @entries
  spec found = was.find_where(entry => entry.number == number)
  claim succeeds
    == (found is some(replaced)
      and not was[replaced].is_void
      and place_for(was, placement) is not none)
  claim if succeeds and found is some(replaced) and place_for(was, placement) is some(at) {
    marked = was.with_item_at(replaced, Entry { ..was[replaced], is_void: true })
    is_added(marked, @entries, at, result.added, placement)
      and result.added.event == event
      and result.added.corrects == (was[replaced].corrects else number)
  }

  first_number = @entries[@standing_position(number)].first_number()
  (at, added) = @place(event, placement, corrects: first_number)
  voided = @void(number)

  @entries.insert(at, added)
  Correction { voided, added }
}

// What one command did to the book.
pub type Change = added(Entry) | voided(Entry) | corrected(Correction)

pub fn Change.entries(self) -> List<Entry> {
  match self {
    :added(entry) | :voided(entry) => [entry]
    :corrected(correction) => [correction.voided, correction.added]
  }
}

// What the entries say happened, in order. The yard's figures depend on nothing else.
pub spec fn history(entries: [Entry]) -> [(Date, Event)] {
  entries.filter(entry => not entry.is_void).map(entry => (entry.date, entry.event))
}

pub proof fn history_of_replacement(was: [Entry], at: Int, added: Entry, now: [Entry]) {
  require 0 <= at < was.size, not added.is_void

  spec voided = Entry { ..was[at], is_void: true }

  require now == was.with_item_at(at, voided)[..at] + [added] + was.with_item_at(at, voided)[at..]

  claim history(now) == history(was[..at]) + [(added.date, added.event)] + history(was[at + 1..])
}

// This entry can't follow those before it.
pub data Impossible { entry: Entry, reason: Text, lacks_price: Bool }

spec fn paid_out(entries: [Entry]) -> Money {
  entries.sum(entry => if entry.is_void { Money(0) } else { outlay(entry.event) })
}

spec fn sale_numbers(entries: [Entry]) -> [Int] {
  entries.filter(entry => not entry.is_void and entry.event is :sell(_)).map(entry => entry.number)
}

spec fn entered_total(entries: [Entry], grade: Grade, total: Total) -> Int {
  entries.sum(entry => if entry.is_void { 0 } else { added_by(entry.event, grade, total) })
}

spec fn latest_price(entries: [Entry], grade: Grade) -> Int? {
  last = try entries.last()
  if not last.is_void and price_set_by(last.event, grade) is some(price) { return price }
  latest_price(entries[..entries.size - 1], grade)
}

spec fn latest_margin(entries: [Entry]) -> Margin? {
  last = try entries.last()
  if not last.is_void and last.event is :margin(margin) { return margin }
  latest_margin(entries[..entries.size - 1])
}

// Each yield is the total of its grade's jobs, and the prices and the margin are the latest ones.
spec fn has_learned(yard: Yard, entries: [Entry]) -> Bool {
  yard.margin == latest_margin(entries) and every grade: Grade {
    yard.market.prices.get(grade)?.units == latest_price(entries, grade) and every total: Total {
      yard.market.total(grade, total) == entered_total(entries, grade, total)
    }
  }
}

// A supplier's purchases and jobs are the totals of the entries that name them.
spec fn has_accounts_of(yard: Yard, entries: [Entry]) -> Bool {
  every supplier: Supplier, grade: Grade, total: Total {
    total is :short
      or yard.accounts.total(supplier, grade, total) == entries.sum(entry => {
        if entry.is_void { 0 } else { added_to_account(entry.event, supplier, grade, total) }
      })
  }
}

pub fn Book.replay(self) -> Yard {
  // The money that the ledger accounts for is what the entries say was paid.
  claim if succeeds { result.ledger.spent == paid_out(@entries) }
  claim if succeeds { has_learned(result, @entries) }
  claim if succeeds { has_accounts_of(result, @entries) }

  // Each entry that stands is booked, and no more than those.
  claim if succeeds {
    Yard.apply.calls.size == @entries.count(entry => not entry.is_void)
      and every entry in @entries {
        entry.is_void or Yard.apply(_, entry.number, entry.event) called
      }
  }

  // Each sale that stands is recorded once, under its own entry's number.
  claim if succeeds {
    result.ledger.sales.map(sale => sale.entry) == sale_numbers(@entries)
  }

  var yard = Yard()
  for at, entry in @entries {
    // The yard has learned just what the entries so far show.
    invariant has_learned(yard, @entries[..at])
    invariant Yard.apply.calls.size == @entries[..at].count(done => not done.is_void)

    if entry.is_void { continue }
    yard.apply(entry.number, entry.event) catch e {
      reason: Text = match e {
        NoSuchPile(pile) => "there's no pile of {pile.grade}"
        NotEnough(short) => "it takes {weight_text(short.wanted.weight)} of {short.wanted.grade}, "
          + "and the pile has only {weight_text(short.held)}"
        ProductsTooHeavy(job) => "the products weigh {weight_text(job.total)}, "
          + "and only {weight_text(job.input.weight)} went in"
        NeverBought(named) => "no {named.grade} has been bought from {named.supplier} by then"
        MoreThanBought(over) => "it counts {weight_text(over.wanted.weight)} of {over.wanted.grade} as {over.supplier}'s, "
          + "and only {weight_text(over.left)} of theirs isn't already sorted or short"
        NeedsPrice(product) => "dividing its cost needs a price for {product.grade}"
        TooLarge(_) => "a total or a price would be too large to keep"
      }

      fail Impossible { entry, reason, lacks_price: e is NeedsPrice(_) }
    }
  }

  yard
}
