import cli
import io
import system
import time { Date }
import zone
import ./amounts { TooLarge }
import ./book {
  BadNumber, Book, Change, Correction, Impossible, Placement, history, history_of_replacement,
  place_for,
}
import ./book_file { Damaged, Unsaved }
import ./commands { Options, Report }
import ./grade { Grade }
import ./receipt
import ./reports
import ./supplier { Supplier }
import ./yard { Event, Yard }

// No command can save a book without going through `change_book`, which replays it first.
claim never uses files except [files.read, change_book]

data Refused { reason: Text }

fn impossible_text(impossible: Impossible) -> Text {
  "{receipt.entry_text(impossible.entry)}: {impossible.reason}"
}

// A book is only saved if it replays, so one that doesn't was changed by something else.
fn replay_saved(book: Book) -> Yard {
  book.replay() catch e { fail Damaged { reason: impossible_text(e) } }
}

fn refusal(changed: Book, change: Change, impossible: Impossible) -> Refused {
  entry = impossible.entry
  is_new = change.entries().has(entry)
  var reason = if is_new {
    impossible.reason
  } else {
    "that would break {impossible_text(impossible)}"
  }

  if impossible.lacks_price {
    // A price that's only dated goes last on its day, which may be too late for the job. A new job
    // hasn't been saved, so the price has to name the entry after it.
    ahead_of: Int? = if is_new { changed.next_that_day(entry) } else { entry.number }
    reason += match ahead_of {
      some(number) => ", entered with --before {number}"
      none => ", dated {entry.date} or earlier"
    }
  }

  Refused { reason }
}

// Names that look alike aren't joined, since that would change the figures of a book that has both.
fn check_new_names<T: Key + Shown + Copy>(
  kind: Str,
  before: Set<T>,
  after: Set<T>,
  appearance: fn(T) -> Text,
) {
  for name in after.difference(before) {
    if after.any(other => other != name and appearance(other) == appearance(name)) {
      fail Refused {
        reason: "{name} looks just like another {kind}, but for an unusual space or an invisible "
          + "character. Copy that one's name from the log",
      }
    }
  }
}

// Every command that saves goes through here.
fn change_book<E>(path: Path, make_change: readonly fn(edit Book) -> Change fails E) -> Text {
  book_file.update(path, (edit book) => {
    // A change is only accepted if every entry is still possible.
    claim if succeeds { book.replay() succeeds }

    before = replay_saved(book)
    change = make_change(edit book)
    after = book.replay() catch e { fail refusal(book, change, e) }
    check_new_names("grade", before.grades(), after.grades(), Grade.appearance)
    check_new_names("supplier", before.suppliers(), after.suppliers(), Supplier.appearance)

    receipt.for_change(change, before.ledger, after.ledger)
  })
}

// A mistyped year would put an entry after all that the owner enters from now on.
fn entry_date(chosen: Date?) -> Date {
  today = zone.local(system.time_zone()).to_local(Clock.now()).date
  date = chosen else today
  if date > today { fail Refused { reason: "{date} is in the future" } }
  date
}

// For a correction, `own_date` is that of the entry that it replaces. Repeating it doesn't move it.
fn choose_placement(options: Options, own_date: Date? = none) -> Placement {
  if options.before is some(number) { return :before(number) }
  if options.replace is some(number) and (options.date is none or options.date == own_date) {
    return :in_place_of(number)
  }

  :on(entry_date(options.date))
}

fn correct(edit book: Book, number: Int, event: Event, options: Options) -> Correction {
  proved require options.replace == number

  // Unless the owner moves it, a correction is as if the entry had been right the first time.
  spec was = (old book).entries
  claim if succeeds {
    was.find_where(entry => entry.number == number) is some(at)
      and if options.before is none and (options.date is none or options.date == was[at].date) {
        history(book.entries)
          == history(was[..at]) + [(was[at].date, event)] + history(was[at + 1..])
      }
  }

  // `--before` goes by the book as the owner saw it, while the replaced entry still stood.
  claim if succeeds and options.before is some(other) {
    place_for(was, :before(other)) is some(at)
      and (book.entries[at].event, book.entries[at].date) == (event, was[at].date)
      and book.entries[at].number == was.size + 1
  }

  placement = choose_placement(options, own_date: book.date_of(number))
  correction = book.replace(number, event, placement)
  proof if placement is :in_place_of(_)
      and was.find_where(entry => entry.number == number) is some(at) {
    history_of_replacement(was, at, correction.added, book.entries)
  }

  correction
}

fn record(path: Path, event: Event, options: Options) -> Text {
  if options.replace is some(number) {
    return change_book(path, (edit book) => :corrected(correct(edit book, number, event, options)))
  }

  // A new entry's date is checked before the book is opened.
  placement = choose_placement(options)
  change_book(path, (edit book) => :added(book.add(event, placement)))
}

fn check_supplier(yard: Yard, supplier: Supplier?) {
  if supplier is some(name) and not yard.suppliers().has(name) {
    fail Refused { reason: "there's no purchase from {name}" }
  }
}

fn show(book: Book, report: Report) -> Text {
  yard = replay_saved(book)
  match report {
    :piles => reports.piles(yard.ledger)
    :sales(period) => reports.sales(book, yard.ledger, period.since)
    :losses(period) => reports.losses(book, yard.ledger, period.since)
    :yields(source) => {
      check_supplier(yard, source.supplier)
      reports.yields(yard, source.supplier)
    }
    :offers(source) => {
      check_supplier(yard, source.supplier)
      margin = yard.margin
        else fail Refused { reason: "set a margin first, as in: scrap margin 20" }
      reports.offers(yard, margin, source.supplier)
    }
    :suppliers => reports.suppliers(yard)
    :log(period) => reports.log(book, period.since)
  }
}

fn run(options: Options) -> Text {
  path: Path = options.book?.path() else "scrap.json"
  request = options.command.request()
  if options.places_an_entry() and request is not :record(_) {
    fail cli.invalid("scrap", "--date, --before and --replace are only for a new entry")
  }

  match request {
    :record(event) => record(path, event, options)
    :void(number) => change_book(path, (edit book) => :voided(book.void(number)))
    :show(report) => show(book_file.load(path), report)
  }
}

fn report_error(exit_code: u8, message: Str) -> u8 {
  io.report(exit_code, "scrap: {system.unquoted_line(message)}")
}

fn main() -> u8 {
  options = cli.read<Options>("scrap", reject_repeats: true) catch e { return cli.report(e) }
  output = run(options) catch failure {
    return match failure {
      Refused(e) => report_error(1, "refused: {e.reason}")
      BadNumber(:missing(number)) => report_error(1, "refused: there's no entry #{number}")
      BadNumber(:already_void(number)) => report_error(1, "refused: #{number} is already void")
      TooLarge(_) => report_error(1, "refused: the amount is too large to keep")
      Damaged(e) => report_error(2, "the book is damaged: {e.reason}")
      Unsaved(e) => report_error(2, "{e.cause.unquoted()}. Check the log before you try again")
      cli.Error(e) => cli.report(e)
      zone.UnknownZone(e) => report_error(2, "{e}")
      io.Error(e) => report_error(2, e.unquoted())
    }
  }

  io.write_stdout(output) catch e {
    return report_error(3, "the command was carried out, but its output was lost: {e}")
  }

  0
}
