// The books that the scenes of more than one subject start from.
import ../main { with_book }

// Entries 1 to 3, on the day before the one that `enter` uses.
pub const some_cable: [Str] = [
  "price copper 3 --date 2020-03-01",
  "price aluminum 0.5 --date 2020-03-01",
  "buy cable 1000 @0.50 --date 2020-03-01",
]

pub const saved_without_suppliers: [u8] = embed "../fixtures/before_suppliers.json"

pub const ridge_load: [Str] = [
  "buy cable 1000 @0.75 --date 2020-03-04 --from Ridge",
  "weigh cable 1400 --date 2020-03-04 --from ridge",
  "sort cable 900 copper=225 --expense 135 --date 2020-03-04 --from ridge",
]

// Adds Ridge's load, as entries 8 to 10, to a book that was saved before there were suppliers.
pub fn with_ridge(scene: fn()) { with_book(ridge_load, saved: saved_without_suppliers, scene) }

// Ridge's cable has been sorted. Vale's and Acme's was collected and came up short, and they have
// no jobs. Entries 7 and 9 are the weighings.
pub const three_suppliers: [Str] = [
  "margin 20",
  "price copper 3",
  "buy cable 1000 600 --from ridge",
  "sort cable 1000 copper=300 --expense 100 --from ridge",
  "sell copper 100 300",
  "buy cable 400 200 --expense 20 --from vale --date 2020-03-03",
  "weigh cable 300 --from vale --date 2020-03-03",
  "buy cable 200 100 --expense 140 --from acme --date 2020-03-03",
  "weigh cable 480 --from acme --date 2020-03-03",
  "sell copper 150 450 --expense 10 --date 2020-03-03",
  "sort cable 10 --expense 2 --date 2020-03-03",
]

// Three loads that cost something to collect, and a sale of some of the cable.
pub const collected_loads: [Str] = [
  "buy cable 1000 500 --expense 60 --date 2020-03-03",
  "buy cable 500 @0.75 --expense 40.50 --from ridge --date 2020-03-03",
  "buy steel 2000 0 --expense 80 --from ridge --date 2020-03-03",
  "sell cable 600 540 --expense 10 --date 2020-03-03",
]
