#!/bin/sh
# Runs the offers on books whose batches have their own names, and so have thousands of grades.
set -eu
. "$(dirname "$0")/writer.sh"

# Writes $2 batches in the shape $1. If $3 is given, they come from that many suppliers.
write_book() {
  echo "$*"
  write_entries '
  function seller() { return suppliers ? "seller" n % suppliers : "" }
  # Some cable turns up in each wire.
  function circle() {
    buy(load("cable", 1000), 500, seller())
    price("wire" n, 1.5)
    job(load("cable", 1000), load("wire" n, 500), 0, seller())
    job(load("wire" n, 500), load("copper", 250) "," load("cable", 1), 0)
  }
  # Each lot leaves a remainder to the next.
  function chain() {
    buy(load("lot" n, 1050), 500, seller())
    price("lot" (n + 1), 0.5)
    job(load("lot" n, 1050), load("copper", 300) "," load("lot" (n + 1), 50), 0, seller())
  }
  # The copper of each lot is shipped under a name of its own.
  function bales() {
    buy(load("lot" n, 1000), 500, seller())
    job(load("lot" n, 1000), load("copper", 300), 0, seller())
    mix("bales" n, load("copper", 300), 0)
    sell(load("bales" n, 300), 900, 30)
  }
  function entries() {
    margin(20)
    price("copper", 3)
    price("cable", 0.75)
    for (n = 1; n <= batches; n++) {
      if (shape == "circle") circle()
      if (shape == "chain") chain()
      if (shape == "bales") bales()
    }
  }' -v shape="$1" -v batches="$2" -v suppliers="${3:-0}"
}

# Runs the report in the other arguments, which has to have $1 rows that match $2. It gets five
# seconds of processor time.
expect_rows() {
  count=$1 pattern=$2
  shift 2
  (ulimit -t 5; "$PROGRAM" "$@" > out) || { echo "$* failed, or took too long"; exit 1; }
  found=$(tr -s ' ' < out | grep -c "$pattern") || true
  [ "$found" = "$count" ] || { echo "$*: $found rows match '$pattern', and not $count"; exit 1; }
}

write_book circle 1250
expect_rows 1250 '^wire[0-9]* 1.2012 1.5015 0.0000 sorted$' offers

write_book chain 2000
expect_rows 1998 '^lot[0-9]* 0.7199 0.8999 0.0000 sorted$' offers

for suppliers in 1 1250; do
  write_book circle 1250 $suppliers
  expect_rows 1250 '^wire[0-9]* 1.2012 1.5015 0.0000 sorted$' offers --from seller0
  expect_rows $suppliers '^seller[0-9]* cable .* 0.6000$' suppliers

  write_book chain 2000 $suppliers
  expect_rows 1998 '^lot[0-9]* 0.7199 0.8999 ' offers --from seller0
  expect_rows 1998 '^seller[0-9]* lot[0-9]* .* 0.7199$' suppliers
done

# Every lot leads to a grade that has no price, so no row can be worked out.
write_book chain 2000 2000
for command in "buy wire 9 9" "sort wire 9 cable=9" "sort lot2001 50 wire=9" "sort cable 9 lot2001=9"; do
  "$PROGRAM" $command > out
done
expect_rows 2001 '^lot[0-9]* ? needs a price for wire$' offers
expect_rows 2000 '^seller[0-9]* lot[0-9]* .* ?$' suppliers

write_book bales 2000 2000
expect_rows 2000 '^lot[0-9]* 0.6900 0.9000 0.0300 sorted$' offers
expect_rows 2000 '^seller[0-9]* lot[0-9]* .* 0.6900$' suppliers
