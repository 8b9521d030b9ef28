#!/bin/sh
# Runs the offers on books whose batches have their own names, and so have thousands of grades.
set -eu

# Writes $2 batches in the shape $1. If $3 is given, they come from that many suppliers.
write_book() {
  echo "$*"
  awk -v shape="$1" -v batches="$2" -v suppliers="${3:-0}" '
  function load(grade, weight) { return sprintf("{\"grade\":\"%s\",\"weight\":%d}", grade, weight) }
  function from() { return suppliers ? ",\"supplier\":\"seller" n % suppliers "\"" : "" }
  function entry(kind, value) {
    printf "%s{\"number\":%d,\"date\":\"2010-01-01\",\"event\":{\"%s\":%s}}", comma, ++count, kind, value
    comma = ","
  }
  function price(grade, rate) { entry("price", "{\"grade\":\"" grade "\",\"price\":" rate "}") }
  function buy(input) { entry("buy", "{\"load\":" input ",\"paid\":500" from() "}") }
  function job(input, products, name) {
    entry("sort", "{\"input\":" input ",\"products\":[" products "],\"expense\":0" name "}")
  }
  # Some cable turns up in each wire.
  function circle() {
    buy(load("cable", 1000))
    price("wire" n, 1.5)
    job(load("cable", 1000), load("wire" n, 500), from())
    job(load("wire" n, 500), load("copper", 250) "," load("cable", 1))
  }
  # Each lot leaves a remainder to the next.
  function chain() {
    buy(load("lot" n, 1050))
    price("lot" (n + 1), 0.5)
    job(load("lot" n, 1050), load("copper", 300) "," load("lot" (n + 1), 50), from())
  }
  BEGIN {
    printf "{\"entries\":["
    entry("margin", 20)
    price("copper", 3)
    price("cable", 0.75)
    for (n = 1; n <= batches; n++) {
      if (shape == "circle") circle()
      if (shape == "chain") chain()
    }
    print "]}"
  }' > scrap.json
}

# Runs the report in the other arguments, which has to have $1 rows that match $2. It gets five
# seconds of processor time.
expect_rows() {
  count=$1 pattern=$2
  shift 2
  (ulimit -t 5; "$PROGRAM" "$@" > out) || { echo "$* failed, or took too long"; exit 1; }
  found=$(tr -s ' ' < out | grep -c "$pattern") || true
  [ "$found" = "$count" ] || { echo "$*: $found rows match '$pattern', and not $count"; exit 1; }
}

write_book circle 1250
expect_rows 1250 '^wire[0-9]* 1.2012 1.5015 0.0000 sorted$' offers

write_book chain 2000
expect_rows 1998 '^lot[0-9]* 0.7199 0.8999 0.0000 sorted$' offers
