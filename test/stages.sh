#!/bin/sh
# Times ten years of a yard whose 40 mixed grades are sorted into each other, against one with as
# many entries and grades whose jobs yield only metal.
set -eu

# Each job yields three metals, and two grades that are cleaner than its own, named $1 and a number.
# If $2 is given, the loads come from that many suppliers, and every other job is all one's.
write_book() {
  awk -v cleaner="$1" -v suppliers="${2:-0}" '
  function draw(n) { seed = seed * 16807 % 2147483647; return seed % n }
  function load(grade, weight) { return sprintf("{\"grade\":\"%s\",\"weight\":%d}", grade, weight) }
  function from(n) { return suppliers ? ",\"supplier\":\"seller" n % suppliers "\"" : "" }
  function entry(kind, body) {
    printf "%s{\"number\":%d,\"date\":\"2010-01-01\",\"event\":{\"%s\":{%s}}}", comma, ++count, kind, body
    comma = ","
  }
  BEGIN {
    seed = 1
    printf "{\"entries\":["
    for (n = 0; n < 40; n++) {
      entry("price", "\"grade\":\"mixed" n "\",\"price\":1")
      entry("price", "\"grade\":\"metal" n "\",\"price\":3")
    }
    for (job = 0; job < 16800; job++) {
      n = draw(40)
      for (k = 0; k < 9; k++) {
        entry("buy", "\"load\":" load("mixed" n, 20) ",\"paid\":9" from(job % 2 ? job : count))
      }
      products = load("metal" draw(40), 20) "," load("metal" draw(40), 20) "," load("metal" draw(40), 20)
      for (k = 0; k < 2 && n > 0; k++) products = products "," load(cleaner draw(n), 20)
      entry("sort", "\"input\":" load("mixed" n, 180) ",\"products\":[" products "],\"expense\":5" (job % 2 ? from(job) : ""))
    }
    print "]}"
  }' > scrap.json
}

# Prints the processor time that a report takes, in hundredths of a second.
time_report() {
  ("$PROGRAM" "$1" > out; times) | awk -F '[ms ]+' 'END { printf "%d", 100 * (60 * ($1 + $3) + $2 + $4) }'
}

time_piles() {
  time_report piles
  grep -q '^Spent  *1,444,800.00$' out
}

write_book metal
flat=$(time_piles)
write_book mixed
staged=$(time_piles)
echo "piles took ${flat}0 ms with one stage, and ${staged}0 ms with many"

# A job has to follow its products through every later stage, so it does take longer.
[ "$staged" -le $((60 * flat)) ]

# Suppliers with no jobs share the yard's offer, which is only worked out once for each grade.
write_book mixed 20000
"$PROGRAM" margin 20 > out
listed=$(time_report suppliers)
echo "suppliers took ${listed}0 ms, for $(wc -l < out) lines"
[ "$(awk 'NR > 1 { paid += $6 } END { print paid }' out)" = 1360800 ]
[ "$listed" -le $((5 * staged)) ]
