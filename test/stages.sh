#!/bin/sh
# Times ten years of a yard whose 40 mixed grades are sorted into each other, against one with as
# many entries and grades whose jobs yield only metal.
set -eu
. "$(dirname "$0")/writer.sh"

# Each job yields three metals, and two grades that are cleaner than its own, named $1 and a number.
# If $2 is given, the loads come from that many suppliers, and every other job is all one's.
write_book() {
  write_entries '
  function draw(n) { seed = seed * 16807 % 2147483647; return seed % n }
  function seller(n) { return suppliers ? "seller" n % suppliers : "" }
  function entries() {
    seed = 1
    for (n = 0; n < 40; n++) {
      price("mixed" n, 1)
      price("metal" n, 3)
    }
    for (lot = 0; lot < 16800; lot++) {
      n = draw(40)
      for (k = 0; k < 9; k++) buy(load("mixed" n, 20), 9, seller(lot % 2 ? lot : count))
      products = load("metal" draw(40), 20) "," load("metal" draw(40), 20) "," load("metal" draw(40), 20)
      for (k = 0; k < 2 && n > 0; k++) products = products "," load(cleaner draw(n), 20)
      job(load("mixed" n, 180), products, 5, lot % 2 ? seller(lot) : "")
    }
  }' -v cleaner="$1" -v suppliers="${2:-0}"
}

# Prints the processor time that a report takes, in hundredths of a second.
time_report() {
  ("$PROGRAM" "$1" > out; times) | awk -F '[ms ]+' 'END { printf "%d", 100 * (60 * ($1 + $3) + $2 + $4) }'
}

time_piles() {
  time_report piles
  grep -q '^Spent  *1,444,800.00$' out
}

write_book metal
flat=$(time_piles)
write_book mixed
staged=$(time_piles)
echo "piles took ${flat}0 ms with one stage, and ${staged}0 ms with many"

# A job has to follow its products through every later stage, so it does take longer.
[ "$staged" -le $((60 * flat)) ]

# Suppliers with no jobs share the yard's offer, which is only worked out once for each grade.
write_book mixed 20000
"$PROGRAM" margin 20 > out
listed=$(time_report suppliers)
echo "suppliers took ${listed}0 ms, for $(wc -l < out) lines"
[ "$(awk 'NR > 1 { paid += $6 } END { print paid }' out)" = 1360800 ]
[ "$listed" -le $((5 * staged)) ]
