#!/bin/sh
# Runs each command on ten years of a busy yard: 168,000 entries, in 80 grades.
set -eu
. "$(dirname "$0")/writer.sh"

write_entries '
function entries() {
  for (n = 0; n < 20; n++) {
    price("wire" n, 1)
    price("metal" n, 3)
  }
  for (day = 0; day < 3360; day++) {
    date = sprintf("%d-%02d-%02d", 2010 + int(day / 336), 1 + int(day / 28) % 12, 1 + day % 28)
    n = day % 20
    for (k = 0; k < 44; k++) buy(load("cable" k % 40, 10), 4.5)
    for (k = 0; k < 4; k++) job(load("cable" (n + k), 10), load("wire" n, 5) "," load("metal" k, 2), 1)
    job(load("wire" n, 20), load("metal" n, 13), 1)
    sell(load("metal" n, 13), 40, 2)
  }
}'

start=$(date +%s)
for command in "margin 20" "buy tin 10 5" "sort tin 4 wire1=2" "mix shred tin=4" "weigh tin 1" \
  "sell shred 4 9" "void 168046" sales losses yields offers log piles; do
  "$PROGRAM" $command > out
done
grep -q '^Spent  *688,805.00$' out
echo "13 commands took $(( $(date +%s) - start )) s"

# Without #81, the first day's sorting needs #41, so its correction has to keep its place.
"$PROGRAM" void 81 > out
"$PROGRAM" buy cable0 10 5.5 --date 2010-01-01 --replace 41 > out
"$PROGRAM" piles > out
grep -q '^Spent  *688,801.50$' out

for command in "buy cable0 100 50" "sort cable0 10 wire0=5" "weigh cable0 1000000" yields offers; do
  "$PROGRAM" $command --from ridge > out
done
grep -q '^cable0 .*their jobs$' out

# The truck's bill for that first load comes ten years late.
"$PROGRAM" buy cable0 10 5.5 --expense 60 --from ridge --replace 168047 > out
"$PROGRAM" piles > out
grep -q '^Spent  *688,911.50$' out
"$PROGRAM" suppliers > out
grep -q '^ridge  *cable0 .* 55.50  *0.5000 ' out
