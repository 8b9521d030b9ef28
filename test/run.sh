#!/bin/sh
# Tests the output and exit codes of the built program, $PROGRAM. It runs in an empty folder.
set -eu

# Runs a command, saves what it prints in the files out and err, and checks its exit code.
expect_exit() {
  expected_code=$1
  shift
  code=0
  "$@" > out 2> err || code=$?
  if [ "$code" != "$expected_code" ]; then
    echo "$*: expected exit code $expected_code, but got $code: $(cat err)"
    exit 1
  fi
}

expect_text() {
  grep -qF -- "$2" "$1" || { echo "expected '$2' in $1, but got: $(cat "$1")"; exit 1; }
}

expect_exit 0 "$PROGRAM" buy brass 100 @1.50
expect_exit 0 "$PROGRAM" sell brass 40 100
expect_text out 'cost 60.00, profit 40.00'

expect_exit 1 "$PROGRAM" sell brass 61 100
expect_text err 'the pile has only 60'

expect_exit 2 "$PROGRAM" piles --book missing.json
expect_text err 'no such file or folder'

mkdir books
expect_exit 0 "$PROGRAM" buy tin 1 1 --book "$PWD/books/other.json"

expect_exit 0 "$PROGRAM" --help
expect_text out usage

# An entry whose receipt is lost is still saved, and the owner is told not to repeat it.
if [ -c /dev/full ]; then
  expect_exit 3 sh -c '"$PROGRAM" buy lead 7 7 > /dev/full'
  expect_text err 'was carried out'
  expect_exit 0 "$PROGRAM" piles
  expect_text out lead
fi

# Of twenty sales at once from a pile of ten, exactly ten go through.
expect_exit 0 "$PROGRAM" buy zinc 10 10
for _ in $(seq 20); do "$PROGRAM" sell zinc 1 2 > /dev/null 2>&1 & done
wait
expect_exit 0 "$PROGRAM" sales
[ "$(grep -c zinc out)" = 10 ]
