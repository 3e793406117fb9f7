#!/bin/sh
# Tests the output and exit codes of the built program, $PROGRAM. It runs in an empty folder.
set -eu

examples=$(dirname "$0")/../examples

# Bills the example, and checks the exit code.
expect_exit() {
  code=0
  "$PROGRAM" "$examples/bookings.csv" --rates "$examples/rates.csv" \
    --clocks "$examples/clocks.csv" --grace 30 2> err || code=$?
  if [ "$code" != "$1" ]; then
    echo "expected exit code $1, but got $code: $(cat err)" >&2
    exit 1
  fi
}

expect_exit 1 > out
diff "$examples/receipts.txt" out
grep -F 'booking B-102 is refused' err

if [ -w /dev/full ]; then
  expect_exit 3 > /dev/full
  grep -F 'the output is incomplete' err
fi
