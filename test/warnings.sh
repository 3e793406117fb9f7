#!/bin/sh
# Gets every kind of warning in one run, with many rows and columns, and then stops that run.
set -eu

awk 'BEGIN {
  print "band,first_date,last_date,day_price,week_price,weeks_allowed"
  for (year = 1; year <= 9998; year++) printf "Y,%04d-01-01,%04d-12-31,1,200,no\n", year, year
}' > rates.csv

awk 'BEGIN {
  for (n = 1; n <= 16384; n++) { headings = headings ",c" n; cells = cells "," }
  print "booking,pickup,return" headings
  print "A,2028-05-01 09:00,2028-05-02" cells
  print "B,2026-05-01 09:00,soon" cells
}' > bookings.csv

printf 'when,direction,minutes\n2027-11-07 02:00,back,60' > clocks.csv

bill() {
  code=0
  "$PROGRAM" bookings.csv --rates rates.csv --clocks clocks.csv --grace 30 --totals || code=$?
  [ "$code" = "$1" ]
}

bill 1 > out 2> err
[ "$(grep -c '^rental-bill: rates.csv:[0-9]*: warning: .* is 1.00$' err)" = 9998 ]
grep -q 'bookings.csv: warning: ignored columns: "c1", "c2", .*, "c16384"$' err
grep -F 'clocks.csv: warning: the last line has no line break' err
grep -F 'clocks.csv: warning: no clock change is listed for 2028' err
[ "$(grep -c '' err)" = 10002 ]

# The warnings are between the totals and the refusal.
tail -n 1 err | grep -F 'booking B is refused'
bill 1 > both 2>&1
cat out err | cmp - both

# Lost output gets no warnings, and lost warnings change nothing else.
if [ -w /dev/full ]; then
  bill 3 > /dev/full 2> err
  [ "$(grep -c warning err)" = 0 ]
  bill 1 > again 2> /dev/full
  cmp out again
fi

echo C >> bookings.csv
bill 2 2> err
[ "$(grep -c warning err)" = 0 ]
