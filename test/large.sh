#!/bin/sh
# Bills the longest rental at the highest price, and then a large file of ordinary ones.
set -eu

examples=$(dirname "$0")/../examples

cat > rates.csv <<END
band,first_date,last_date,day_price,week_price,weeks_allowed
Always,0000-01-01,9999-12-31,9999999999.99,,no
END
printf 'booking,pickup,return\nLongest,0001-01-01 00:00,9998-12-31 23:59\n' > longest.csv
"$PROGRAM" longest.csv --rates rates.csv --clocks "$examples/clocks.csv" --grace 0 > out

# That's 3,651,694 days.
[ "$(grep -c '^  day ' out)" = 3651694 ]
tail -n 1 out | grep -x '  total  *36516939999963483.06'

# A date alone makes it one day fewer.
sed '2s/ 23:59$//' longest.csv > dated.csv
"$PROGRAM" dated.csv --rates rates.csv --clocks "$examples/clocks.csv" --grace 0 > out
head -n 1 out | grep -x 'Longest: 0001-01-01 00:00 to 9998-12-31 00:00'
tail -n 1 out | grep -x '  total  *36516929999963483.07'

sed -e '1s/$/,quantity/' -e '2s/$/,9999/' longest.csv > fleet.csv
code=0
"$PROGRAM" fleet.csv --rates rates.csv --clocks "$examples/clocks.csv" --grace 0 2> err || code=$?
[ "$code" = 1 ]
grep -F 'too large' err

awk 'BEGIN {
  print "booking,pickup,return"
  for (n = 0; n < 200000; n++) print "B-" n ",2027-03-12 10:00,2027-03-20 11:20"
}' > many.csv
"$PROGRAM" many.csv --rates "$examples/rates.csv" --clocks "$examples/clocks.csv" --grace 30 > out
[ "$(grep -cx '  total  *240.00' out)" = 200000 ]
rm out
