#!/bin/sh
# Bills 200,000 bookings by a card of 200 classes with 50 bands each, and checks the totals.
set -eu

examples=$(dirname "$0")/../examples

# Each band is a year. A day costs the class's number plus the band's, and a week costs five days.
awk 'BEGIN {
  print "class,band,first_date,last_date,day_price,week_price,weeks_allowed"
  for (band = 50; band > 0; band--)
    for (class = 0; class < 200; class++)
      printf "Class %d,Y%d,%d-01-01,%d-12-31,%d,%d,yes\n",
        class, band, 2000 + band, 2000 + band, class + band, 5 * (class + band)
}' > rates.csv

# Each booking owes a week and a day, so it pays for six days.
awk 'BEGIN {
  print "booking,class,quantity,pickup,return"
  for (n = 0; n < 200000; n++) {
    class = n * 7 % 200; band = int(n / 200) % 50 + 1; quantity = n % 9999 + 1
    printf "B-%d,CLASS %d,%d,%d-05-01 10:00,%d-05-09 10:00\n",
      n, class, quantity, 2000 + band, 2000 + band
    cost = 6 * (class + band) * quantity
    sum[class] += cost; all += cost
  }

  printf "\ntotal for 200000 bookings: %.2f\n", all > "expected"
  for (class = 0; class < 200; class++)
    printf "  Class %d: 1000 bookings, %.2f\n", class, sum[class] > "expected"
}' > bookings.csv

"$PROGRAM" bookings.csv --rates rates.csv --clocks "$examples/clocks.csv" --grace 30 --totals > out
tail -n 202 out | diff expected -
rm out
