B-101: 2027-03-12 10:00 to 2027-03-20 11:20
  out for 8 days 20 minutes (the clocks went forward 1 hour)
  owes 8 days (20 minutes late, within grace)
  day  from 2027-03-12 10:00   40.00  Low
  week from 2027-03-13 10:00  200.00  Low
  total                       240.00

B-103: 2027-12-16 09:00 to 2027-12-20 17:00
  out for 4 days 8 hours
  owes 5 days
  week from 2027-12-16 09:00  330.00  High (only 5 days needed)
  total                       330.00
