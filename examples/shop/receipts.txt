B-7: 2027-05-01 09:00 to 2027-05-06 09:00
  class Van
  out for 5 days
  owes 5 days
  week from 2027-05-01 09:00  1200.00  Year, 3 at 400.00 (only 5 days needed)
  total                       1200.00

B-8: 2027-05-01 09:00 to 2027-05-03 09:30
  class Car
  out for 2 days 30 minutes
  owes 2 days (30 minutes late, within grace)
  day  from 2027-05-01 09:00   60.00  High
  day  from 2027-05-02 09:00   60.00  High
  total                       120.00

B-10: 2027-05-01 09:00 to 2027-05-01 17:00
  class Car
  out for 8 hours
  owes 1 day
  day  from 2027-05-01 09:00  120.00  High, 2 at 60.00
  total                       120.00

total for 3 bookings: 1440.00 (1 refused, not counted)
  Car: 2 bookings, 240.00
  Van: 1 booking, 1200.00
