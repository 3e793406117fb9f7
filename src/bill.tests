import ./samples { Sample }

const seasons = """
  band,first_date,last_date,day_price,week_price,weeks_allowed
  Low,2027-01-01,2027-03-14,40,200,yes
  High,2027-03-15,2027-11-07,60,330,yes
  Festive,2027-11-08,2027-12-31,90,,no
  """

fn bill_for(pickup: Str, returned: Str, grace: Grace = 30m) -> Bill {
  Sample(seasons, pickup, returned, grace).bill()
}

test "another day is owed in the first minute after grace" {
  expect bill_for("2027-02-01 10:00", "2027-02-02 10:30").total == 40
  expect bill_for("2027-02-01 10:00", "2027-02-02 10:31").total == 80
  expect bill_for("2027-02-01 10:00", "2027-02-02 10:00", grace: 0s).total == 40
  expect bill_for("2027-02-01 10:00", "2027-02-02 10:01", grace: 0s).total == 80
}

test "grace is given once, and not for each day or week" {
  expect bill_for("2027-02-01 10:00", "2027-02-04 10:31").total == 160
  expect bill_for("2027-02-01 10:00", "2027-02-15 10:30").total == 400
  expect bill_for("2027-02-01 10:00", "2027-02-15 10:31").total == 440
}

test "the first day is owed even within grace" {
  expect bill_for("2027-02-01 10:00", "2027-02-01 10:01").total == 40
  expect bill_for("2027-02-01 10:00", "2027-02-03 10:00", grace: 100h).total == 40
}

test "a day is 24 hours when the clocks change" {
  expect bill_for("2027-03-13 10:00", "2027-03-14 11:30").days.size == 1
  expect bill_for("2027-03-13 10:00", "2027-03-14 11:31").days.size == 2
  expect bill_for("2027-11-06 10:00", "2027-11-07 09:30").days.size == 1
  expect bill_for("2027-11-06 10:00", "2027-11-07 10:00").days.size == 2
}

test "a clock change can move a day's start to another date, and so to another band" {
  // No day starts on March 14, and two start on November 7.
  expect bill_for("2027-03-13 23:30", "2027-03-15 12:00").total == 40 + 60
  expect bill_for("2027-11-07 00:30", "2027-11-08 12:00").total == 60 + 60
}

test "a day may start in the repeated hour" {
  expect bill_for("2027-11-06 01:30", "2027-11-07 12:00").total == 60 + 60
}

test "a week has the price and the permission of the date it starts on" {
  expect bill_for("2027-03-14 10:00", "2027-03-21 10:00").total == 200
  expect bill_for("2027-11-07 10:00", "2027-11-14 10:00").total == 330
  expect bill_for("2027-11-08 10:00", "2027-11-15 10:00").total == 7 * 90
}

test "a return has to come after the pickup" {
  expect bill_for(
    "2027-02-01 10:00",
    each("2027-02-01 10:00", "2027-01-31 10:00"),
  ) fails Unpriceable.not_after_pickup
}

test "each day that's owed needs a band, but the return doesn't" {
  expect bill_for("2027-12-31 10:00", "2028-01-01 10:30").total == 90
  new_year = Date.of(2028, 1, 1) else panic("that's a date")
  expect bill_for(
    "2027-12-31 10:00",
    each("2028-01-01 10:31", "9998-12-31 23:59"),
  ) fails Unpriceable.no_band(new_year)
}
