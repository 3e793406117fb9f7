import ./samples { Sample, written }

const seasons = """
  band,first_date,last_date,day_price,week_price,weeks_allowed
  Low,2027-01-01,2027-03-14,40,200,yes
  High,2027-03-15,2027-11-30,60.50,330,yes
  "Two\rlines",2027-12-01,2027-12-31,5,,no
  """

fn lines_for(booking: Str, pickup: Str, returned: Str, quantity: Quantity = 1) -> List<Text> {
  sample = Sample(seasons, pickup, returned)
  title = Title { booking, pickup: written(pickup), returned: written(returned) }
  page = text(sample.terms(), title, sample.rental, sample.bill(), quantity)
  page.lines().map(line => Text(line))
}

test "a receipt lists each charge, and explains grace and a clock change" {
  expect lines_for("B1", "2027-03-12 10:00", "2027-03-20 11:20") == [
    "B1: 2027-03-12 10:00 to 2027-03-20 11:20",
    "  out for 8 days 20 minutes (the clocks went forward 1 hour)",
    "  owes 8 days (20 minutes late, within grace)",
    "  day  from 2027-03-12 10:00   40.00  Low",
    "  week from 2027-03-13 10:00  200.00  Low",
    "  total                       240.00",
  ]
}

test "a receipt points out a week that runs past the return" {
  expect lines_for("B2", "2027-11-01 10:00", "2027-11-13 10:00") == [
    "B2: 2027-11-01 10:00 to 2027-11-13 10:00",
    "  out for 12 days 1 hour (the clocks went back 1 hour)",
    "  owes 13 days",
    "  week from 2027-11-01 10:00  330.00  High",
    "  week from 2027-11-08 09:00  330.00  High (only 6 days needed)",
    "  total                       660.00",
  ]
}

test "a name can't add lines to a receipt, or control the terminal" {
  expect lines_for("B\u{1b}3", "2027-12-01 10:00", "2027-12-01 10:01") == [
    "B\u{fffd}3: 2027-12-01 10:00 to 2027-12-01 10:01",
    "  out for 1 minute",
    "  owes 1 day",
    "  day  from 2027-12-01 10:00  5.00  Two\u{fffd}lines",
    "  total                       5.00",
  ]
}

test "each charge is for all of the items, and gives the price of one" {
  expect lines_for("B4", "2027-03-14 10:00", "2027-03-27 10:00", quantity: 1000)[3..] == [
    "  week from 2027-03-14 10:00  200000.00  Low, 1000 at 200.00",
    "  week from 2027-03-21 10:00  330000.00  High, 1000 at 330.00 (only 6 days needed)",
    "  total                       530000.00",
  ]
}
