const rates = """
  class,band,first_date,last_date,day_price,week_price,weeks_allowed
  Map,Year,2027-01-01,2027-12-31,0,,no
  Jet,Year,2027-01-01,2027-12-31,9999999999.99,,no
  """

test "sums past 64 bits are exact, and a class that cost nothing has its line" {
  card = Card.read(rates)
  var sums = Totals(card)
  for _ in 0..1001 {
    sums.add(Receipt { page: "", class: 1, total: 49_999_999_999_999_999.07 })
  }

  sums.add(Receipt { page: "", class: 0, total: 0 })
  expect sums.text(card, 1000).lines() == [
    "total for 1002 bookings: 50049999999999999069.07 (1000 refused, not counted)",
    "  Map: 1 booking, 0.00",
    "  Jet: 1001 bookings, 50049999999999999069.07",
  ]
}
