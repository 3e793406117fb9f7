import ./mix { Money }

const rates = """
  class,band,first_date,last_date,day_price,week_price,weeks_allowed
  Map,Year,2027-01-01,2027-12-31,0,,no
  Jet,Year,2027-01-01,2027-12-31,9999999999.99,,no
  """

fn receipt_for(class: Size, total: Money) -> Receipt {
  Receipt { page: "", class, total, pickup_year: 2027, return_year: 2027 }
}

test "sums past 64 bits are exact, and a class that cost nothing has its line" {
  card = Card.read(rates).value
  var sums = Totals(card)
  for _ in 0..1001 { sums.add(receipt_for(1, 49_999_999_999_999_999.07)) }

  sums.add(receipt_for(0, 0))
  expect sums.text(card, 1000).lines() == [
    "total for 1002 bookings: 50049999999999999069.07 (1000 refused, not counted)",
    "  Map: 1 booking, 0.00",
    "  Jet: 1001 bookings, 50049999999999999069.07",
  ]
}
