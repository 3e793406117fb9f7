fn card_of(rows: Str) -> Card {
  Card.read("band,first_date,last_date,day_price,week_price,weeks_allowed\n{rows}").value
}

fn Card.rate_on(self, date: Str) -> Rate? {
  at = try @classes[""].find_band(Date.parse(date) else panic("that's a date"))
  @classes[""].bands[at].rate
}

test "a band includes both of its dates, and the rows may be in any order" {
  card = card_of("""
    Peak,2027-07-01,2027-07-31,90,,no
    Low,2027-01-01,2027-06-30,40.5,200.00,Yes
    Fair,2027-08-02,2027-08-02,0,0,yes
    """)
  expect card.rate_on("2026-12-31") is none
  expect card.rate_on(each("2027-01-01", "2027-06-30")) == Rate { day: 40.50, week: 200 }
  expect card.rate_on(each("2027-07-01", "2027-07-31")) == Rate { day: 90, week: none }
  expect card.rate_on("2027-08-01") is none
  expect card.rate_on("2027-08-02") == Rate { day: 0, week: 0 }
  expect card.rate_on("2027-08-03") is none
}

test "a week price doesn't count in a band that allows no weeks" {
  card = card_of("Peak,2027-07-01,2027-07-31,90,400,no")
  expect card.rate_on("2027-07-04") == Rate { day: 90, week: none }
}

test "a week price isn't even read in a band that allows no weeks" {
  card = card_of("L,2027-01-01,2027-12-31,40,{each("n/a", "-", "-1", "1.005", "10000000000")},no")
  expect card.rate_on("2027-07-04") == Rate { day: 40, week: none }
}

test "two bands can't share a date" {
  expect card_of(
    "Peak,2027-06-30,2027-07-31,90,,no\nLow,2027-01-01,2027-06-30,40,,no"
  ) fails Mistake { line: 2, message: "2027-06-30 is in this band and in the one on line 3" }
}

// Returns what's said about a card that has just this row.
fn mistake_in_band(row: Str) -> Text {
  _ = card_of(row) catch mistake { return mistake.message }
  "nothing"
}

test "bad dates are explained" {
  expect mistake_in_band("A,2027-02-01,2027-01-31,40,200,yes") == "last_date is before first_date"
  expect mistake_in_band("A,2027-02-01,2027-02-29,40,200,yes")
    == "last_date must be a date, such as 2026-01-02"
}

test "bad prices are explained" {
  band = "A,2027-01-01,2027-01-31"
  expect mistake_in_band("{band},,200,yes").starts_with("day_price is empty")
  expect mistake_in_band("{band},-1,200,yes") == "day_price must be 0 to 9999999999.99"
  expect mistake_in_band("{band},40,10000000000,yes") == "week_price must be 0 to 9999999999.99"
  expect mistake_in_band("{band},40.005,200,yes")
    == "day_price must be a number with at most 2 decimal places"
  expect mistake_in_band("{band},40,,yes") == "weeks are allowed, but there's no week_price"
  expect mistake_in_band("{band},40,200,") == "weeks_allowed must be yes or no"
}

test "a week price that counts is read just as a day price is" {
  in_form = "0 40 040.5 .5 40. 40.500 9999999999.99 10000000000"
  out_of_form = "40.005 99999999999999999999 1e2 1E2 4,5 1,000 $4 n/a ."
  number = Text(each("{in_form} {out_of_form}".words().list()))
  cell = "\"{each("", "+", "-", " ")}{number}\""
  band = "A,2027-01-01,2027-01-31"
  as_day = mistake_in_band("{band},{cell},0,yes")
  expect mistake_in_band("{band},0,{cell},yes") == as_day.replace("day_price", "week_price")
  if as_day == "nothing" {
    rate = card_of("{band},{cell},{cell},yes").classes[""].bands[0].rate
    expect rate.week == rate.day
  }
}

test "a point between the thousands isn't taken for a decimal point" {
  band = "A,2027-01-01,2027-01-31"
  expect mistake_in_band("{band},250,1.200,yes")
    == "week_price must be a number with at most 2 decimal places"
  expect mistake_in_band("{band},1.000,,no")
    == "day_price must be a number with at most 2 decimal places"
}

type Digit = Int where 0 <= it <= 9
type FewDigits = List<Digit> where it.size <= 3
type WholePrice = Int where 0 <= it <= 9_999_999_999

test "a price is just what its digits say, or is refused for its places" (
  whole: WholePrice,
  digits: FewDigits,
) {
  places = digits + List.filled(each(0..4), Digit(0))
  cell = "{whole}.{places.map(digit => "{digit}").join("")}"
  band = "A,2027-01-01,2027-01-31"
  if places.size > 2 {
    rule = "must be a number with at most 2 decimal places"
    expect mistake_in_band("{band},{cell},0,yes") == "day_price {rule}"
    expect mistake_in_band("{band},0,{cell},yes") == "week_price {rule}"
  } else {
    cents = whole * 100 + (places.get(0) else 0) * 10 + (places.get(1) else 0)
    rate = card_of("{band},{cell},{cell},yes").classes[""].bands[0].rate
    expect rate.day.units == cents and rate.week == rate.day
  }
}

fn card_with_classes(rows: Str) -> Card {
  Card.read(" Class ,band,first_date,last_date,day_price,week_price,weeks_allowed\n{rows}").value
}

test "a class has the place and the spelling of its first row, and not of its earliest" {
  card = card_with_classes("""
    vAN,Late,2027-07-01,2027-12-31,90,,no
    Car,Year,2027-01-01,2027-12-31,40,,no
    Van,Early,2027-01-01,2027-06-30,80,,no
    """)
  expect card.classes.map((_, class) => class.name else "") == ["vAN", "Car"]
  expect card.classes["van"].bands.map(band => band.name) == ["Early", "Late"]
  expect card.find_class(each("car", "CAR")) == 1
  expect card.find_class(each("", "Ca", "Cars")) is none
}

test "only the case of A to Z is ignored, even where two classes print alike" {
  names = ["É", "é", "a\u{1}", "a\u{2}"]
  card = card_with_classes(names.map(name => "{name},A,2027-01-01,2027-01-31,1,,no").join("\n"))
  for at, name in names { expect card.find_class(name) == at }
  expect card.classes.value_at(each(2, 3)).name == "a\u{fffd}"
}
