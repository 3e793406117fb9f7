// The warnings about a year, a file that's cut short and a week price, and the order of all four
// kinds. The one about ignored columns is in columns.tests.
import server/scenarios { CommandResult }
import ./helpers {
  columns_warning, cut_warning, example_bookings, example_clocks, example_rates, file_of_columns,
  price_warning, refusal, run_tool, shop_rates, with_warnings, year_warning,
}

with scenarios

const rate_headings = "band,first_date,last_date,day_price,week_price,weeks_allowed"

test "warnings come in the order of their kinds, whichever files they're about" {
  ran = run_tool(
    "booking,pickup,return,notes\nA,2028-05-01 09:00,2028-05-02,",
    rates: "{example_rates}Next,2028-01-01,2028-12-31,1,200,no",
    clocks: example_clocks.trim_suffix("\n"),
  )
  expect ran.stderr
    == cut_warning("rates.csv")
      + cut_warning("clocks.csv")
      + cut_warning("bookings.csv")
      + year_warning(2028)
      + columns_warning(`"notes"`)
      + price_warning(5, "1.00")
}

// The clocks file may have run out.

test "a bill in a year with no clock change gets one warning, before the refusals" {
  rows = """
    booking,pickup,return
    A,2029-05-01 09:00,2029-05-02
    B,2026-05-01 09:00,2026-05-02
    C,2028-03-11 09:00,2028-03-12 10:00
    """
  printed = """
    A: 2029-05-01 09:00 to 2029-05-02 09:00
      out for 1 day
      owes 1 day
      day  from 2029-05-01 09:00  60.00  Later
      total                       60.00

    C: 2028-03-11 09:00 to 2028-03-12 10:00
      out for 1 day 1 hour
      owes 2 days
      day  from 2028-03-11 09:00   60.00  Later
      day  from 2028-03-12 09:00   60.00  Later
      total                       120.00

    total for 2 bookings: 180.00 (1 refused, not counted)
    """
  rates = "{example_rates}Later,2028-01-01,2029-12-31,60.00,330.00,yes\n"
  stderr = year_warning(2028) + refusal(3, "B", "the rate card has no band for 2026-05-01")
  expect run_tool("{rows}\n", rates, totals: true)
    == CommandResult { exit_code: 1, stdout: "{printed}\n", stderr }
}

test "the return's year gets a warning, even if no day starts in it" {
  receipt = """
    A: 2027-12-31 09:00 to 2028-01-01 09:00
      out for 1 day
      owes 1 day
      day  from 2027-12-31 09:00  90.00  Festive
      total                       90.00
    """
  expect run_tool("booking,pickup,return\nA,2027-12-31 09:00,2028-01-01\n")
    == CommandResult { stdout: "{receipt}\n", stderr: year_warning(2028) }
}

// At either end of a year, the change sets the clocks to a time in the year next to it.
table Spot | time: Str     | change: Str {
  start    | "01-01 00:00" | "01-01 00:00,back,30"
  middle   | "07-01 12:00" | "06-01 02:00,forward,60"
  end      | "12-31 23:29" | "12-31 23:30,forward,30"
}

type NearYear = Int where 2026 <= it <= 2029
data Trip { from: (NearYear, Spot), to: (NearYear, Spot), has_bad_quantity: Bool }
type Trips = List<Trip> where it.size <= 4

test "the warning names the earliest year that has a bill's pickup or return, and no change" (
  is_listed: [Bool; 4],
  spot: Spot,
  trips: Trips,
) {
  var rows = "booking,pickup,return,quantity\n", billed_years = List<Int>()
  for trip in trips {
    (from, to) = ("{trip.from.0}-{trip.from.1.time}", "{trip.to.0}-{trip.to.1.time}")
    rows.add("B,{from},{to},{if trip.has_bad_quantity { 0 } else { 1 }}\n")
    if from < to and not trip.has_bad_quantity { billed_years += [trip.from.0, trip.to.0] }
  }

  // The idle changes cancel out, so they list each year and change no bill.
  var changes = "when,direction,minutes\n", idle = "", expected = ""
  for year in reverse 2026..=2029 {
    idle.add("{year}-02-01 05:00,forward,1\n{year}-02-01 06:00,back,1\n")
    if is_listed[year - 2026] {
      changes.add("{year}-{spot.change}\n")
    } else if is_listed.has(true) and billed_years.has(year) {
      expected = year_warning(year)
    }
  }

  rates = "{rate_headings}\nAll,2026-01-01,2029-12-31,9,9,yes\n"
  quiet = run_tool(rows, rates, changes + idle, totals: true)
  expect run_tool(rows, rates, changes, totals: true) == with_warnings(quiet, expected)
}

// A file may be cut short.

test "a return that's cut before its time is billed as it stands, with a warning" {
  receipt = """
    A: 2027-05-01 09:00 to 2027-05-03 09:00
      out for 2 days
      owes 2 days
      day  from 2027-05-01 09:00   60.00  High
      day  from 2027-05-02 09:00   60.00  High
      total                       120.00
    """
  expect run_tool("booking,pickup,return\nA,2027-05-01 09:00,2027-05-03 ")
    == CommandResult { stdout: "{receipt}\n", stderr: cut_warning("bookings.csv") }
}

test "a clock change that's cut in its minutes is taken as it stands, with a warning" {
  receipt = """
    A: 2027-11-06 09:00 to 2027-11-07 09:00
      out for 1 day 6 minutes (the clocks went back 6 minutes)
      owes 1 day (6 minutes late, within grace)
      day  from 2027-11-06 09:00  60.00  High
      total                       60.00
    """
  bookings = "booking,pickup,return\nA,2027-11-06 09:00,2027-11-07 09:00\n"
  expect run_tool(bookings, clocks: example_clocks.trim_suffix("0\n"))
    == CommandResult { stdout: "{receipt}\n", stderr: cut_warning("clocks.csv") }
}

fn with_line_break(text: Str) -> Text {
  if text.ends_with("\n") { text } else { "{text}\n" }
}

// Runs on these files, and compares that with a run in which each has its last line break.
fn expect_warned_of_cuts(bookings: Str, rates: Str, clocks: Str) {
  var expected = ""
  for (name, text) in [("rates.csv", rates), ("clocks.csv", clocks), ("bookings.csv", bookings)] {
    if not text.ends_with("\n") { expected.add(cut_warning(name)) }
  }

  quiet = run_tool(
    with_line_break(bookings),
    with_line_break(rates),
    with_line_break(clocks),
    totals: true,
  )
  expect run_tool(bookings, rates, clocks, totals: true)
    == with_warnings(quiet, if quiet.exit_code == 2 { "" } else { expected })
}

test "wherever a file is cut within a line, the run stops or warns of it" {
  price_last = "band,first_date,last_date,weeks_allowed,day_price,week_price\n"
    + "Year,2027-01-01,2027-12-31,yes,60.00,330.00\n"
  (at, lines) = each((0, example_bookings), (1, price_last[..]), (2, example_clocks))
  whole = "{lines} ,\n".replace("\n", each("\n", "\r\n"))
  for size in 0..=whole.size {
    var texts = [example_bookings, example_rates, example_clocks]
    texts[at] = whole[..size]
    [bookings, rates, clocks] = texts
    if whole[..size].ends_with("\r") {
      ran = run_tool(bookings, rates, clocks)
      expect ran.exit_code == 2 and not ran.stderr.contains("warning")
    } else {
      expect_warned_of_cuts(bookings, rates, clocks)
    }
  }
}

test "each file that lacks its last line break gets a warning of its own" {
  expect_warned_of_cuts(
    example_bookings.trim_suffix(each("", "\n")),
    example_rates.trim_suffix(each("", "\n")),
    example_clocks.trim_suffix(each("", "\n")),
  )
}

// A comma may have split a price.

test "a day price that a comma splits is billed as it's read, with a warning" {
  receipt = """
    A: 2027-05-01 09:00 to 2027-05-04 09:00
      out for 3 days
      owes 3 days
      day  from 2027-05-01 09:00  1.00  Year
      day  from 2027-05-02 09:00  1.00  Year
      day  from 2027-05-03 09:00  1.00  Year
      total                       3.00
    """
  rates = "{rate_headings}\nYear,2027-01-01,2027-12-31,1,200,no\n"
  expect run_tool("booking,pickup,return\nA,2027-05-01 09:00,2027-05-04 09:00\n", rates)
    == CommandResult { stdout: "{receipt}\n", stderr: price_warning(2, "1.00") }
}

test "an unused week price gets its warning even in a class that nobody booked" {
  printed = """
    A: 2027-05-01 09:00 to 2027-05-02 09:00
      class Van
      out for 1 day
      owes 1 day
      day  from 2027-05-01 09:00  95.00  Year
      total                       95.00

    total for 1 booking: 95.00
      Van: 1 booking, 95.00
    """
  bookings = "booking,class,pickup,return\nA,van,2027-05-01 09:00,2027-05-02\n"
  expect run_tool(bookings, shop_rates.replace("12.50,,no", "12.50,70,no"), totals: true)
    == CommandResult { stdout: "{printed}\n", stderr: price_warning(5, "12.50") }
}

table WeekCell | cell: Str      | begins_with_digit: Bool {
  empty        | ""             | false
  not_any      | "n/a"          | false
  signed       | "+200"         | false
  cents        | ".50"          | false
  other_digit  | "٢"            | false
  hundreds     | "200"          | true
  zeros        | "000.00"       | true
  padded       | " \" 999.5\" " | true
  no_price     | "7 days"       | true
}

type DayCents = Int where 0 <= it <= 999_999_999_999

// A row with no `unused` week price allows weeks.
data RateRow { day: DayCents, unused: WeekCell?, is_van: Bool, follows_a_gap: Bool }
type RateRows = List<RateRow> where it.size <= 5

test "just the rows whose unused week price begins with a digit get a warning" (
  rows: RateRows,
  has_classes: Bool,
) {
  var rates = "{if has_classes { "class" } else { "note" }},{rate_headings}\n"
  var tidy = copy rates, expected = ""
  for at, row in rows {
    day = "{row.day / 100}.{(row.day % 100).zero_pad(2)}"
    date = "2027-05-0{rows.size - at}"  // The latest comes first.
    start = "{if row.follows_a_gap { "\n" } else { "" }}{if row.is_van { "Van" } else { "Car" }}"
      + ",B,{date},{date},0{day}"
    if row.unused is some(week) {
      rates.add("{start},{week.cell},{if row.is_van { "NO" } else { "no" }}\n")
      tidy.add("{start},,no\n")
      if week.begins_with_digit { expected.add(price_warning(rates.count("\n"), day)) }
    } else {
      rates.add("{start},200,Yes\n")
      tidy.add("{start},200,Yes\n")
    }
  }

  var columns: List<(Text, Str)> = [
    ("booking", "A"),
    ("pickup", "2027-05-01 09:00"),
    ("return", "2027-05-03"),
  ]
  if has_classes { columns.push(("class", "Car")) }
  bookings = file_of_columns(columns)
  quiet = run_tool(bookings, tidy, totals: true)
  expect run_tool(bookings, rates, totals: true) == with_warnings(quiet, expected)
}
