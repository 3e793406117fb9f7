// These tests run the real main on a simulated machine.
import server/scenarios { CommandResult, run_command, start_command, write_file }
import ./output { buffer_bytes }
import ./runs/helpers { example_bookings, example_clocks, example_rates, shop_bookings, shop_rates }

const example_receipts: Str = embed "../examples/receipts.txt"

const files = "bookings.csv --rates rates.csv --clocks clocks.csv"
const usual = "{files} --grace 30"

// Runs a test's commands on a machine that starts with the example's files.
fn with_tool(scene: fn()) {
  scenarios.run(
    main,
    autostart: false,
    files: [
      ("rates.csv", example_rates),
      ("clocks.csv", example_clocks),
      ("bookings.csv", example_bookings),
    ],
    scene,
  )
}

fn complaint(exit_code: u8, message: Str) -> CommandResult {
  CommandResult { exit_code, stderr: "rental-bill: {message}\n" }
}

test "a refused booking doesn't stop the others" with scenarios {
  refusal = "bookings.csv:3: booking B-102 is refused: the return time 2027-11-07 01:30 "
    + "happened twice: the clocks went back from 2027-11-07 02:00 to 2027-11-07 01:00; "
    + "add first or second after the time to say which"
  with_tool(() => {
    expect run_command(usual) == CommandResult { ..complaint(1, refusal), stdout: example_receipts }
  })
}

test "receipts come out whole and in order when they fill the buffer" with scenarios {
  copies = buffer_bytes / example_receipts.size * 2 + 1
  (headings, some(rows)) = example_bookings.cut('\n') else panic("the example has rows")
  with_tool(() => {
    write_file("bookings.csv", "{headings}\n{rows.repeat(copies)}")
    ran = run_command(usual)
    expect ran.stdout == List.filled(copies, Text(example_receipts)).join("\n")
    expect ran.stderr.count("B-102 is refused") == copies
    expect ran.exit_code == 1
  })
}

test "files with only headings mean no clock changes, and no bookings" with scenarios {
  with_tool(() => {
    write_file("clocks.csv", "when,direction,minutes\n")
    expect run_command(usual).exit_code == 0
    write_file("bookings.csv", "booking,pickup,return\n")
    expect run_command(usual) == CommandResult {}
  })
}

test "a mistake in a file stops the run before anything is billed" with scenarios {
  with_tool(() => {
    write_file("bookings.csv", "{example_bookings}B-104\n")
    expect run_command(usual)
      == complaint(2, "bookings.csv:5: a row has a different number of cells than the header")
    write_file("clocks.csv", "{example_clocks}2028-03-12 02:00,ahead,60\n")
    expect run_command(usual) == complaint(2, "clocks.csv:4: direction must be forward or back")
    write_file("rates.csv", "{example_rates}Fair,2027-06-01,2027-06-03,99,,no\n")
    expect run_command(usual)
      == complaint(2, "rates.csv:5: 2027-06-01 is in this band and in the one on line 3")
  })
}

fn unclosed_quote(place: Str) -> CommandResult {
  complaint(2, "{place}: a quote isn't closed, and a cell can't run over several lines")
}

test "stray quotes stop the run, and don't swallow the bookings between them" with scenarios {
  ditto_marks = """
    booking,pickup,return,notes
    A,2027-05-01 09:00,2027-05-02 09:00,trailer
    B,2027-05-01 09:00,2027-05-03 09:00,"
    C,2027-05-01 09:00,2027-05-04 09:00,"
    """
  inches = """
    booking,pickup,return,notes
    A,2027-05-01 09:00,2027-05-02 09:00,"big one
    B,2027-05-01 09:00,2027-05-03 09:00,x
    C,2027-05-01 09:00,2027-05-04 09:00,blade 12"
    """
  with_tool(() => {
    write_file("bookings.csv", "{ditto_marks}\n")
    expect run_command(usual) == unclosed_quote("bookings.csv:3")
    write_file("bookings.csv", "{inches}\n")
    expect run_command(usual) == unclosed_quote("bookings.csv:2")
  })
}

test "nor do they swallow a clock change or a band" with scenarios {
  changes = """
    when,direction,minutes,notes
    2027-03-14 02:00,forward,60,"
    2027-11-07 02:00,back,60,"
    """
  bands = """
    band,first_date,last_date,day_price,week_price,weeks_allowed,notes
    Low,2027-01-01,2027-03-14,40.00,200.00,yes,"
    High,2027-03-15,2027-12-17,60.00,330.00,yes,"
    """
  with_tool(() => {
    write_file("bookings.csv", "booking,pickup,return\nA,2027-11-06 10:00,2027-11-07 10:00\n")
    write_file("clocks.csv", "{changes}\n")
    expect run_command(usual) == unclosed_quote("clocks.csv:2")
    write_file("rates.csv", "{bands}\n")
    expect run_command(usual) == unclosed_quote("rates.csv:2")
  })
}

test "a quoted cell may have commas and doubled quotes" with scenarios {
  row = `"Smith, J",2027-05-01 09:00,2027-05-02 09:00, "blade 12"", spare"`
  receipt = """
    Smith, J: 2027-05-01 09:00 to 2027-05-02 09:00
      out for 1 day
      owes 1 day
      day  from 2027-05-01 09:00  60.00  High
      total                       60.00
    """
  with_tool(() => {
    write_file("bookings.csv", "booking,pickup,return,notes\n{row}\n")
    expect run_command(usual) == CommandResult { stdout: "{receipt}\n", stderr: ignored(`"notes"`) }
  })
}

test "a wrong command line is explained" with scenarios {
  with_tool(() => {
    expect run_command(files) == complaint(2, "--grace is needed (see --help)")
    expect run_command("{files} --grace -1")
      == complaint(2, "--grace must be at least 0 (see --help)")
    expect run_command("x{usual}") == complaint(2, "xbookings.csv: no such file or folder")
    expect run_command("--help").stdout.contains("usage")
  })
}

test "the longest grace leaves just the first day" with scenarios {
  with_tool(() => {
    expect run_command("{files} --grace {Int.max_value()}").stdout.count("owes 1 day (") == 2
  })
}

test "a reader that goes away ends the tool with 141" with scenarios {
  with_tool(() => {
    process = start_command(usual)
    process.close_output()
    expect process.wait_for_exit(1m) == 141
  })
}

const bad_quantity = "the quantity must be a whole number from 1 to 9999"

fn run_with_quantity(cells: Str) -> CommandResult {
  write_file("bookings.csv", "booking, QUANTITY ,pickup,return\nB1,{cells}\n")
  run_command(usual)
}

fn refused_for(reason: Str) -> CommandResult {
  complaint(1, "bookings.csv:2: booking B1 is refused: {reason}")
}

test "a bad quantity is named before a bad time, and its column can't be given twice"
    with scenarios {
  with_tool(() => {
    expect run_with_quantity("0,soon,later") == refused_for(bad_quantity)
    write_file("bookings.csv", "booking,quantity,pickup,return,Quantity\n")
    expect run_command(usual) == complaint(2, "bookings.csv:1: two columns have the same name")
  })
}

test "a bill may reach the limit, but not pass it" with scenarios {
  rates = """
    band,first_date,last_date,day_price,week_price,weeks_allowed
    Dear,2030-01-01,2032-09-26,8000000000,,no
    Cheap,2032-09-27,2032-09-27,0.01,,no
    Dear,2032-09-28,2039-12-31,9999999999.99,,no
    """
  too_large = refused_for("the bill is too large: it's above 50000000000000000.00")
  with_tool(() => {
    write_file("rates.csv", "{rates}\n")

    // The first band has 1,000 days.
    expect run_with_quantity("6250,2030-01-01 00:00,2032-09-27 00:00").stdout
      .ends_with("  total                       50000000000000000.00\n")
    expect run_with_quantity("6250,2030-01-01 00:00,2032-09-28 00:00") == too_large

    // This one has more cents than fit in 64 bits.
    expect run_with_quantity("9999,2030-01-01 00:00,2040-01-01 00:00") == too_large
    expect run_with_quantity("9999,2030-01-01 00:00,2040-01-02 00:00")
      == refused_for("the rate card has no band for 2040-01-01")
  })
}

// Runs a test's commands on a machine whose card has classes.
fn with_shop(scene: fn()) {
  with_tool(() => {
    write_file("rates.csv", shop_rates)
    scene()
  })
}

test "each class has its own bands, prices and rule for weeks" with scenarios {
  rows = """
    booking,pickup,return,class
    A,2027-03-12 10:00,2027-03-20 11:20,Car
    B,2027-03-12 10:00,2027-03-20 11:20,Van
    C,2027-10-31 01:15,2027-11-07 01:30 second,Bike
    """
  receipts = """
    A: 2027-03-12 10:00 to 2027-03-20 11:20
      class Car
      out for 8 days 20 minutes (the clocks went forward 1 hour)
      owes 8 days (20 minutes late, within grace)
      day  from 2027-03-12 10:00   40.00  Low
      week from 2027-03-13 10:00  200.00  Low
      total                       240.00

    B: 2027-03-12 10:00 to 2027-03-20 11:20
      class Van
      out for 8 days 20 minutes (the clocks went forward 1 hour)
      owes 8 days (20 minutes late, within grace)
      week from 2027-03-12 10:00  400.00  Year
      day  from 2027-03-19 11:00   95.00  Year
      total                       495.00

    C: 2027-10-31 01:15 to 2027-11-07 01:30 second
      class Bike
      out for 7 days 1 hour 15 minutes (the clocks went back 1 hour)
      owes 8 days
      day  from 2027-10-31 01:15   12.50  Summer
      day  from 2027-11-01 01:15   12.50  Summer
      day  from 2027-11-02 01:15   12.50  Summer
      day  from 2027-11-03 01:15   12.50  Summer
      day  from 2027-11-04 01:15   12.50  Summer
      day  from 2027-11-05 01:15   12.50  Summer
      day  from 2027-11-06 01:15   12.50  Summer
      day  from 2027-11-07 01:15   12.50  Summer
      total                       100.00
    """
  with_shop(() => {
    write_file("bookings.csv", "{rows}\n")
    expect run_command(usual) == CommandResult { stdout: "{receipts}\n" }
  })
}

fn run_with_class(cells: Str) -> CommandResult {
  write_file("bookings.csv", "booking,class,quantity,pickup,return\nB1,{cells}\n")
  run_command(usual)
}

test "a bad class is named before anything else, and a missing band names its class"
    with scenarios {
  with_shop(() => {
    expect run_with_class("BoAt,0,soon,later") == refused_for("the rate card has no class BoAt")
    expect run_with_class(" ,0,soon,later") == refused_for("it has no class")
    expect run_with_class("van,0,soon,later") == refused_for(bad_quantity)
    expect run_with_class("VAN,1,2027-12-16 09:00,2027-12-19 09:00")
      == refused_for("the rate card has no band for 2027-12-18 in class Van")
  })
}

test "a class's bands can't share a date, and every row needs a class" with scenarios {
  with_shop(() => {
    write_file("rates.csv", "{shop_rates}VAN,Winter,2027-12-17,2027-12-31,120.00,,no\n")
    expect run_with_class("Car,1,2027-05-01 09:00,2027-05-02 09:00")
      == complaint(2, "rates.csv:7: 2027-12-17 is in this band and in the one on line 3")
    write_file("rates.csv", "{shop_rates},Next,2028-01-01,2028-12-31,50.00,,no\n")
    expect run_command(usual) == complaint(2, "rates.csv:7: class is empty")
    write_file("rates.csv", "CLASS,{shop_rates}")
    expect run_command(usual) == complaint(2, "rates.csv:1: two columns have the same name")
  })
}

test "the bookings need one class column if the card has one, even with no rows" with scenarios {
  rates = each(shop_rates, shop_rates.lines()[0])
  missing = "there's no class column (the headings are booking,pickup,return,class)"
  with_tool(() => {
    write_file("rates.csv", rates)
    expect run_command(usual) == complaint(2, "bookings.csv:1: {missing}")
    write_file("bookings.csv", "booking,class,pickup,return,Class\n")
    expect run_command(usual) == complaint(2, "bookings.csv:1: two columns have the same name")
  })
}

test "if the card has no class column, any in the bookings are ignored" with scenarios {
  with_tool(() => {
    before = run_command(usual)
    write_file("bookings.csv", example_bookings.replace("\n", ",class,Class\n"))
    expect run_command(usual) == with_warnings(before, ignored(`"class", "Class"`))
    write_file("rates.csv", "{example_rates.lines()[0]}\n")
    expect run_with_class("Van,1,2027-05-01 09:00,2027-05-02 09:00")
      == with_warnings(refused_for("the rate card has no band for 2027-05-01"), ignored(`"class"`))
  })
}

const shop_receipts: Str = embed "../examples/shop/receipts.txt"

fn run_with_totals(rows: Str) -> CommandResult {
  write_file("bookings.csv", rows)
  run_command("{usual} --totals")
}

test "the totals follow the receipts, in the card's order, and change nothing else" with scenarios {
  refusal = complaint(1, "bookings.csv:4: booking B-9 is refused: the rate card has no class Boat")
  with_shop(() => {
    expect run_with_totals(shop_bookings) == CommandResult { ..refusal, stdout: shop_receipts }
    expect run_command(usual)
      == CommandResult { ..refusal, stdout: shop_receipts.cut_text("\ntotal for").0 }
  })
}

test "another class's band doesn't fill a gap, and a refusal isn't counted" with scenarios {
  rows = """
    booking,class,quantity,pickup,return
    A,Van,1,2027-12-16 09:00,2027-12-19 09:00
    B,Bike,9999,2027-06-01 09:00,2027-06-03 09:00
    C,Car,1,2027-12-16 09:00,2027-12-19 09:00
    """
  printed = """
    B: 2027-06-01 09:00 to 2027-06-03 09:00
      class Bike
      out for 2 days
      owes 2 days
      day  from 2027-06-01 09:00  124987.50  Summer, 9999 at 12.50
      day  from 2027-06-02 09:00  124987.50  Summer, 9999 at 12.50
      total                       249975.00

    C: 2027-12-16 09:00 to 2027-12-19 09:00
      class Car
      out for 3 days
      owes 3 days
      day  from 2027-12-16 09:00   60.00  High
      day  from 2027-12-17 09:00   60.00  High
      day  from 2027-12-18 09:00   90.00  Festive
      total                       210.00

    total for 2 bookings: 250185.00 (1 refused, not counted)
      Car: 1 booking, 210.00
      Bike: 1 booking, 249975.00
    """
  refusal = "bookings.csv:2: booking A is refused: "
    + "the rate card has no band for 2027-12-18 in class Van"
  with_shop(() => {
    expect run_with_totals("{rows}\n")
      == CommandResult { ..complaint(1, refusal), stdout: "{printed}\n" }
  })
}

test "a card without classes takes quantities, and has one line of totals" with scenarios {
  rows = """
    booking,class,quantity,pickup,return
    A,Boat,5,2027-03-12 10:00,2027-03-20 11:20
    B,,1,2027-05-01 09:00,2027-05-02 09:31
    """
  printed = """
    A: 2027-03-12 10:00 to 2027-03-20 11:20
      out for 8 days 20 minutes (the clocks went forward 1 hour)
      owes 8 days (20 minutes late, within grace)
      day  from 2027-03-12 10:00   200.00  Low, 5 at 40.00
      week from 2027-03-13 10:00  1000.00  Low, 5 at 200.00
      total                       1200.00

    B: 2027-05-01 09:00 to 2027-05-02 09:31
      out for 1 day 31 minutes
      owes 2 days
      day  from 2027-05-01 09:00   60.00  High
      day  from 2027-05-02 09:00   60.00  High
      total                       120.00

    total for 2 bookings: 1320.00
    """
  with_tool(() => {
    expect run_with_totals("{rows}\n")
      == CommandResult { stdout: "{printed}\n", stderr: ignored(`"class"`) }
  })
}

test "if nothing is billed, the totals are all that's printed" with scenarios {
  rows = """
    booking,class,quantity,pickup,return
    A,Car,0,2027-03-14 02:30,2027-05-02 09:00
    B,Car,10000,2027-03-14 02:30,2027-05-02 09:00
    C,Car,1.5,2027-03-14 02:30,2027-05-02 09:00
    D,Car,+2,2027-03-14 02:30,2027-05-02 09:00
    """
  with_shop(() => {
    ran = run_with_totals(rows)
    expect ran.stdout == "total for 0 bookings: 0.00 (4 refused, not counted)\n"
    expect ran.exit_code == 1 and ran.stderr.count("is refused: {bad_quantity}\n") == 4
    expect run_with_totals(rows.lines()[0])
      == CommandResult { stdout: "total for 0 bookings: 0.00\n", stderr: cut_short("bookings.csv") }
  })
}

test "a run that stops prints no totals" with scenarios {
  with_shop(() => {
    expect run_with_totals("{shop_bookings}B-11\n")
      == complaint(2, "bookings.csv:6: a row has a different number of cells than the header")
    write_file("rates.csv", "{shop_rates},Next,2028-01-01,2028-12-31,50.00,,no\n")
    expect run_with_totals(shop_bookings) == complaint(2, "rates.csv:7: class is empty")
  })
}

fn warning_line(place: Str, message: Str) -> Text { "rental-bill: {place}: warning: {message}\n" }

fn unlisted(year: Int) -> Text {
  warning_line("clocks.csv", "no clock change is listed for {year}")
}

test "a bill in a year with no clock change gets one warning, before the refusals" with scenarios {
  rows = """
    booking,pickup,return
    A,2029-05-01 09:00,2029-05-02
    B,2026-05-01 09:00,2026-05-02
    C,2028-03-11 09:00,2028-03-12 10:00
    """
  printed = """
    A: 2029-05-01 09:00 to 2029-05-02 09:00
      out for 1 day
      owes 1 day
      day  from 2029-05-01 09:00  60.00  Later
      total                       60.00

    C: 2028-03-11 09:00 to 2028-03-12 10:00
      out for 1 day 1 hour
      owes 2 days
      day  from 2028-03-11 09:00   60.00  Later
      day  from 2028-03-12 09:00   60.00  Later
      total                       120.00

    total for 2 bookings: 180.00 (1 refused, not counted)
    """
  refusal = "rental-bill: bookings.csv:3: booking B is refused: "
    + "the rate card has no band for 2026-05-01\n"
  with_tool(() => {
    write_file("rates.csv", "{example_rates}Later,2028-01-01,2029-12-31,60.00,330.00,yes\n")
    expect run_with_totals("{rows}\n")
      == CommandResult { exit_code: 1, stdout: "{printed}\n", stderr: unlisted(2028) + refusal }
  })
}

test "the return's year counts, even if no day starts in it" with scenarios {
  receipt = """
    A: 2027-12-31 09:00 to 2028-01-01 09:00
      out for 1 day
      owes 1 day
      day  from 2027-12-31 09:00  90.00  Festive
      total                       90.00
    """
  with_tool(() => {
    write_file("bookings.csv", "booking,pickup,return\nA,2027-12-31 09:00,2028-01-01\n")
    expect run_command(usual) == CommandResult { stdout: "{receipt}\n", stderr: unlisted(2028) }
  })
}

// The same result but for these warnings, which come before its refusals.
fn with_warnings(quiet: CommandResult, warnings: Str) -> CommandResult {
  expect not quiet.stderr.contains("warning")
  CommandResult { ..quiet, stderr: "{warnings}{quiet.stderr}" }
}

// At either end of a year, the change sets the clocks to a time in the year next to it.
table Spot | time: Str     | change: Str {
  start    | "01-01 00:00" | "01-01 00:00,back,30"
  middle   | "07-01 12:00" | "06-01 02:00,forward,60"
  end      | "12-31 23:29" | "12-31 23:30,forward,30"
}

type NearYear = Int where 2026 <= it <= 2029
data Trip { from: (NearYear, Spot), to: (NearYear, Spot), has_bad_quantity: Bool }
type Trips = List<Trip> where it.size <= 4

test "the warning names the earliest year that has a bill's pickup or return, and no change" (
  is_listed: [Bool; 4],
  spot: Spot,
  trips: Trips,
) with scenarios {
  var rows = "booking,pickup,return,quantity\n", billed_years = List<Int>()
  for trip in trips {
    (from, to) = ("{trip.from.0}-{trip.from.1.time}", "{trip.to.0}-{trip.to.1.time}")
    rows.add("B,{from},{to},{if trip.has_bad_quantity { 0 } else { 1 }}\n")
    if from < to and not trip.has_bad_quantity { billed_years += [trip.from.0, trip.to.0] }
  }

  // The idle changes cancel out, so they list each year and change no bill.
  var changes = "when,direction,minutes\n", idle = "", expected = ""
  for year in reverse 2026..=2029 {
    idle.add("{year}-02-01 05:00,forward,1\n{year}-02-01 06:00,back,1\n")
    if is_listed[year - 2026] {
      changes.add("{year}-{spot.change}\n")
    } else if is_listed.has(true) and billed_years.has(year) {
      expected = unlisted(year)
    }
  }

  with_tool(() => {
    write_file("rates.csv", "{example_rates.lines()[0]}\nAll,2026-01-01,2029-12-31,9,9,yes\n")
    write_file("clocks.csv", changes + idle)
    quiet = run_with_totals(rows)
    write_file("clocks.csv", changes)
    expect run_with_totals(rows) == with_warnings(quiet, expected)
  })
}

fn ignored(headings: Str) -> Text { warning_line("bookings.csv", "ignored columns: {headings}") }

const two_days_in_may = """
  A: 2027-05-01 09:00 to 2027-05-03 09:00
    out for 2 days
    owes 2 days
    day  from 2027-05-01 09:00   60.00  High
    day  from 2027-05-02 09:00   60.00  High
    total                       120.00
  """

test "one warning lists the ignored columns of the bookings" with scenarios {
  rows = """
    booking, Qty ,pickup,return,return_time,class,
    A,3,2027-05-01 09:00,2027-05-03,17:00,Van,
    """
  stderr = ignored(`"Qty", "return_time", "class", ""`)
  with_tool(() => {
    write_file("bookings.csv", "{rows}\n")
    expect run_command(usual) == CommandResult { stdout: "{two_days_in_may}\n", stderr }
  })
}

test "a no-break space after its heading doesn't hide a column" with scenarios {
  rows = "booking,pickup,return,quantity\u{a0}\nA,2027-05-01 09:00,2027-05-02 09:00,3\n"
  receipt = """
    A: 2027-05-01 09:00 to 2027-05-02 09:00
      out for 1 day
      owes 1 day
      day  from 2027-05-01 09:00  180.00  High, 3 at 60.00
      total                       180.00
    """
  with_tool(() => {
    write_file("bookings.csv", rows)
    expect run_command(usual) == CommandResult { stdout: "{receipt}\n" }
  })
}

table Gap  | spaces: Str {
  tight    | ""
  space    | " "
  no_break | "\u{a0}"
  mixed    | " \u{a0}\t\u{a0}"
}

data Margins { gaps: [Gap; 4], is_quoted: Bool }

fn Margins.around(self, heading: Str) -> Text {
  quote = if @is_quoted or heading.has('"') { "\"" } else { "" }
  inside = "{@gaps[1].spaces}{heading.replace("\"", "\"\"")}{@gaps[2].spaces}"
  "{@gaps[0].spaces}{quote}{inside}{quote}{@gaps[3].spaces}"
}

test "no spaces around the headings, inside quotes or out, change what any file says" (
  margins: [Margins; 7],
) with scenarios {
  plain = [("rates", shop_rates), ("clocks", example_clocks), ("bookings", shop_bookings)]
  with_shop(() => {
    before = run_with_totals(shop_bookings)
    for (name, text) in plain {
      (headings, some(rows)) = text.cut('\n') else panic("the example has rows")
      var padded = List<Text>()
      for heading in headings.split(',') { padded.push(margins[padded.size].around(heading)) }
      write_file("{name}.csv", "{padded.join(",")}\n{rows}")
    }

    expect run_command("{usual} --totals") == before
  })
}

table Other   | heading: Str            | shown: Str {
  misspelled  | "Qty"                   | "Qty"
  empty       | ""                      | ""
  class       | "Class"                 | "Class"
  two_words   | "return\u{a0}time"      | "return\u{a0}time"
  other_space | "quantity\u{2003}"      | "quantity\u{2003}"
  control     | "\u{1b}a\tb"            | "\u{fffd}a\u{fffd}b"
  punctuated  | "a,\u{a0},\"\u{a0}\" b" | "a,\u{a0},\"\u{a0}\" b"
}

test "each column of the bookings is either used or named in the warning, in order" (
  others: [(Other, Margins)?; 5],
  has_classes: Bool,
) with scenarios {
  var used: List<(Text, Str)> = [
    ("Return", "2027-05-03"),
    ("booking", "A"),
    ("QUANTITY", "3"),
    ("pickup", "2027-05-01 09:00"),
  ]
  if has_classes { used.push(("class", "Van")) }

  var columns = copy used, named = List<Text>()
  for at, drawn in others {
    (other, margins) = drawn else continue
    if has_classes and other is :class { continue }  // A second one would stop the run.
    columns.insert(at + named.size, (margins.around(other.heading), "7"))
    named.push("\"{other.shown}\"")
  }

  expected = if named.is_empty() { "" } else { ignored(named.join(", ")) }
  with_tool(() => {
    if has_classes { write_file("rates.csv", shop_rates) }
    quiet = run_with_columns(used)
    expect run_with_columns(columns) == with_warnings(quiet, expected)
  })
}

// Each column is a heading and the one cell below it.
fn run_with_columns(columns: [(Text, Str)]) -> CommandResult {
  headings = columns.map(column => column.0).join(",")
  run_with_totals("{headings}\n{columns.map(column => column.1).join(",")}\n")
}

fn cut_short(file: Str) -> Text {
  warning_line(file, "the last line has no line break, so the file may be cut short")
}

test "a return that's cut before its time is billed as it stands, with a warning" with scenarios {
  with_tool(() => {
    write_file("bookings.csv", "booking,pickup,return\nA,2027-05-01 09:00,2027-05-03 ")
    expect run_command(usual)
      == CommandResult { stdout: "{two_days_in_may}\n", stderr: cut_short("bookings.csv") }
  })
}

test "so is a clock change that's cut in its minutes" with scenarios {
  receipt = """
    A: 2027-11-06 09:00 to 2027-11-07 09:00
      out for 1 day 6 minutes (the clocks went back 6 minutes)
      owes 1 day (6 minutes late, within grace)
      day  from 2027-11-06 09:00  60.00  High
      total                       60.00
    """
  with_tool(() => {
    write_file("bookings.csv", "booking,pickup,return\nA,2027-11-06 09:00,2027-11-07 09:00\n")
    write_file("clocks.csv", example_clocks.trim_suffix("0\n"))
    expect run_command(usual)
      == CommandResult { stdout: "{receipt}\n", stderr: cut_short("clocks.csv") }
  })
}

// Runs on these files, and compares that with a run in which each has its last line break.
fn expect_warned_of_cuts(texts: [(Str, Str)]) {
  var expected = ""
  for (name, text) in texts {
    write_file(name, if text.ends_with("\n") { Text(text) } else { "{text}\n" })
    if not text.ends_with("\n") { expected.add(cut_short(name)) }
  }

  quiet = run_command("{usual} --totals")
  for (name, text) in texts { write_file(name, text) }
  expect run_command("{usual} --totals")
    == with_warnings(quiet, if quiet.exit_code == 2 { "" } else { expected })
}

test "wherever a file is cut within a line, the run stops or warns of it" with scenarios {
  price_last = "band,first_date,last_date,weeks_allowed,day_price,week_price\n"
    + "Year,2027-01-01,2027-12-31,yes,60.00,330.00\n"
  (name, lines) = each(
    ("rates.csv", price_last[..]),
    ("clocks.csv", example_clocks),
    ("bookings.csv", example_bookings),
  )
  whole = "{lines} ,\n".replace("\n", each("\n", "\r\n"))
  with_tool(() => {
    for size in 0..=whole.size {
      if whole[..size].ends_with("\r") {
        write_file(name, whole[..size])
        ran = run_command(usual)
        expect ran.exit_code == 2 and not ran.stderr.contains("warning")
      } else {
        expect_warned_of_cuts([(name, whole[..size])])
      }
    }
  })
}

test "each file that lacks its last line break gets a warning of its own" with scenarios {
  texts = [
    ("rates.csv", example_rates.trim_suffix(each("", "\n"))),
    ("clocks.csv", example_clocks.trim_suffix(each("", "\n"))),
    ("bookings.csv", example_bookings.trim_suffix(each("", "\n"))),
  ]
  with_tool(() => expect_warned_of_cuts(texts))
}

fn week_price_ignored(line: Int, day_price: Str) -> Text {
  warning_line(
    "rates.csv:{line}",
    "the week price is ignored, since weeks aren't allowed; the day price is {day_price}",
  )
}

test "a day price that a comma splits is billed as it's read, with a warning" with scenarios {
  receipt = """
    A: 2027-05-01 09:00 to 2027-05-04 09:00
      out for 3 days
      owes 3 days
      day  from 2027-05-01 09:00  1.00  Year
      day  from 2027-05-02 09:00  1.00  Year
      day  from 2027-05-03 09:00  1.00  Year
      total                       3.00
    """
  with_tool(() => {
    write_file("rates.csv", "{example_rates.lines()[0]}\nYear,2027-01-01,2027-12-31,1,200,no\n")
    write_file("bookings.csv", "booking,pickup,return\nA,2027-05-01 09:00,2027-05-04 09:00\n")
    expect run_command(usual)
      == CommandResult { stdout: "{receipt}\n", stderr: week_price_ignored(2, "1.00") }
  })
}

table WeekCell | cell: Str      | begins_with_digit: Bool {
  empty        | ""             | false
  not_any      | "n/a"          | false
  signed       | "+200"         | false
  cents        | ".50"          | false
  other_digit  | "٢"            | false
  hundreds     | "200"          | true
  zeros        | "000.00"       | true
  padded       | " \" 999.5\" " | true
  no_price     | "7 days"       | true
}

type DayCents = Int where 0 <= it <= 999_999_999_999

// A row with no `unused` week price allows weeks.
data RateRow { day: DayCents, unused: WeekCell?, is_van: Bool, follows_a_gap: Bool }
type RateRows = List<RateRow> where it.size <= 5

test "just the rows whose unused week price begins with a digit get a warning" (
  rows: RateRows,
  has_classes: Bool,
) with scenarios {
  var rates = "{if has_classes { "class" } else { "note" }},{example_rates.lines()[0]}\n"
  var tidy = copy rates, expected = ""
  for at, row in rows {
    day = "{row.day / 100}.{(row.day % 100).zero_pad(2)}"
    date = "2027-05-0{rows.size - at}"  // The latest comes first.
    start = "{if row.follows_a_gap { "\n" } else { "" }}{if row.is_van { "Van" } else { "Car" }}"
      + ",B,{date},{date},0{day}"
    if row.unused is some(week) {
      rates.add("{start},{week.cell},{if row.is_van { "NO" } else { "no" }}\n")
      tidy.add("{start},,no\n")
      if week.begins_with_digit { expected.add(week_price_ignored(rates.count("\n"), day)) }
    } else {
      rates.add("{start},200,Yes\n")
      tidy.add("{start},200,Yes\n")
    }
  }

  var columns: List<(Text, Str)> = [
    ("booking", "A"),
    ("pickup", "2027-05-01 09:00"),
    ("return", "2027-05-03"),
  ]
  if has_classes { columns.push(("class", "Car")) }
  with_tool(() => {
    write_file("rates.csv", tidy)
    quiet = run_with_columns(columns)
    write_file("rates.csv", rates)
    expect run_with_columns(columns) == with_warnings(quiet, expected)
  })
}

test "warnings come in the order of their kinds, whichever files they're about" with scenarios {
  with_tool(() => {
    write_file("rates.csv", "{example_rates}Next,2028-01-01,2028-12-31,1,200,no")
    write_file("clocks.csv", example_clocks.trim_suffix("\n"))
    write_file("bookings.csv", "booking,pickup,return,notes\nA,2028-05-01 09:00,2028-05-02,")
    expect run_command(usual).stderr
      == cut_short("rates.csv")
        + cut_short("clocks.csv")
        + cut_short("bookings.csv")
        + unlisted(2028)
        + ignored(`"notes"`)
        + week_price_ignored(5, "1.00")
  })
}
