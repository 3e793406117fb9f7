// These tests run the real main on a simulated machine.
import server/scenarios { CommandResult, run_command, start_command, write_file }
import ./output { buffer_bytes }
import ./runs/helpers {
  columns_warning, cut_warning, example_bookings, example_clocks, example_rates, shop_bookings,
  shop_rates, with_warnings,
}

const example_receipts: Str = embed "../examples/receipts.txt"

const files = "bookings.csv --rates rates.csv --clocks clocks.csv"
const usual = "{files} --grace 30"

// Runs a test's commands on a machine that starts with the example's files.
fn with_tool(scene: fn()) {
  scenarios.run(
    main,
    autostart: false,
    files: [
      ("rates.csv", example_rates),
      ("clocks.csv", example_clocks),
      ("bookings.csv", example_bookings),
    ],
    scene,
  )
}

fn complaint(exit_code: u8, message: Str) -> CommandResult {
  CommandResult { exit_code, stderr: "rental-bill: {message}\n" }
}

test "a refused booking doesn't stop the others" with scenarios {
  refusal = "bookings.csv:3: booking B-102 is refused: the return time 2027-11-07 01:30 "
    + "happened twice: the clocks went back from 2027-11-07 02:00 to 2027-11-07 01:00; "
    + "add first or second after the time to say which"
  with_tool(() => {
    expect run_command(usual) == CommandResult { ..complaint(1, refusal), stdout: example_receipts }
  })
}

test "receipts come out whole and in order when they fill the buffer" with scenarios {
  copies = buffer_bytes / example_receipts.size * 2 + 1
  (headings, some(rows)) = example_bookings.cut('\n') else panic("the example has rows")
  with_tool(() => {
    write_file("bookings.csv", "{headings}\n{rows.repeat(copies)}")
    ran = run_command(usual)
    expect ran.stdout == List.filled(copies, Text(example_receipts)).join("\n")
    expect ran.stderr.count("B-102 is refused") == copies
    expect ran.exit_code == 1
  })
}

test "files with only headings mean no clock changes, and no bookings" with scenarios {
  with_tool(() => {
    write_file("clocks.csv", "when,direction,minutes\n")
    expect run_command(usual).exit_code == 0
    write_file("bookings.csv", "booking,pickup,return\n")
    expect run_command(usual) == CommandResult {}
  })
}

test "a mistake in a file stops the run before anything is billed" with scenarios {
  with_tool(() => {
    write_file("bookings.csv", "{example_bookings}B-104\n")
    expect run_command(usual)
      == complaint(2, "bookings.csv:5: a row has a different number of cells than the header")
    write_file("clocks.csv", "{example_clocks}2028-03-12 02:00,ahead,60\n")
    expect run_command(usual) == complaint(2, "clocks.csv:4: direction must be forward or back")
    write_file("rates.csv", "{example_rates}Fair,2027-06-01,2027-06-03,99,,no\n")
    expect run_command(usual)
      == complaint(2, "rates.csv:5: 2027-06-01 is in this band and in the one on line 3")
  })
}

fn unclosed_quote(place: Str) -> CommandResult {
  complaint(2, "{place}: a quote isn't closed, and a cell can't run over several lines")
}

test "stray quotes stop the run, and don't swallow the bookings between them" with scenarios {
  ditto_marks = """
    booking,pickup,return,notes
    A,2027-05-01 09:00,2027-05-02 09:00,trailer
    B,2027-05-01 09:00,2027-05-03 09:00,"
    C,2027-05-01 09:00,2027-05-04 09:00,"
    """
  inches = """
    booking,pickup,return,notes
    A,2027-05-01 09:00,2027-05-02 09:00,"big one
    B,2027-05-01 09:00,2027-05-03 09:00,x
    C,2027-05-01 09:00,2027-05-04 09:00,blade 12"
    """
  with_tool(() => {
    write_file("bookings.csv", "{ditto_marks}\n")
    expect run_command(usual) == unclosed_quote("bookings.csv:3")
    write_file("bookings.csv", "{inches}\n")
    expect run_command(usual) == unclosed_quote("bookings.csv:2")
  })
}

test "nor do they swallow a clock change or a band" with scenarios {
  changes = """
    when,direction,minutes,notes
    2027-03-14 02:00,forward,60,"
    2027-11-07 02:00,back,60,"
    """
  bands = """
    band,first_date,last_date,day_price,week_price,weeks_allowed,notes
    Low,2027-01-01,2027-03-14,40.00,200.00,yes,"
    High,2027-03-15,2027-12-17,60.00,330.00,yes,"
    """
  with_tool(() => {
    write_file("bookings.csv", "booking,pickup,return\nA,2027-11-06 10:00,2027-11-07 10:00\n")
    write_file("clocks.csv", "{changes}\n")
    expect run_command(usual) == unclosed_quote("clocks.csv:2")
    write_file("rates.csv", "{bands}\n")
    expect run_command(usual) == unclosed_quote("rates.csv:2")
  })
}

test "a quoted cell may have commas and doubled quotes" with scenarios {
  row = `"Smith, J",2027-05-01 09:00,2027-05-02 09:00, "blade 12"", spare"`
  receipt = """
    Smith, J: 2027-05-01 09:00 to 2027-05-02 09:00
      out for 1 day
      owes 1 day
      day  from 2027-05-01 09:00  60.00  High
      total                       60.00
    """
  with_tool(() => {
    write_file("bookings.csv", "booking,pickup,return,notes\n{row}\n")
    expect run_command(usual)
      == CommandResult { stdout: "{receipt}\n", stderr: columns_warning(`"notes"`) }
  })
}

test "a wrong command line is explained" with scenarios {
  with_tool(() => {
    expect run_command(files) == complaint(2, "--grace is needed (see --help)")
    expect run_command("{files} --grace -1")
      == complaint(2, "--grace must be at least 0 (see --help)")
    expect run_command("x{usual}") == complaint(2, "xbookings.csv: no such file or folder")
    expect run_command("--help").stdout.contains("usage")
  })
}

test "the longest grace leaves just the first day" with scenarios {
  with_tool(() => {
    expect run_command("{files} --grace {Int.max_value()}").stdout.count("owes 1 day (") == 2
  })
}

test "a reader that goes away ends the tool with 141" with scenarios {
  with_tool(() => {
    process = start_command(usual)
    process.close_output()
    expect process.wait_for_exit(1m) == 141
  })
}

const bad_quantity = "the quantity must be a whole number from 1 to 9999"

fn run_with_quantity(cells: Str) -> CommandResult {
  write_file("bookings.csv", "booking, QUANTITY ,pickup,return\nB1,{cells}\n")
  run_command(usual)
}

fn refused_for(reason: Str) -> CommandResult {
  complaint(1, "bookings.csv:2: booking B1 is refused: {reason}")
}

test "a bad quantity is named before a bad time, and its column can't be given twice"
    with scenarios {
  with_tool(() => {
    expect run_with_quantity("0,soon,later") == refused_for(bad_quantity)
    write_file("bookings.csv", "booking,quantity,pickup,return,Quantity\n")
    expect run_command(usual) == complaint(2, "bookings.csv:1: two columns have the same name")
  })
}

test "a bill may reach the limit, but not pass it" with scenarios {
  rates = """
    band,first_date,last_date,day_price,week_price,weeks_allowed
    Dear,2030-01-01,2032-09-26,8000000000,,no
    Cheap,2032-09-27,2032-09-27,0.01,,no
    Dear,2032-09-28,2039-12-31,9999999999.99,,no
    """
  too_large = refused_for("the bill is too large: it's above 50000000000000000.00")
  with_tool(() => {
    write_file("rates.csv", "{rates}\n")

    // The first band has 1,000 days.
    expect run_with_quantity("6250,2030-01-01 00:00,2032-09-27 00:00").stdout
      .ends_with("  total                       50000000000000000.00\n")
    expect run_with_quantity("6250,2030-01-01 00:00,2032-09-28 00:00") == too_large

    // This one has more cents than fit in 64 bits.
    expect run_with_quantity("9999,2030-01-01 00:00,2040-01-01 00:00") == too_large
    expect run_with_quantity("9999,2030-01-01 00:00,2040-01-02 00:00")
      == refused_for("the rate card has no band for 2040-01-01")
  })
}

// Runs a test's commands on a machine whose card has classes.
fn with_shop(scene: fn()) {
  with_tool(() => {
    write_file("rates.csv", shop_rates)
    scene()
  })
}

test "each class has its own bands, prices and rule for weeks" with scenarios {
  rows = """
    booking,pickup,return,class
    A,2027-03-12 10:00,2027-03-20 11:20,Car
    B,2027-03-12 10:00,2027-03-20 11:20,Van
    C,2027-10-31 01:15,2027-11-07 01:30 second,Bike
    """
  receipts = """
    A: 2027-03-12 10:00 to 2027-03-20 11:20
      class Car
      out for 8 days 20 minutes (the clocks went forward 1 hour)
      owes 8 days (20 minutes late, within grace)
      day  from 2027-03-12 10:00   40.00  Low
      week from 2027-03-13 10:00  200.00  Low
      total                       240.00

    B: 2027-03-12 10:00 to 2027-03-20 11:20
      class Van
      out for 8 days 20 minutes (the clocks went forward 1 hour)
      owes 8 days (20 minutes late, within grace)
      week from 2027-03-12 10:00  400.00  Year
      day  from 2027-03-19 11:00   95.00  Year
      total                       495.00

    C: 2027-10-31 01:15 to 2027-11-07 01:30 second
      class Bike
      out for 7 days 1 hour 15 minutes (the clocks went back 1 hour)
      owes 8 days
      day  from 2027-10-31 01:15   12.50  Summer
      day  from 2027-11-01 01:15   12.50  Summer
      day  from 2027-11-02 01:15   12.50  Summer
      day  from 2027-11-03 01:15   12.50  Summer
      day  from 2027-11-04 01:15   12.50  Summer
      day  from 2027-11-05 01:15   12.50  Summer
      day  from 2027-11-06 01:15   12.50  Summer
      day  from 2027-11-07 01:15   12.50  Summer
      total                       100.00
    """
  with_shop(() => {
    write_file("bookings.csv", "{rows}\n")
    expect run_command(usual) == CommandResult { stdout: "{receipts}\n" }
  })
}

fn run_with_class(cells: Str) -> CommandResult {
  write_file("bookings.csv", "booking,class,quantity,pickup,return\nB1,{cells}\n")
  run_command(usual)
}

test "a bad class is named before anything else, and a missing band names its class"
    with scenarios {
  with_shop(() => {
    expect run_with_class("BoAt,0,soon,later") == refused_for("the rate card has no class BoAt")
    expect run_with_class(" ,0,soon,later") == refused_for("it has no class")
    expect run_with_class("van,0,soon,later") == refused_for(bad_quantity)
    expect run_with_class("VAN,1,2027-12-16 09:00,2027-12-19 09:00")
      == refused_for("the rate card has no band for 2027-12-18 in class Van")
  })
}

test "a class's bands can't share a date, and every row needs a class" with scenarios {
  with_shop(() => {
    write_file("rates.csv", "{shop_rates}VAN,Winter,2027-12-17,2027-12-31,120.00,,no\n")
    expect run_with_class("Car,1,2027-05-01 09:00,2027-05-02 09:00")
      == complaint(2, "rates.csv:7: 2027-12-17 is in this band and in the one on line 3")
    write_file("rates.csv", "{shop_rates},Next,2028-01-01,2028-12-31,50.00,,no\n")
    expect run_command(usual) == complaint(2, "rates.csv:7: class is empty")
    write_file("rates.csv", "CLASS,{shop_rates}")
    expect run_command(usual) == complaint(2, "rates.csv:1: two columns have the same name")
  })
}

test "the bookings need one class column if the card has one, even with no rows" with scenarios {
  rates = each(shop_rates, shop_rates.lines()[0])
  missing = "there's no class column (the headings are booking,pickup,return,class)"
  with_tool(() => {
    write_file("rates.csv", rates)
    expect run_command(usual) == complaint(2, "bookings.csv:1: {missing}")
    write_file("bookings.csv", "booking,class,pickup,return,Class\n")
    expect run_command(usual) == complaint(2, "bookings.csv:1: two columns have the same name")
  })
}

test "if the card has no class column, any in the bookings are ignored" with scenarios {
  with_tool(() => {
    before = run_command(usual)
    write_file("bookings.csv", example_bookings.replace("\n", ",class,Class\n"))
    expect run_command(usual) == with_warnings(before, columns_warning(`"class", "Class"`))
    write_file("rates.csv", "{example_rates.lines()[0]}\n")
    expect run_with_class("Van,1,2027-05-01 09:00,2027-05-02 09:00") == with_warnings(
      refused_for("the rate card has no band for 2027-05-01"),
      columns_warning(`"class"`),
    )
  })
}

const shop_receipts: Str = embed "../examples/shop/receipts.txt"

fn run_with_totals(rows: Str) -> CommandResult {
  write_file("bookings.csv", rows)
  run_command("{usual} --totals")
}

test "the totals follow the receipts, in the card's order, and change nothing else" with scenarios {
  refusal = complaint(1, "bookings.csv:4: booking B-9 is refused: the rate card has no class Boat")
  with_shop(() => {
    expect run_with_totals(shop_bookings) == CommandResult { ..refusal, stdout: shop_receipts }
    expect run_command(usual)
      == CommandResult { ..refusal, stdout: shop_receipts.cut_text("\ntotal for").0 }
  })
}

test "another class's band doesn't fill a gap, and a refusal isn't counted" with scenarios {
  rows = """
    booking,class,quantity,pickup,return
    A,Van,1,2027-12-16 09:00,2027-12-19 09:00
    B,Bike,9999,2027-06-01 09:00,2027-06-03 09:00
    C,Car,1,2027-12-16 09:00,2027-12-19 09:00
    """
  printed = """
    B: 2027-06-01 09:00 to 2027-06-03 09:00
      class Bike
      out for 2 days
      owes 2 days
      day  from 2027-06-01 09:00  124987.50  Summer, 9999 at 12.50
      day  from 2027-06-02 09:00  124987.50  Summer, 9999 at 12.50
      total                       249975.00

    C: 2027-12-16 09:00 to 2027-12-19 09:00
      class Car
      out for 3 days
      owes 3 days
      day  from 2027-12-16 09:00   60.00  High
      day  from 2027-12-17 09:00   60.00  High
      day  from 2027-12-18 09:00   90.00  Festive
      total                       210.00

    total for 2 bookings: 250185.00 (1 refused, not counted)
      Car: 1 booking, 210.00
      Bike: 1 booking, 249975.00
    """
  refusal = "bookings.csv:2: booking A is refused: "
    + "the rate card has no band for 2027-12-18 in class Van"
  with_shop(() => {
    expect run_with_totals("{rows}\n")
      == CommandResult { ..complaint(1, refusal), stdout: "{printed}\n" }
  })
}

test "a card without classes takes quantities, and has one line of totals" with scenarios {
  rows = """
    booking,class,quantity,pickup,return
    A,Boat,5,2027-03-12 10:00,2027-03-20 11:20
    B,,1,2027-05-01 09:00,2027-05-02 09:31
    """
  printed = """
    A: 2027-03-12 10:00 to 2027-03-20 11:20
      out for 8 days 20 minutes (the clocks went forward 1 hour)
      owes 8 days (20 minutes late, within grace)
      day  from 2027-03-12 10:00   200.00  Low, 5 at 40.00
      week from 2027-03-13 10:00  1000.00  Low, 5 at 200.00
      total                       1200.00

    B: 2027-05-01 09:00 to 2027-05-02 09:31
      out for 1 day 31 minutes
      owes 2 days
      day  from 2027-05-01 09:00   60.00  High
      day  from 2027-05-02 09:00   60.00  High
      total                       120.00

    total for 2 bookings: 1320.00
    """
  with_tool(() => {
    expect run_with_totals("{rows}\n")
      == CommandResult { stdout: "{printed}\n", stderr: columns_warning(`"class"`) }
  })
}

test "if nothing is billed, the totals are all that's printed" with scenarios {
  rows = """
    booking,class,quantity,pickup,return
    A,Car,0,2027-03-14 02:30,2027-05-02 09:00
    B,Car,10000,2027-03-14 02:30,2027-05-02 09:00
    C,Car,1.5,2027-03-14 02:30,2027-05-02 09:00
    D,Car,+2,2027-03-14 02:30,2027-05-02 09:00
    """
  with_shop(() => {
    ran = run_with_totals(rows)
    expect ran.stdout == "total for 0 bookings: 0.00 (4 refused, not counted)\n"
    expect ran.exit_code == 1 and ran.stderr.count("is refused: {bad_quantity}\n") == 4
    expect run_with_totals(rows.lines()[0]) == CommandResult {
      stdout: "total for 0 bookings: 0.00\n",
      stderr: cut_warning("bookings.csv"),
    }
  })
}

test "a run that stops prints no totals" with scenarios {
  with_shop(() => {
    expect run_with_totals("{shop_bookings}B-11\n")
      == complaint(2, "bookings.csv:6: a row has a different number of cells than the header")
    write_file("rates.csv", "{shop_rates},Next,2028-01-01,2028-12-31,50.00,,no\n")
    expect run_with_totals(shop_bookings) == complaint(2, "rates.csv:7: class is empty")
  })
}
