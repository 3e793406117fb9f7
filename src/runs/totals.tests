// What --totals prints.
import server/scenarios { CommandResult }
import ./helpers {
  bad_quantity, columns_warning, cut_warning, refusal, run_tool, shop_bookings, shop_rates,
  stopped_by,
}

with scenarios

const shop_receipts: Str = embed "../../examples/shop/receipts.txt"

test "the totals follow the receipts, in the card's order, and change nothing else" {
  stderr = refusal(4, "B-9", "the rate card has no class Boat")
  expect run_tool(shop_bookings, shop_rates, totals: true)
    == CommandResult { exit_code: 1, stdout: shop_receipts, stderr }
  expect run_tool(shop_bookings, shop_rates)
    == CommandResult { exit_code: 1, stdout: shop_receipts.cut_text("\ntotal for").0, stderr }
}

test "another class's band doesn't fill a gap, and the totals don't count that refusal" {
  rows = """
    booking,class,quantity,pickup,return
    A,Van,1,2027-12-16 09:00,2027-12-19 09:00
    B,Bike,9999,2027-06-01 09:00,2027-06-03 09:00
    C,Car,1,2027-12-16 09:00,2027-12-19 09:00
    """
  printed = """
    B: 2027-06-01 09:00 to 2027-06-03 09:00
      class Bike
      out for 2 days
      owes 2 days
      day  from 2027-06-01 09:00  124987.50  Summer, 9999 at 12.50
      day  from 2027-06-02 09:00  124987.50  Summer, 9999 at 12.50
      total                       249975.00

    C: 2027-12-16 09:00 to 2027-12-19 09:00
      class Car
      out for 3 days
      owes 3 days
      day  from 2027-12-16 09:00   60.00  High
      day  from 2027-12-17 09:00   60.00  High
      day  from 2027-12-18 09:00   90.00  Festive
      total                       210.00

    total for 2 bookings: 250185.00 (1 refused, not counted)
      Car: 1 booking, 210.00
      Bike: 1 booking, 249975.00
    """
  stderr = refusal(2, "A", "the rate card has no band for 2027-12-18 in class Van")
  expect run_tool("{rows}\n", shop_rates, totals: true)
    == CommandResult { exit_code: 1, stdout: "{printed}\n", stderr }
}

test "a card without classes takes quantities, and has one line of totals" {
  rows = """
    booking,class,quantity,pickup,return
    A,Boat,5,2027-03-12 10:00,2027-03-20 11:20
    B,,1,2027-05-01 09:00,2027-05-02 09:31
    """
  printed = """
    A: 2027-03-12 10:00 to 2027-03-20 11:20
      out for 8 days 20 minutes (the clocks went forward 1 hour)
      owes 8 days (20 minutes late, within grace)
      day  from 2027-03-12 10:00   200.00  Low, 5 at 40.00
      week from 2027-03-13 10:00  1000.00  Low, 5 at 200.00
      total                       1200.00

    B: 2027-05-01 09:00 to 2027-05-02 09:31
      out for 1 day 31 minutes
      owes 2 days
      day  from 2027-05-01 09:00   60.00  High
      day  from 2027-05-02 09:00   60.00  High
      total                       120.00

    total for 2 bookings: 1320.00
    """
  expect run_tool("{rows}\n", totals: true)
    == CommandResult { stdout: "{printed}\n", stderr: columns_warning(`"class"`) }
}

test "if nothing is billed, the totals are all that's printed" {
  rows = """
    booking,class,quantity,pickup,return
    A,Car,0,2027-03-14 02:30,2027-05-02 09:00
    B,Car,10000,2027-03-14 02:30,2027-05-02 09:00
    C,Car,1.5,2027-03-14 02:30,2027-05-02 09:00
    D,Car,+2,2027-03-14 02:30,2027-05-02 09:00
    """
  ran = run_tool(rows, shop_rates, totals: true)
  expect ran.stdout == "total for 0 bookings: 0.00 (4 refused, not counted)\n"
  expect ran.exit_code == 1 and ran.stderr.count("is refused: {bad_quantity}\n") == 4
  expect run_tool(rows.lines()[0], shop_rates, totals: true)
    == CommandResult { stdout: "total for 0 bookings: 0.00\n", stderr: cut_warning("bookings.csv") }
}

test "a run that stops prints no totals" {
  expect run_tool("{shop_bookings}B-11\n", shop_rates, totals: true)
    == stopped_by("bookings.csv:6: a row has a different number of cells than the header")
  expect run_tool(
    shop_bookings,
    "{shop_rates},Next,2028-01-01,2028-12-31,50.00,,no\n",
    totals: true,
  ) == stopped_by("rates.csv:7: class is empty")
}
