// Cards with a class column, and cards without one.
import server/scenarios { CommandResult }
import ./helpers {
  bad_quantity, columns_warning, example_bookings, example_rates, one_booking, refused_for,
  run_tool, shop_rates, stopped_by, with_warnings,
}

with scenarios

const columns = "class,quantity,pickup,return"

test "each class has its own bands, prices and rule for weeks" {
  rows = """
    booking,pickup,return,class
    A,2027-03-12 10:00,2027-03-20 11:20,Car
    B,2027-03-12 10:00,2027-03-20 11:20,Van
    C,2027-10-31 01:15,2027-11-07 01:30 second,Bike
    """
  receipts = """
    A: 2027-03-12 10:00 to 2027-03-20 11:20
      class Car
      out for 8 days 20 minutes (the clocks went forward 1 hour)
      owes 8 days (20 minutes late, within grace)
      day  from 2027-03-12 10:00   40.00  Low
      week from 2027-03-13 10:00  200.00  Low
      total                       240.00

    B: 2027-03-12 10:00 to 2027-03-20 11:20
      class Van
      out for 8 days 20 minutes (the clocks went forward 1 hour)
      owes 8 days (20 minutes late, within grace)
      week from 2027-03-12 10:00  400.00  Year
      day  from 2027-03-19 11:00   95.00  Year
      total                       495.00

    C: 2027-10-31 01:15 to 2027-11-07 01:30 second
      class Bike
      out for 7 days 1 hour 15 minutes (the clocks went back 1 hour)
      owes 8 days
      day  from 2027-10-31 01:15   12.50  Summer
      day  from 2027-11-01 01:15   12.50  Summer
      day  from 2027-11-02 01:15   12.50  Summer
      day  from 2027-11-03 01:15   12.50  Summer
      day  from 2027-11-04 01:15   12.50  Summer
      day  from 2027-11-05 01:15   12.50  Summer
      day  from 2027-11-06 01:15   12.50  Summer
      day  from 2027-11-07 01:15   12.50  Summer
      total                       100.00
    """
  expect run_tool("{rows}\n", shop_rates) == CommandResult { stdout: "{receipts}\n" }
}

test "a bad class is named before anything else, and a missing band names its class" {
  expect run_tool(one_booking("BoAt,0,soon,later", columns), shop_rates)
    == refused_for("the rate card has no class BoAt")
  expect run_tool(one_booking(" ,0,soon,later", columns), shop_rates)
    == refused_for("it has no class")
  expect run_tool(one_booking("van,0,soon,later", columns), shop_rates) == refused_for(bad_quantity)
  expect run_tool(one_booking("VAN,1,2027-12-16 09:00,2027-12-19 09:00", columns), shop_rates)
    == refused_for("the rate card has no band for 2027-12-18 in class Van")
}

test "a class's bands can't share a date, and every row needs a class" {
  bookings = one_booking("Car,1,2027-05-01 09:00,2027-05-02 09:00", columns)
  expect run_tool(bookings, "{shop_rates}VAN,Winter,2027-12-17,2027-12-31,120.00,,no\n")
    == stopped_by("rates.csv:7: 2027-12-17 is in this band and in the one on line 3")
  expect run_tool(bookings, "{shop_rates},Next,2028-01-01,2028-12-31,50.00,,no\n")
    == stopped_by("rates.csv:7: class is empty")
  expect run_tool(bookings, "CLASS,{shop_rates}")
    == stopped_by("rates.csv:1: two columns have the same name")
}

test "the bookings need one class column if the card has one, even with no rows" {
  rates = each(shop_rates, shop_rates.lines()[0])
  missing = "there's no class column (the headings are booking,pickup,return,class)"
  expect run_tool(example_bookings, rates) == stopped_by("bookings.csv:1: {missing}")
  expect run_tool("booking,class,pickup,return,Class\n", rates)
    == stopped_by("bookings.csv:1: two columns have the same name")
}

test "if the card has no class column, any in the bookings are ignored" {
  expect run_tool(example_bookings.replace("\n", ",class,Class\n"))
    == with_warnings(run_tool(example_bookings), columns_warning(`"class", "Class"`))

  van = one_booking("Van,1,2027-05-01 09:00,2027-05-02 09:00", columns)
  no_band = refused_for("the rate card has no band for 2027-05-01")
  expect run_tool(van, rates: "{example_rates.lines()[0]}\n")
    == with_warnings(no_band, columns_warning(`"class"`))
}
