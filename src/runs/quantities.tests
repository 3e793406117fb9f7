// The quantity column, and the limit on a bill.
import server/scenarios
import ./helpers { bad_quantity, one_booking, refused_for, run_tool, stopped_by }

with scenarios

const columns = " QUANTITY ,pickup,return"

test "a bad quantity is named before a bad time" {
  expect run_tool(one_booking("0,soon,later", columns)) == refused_for(bad_quantity)
}

test "the quantity column can't be given twice" {
  expect run_tool("booking,quantity,pickup,return,Quantity\n")
    == stopped_by("bookings.csv:1: two columns have the same name")
}

test "a bill may reach the limit, but not pass it" {
  // The first band has 1,000 days.
  rates = """
    band,first_date,last_date,day_price,week_price,weeks_allowed
    Dear,2030-01-01,2032-09-26,8000000000,,no
    Cheap,2032-09-27,2032-09-27,0.01,,no
    Dear,2032-09-28,2039-12-31,9999999999.99,,no

    """
  too_large = refused_for("the bill is too large: it's above 50000000000000000.00")
  expect run_tool(one_booking("6250,2030-01-01 00:00,2032-09-27 00:00", columns), rates).stdout
    .ends_with("  total                       50000000000000000.00\n")
  expect run_tool(one_booking("6250,2030-01-01 00:00,2032-09-28 00:00", columns), rates)
    == too_large

  // This one has more cents than fit in 64 bits.
  expect run_tool(one_booking("9999,2030-01-01 00:00,2040-01-01 00:00", columns), rates)
    == too_large
  expect run_tool(one_booking("9999,2030-01-01 00:00,2040-01-02 00:00", columns), rates)
    == refused_for("the rate card has no band for 2040-01-01")
}
