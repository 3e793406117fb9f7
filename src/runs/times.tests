// Times that are written in full, with or without `first` or `second`.
import server/scenarios { CommandResult }
import ./helpers { one_booking, refusal, refused_for, run_tool, stopped_by, time_misfit }

with scenarios

test "each refusal of a booking's times is explained" {
  expect run_tool(one_booking("2027-03-14 02:30,2027-03-15 10:00")) == refused_for(
    "the pickup time 2027-03-14 02:30 never happened: "
      + "the clocks went forward from 2027-03-14 02:00 to 2027-03-14 03:00"
  )
  expect run_tool(one_booking("2027-03-01 10:00,"))
    == refused_for("the return {time_misfit}, or a date alone")
  expect run_tool(one_booking("soon,2027-03-01 10:00")) == refused_for("the pickup {time_misfit}")
  expect run_tool(one_booking("2027-03-01 10:00,9999-01-01 00:00"))
    == refused_for("the return time 9999-01-01 00:00 is outside the years 1 to 9998")
  expect run_tool(one_booking("2027-03-02 10:00,2027-03-01 10:00"))
    == refused_for("the return isn't after the pickup")
  expect run_tool(one_booking("2027-12-30 10:00,2028-01-02 10:00"))
    == refused_for("the rate card has no band for 2028-01-01")
}

test "a time in the repeated hour is billed as its first or second says" {
  bookings = """
    booking,pickup,return
    A,2027-11-06 01:15,2027-11-07 01:30 first
    B,2027-11-06 01:15,2027-11-07T01:30 Second
    """
  receipts = """
    A: 2027-11-06 01:15 to 2027-11-07 01:30 first
      out for 1 day 15 minutes
      owes 1 day (15 minutes late, within grace)
      day  from 2027-11-06 01:15  60.00  High
      total                       60.00

    B: 2027-11-06 01:15 to 2027-11-07 01:30 second
      out for 1 day 1 hour 15 minutes (the clocks went back 1 hour)
      owes 2 days
      day  from 2027-11-06 01:15   60.00  High
      day  from 2027-11-07 01:15   60.00  High
      total                       120.00
    """
  expect run_tool("{bookings}\n") == CommandResult { stdout: "{receipts}\n" }
}

test "order and days follow from the moment that first or second names" {
  bookings = """
    booking,pickup,return
    A,2027-11-07 01:45 first,2027-11-07 01:15 second
    B,2027-11-07 01:15 second,2027-11-07 01:45 first
    C,2027-11-07 01:00 first,2027-11-08 01:00
    D,2027-11-07 01:00 second,2027-11-08 01:00
    """
  receipts = """
    A: 2027-11-07 01:45 first to 2027-11-07 01:15 second
      out for 30 minutes (the clocks went back 1 hour)
      owes 1 day
      day  from 2027-11-07 01:45  60.00  High
      total                       60.00

    C: 2027-11-07 01:00 first to 2027-11-08 01:00
      out for 1 day 1 hour (the clocks went back 1 hour)
      owes 2 days
      day  from 2027-11-07 01:00   60.00  High
      day  from 2027-11-08 00:00   60.00  High
      total                       120.00

    D: 2027-11-07 01:00 second to 2027-11-08 01:00
      out for 1 day
      owes 1 day
      day  from 2027-11-07 01:00  60.00  High
      total                       60.00
    """
  stderr = refusal(3, "B", "the return isn't after the pickup")
  expect run_tool("{bookings}\n") == CommandResult { exit_code: 1, stdout: "{receipts}\n", stderr }
}

test "first and second are only for a time that happened twice" {
  bookings = """
    booking,pickup,return
    A,2027-11-06 01:15,2027-11-07 02:00 second
    B,2027-03-14 02:30 first,2027-03-15 09:00
    C,2027-11-06 01:15,2027-11-07 01:59 second
    """
  receipt = """
    C: 2027-11-06 01:15 to 2027-11-07 01:59 second
      out for 1 day 1 hour 44 minutes (the clocks went back 1 hour)
      owes 2 days
      day  from 2027-11-06 01:15   60.00  High
      day  from 2027-11-07 01:15   60.00  High
      total                       120.00
    """
  once = "the return time 2027-11-07 02:00 happened only once, so it has no first or second: "
    + "either the time or the list of clock changes is wrong"
  never_shown = "the pickup time 2027-03-14 02:30 never happened: "
    + "the clocks went forward from 2027-03-14 02:00 to 2027-03-14 03:00"
  stderr = refusal(2, "A", once) + refusal(3, "B", never_shown)
  expect run_tool("{bookings}\n") == CommandResult { exit_code: 1, stdout: "{receipt}\n", stderr }
}

test "only first or second may follow a booking's time, and nothing may follow a clock change's" {
  bookings = one_booking("2027-11-06 01:15,2027-11-07 01:30 third")
  expect run_tool(bookings) == refused_for("the return {time_misfit}, or a date alone")
  expect run_tool(bookings, clocks: "when,direction,minutes\n2027-11-07 02:00 first,back,60\n")
    == stopped_by("clocks.csv:2: when {time_misfit}")
}

test "if no clock change is listed, no time is skipped or repeated, and there's no warning" {
  rows = """
    booking,pickup,return
    A,2027-03-13 02:30,2027-03-14
    B,2027-11-06 01:30,2027-11-07 01:30
    """
  receipts = """
    A: 2027-03-13 02:30 to 2027-03-14 02:30
      out for 1 day
      owes 1 day
      day  from 2027-03-13 02:30  40.00  Low
      total                       40.00

    B: 2027-11-06 01:30 to 2027-11-07 01:30
      out for 1 day
      owes 1 day
      day  from 2027-11-06 01:30  60.00  High
      total                       60.00
    """
  expect run_tool("{rows}\n", clocks: "when,direction,minutes\n")
    == CommandResult { stdout: "{receipts}\n" }
}
