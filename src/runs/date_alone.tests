// A return that's a date alone, which means that date at the pickup's time of day.
import server/scenarios { CommandResult, run_command }
import ./helpers {
  example_clocks, one_booking, refusal, refused_for, run_tool, shop_rates, stopped_by, time_misfit,
  with_files,
}

with scenarios

const skipped = "the return time 2027-03-14 02:30 never happened: "
  + "the clocks went forward from 2027-03-14 02:00 to 2027-03-14 03:00"

const repeated = "the return time 2027-11-07 01:30 happened twice: "
  + "the clocks went back from 2027-11-07 02:00 to 2027-11-07 01:00; "
  + "write the return in full, with first or second after the time"

test "a date alone is billed at the pickup's time of day, and printed in full" {
  receipt = """
    B-7: 2027-05-01 09:00 to 2027-05-06 09:00
      out for 5 days
      owes 5 days
      day  from 2027-05-01 09:00   60.00  High
      day  from 2027-05-02 09:00   60.00  High
      day  from 2027-05-03 09:00   60.00  High
      day  from 2027-05-04 09:00   60.00  High
      day  from 2027-05-05 09:00   60.00  High
      total                       300.00
    """
  expect run_tool("booking,pickup,return\nB-7,2027-05-01 09:00,2027-05-06\n")
    == CommandResult { stdout: "{receipt}\n" }
  with_files(() => {
    expect run_command("--help").stdout.contains("A return may be a date alone")
  })
}

test "one file may have both dates alone and returns in full" {
  rows = """
    booking,pickup,return
    A,2027-01-31T23:59,{" 2027-02-01 "}
    B,2027-06-01 00:00,2027-06-09
    C,2027-06-01 09:00,2027-06-02 09:31
    D,2027-12-16 14:45,2027-12-19
    """
  receipts = """
    A: 2027-01-31 23:59 to 2027-02-01 23:59
      out for 1 day
      owes 1 day
      day  from 2027-01-31 23:59  40.00  Low
      total                       40.00

    B: 2027-06-01 00:00 to 2027-06-09 00:00
      out for 8 days
      owes 8 days
      week from 2027-06-01 00:00  330.00  High
      day  from 2027-06-08 00:00   60.00  High
      total                       390.00

    C: 2027-06-01 09:00 to 2027-06-02 09:31
      out for 1 day 31 minutes
      owes 2 days
      day  from 2027-06-01 09:00   60.00  High
      day  from 2027-06-02 09:00   60.00  High
      total                       120.00

    D: 2027-12-16 14:45 to 2027-12-19 14:45
      out for 3 days
      owes 3 days
      day  from 2027-12-16 14:45   60.00  High
      day  from 2027-12-17 14:45   60.00  High
      day  from 2027-12-18 14:45   90.00  Festive
      total                       210.00
    """
  expect run_tool("{rows}\n") == CommandResult { stdout: "{receipts}\n" }
}

test "a date alone works with classes, quantities and totals" {
  rows = """
    booking,class,quantity,pickup,return
    B-7,van,3,2027-05-01 09:00,2027-05-06
    B-8,Car,,2027-05-01 09:00,2027-05-03 09:30
    B-9,Van,1,2027-12-16 09:00,2027-12-19
    B-10,Van,2,2027-12-16 09:00,2027-12-18
    """
  printed = """
    B-7: 2027-05-01 09:00 to 2027-05-06 09:00
      class Van
      out for 5 days
      owes 5 days
      week from 2027-05-01 09:00  1200.00  Year, 3 at 400.00 (only 5 days needed)
      total                       1200.00

    B-8: 2027-05-01 09:00 to 2027-05-03 09:30
      class Car
      out for 2 days 30 minutes
      owes 2 days (30 minutes late, within grace)
      day  from 2027-05-01 09:00   60.00  High
      day  from 2027-05-02 09:00   60.00  High
      total                       120.00

    B-10: 2027-12-16 09:00 to 2027-12-18 09:00
      class Van
      out for 2 days
      owes 2 days
      day  from 2027-12-16 09:00  190.00  Year, 2 at 95.00
      day  from 2027-12-17 09:00  190.00  Year, 2 at 95.00
      total                       380.00

    total for 3 bookings: 1700.00 (1 refused, not counted)
      Car: 1 booking, 120.00
      Van: 2 bookings, 1580.00
    """
  stderr = refusal(4, "B-9", "the rate card has no band for 2027-12-18 in class Van")
  expect run_tool("{rows}\n", rates: shop_rates, totals: true)
    == CommandResult { exit_code: 1, stdout: "{printed}\n", stderr }
}

test "a date alone has to be later than the pickup's" {
  rows = """
    booking,pickup,return
    A,2027-05-01 09:00,2027-05-01
    B,2027-05-01 09:00,2027-04-30
    C,2027-05-01 09:00,2027-05-02
    """
  printed = """
    C: 2027-05-01 09:00 to 2027-05-02 09:00
      out for 1 day
      owes 1 day
      day  from 2027-05-01 09:00  60.00  High
      total                       60.00

    total for 1 booking: 60.00 (2 refused, not counted)
    """
  ran = run_tool(rows, totals: true)
  expect ran.exit_code == 1 and ran.stdout == "{printed}\n"
  expect ran.stderr.count("is refused: the return isn't after the pickup\n") == 2
}

test "a return that can't be read is told that it may be in full or a date alone" {
  rows = """
    booking,pickup,return
    A,2027-02-01 09:00,2027-02-29
    B,2027-02-01 09:00,2027-2-6
    C,2027-02-01 09:00,2027-02-06T
    D,2027-02-01 09:00,06/02/2027
    E,2027-02-01 09:00,
    """
  ran = run_tool(rows, totals: true)
  expect ran.stdout == "total for 0 bookings: 0.00 (5 refused, not counted)\n"
  expect ran.exit_code == 1
  expect ran.stderr.count("is refused: the return {time_misfit}, or a date alone\n") == 5
}

test "neither a pickup nor a clock change may be a date alone" {
  bookings = one_booking("2027-05-01,{each("2027-05-06", "2027-05-06 09:00")}")
  expect run_tool(bookings) == refused_for("the pickup {time_misfit}")
  expect run_tool(bookings, clocks: "when,direction,minutes\n2027-11-07,back,60\n")
    == stopped_by("clocks.csv:2: when {time_misfit}")
}

test "a date alone keeps the time on the wall across a change, but not the pickup's word" {
  rows = """
    booking,pickup,return
    A,2027-03-13 09:00,2027-03-14
    B,2027-11-06 09:00,2027-11-07
    C,2027-11-07 01:30 second,2027-11-08
    """
  receipts = """
    A: 2027-03-13 09:00 to 2027-03-14 09:00
      out for 23 hours (the clocks went forward 1 hour)
      owes 1 day
      day  from 2027-03-13 09:00  40.00  Low
      total                       40.00

    B: 2027-11-06 09:00 to 2027-11-07 09:00
      out for 1 day 1 hour (the clocks went back 1 hour)
      owes 2 days
      day  from 2027-11-06 09:00   60.00  High
      day  from 2027-11-07 08:00   60.00  High
      total                       120.00

    C: 2027-11-07 01:30 second to 2027-11-08 01:30
      out for 1 day
      owes 1 day
      day  from 2027-11-07 01:30  60.00  High
      total                       60.00
    """
  expect run_tool("{rows}\n") == CommandResult { stdout: "{receipts}\n" }
}

test "a date alone isn't guessed at, and its time is judged before its order" {
  expect run_tool(one_booking("2027-03-10 02:30,2027-03-14")) == refused_for(skipped)
  expect run_tool(one_booking("2027-03-20 02:30,2027-03-14")) == refused_for(skipped)
  expect run_tool(one_booking("2027-11-01 01:30,2027-11-07")) == refused_for(repeated)
  expect run_tool(one_booking("2027-11-07 01:30 first,2027-11-07")) == refused_for(repeated)
  expect run_tool(one_booking("2027-05-01 09:00,9999-01-01"))
    == refused_for("the return time 9999-01-01 09:00 is outside the years 1 to 9998")

  // Both times are repeated, and the pickup's word says nothing about the return.
  clocks = "{example_clocks}2027-10-03 02:00,back,60\n"
  expect run_tool(one_booking("2027-10-03 01:30 second,2027-11-07"), clocks: clocks)
    == refused_for(repeated)
}

test "a date alone in the repeated hour is told to write the return in full" {
  rows = """
    booking,pickup,return
    A,2027-11-06 01:30,2027-11-07
    B,2027-11-06 01:30,2027-11-07 01:30 first
    """
  receipt = """
    B: 2027-11-06 01:30 to 2027-11-07 01:30 first
      out for 1 day
      owes 1 day
      day  from 2027-11-06 01:30  60.00  High
      total                       60.00
    """
  expect run_tool("{rows}\n")
    == CommandResult { exit_code: 1, stdout: "{receipt}\n", stderr: refusal(2, "A", repeated) }
}

test "across a change, a date alone is billed by elapsed time, or refused if it was skipped" {
  rows = """
    booking,pickup,return
    A,2027-11-06 09:00,2027-11-07
    B,2027-03-13 23:30,2027-03-15
    C,2027-03-10 02:30,2027-03-14
    """
  receipts = """
    A: 2027-11-06 09:00 to 2027-11-07 09:00
      out for 1 day 1 hour (the clocks went back 1 hour)
      owes 2 days
      day  from 2027-11-06 09:00   60.00  High
      day  from 2027-11-07 08:00   60.00  High
      total                       120.00

    B: 2027-03-13 23:30 to 2027-03-15 23:30
      out for 1 day 23 hours (the clocks went forward 1 hour)
      owes 2 days
      day  from 2027-03-13 23:30   40.00  Low
      day  from 2027-03-15 00:30   60.00  High
      total                       100.00
    """
  expect run_tool("{rows}\n")
    == CommandResult { exit_code: 1, stdout: "{receipts}\n", stderr: refusal(4, "C", skipped) }
}

test "a repeated pickup is told to add first or second, even if its return is a date alone" {
  rows = """
    booking,pickup,return
    A,2027-11-07 01:30,2027-11-08
    B,2027-11-07 01:30 second,2027-11-08
    """
  receipt = """
    B: 2027-11-07 01:30 second to 2027-11-08 01:30
      out for 1 day
      owes 1 day
      day  from 2027-11-07 01:30  60.00  High
      total                       60.00
    """
  reason = "the pickup time 2027-11-07 01:30 happened twice: "
    + "the clocks went back from 2027-11-07 02:00 to 2027-11-07 01:00; "
    + "add first or second after the time to say which"
  expect run_tool("{rows}\n")
    == CommandResult { exit_code: 1, stdout: "{receipt}\n", stderr: refusal(2, "A", reason) }
}
