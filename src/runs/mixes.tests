// Which days and weeks are charged.
import server/scenarios { CommandResult }
import ./helpers { run_tool }

with scenarios

test "with no grace, one minute owes a fifth day, and a week wins the tie with five days" {
  rows = """
    booking,pickup,return
    A,2027-02-01 10:00,2027-02-05 10:00
    B,2027-02-01 10:00,2027-02-05 10:01
    """
  receipts = """
    A: 2027-02-01 10:00 to 2027-02-05 10:00
      out for 4 days
      owes 4 days
      day  from 2027-02-01 10:00   40.00  Low
      day  from 2027-02-02 10:00   40.00  Low
      day  from 2027-02-03 10:00   40.00  Low
      day  from 2027-02-04 10:00   40.00  Low
      total                       160.00

    B: 2027-02-01 10:00 to 2027-02-05 10:01
      out for 4 days 1 minute
      owes 5 days
      week from 2027-02-01 10:00  200.00  Low (only 5 days needed)
      total                       200.00
    """
  expect run_tool("{rows}\n", grace: 0) == CommandResult { stdout: "{receipts}\n" }
}

test "a week may run into a band without weeks but not start in one, and a name may repeat" {
  rows = """
    booking,pickup,return
    A,2027-12-17 09:00,2027-12-24
    B,2027-12-18 09:00,2027-12-24
    B,2027-12-18 09:00,2027-12-18 09:10
    """
  receipts = """
    A: 2027-12-17 09:00 to 2027-12-24 09:00
      out for 7 days
      owes 7 days
      week from 2027-12-17 09:00  330.00  High
      total                       330.00

    B: 2027-12-18 09:00 to 2027-12-24 09:00
      out for 6 days
      owes 6 days
      day  from 2027-12-18 09:00   90.00  Festive
      day  from 2027-12-19 09:00   90.00  Festive
      day  from 2027-12-20 09:00   90.00  Festive
      day  from 2027-12-21 09:00   90.00  Festive
      day  from 2027-12-22 09:00   90.00  Festive
      day  from 2027-12-23 09:00   90.00  Festive
      total                       540.00

    B: 2027-12-18 09:00 to 2027-12-18 09:10
      out for 10 minutes
      owes 1 day
      day  from 2027-12-18 09:00  90.00  Festive
      total                       90.00
    """
  expect run_tool("{rows}\n") == CommandResult { stdout: "{receipts}\n" }
}
