// What holds for all three files: empty ones, mistakes and quotes.
import server/scenarios { CommandResult }
import ./helpers {
  columns_warning, example_bookings, example_clocks, example_rates, refusal, run_tool, stopped_by,
}

with scenarios

test "files with only headings mean no clock changes, and no bookings" {
  clocks = "when,direction,minutes\n"
  expect run_tool(example_bookings, example_rates, clocks).exit_code == 0
  expect run_tool("booking,pickup,return\n", example_rates, clocks) == CommandResult {}
}

test "a mistake stops the run, and one in the rates is named first, then one in the clocks" {
  bookings = "{example_bookings}B-104\n"
  clocks = "{example_clocks}2028-03-12 02:00,ahead,60\n"
  rates = "{example_rates}Fair,2027-06-01,2027-06-03,99,,no\n"
  expect run_tool(bookings)
    == stopped_by("bookings.csv:5: a row has a different number of cells than the header")
  expect run_tool(bookings, example_rates, clocks)
    == stopped_by("clocks.csv:4: direction must be forward or back")
  expect run_tool(bookings, rates, clocks)
    == stopped_by("rates.csv:5: 2027-06-01 is in this band and in the one on line 3")
}

fn unclosed_quote(place: Str) -> CommandResult {
  stopped_by("{place}: a quote isn't closed, and a cell can't run over several lines")
}

test "stray quotes stop the run, and don't swallow the bookings between them" {
  ditto_marks = """
    booking,pickup,return,notes
    A,2027-05-01 09:00,2027-05-02 09:00,trailer
    B,2027-05-01 09:00,2027-05-03 09:00,"
    C,2027-05-01 09:00,2027-05-04 09:00,"
    """
  inches = """
    booking,pickup,return,notes
    A,2027-05-01 09:00,2027-05-02 09:00,"big one
    B,2027-05-01 09:00,2027-05-03 09:00,x
    C,2027-05-01 09:00,2027-05-04 09:00,blade 12"
    """
  expect run_tool("{ditto_marks}\n") == unclosed_quote("bookings.csv:3")
  expect run_tool("{inches}\n") == unclosed_quote("bookings.csv:2")
}

test "stray quotes stop the run, and don't swallow a clock change or a band" {
  changes = """
    when,direction,minutes,notes
    2027-03-14 02:00,forward,60,"
    2027-11-07 02:00,back,60,"
    """
  bands = """
    band,first_date,last_date,day_price,week_price,weeks_allowed,notes
    Low,2027-01-01,2027-03-14,40.00,200.00,yes,"
    High,2027-03-15,2027-12-17,60.00,330.00,yes,"
    """
  bookings = "booking,pickup,return\nA,2027-11-06 10:00,2027-11-07 10:00\n"
  expect run_tool(bookings, example_rates, "{changes}\n") == unclosed_quote("clocks.csv:2")
  expect run_tool(bookings, "{bands}\n", "{changes}\n") == unclosed_quote("rates.csv:2")
}

test "a quoted cell may have commas and doubled quotes" {
  row = `"Smith, J",2027-05-01 09:00,2027-05-02 09:00, "blade 12"", spare"`
  receipt = """
    Smith, J: 2027-05-01 09:00 to 2027-05-02 09:00
      out for 1 day
      owes 1 day
      day  from 2027-05-01 09:00  60.00  High
      total                       60.00
    """
  expect run_tool("booking,pickup,return,notes\n{row}\n")
    == CommandResult { stdout: "{receipt}\n", stderr: columns_warning(`"notes"`) }
}

test "a file from a spreadsheet is billed, and a refusal's line number counts its empty rows" {
  bookings = "\u{feff}\u{a0}\"Return\"\u{a0},BOOKING, pickup\r\n"
    + "2027-05-02,A,2027-05-01 09:00\r\n,,\r\n\r\n2027-05-01,B,2027-05-02 09:00\r\n"
  receipt = """
    A: 2027-05-01 09:00 to 2027-05-02 09:00
      out for 1 day
      owes 1 day
      day  from 2027-05-01 09:00  60.00  High
      total                       60.00
    """
  stderr = refusal(5, "B", "the return isn't after the pickup")
  expect run_tool(bookings) == CommandResult { exit_code: 1, stdout: "{receipt}\n", stderr }
}

test "a price with a point between its thousands stops the run" {
  rates = "{example_rates.lines()[0]}\nYear,2027-01-01,2027-12-31,250,1.200,yes\n"
  expect run_tool("booking,pickup,return\nA,2027-05-01 09:00,2027-05-02\n", rates)
    == stopped_by("rates.csv:2: week_price must be a number with at most 2 decimal places")
}
