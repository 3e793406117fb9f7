// These tests run the real main on a simulated machine.
import server/scenarios { CommandResult, run_command, start_command, write_file }
import ./output { buffer_bytes }
import ./runs/helpers { columns_warning, example_bookings, example_clocks, example_rates }

const example_receipts: Str = embed "../examples/receipts.txt"

const files = "bookings.csv --rates rates.csv --clocks clocks.csv"
const usual = "{files} --grace 30"

// Runs a test's commands on a machine that starts with the example's files.
fn with_tool(scene: fn()) {
  scenarios.run(
    main,
    autostart: false,
    files: [
      ("rates.csv", example_rates),
      ("clocks.csv", example_clocks),
      ("bookings.csv", example_bookings),
    ],
    scene,
  )
}

fn complaint(exit_code: u8, message: Str) -> CommandResult {
  CommandResult { exit_code, stderr: "rental-bill: {message}\n" }
}

test "a refused booking doesn't stop the others" with scenarios {
  refusal = "bookings.csv:3: booking B-102 is refused: the return time 2027-11-07 01:30 "
    + "happened twice: the clocks went back from 2027-11-07 02:00 to 2027-11-07 01:00; "
    + "add first or second after the time to say which"
  with_tool(() => {
    expect run_command(usual) == CommandResult { ..complaint(1, refusal), stdout: example_receipts }
  })
}

test "receipts come out whole and in order when they fill the buffer" with scenarios {
  copies = buffer_bytes / example_receipts.size * 2 + 1
  (headings, some(rows)) = example_bookings.cut('\n') else panic("the example has rows")
  with_tool(() => {
    write_file("bookings.csv", "{headings}\n{rows.repeat(copies)}")
    ran = run_command(usual)
    expect ran.stdout == List.filled(copies, Text(example_receipts)).join("\n")
    expect ran.stderr.count("B-102 is refused") == copies
    expect ran.exit_code == 1
  })
}

test "files with only headings mean no clock changes, and no bookings" with scenarios {
  with_tool(() => {
    write_file("clocks.csv", "when,direction,minutes\n")
    expect run_command(usual).exit_code == 0
    write_file("bookings.csv", "booking,pickup,return\n")
    expect run_command(usual) == CommandResult {}
  })
}

test "a mistake in a file stops the run before anything is billed" with scenarios {
  with_tool(() => {
    write_file("bookings.csv", "{example_bookings}B-104\n")
    expect run_command(usual)
      == complaint(2, "bookings.csv:5: a row has a different number of cells than the header")
    write_file("clocks.csv", "{example_clocks}2028-03-12 02:00,ahead,60\n")
    expect run_command(usual) == complaint(2, "clocks.csv:4: direction must be forward or back")
    write_file("rates.csv", "{example_rates}Fair,2027-06-01,2027-06-03,99,,no\n")
    expect run_command(usual)
      == complaint(2, "rates.csv:5: 2027-06-01 is in this band and in the one on line 3")
  })
}

fn unclosed_quote(place: Str) -> CommandResult {
  complaint(2, "{place}: a quote isn't closed, and a cell can't run over several lines")
}

test "stray quotes stop the run, and don't swallow the bookings between them" with scenarios {
  ditto_marks = """
    booking,pickup,return,notes
    A,2027-05-01 09:00,2027-05-02 09:00,trailer
    B,2027-05-01 09:00,2027-05-03 09:00,"
    C,2027-05-01 09:00,2027-05-04 09:00,"
    """
  inches = """
    booking,pickup,return,notes
    A,2027-05-01 09:00,2027-05-02 09:00,"big one
    B,2027-05-01 09:00,2027-05-03 09:00,x
    C,2027-05-01 09:00,2027-05-04 09:00,blade 12"
    """
  with_tool(() => {
    write_file("bookings.csv", "{ditto_marks}\n")
    expect run_command(usual) == unclosed_quote("bookings.csv:3")
    write_file("bookings.csv", "{inches}\n")
    expect run_command(usual) == unclosed_quote("bookings.csv:2")
  })
}

test "nor do they swallow a clock change or a band" with scenarios {
  changes = """
    when,direction,minutes,notes
    2027-03-14 02:00,forward,60,"
    2027-11-07 02:00,back,60,"
    """
  bands = """
    band,first_date,last_date,day_price,week_price,weeks_allowed,notes
    Low,2027-01-01,2027-03-14,40.00,200.00,yes,"
    High,2027-03-15,2027-12-17,60.00,330.00,yes,"
    """
  with_tool(() => {
    write_file("bookings.csv", "booking,pickup,return\nA,2027-11-06 10:00,2027-11-07 10:00\n")
    write_file("clocks.csv", "{changes}\n")
    expect run_command(usual) == unclosed_quote("clocks.csv:2")
    write_file("rates.csv", "{bands}\n")
    expect run_command(usual) == unclosed_quote("rates.csv:2")
  })
}

test "a quoted cell may have commas and doubled quotes" with scenarios {
  row = `"Smith, J",2027-05-01 09:00,2027-05-02 09:00, "blade 12"", spare"`
  receipt = """
    Smith, J: 2027-05-01 09:00 to 2027-05-02 09:00
      out for 1 day
      owes 1 day
      day  from 2027-05-01 09:00  60.00  High
      total                       60.00
    """
  with_tool(() => {
    write_file("bookings.csv", "booking,pickup,return,notes\n{row}\n")
    expect run_command(usual)
      == CommandResult { stdout: "{receipt}\n", stderr: columns_warning(`"notes"`) }
  })
}

test "a wrong command line is explained" with scenarios {
  with_tool(() => {
    expect run_command(files) == complaint(2, "--grace is needed (see --help)")
    expect run_command("{files} --grace -1")
      == complaint(2, "--grace must be at least 0 (see --help)")
    expect run_command("x{usual}") == complaint(2, "xbookings.csv: no such file or folder")
    expect run_command("--help").stdout.contains("usage")
  })
}

test "the longest grace leaves just the first day" with scenarios {
  with_tool(() => {
    expect run_command("{files} --grace {Int.max_value()}").stdout.count("owes 1 day (") == 2
  })
}

test "a reader that goes away ends the tool with 141" with scenarios {
  with_tool(() => {
    process = start_command(usual)
    process.close_output()
    expect process.wait_for_exit(1m) == 141
  })
}
