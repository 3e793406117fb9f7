// The command line, the output and the exit codes. The folder runs/ has the other tests of whole
// runs, by subject.
import server/scenarios { CommandResult, run_command, start_command }
import ./output { buffer_bytes }
import ./runs/helpers {
  example_bookings, file_arguments, refusal, run_tool, stopped_by, with_files,
}

with scenarios

const example_receipts: Str = embed "../examples/receipts.txt"

test "a refused booking doesn't stop the others" {
  reason = "the return time 2027-11-07 01:30 happened twice: "
    + "the clocks went back from 2027-11-07 02:00 to 2027-11-07 01:00; "
    + "add first or second after the time to say which"
  expect run_tool(example_bookings)
    == CommandResult { exit_code: 1, stdout: example_receipts, stderr: refusal(3, "B-102", reason) }
}

test "receipts come out whole and in order when they fill the buffer" {
  copies = buffer_bytes / example_receipts.size * 2 + 1
  (headings, some(rows)) = example_bookings.cut('\n') else panic("the example has rows")
  ran = run_tool("{headings}\n{rows.repeat(copies)}")
  expect ran.stdout == List.filled(copies, Text(example_receipts)).join("\n")
  expect ran.stderr.count("B-102 is refused") == copies
  expect ran.exit_code == 1
}

test "a wrong command line is explained" {
  with_files(() => {
    expect run_command(file_arguments) == stopped_by("--grace is needed (see --help)")
    expect run_command("{file_arguments} --grace -1")
      == stopped_by("--grace must be at least 0 (see --help)")
    expect run_command("x{file_arguments} --grace 30")
      == stopped_by("xbookings.csv: no such file or folder")
    expect run_command("--help").stdout.contains("usage")
  })
}

test "the longest grace leaves just the first day" {
  expect run_tool(grace: Int.max_value()).stdout.count("owes 1 day (") == 2
}

test "a reader that goes away ends the tool with 141" {
  with_files(() => {
    process = start_command("{file_arguments} --grace 30")
    process.close_output()
    expect process.wait_for_exit(1m) == 141
  })
}
