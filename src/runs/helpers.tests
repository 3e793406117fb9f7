// The tests in this folder run the real main on a simulated machine, and each file has one subject.
// This one has the way to start a run, and the words to expect of one.
import server/scenarios { CommandResult, run_command }
import ../main

pub const example_rates: Str = embed "../../examples/rates.csv"
pub const example_clocks: Str = embed "../../examples/clocks.csv"
pub const example_bookings: Str = embed "../../examples/bookings.csv"

// A card that has classes, and bookings for it.
pub const shop_rates: Str = embed "../../examples/shop/rates.csv"
pub const shop_bookings: Str = embed "../../examples/shop/bookings.csv"

pub const file_arguments = "bookings.csv --rates rates.csv --clocks clocks.csv"

// Plays the scene on a new machine that has these three files.
pub fn with_files(
  bookings: Str = example_bookings,
  rates: Str = example_rates,
  clocks: Str = example_clocks,
  scene: fn(),
) {
  scenarios.run(
    main.main,
    autostart: false,
    files: [("bookings.csv", bookings), ("rates.csv", rates), ("clocks.csv", clocks)],
    scene,
  )
}

// Runs the program once, on files with these contents.
pub fn run_tool(
  bookings: Str = example_bookings,
  rates: Str = example_rates,
  clocks: Str = example_clocks,
  grace: Int = 30,
  totals: Bool = false,
) -> CommandResult {
  arguments = "{file_arguments} --grace {grace}{if totals { " --totals" } else { "" }}"
  var ran = CommandResult {}
  with_files(bookings, rates, clocks, () => { ran = run_command(arguments) })
  ran
}

// A bookings file with one row, which has the name B1 and then these cells.
pub fn one_booking(cells: Str, columns: Str = "pickup,return") -> Text {
  "booking,{columns}\nB1,{cells}\n"
}

// The result of a run that stops before it bills anything.
pub fn stopped_by(message: Str) -> CommandResult {
  CommandResult { exit_code: 2, stderr: "rental-bill: {message}\n" }
}

pub fn refusal(line: Int, booking: Str, reason: Str) -> Text {
  "rental-bill: bookings.csv:{line}: booking {booking} is refused: {reason}\n"
}

// The result of a run on `one_booking`, if that's refused.
pub fn refused_for(reason: Str) -> CommandResult {
  CommandResult { exit_code: 1, stderr: refusal(2, "B1", reason) }
}

pub const time_misfit = "must be a date and time, such as 2027-03-14 09:30"
pub const bad_quantity = "the quantity must be a whole number from 1 to 9999"

fn warning_line(place: Str, message: Str) -> Text { "rental-bill: {place}: warning: {message}\n" }

pub fn year_warning(year: Int) -> Text {
  warning_line("clocks.csv", "no clock change is listed for {year}")
}

pub fn columns_warning(headings: Str) -> Text {
  warning_line("bookings.csv", "ignored columns: {headings}")
}

pub fn cut_warning(file: Str) -> Text {
  warning_line(file, "the last line has no line break, so the file may be cut short")
}

pub fn price_warning(line: Int, day_price: Str) -> Text {
  warning_line(
    "rates.csv:{line}",
    "the week price is ignored, since weeks aren't allowed; the day price is {day_price}",
  )
}

// The same result but for these warnings, which come before its refusals.
pub fn with_warnings(quiet: CommandResult, warnings: Str) -> CommandResult {
  expect not quiet.stderr.contains("warning")
  CommandResult { ..quiet, stderr: "{warnings}{quiet.stderr}" }
}

// A bookings file with one row. Each column is a heading and the one cell below it.
pub fn file_of_columns(columns: [(Text, Str)]) -> Text {
  headings = columns.map(column => column.0).join(",")
  "{headings}\n{columns.map(column => column.1).join(",")}\n"
}
