// rental-bill BOOKINGS --rates FILE --clocks FILE --grace MINUTES
//
// Prints a receipt for each booking, and then says which bookings were refused, and why.
import cli
import io
import system
import ./bill { Terms }
import ./bookings { Booking }
import ./card { Card }
import ./clocks { Clocks }
import ./sheet { Mistake, Row }

type Minutes = Int where it >= 0

// Prints the cheapest bill for each booking, in days and weeks.
//
// All three files are CSV, with the headings shown. Times are local, as in 2027-03-14 09:30.
data Options {
  bookings: cli.File,  // booking,pickup,return
  rates: cli.File,     // band,first_date,last_date,day_price,week_price,weeks_allowed
  clocks: cli.File,    // when,direction,minutes (as in 2027-03-14 02:00,forward,60)
  grace: Minutes,      // how late a return can be before another day is owed
}

Options is cli.Cli { bookings as "BOOKINGS", grace as "--grace MINUTES" }

table Exit     | code: u8 {
  all_billed   | 0
  some_refused | 1
  bad_input    | 2
  output_lost  | 3
}

// A failure that stops the whole run.
type Stop { exit: Exit, message: Text }

fn load<T: Owned>(file: cli.File, parse: fn(Str) -> T fails Mistake) -> T {
  text = io.read_text(file.path()) catch e { fail Stop { exit: :bad_input, message: e.unquoted() } }
  parse(text) catch mistake {
    fail Stop { exit: :bad_input, message: "{file}:{mistake.line}: {mistake.message}" }
  }
}

// Returns a Mistake for each booking that was refused.
fn print_receipts(terms: Terms, rows: [Row<Booking>]) -> List<Mistake> {
  var refused = List<Mistake>()
  io.with_stdout(print => {
    var separator = ""
    for row in rows {
      receipt = row.cells.receipt(terms) catch refusal {
        message = "booking {row.cells.booking} is refused: {refusal}"
        refused.push(Mistake { line: row.line, message })
        continue
      }

      print(separator)
      print(receipt)
      separator = "\n"
    }
  }) catch e {
    fail Stop { exit: :output_lost, message: "the output is incomplete: {e}" }
  }

  refused
}

fn complain(message: Str) { Log.line("rental-bill: {system.unquoted_line(message)}") }

fn run(options: Options) -> Exit {
  terms = Terms {
    card: load(options.rates, text => Card.read(text)),
    clocks: load(options.clocks, text => Clocks.read(text)),
    grace: 1m * options.grace,
  }

  rows = load(options.bookings, text => sheet.read<Booking>(text))

  // Refusals come last, so that the receipts can't scroll them out of sight.
  refused = print_receipts(terms, rows)
  for mistake in refused {
    complain("{options.bookings}:{mistake.line}: {mistake.message}")
  }

  if refused.is_empty() { :all_billed } else { :some_refused }
}

fn main() -> u8 {
  options = cli.read<Options>("rental-bill") catch e { return cli.report(e) }
  exit = run(options) catch stop {
    complain(stop.message)
    stop.exit
  }

  exit.code
}
