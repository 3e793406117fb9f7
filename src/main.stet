// rental-bill BOOKINGS --rates FILE --clocks FILE --grace MINUTES [--totals]
//
// Prints a receipt for each booking, then any warnings, and then which bookings were refused, and
// why.
import cli
import io
import system
import ./bill { Tariff }
import ./bookings
import ./card { Card }
import ./clocks { Clocks }
import ./output { print_receipts }
import ./sheet { Mistake }
import ./warning { Source, Warned, Warning }

type Minutes = Int where it >= 0

// Prints the cheapest bill for each booking, in days and weeks.
//
// All three files are CSV, with the headings shown. Times are local, as in 2027-03-14 09:30.
// If the clocks showed a pickup or return time twice, add first or second after it.
// A return may be a date alone, as in 2027-05-06, for that date at the pickup's time of day.
//
// The rates may have a class column, which gives each class its own bands. Every row then needs
// a class, and the bookings need that column too. Classes match whatever the case of A to Z.
//
// The bookings may have a quantity column: 1 to 9999, or empty for 1. Each charge is then for all
// of the items. A bill above 50000000000000000.00 is refused.
data Options {
  bookings: cli.File,  // booking,pickup,return
  rates: cli.File,     // band,first_date,last_date,day_price,week_price,weeks_allowed
  clocks: cli.File,    // when,direction,minutes (as in 2027-03-14 02:00,forward,60)
  grace: Minutes,      // how late a return can be before another day is owed
  totals: Bool,        // end with the count and sum of the bills, in all and for each class
}

Options is cli.Cli { bookings as "BOOKINGS", grace as "--grace MINUTES" }

fn Options.file(self, source: Source) -> cli.File {
  match source {
    :rates => @rates
    :clocks => @clocks
    :bookings => @bookings
  }
}

table Exit     | code: u8 {
  all_billed   | 0
  some_refused | 1
  bad_input    | 2
  output_lost  | 3
  reader_gone  | 141  // what a shell reports for a program that a closed pipe ends
}

// A failure that stops the whole run.
type Stop { exit: Exit, message: Text }

fn load<T: Owned>(
  options: Options,
  source: Source,
  parse: fn(Str) -> Warned<T> fails Mistake,
) -> Warned<T> {
  file = options.file(source)
  text = io.read_text(file.path()) catch e { fail Stop { exit: :bad_input, message: e.unquoted() } }
  var parsed = parse(text) catch mistake {
    fail Stop { exit: :bad_input, message: "{file}:{mistake.line}: {mistake.message}" }
  }

  parsed.warnings += warning.about_last_line(source, text)
  parsed
}

fn complain(message: Str) { Log.line("rental-bill: {system.unquoted_line(message)}") }

fn warn(options: Options, found: Warning) {
  complain(found.message("{options.file(found.source())}"))
}

fn print_warnings(options: Options, take warnings: List<Warning>) {
  claim complain.calls.size == warn.calls.size

  warnings.sort_by_int(warning.rank)
  for found in warnings { warn(options, found) }
}

fn run(options: Options) -> Exit {
  // What's billed is the files that were named, with the options that were given.
  claim before print_receipts(tariff, rows, with_totals) {
    tariff.grace == 1m * options.grace
      and with_totals == options.totals
      and (any io.read_text(path, _) returned text {
        path == options.rates.path()
          and Card.read(text) returns parsed
          and identical(parsed.value, tariff.card)
      })
      and (any io.read_text(path, _) returned text {
        path == options.clocks.path()
          and Clocks.read(text) returns parsed
          and parsed == tariff.clocks
      })
      and (any io.read_text(path, _) returned text {
        path == options.bookings.path()
          and bookings.read(text, tariff.card.has_classes) returns parsed
          and parsed.value == rows
      })
  }

  // Only a file that can't be read, or that has a mistake, keeps the bookings from being billed.
  claim print_receipts called
    or io.read_text failed _
    or Card.read failed _
    or Clocks.read failed _
    or bookings.read failed _

  // Nothing else is printed there, and no refusal goes unsaid or is hidden by the exit code.
  claim never uses Stdout except [print_receipts]
  claim print_receipts.calls.size <= 1
  claim if succeeds and result is :reader_gone { print_receipts failed _ }
  claim if fails { print_receipts never called or print_receipts failed _ }
  claim if succeeds and result is not :reader_gone {
    any print_receipts(_, _, _) returned refusals {
      complain.calls.size == warn.calls.size + refusals.value.size
        and (result is :all_billed) == refusals.value.is_empty()
    }
  }

  // Warnings come after all of the output and before any refusal, so a run that stops gives none.
  claim before print_warnings(_, _) { print_receipts returned _ and complain never called }
  claim before warn(_, _) { print_receipts returned _ }

  rates = load(options, :rates, text => Card.read(text))
  changes = load(options, :clocks, text => Warned { value: Clocks.read(text) })
  booked = load(options, :bookings, text => bookings.read(text, rates.value.has_classes))
  tariff = Tariff { card: rates.value, clocks: changes.value, grace: 1m * options.grace }

  // Warnings and refusals come last, so that the receipts can't scroll them out of sight.
  refusals = print_receipts(tariff, booked.value, options.totals) catch e {
    if e.reason is :closed { return :reader_gone }
    fail Stop { exit: :output_lost, message: "the output is incomplete: {e}" }
  }

  print_warnings(options, rates.warnings + changes.warnings + booked.warnings + refusals.warnings)
  for at, refused in refusals.value {
    invariant complain.calls.size == warn.calls.size + at

    complain("{options.bookings}:{refused.line}: {refused.message()}")
  }

  if refusals.value.is_empty() { :all_billed } else { :some_refused }
}

fn main() -> u8 {
  // A good command line gets one run, with just its options. Only the help is printed otherwise.
  claim before run(given) {
    any cli.read<Options> returned parsed { parsed == given }
  }

  claim run.calls.size <= 1
  claim run called or cli.read<Options> failed _
  claim run never called or cli.report never called
  claim never uses Stdout except [run, cli.read, cli.report]

  options = cli.read<Options>("rental-bill") catch e { return cli.report(e) }
  exit = run(options) catch stop {
    complain(stop.message)
    stop.exit
  }

  exit.code
}
