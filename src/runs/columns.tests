// Which column a heading names, and the warning about the columns that are ignored.
import server/scenarios { CommandResult }
import ./helpers {
  columns_warning, example_clocks, example_rates, file_of_columns, run_tool, shop_bookings,
  shop_rates, with_warnings,
}

with scenarios

test "a no-break space after its heading doesn't hide a column" {
  rows = "booking,pickup,return,quantity\u{a0}\nA,2027-05-01 09:00,2027-05-02 09:00,3\n"
  receipt = """
    A: 2027-05-01 09:00 to 2027-05-02 09:00
      out for 1 day
      owes 1 day
      day  from 2027-05-01 09:00  180.00  High, 3 at 60.00
      total                       180.00
    """
  expect run_tool(rows) == CommandResult { stdout: "{receipt}\n" }
}

table Gap  | spaces: Str {
  tight    | ""
  space    | " "
  no_break | "\u{a0}"
  mixed    | " \u{a0}\t\u{a0}"
}

data Margins { gaps: [Gap; 4], is_quoted: Bool }

fn Margins.around(self, heading: Str) -> Text {
  quote = if @is_quoted or heading.has('"') { "\"" } else { "" }
  inside = "{@gaps[1].spaces}{heading.replace("\"", "\"\"")}{@gaps[2].spaces}"
  "{@gaps[0].spaces}{quote}{inside}{quote}{@gaps[3].spaces}"
}

fn with_margins(file: Str, margins: [Margins]) -> Text {
  (headings, some(rows)) = file.cut('\n') else panic("the example has rows")
  var padded = List<Text>()
  for heading in headings.split(',') { padded.push(margins[padded.size].around(heading)) }
  "{padded.join(",")}\n{rows}"
}

test "no spaces around the headings, inside quotes or out, change what any file says" (
  margins: [Margins; 7],
) {
  ran = run_tool(
    with_margins(shop_bookings, margins),
    with_margins(shop_rates, margins),
    with_margins(example_clocks, margins),
    totals: true,
  )
  expect ran == run_tool(shop_bookings, shop_rates, totals: true)
}

test "one warning lists the ignored columns of the bookings" {
  rows = """
    booking, Qty ,pickup,return,return_time,class,
    A,3,2027-05-01 09:00,2027-05-03,17:00,Van,
    """
  receipt = """
    A: 2027-05-01 09:00 to 2027-05-03 09:00
      out for 2 days
      owes 2 days
      day  from 2027-05-01 09:00   60.00  High
      day  from 2027-05-02 09:00   60.00  High
      total                       120.00
    """
  stderr = columns_warning(`"Qty", "return_time", "class", ""`)
  expect run_tool("{rows}\n") == CommandResult { stdout: "{receipt}\n", stderr }
}

table Other   | heading: Str            | shown: Str {
  misspelled  | "Qty"                   | "Qty"
  empty       | ""                      | ""
  class       | "Class"                 | "Class"
  two_words   | "return\u{a0}time"      | "return\u{a0}time"
  other_space | "quantity\u{2003}"      | "quantity\u{2003}"
  control     | "\u{1b}a\tb"            | "\u{fffd}a\u{fffd}b"
  punctuated  | "a,\u{a0},\"\u{a0}\" b" | "a,\u{a0},\"\u{a0}\" b"
}

test "each column of the bookings is either used or named in the warning, in order" (
  others: [(Other, Margins)?; 5],
  has_classes: Bool,
) {
  var used: List<(Text, Str)> = [
    ("Return", "2027-05-03"),
    ("booking", "A"),
    ("QUANTITY", "3"),
    ("pickup", "2027-05-01 09:00"),
  ]
  if has_classes { used.push(("class", "Van")) }

  var columns = copy used, named = List<Text>()
  for at, drawn in others {
    (other, margins) = drawn else continue
    if has_classes and other is :class { continue }  // A second one would stop the run.
    columns.insert(at + named.size, (margins.around(other.heading), "7"))
    named.push("\"{other.shown}\"")
  }

  expected = if named.is_empty() { "" } else { columns_warning(named.join(", ")) }
  rates = if has_classes { shop_rates } else { example_rates }
  quiet = run_tool(file_of_columns(used), rates, totals: true)
  expect run_tool(file_of_columns(columns), rates, totals: true) == with_warnings(quiet, expected)
}
