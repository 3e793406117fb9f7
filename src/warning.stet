// Signs that a file may not say what its author meant. The bills go by the file all the same.
import printf { replace_control_chars }
import time { Year }
import ./clocks { Clocks }
import ./mix { Price }

// One of the three files that a run reads.
pub type Source = rates | clocks | bookings

// The rules for the first three are below. The last is about cells that only the card's reader
// sees, so its rule is `BandCells.is_doubtful` in card.stet.
pub type Warning =
  | no_line_break(Source)
  | unlisted_year(Year)
  | ignored_columns(headings: List<Text>)
  | ignored_week_price(line: Int, day_price: Price)

// What a step of the run made, and the warnings that it found along the way.
pub data Warned<T> { value: T, warnings: List<Warning> = [] }

pub fn about_last_line(source: Source, text: Str) -> List<Warning> {
  if text.ends_with("\n") { [] } else { [:no_line_break(source)] }
}

// The list has changes, but none in this year, so it may have run out.
pub spec fn leaves_out(clocks: Clocks, year: Year) -> Bool {
  not clocks.changes.is_empty()
    and every change in clocks.changes { change.from.date().year != year }
}

// There's one warning for the earliest of `years` that the list leaves out, if any, and no other.
pub spec fn are_about_years(warnings: [Warning], clocks: Clocks, years: Set<Year>) -> Bool {
  match warnings {
    [] => every year in years { not leaves_out(clocks, year) }
    [:unlisted_year(first)] => years.has(first)
      and leaves_out(clocks, first)
      and every year in years {
        if leaves_out(clocks, year) { first <= year }
      }
    else => false
  }
}

pub fn about_years(clocks: Clocks, years: Set<Year>) -> List<Warning> {
  claim are_about_years(result, clocks, years)

  if clocks.changes.is_empty() { return [] }
  listed_years = Set.of(clocks.changes.map(change => change.from.date().year))
  first = years.keys().filter(year => not listed_years.has(year)).min() else return []
  [:unlisted_year(first)]
}

pub fn about_columns(take ignored: List<Text>) -> List<Warning> {
  if ignored.is_empty() { [] } else { [:ignored_columns(ignored)] }
}

// Warnings are printed by rank, and those of one rank in the order that they were found.
pub table rank(warning: Warning) -> Int {
  :no_line_break(_)         => 0
  :unlisted_year(_)         => 1
  :ignored_columns(_)       => 2
  :ignored_week_price(_, _) => 3
}

pub fn Warning.source(self) -> Source {
  match self {
    :no_line_break(source) => source
    :unlisted_year(_) => :clocks
    :ignored_columns(_) => :bookings
    :ignored_week_price(_, _) => :rates
  }
}

// `file` is the name of the warning's source.
pub fn Warning.message(self, file: Str) -> Text {
  match self {
    :unlisted_year(year) => "{file}: warning: no clock change is listed for {year}"
    :ignored_columns(headings) => {
      quoted = headings.map(heading => "\"{replace_control_chars(heading)}\"")
      "{file}: warning: ignored columns: {quoted.join(", ")}"
    }
    :no_line_break(..) =>
      "{file}: warning: the last line has no line break, so the file may be cut short"
    :ignored_week_price(line, day_price) => "{file}:{line}: warning: the week price is ignored, "
      + "since weeks aren't allowed; the day price is {day_price}"
  }
}
