// The rate card, which gives the prices for each class of item in each season.
import csv
import printf { replace_control_chars }
import time { Date }
import ./mix { Money, Price, Rate }
import ./sheet { Mistake, Row }
import ./warning { Warned, Warning }

pub data Band { name: Text, first: Date, last: Date, rate: Rate }

pub spec fn Band.includes(self, date: Date) -> Bool { @first <= date <= @last }

// The prices for one kind of item. `name` is ready to print, and is none if the card has no
// classes.
pub type Class { pub readonly name: Text?, pub readonly bands: List<Band> }
  // The bands are in order, and no date has two prices.
  claim are_apart(@bands)

spec fn are_apart(bands: [Band]) -> Bool {
  every at, band in bands {
    band.first <= band.last and every earlier in 0..at { bands[earlier].last < band.first }
  }
}

// Returns the position in `bands` of the one that includes `date`.
pub fn Class.find_band(self, date: Date) -> Size? {
  claim if result is some(found) { found < @bands.size }
  claim every at, band in @bands { band.includes(date) == (result == at) }

  at = @bands.partition_point(band => band.last < date)
  if at < @bands.size and @bands[at].first <= date { at } else { none }
}

// The classes are in the order of their first rows, and their keys are their names in lower case.
// A card with no class column has just one, whose key is empty.
pub type Card { pub readonly has_classes: Bool, pub readonly classes: Map<Text, Class> }

// Returns the position in `classes` of the one that a booking's cell names.
pub fn Card.find_class(self, cell: Str) -> Size? {
  spec key = if @has_classes { cell.lower_ascii() } else { "" }
  claim (result is not none) == @classes.has(key)
  claim if result is some(at) { at < @classes.size and @classes.key_at(at) == key }

  Size(try @classes.position(if @has_classes { cell.lower_ascii() } else { "" }))
}

// The prices are still text, since the CSV reader would take 1.200 for 1.20, and a week price is
// ignored where weeks aren't allowed.
data BandCells {
  band: Text,
  first_date: Date,
  last_date: Date,
  day_price: Text,
  week_price: Text,
  weeks_allowed: Text,
  class: Text = "",
}

BandCells is csv.Csv

spec fn BandCells.allows_weeks(self) -> Bool { @weeks_allowed.lower_ascii() == "yes" }

// A price has no exponent, and at most two digits after its point, even if the rest are zeros.
spec fn price_in(cell: Str) -> Price? {
  if cell.has('e') or cell.has('E') { return none }
  if any at, byte in cell.bytes { byte == '.' and cell.size - (at + 1) > 2 } { return none }
  Price.of(try Money.read(cell))
}

// Only a band that allows weeks needs a week price. In any other, the cell can say anything.
spec fn BandCells.is_valid(self) -> Bool {
  @first_date <= @last_date
    and price_in(@day_price) is not none
    and (@weeks_allowed.lower_ascii() == "no"
      or @allows_weeks() and price_in(@week_price) is not none)
}

// The band that a valid row stands for.
spec fn BandCells.as_band(self) -> Band {
  day = price_in(@day_price) else 0
  week = if @allows_weeks() { price_in(@week_price) } else { none }
  Band { name: @band, first: @first_date, last: @last_date, rate: Rate { day, week } }
}

spec fn listed(rows: [Row<BandCells>]) -> [Band] { rows.map(row => row.cells.as_band()) }

// In whatever order they're listed, no two bands share a date.
spec fn is_valid_list(rows: [Row<BandCells>]) -> Bool {
  every at, row in rows {
    row.cells.is_valid() and every earlier in 0..at { rows[earlier].cells.is_clear_of(row.cells) }
  }
}

spec fn BandCells.is_clear_of(self, other: BandCells) -> Bool {
  @last_date < other.first_date or other.last_date < @first_date
}

// Money.read allows an exponent, and any number of zeros after the cents. But 1.200 is how many
// people write twelve hundred, so it mustn't pass for 1.20.
fn price_of(line: Int, heading: Str, cell: Str) -> Price {
  claim succeeds == (price_in(cell) is not none)
  claim if succeeds { result == price_in(cell) }

  places = cell.cut('.').1 else ""
  number = if cell.has('e') or cell.has('E') or places.size > 2 { none } else { Money.read(cell) }
  amount = number
    else fail Mistake { line, message: "{heading} must be a number with at most 2 decimal places" }
  Price.of(amount) else fail Mistake { line, message: "{heading} must be 0 to 9999999999.99" }
}

fn band_of(row: Row<BandCells>) -> Band {
  claim if succeeds { result.first <= result.last }
  claim succeeds == row.cells.is_valid()
  claim if succeeds { result == row.cells.as_band() }

  line = row.line
  cells = row.cells
  if cells.last_date < cells.first_date {
    fail Mistake { line, message: "last_date is before first_date" }
  }

  if cells.day_price.is_empty() { fail Mistake { line, message: "day_price is empty" } }
  day = price_of(line, "day_price", cells.day_price)
  week: Price? = match cells.weeks_allowed.lower_ascii() {
    "yes" if cells.week_price.is_empty() => fail Mistake {
      line,
      message: "weeks are allowed, but there's no week_price",
    }
    "yes" => price_of(line, "week_price", cells.week_price)
    "no" => none
    else => fail Mistake { line, message: "weeks_allowed must be yes or no" }
  }

  Band {
    name: cells.band,
    first: cells.first_date,
    last: cells.last_date,
    rate: Rate { day, week },
  }
}

spec fn rows_of(rows: [Row<BandCells>], key: Str) -> [Row<BandCells>] {
  rows.filter(row => row.cells.class.lower_ascii() == key)
}

// Every row has a class, and two bands may share a date only if their classes differ.
spec fn is_valid_by_class(rows: [Row<BandCells>]) -> Bool {
  every row in rows {
    not row.cells.class.is_empty() and is_valid_list(rows_of(rows, row.cells.class.lower_ascii()))
  }
}

// The class is spelled as in the first of these rows, and has just their bands.
spec fn Class.is_made_of(self, rows: [Row<BandCells>]) -> Bool {
  rows.size > 0
    and @name == replace_control_chars(rows[0].cells.class)
    and is_permutation(@bands, listed(rows))
}

spec fn are_classes_of(classes: Map<Text, Class>, rows: [Row<BandCells>]) -> Bool {
  (every row in rows { classes.has(row.cells.class.lower_ascii()) })
    and every key, class in classes { class.is_made_of(rows_of(rows, key)) }
}

spec fn is_one_class_of(classes: Map<Text, Class>, rows: [Row<BandCells>]) -> Bool {
  classes.size == 1
    and classes.get("") is some(class)
    and class.name is none
    and is_permutation(class.bands, listed(rows))
}

// A day price of 1,200 with no week price after it is read as 1 a day and 200 a week.
fn BandCells.is_doubtful(self) -> Bool {
  claim if @is_valid() {
    result == (@as_band().rate.week is none and @week_price.size > 0 and @week_price[0].is_digit())
  }

  @weeks_allowed.lower_ascii() == "no" and @week_price.get(0) is some('0'..='9')
}

// There's a warning for each of the rows, with its line and its day price.
spec fn are_about_rows(warnings: [Warning], rows: [Row<BandCells>]) -> Bool {
  warnings.size == rows.size and every at, row in rows {
    warnings[at] is :ignored_week_price(line, price)
      and line == row.line
      and price == price_in(row.cells.day_price)
  }
}

// The row's class has the band that the row stands for.
spec fn Card.has_row(self, cells: BandCells) -> Bool {
  cells.is_valid()
    and @find_class(cells.class) is some(at)
    and @classes.value_at(at).bands.has(cells.as_band())
}

// What the card charges for a day in one of its own rows.
fn Card.day_price_for(self, cells: BandCells) -> Price {
  claim if @has_row(cells) { result == price_in(cells.day_price) }

  class = @classes.value_at(@find_class(cells.class) else panic("each row has a class"))
  class.bands[class.find_band(cells.first_date) else panic("each row has a band")].rate.day
}

data CardFile { has_classes: Bool, rows: List<Row<BandCells>> }

fn CardFile.read(text: Str) -> CardFile {
  file = sheet.read<BandCells>(text, optional: ["class"])
  CardFile { has_classes: file.used.has("class"), rows: file.rows }
}

pub fn Card.read(text: Str) -> Warned<Card> {
  claim if succeeds {
    CardFile.read(text) returns file and result.value.has_classes == file.has_classes
  }

  claim if CardFile.read(text) returns file and not file.has_classes {
    succeeds == is_valid_list(file.rows)
      and if succeeds { is_one_class_of(result.value.classes, file.rows) }
  }

  claim if CardFile.read(text) returns file and file.has_classes {
    succeeds == is_valid_by_class(file.rows)
      and if succeeds { are_classes_of(result.value.classes, file.rows) }
  }

  claim if succeeds and CardFile.read(text) returns file {
    are_about_rows(result.warnings, file.rows.filter(row => row.cells.is_doubtful()))
  }

  file = CardFile.read(text)
  classes: Map<Text, Class> = if file.has_classes {
    classes_of(file.rows)
  } else {
    Map.of_pairs([("", class_of(none, file.rows))])
  }

  card = Card { has_classes: file.has_classes, classes }
  prove every row in file.rows { card.has_row(row.cells) }

  warnings = file.rows
    .filter(row => row.cells.is_doubtful())
    .map(row => Warning.ignored_week_price(row.line, card.day_price_for(row.cells)))
  Warned { value: card, warnings }
}

fn classes_of(rows: [Row<BandCells>]) -> Map<Text, Class> {
  claim succeeds == is_valid_by_class(rows)
  claim if succeeds { are_classes_of(result, rows) }
  claim if succeeds {
    every row in rows { row.cells.is_valid() }
  }

  if rows.first_where(row => row.cells.class.is_empty()) is some(row) {
    fail Mistake { line: row.line, message: "class is empty" }
  }

  var classes = Map<Text, Class>()
  for key, group in rows.group_by(row => row.cells.class.lower_ascii()) {
    classes[key] = class_of(replace_control_chars(group[0].cells.class), group)
  }

  classes
}

fn class_of(take name: Text?, take rows: List<Row<BandCells>>) -> Class {
  claim succeeds == is_valid_list(old rows)
  claim if succeeds {
    result.name == old name and is_permutation(result.bands, listed(old rows))
  }

  rows.sort_by(row => row.cells.first_date)

  var bands = List<Band>()
  for at, row in rows {
    invariant bands == listed(rows[..at]) and are_apart(bands)
    invariant every done in 0..at { rows[done].cells.is_valid() }

    band = band_of(row)
    if bands.last() is some(previous) and band.first <= previous.last {
      fail Mistake {
        line: row.line,
        message: "{band.first} is in this band and in the one on line {rows[at - 1].line}",
      }
    }

    bands.push(band)
  }

  prove is_valid_list(rows)
  Class { name, bands }
}
