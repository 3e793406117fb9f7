// Reads the CSV files that clerks keep, and remembers which line each row came from.
import csv

// Something in a file that its author has to mend.
pub data Mistake { line: Int, message: Text }

pub data Row<T> { line: Int, cells: T }

// Columns are found by their headings, in any order and any case, and others are ignored. So are
// spaces around a cell, and the rows of empty cells that spreadsheets leave behind.
pub fn read<T: csv.Csv + Owned>(text: Str) -> List<Row<T>> {
  read_rows<T>(text) catch csv.ParseError(error) {
    fail Mistake { line: error.line, message: "{error.kind.message()}" }
  }
}

fn read_rows<T: csv.Csv + Owned>(text: Str) -> List<Row<T>> {
  (tidy, lines) = tidy_copy(trim_around_quotes(text), csv.column_names<T>())
  var reader = csv.named_reader(tidy, ','), rows = List<Row<T>>()
  while reader.next() {
    line = lines[rows.size]
    cells = reader.decode<T>(csv.RecordOptions { trim_cells: true }) catch error {
      fail Mistake { line, message: "{error.column} {error.message}" }
    }

    rows.push(Row { line, cells })
  }

  rows
}

// Drops the spaces around quoted cells, which the reader would refuse. A line with an unpaired
// quote is left as it is, or else two ditto marks after spaces would make one cell of the rows
// between.
fn trim_around_quotes(text: Str) -> Text {
  repaired = csv.repair(text, ',', csv.Leniency { trim_around_quotes: true })
  var lines = repaired.split('\n').list()
  for at, line in text.split('\n').list() {
    if line.count("\"") % 2 == 1 { lines[at] = line }
  }

  lines.join("\n")
}

// Leaves out the columns and rows that are ignored, since the reader that decodes records would
// find fault with them. Also returns the line that each row came from.
fn tidy_copy(text: Str, headings: [Text]) -> (Text, List<Int>) {
  var reader = csv.reader(text, ',')
  names = if next_filled_row(edit reader) {
    reader.row.map(name => name.trim().lower_ascii())
  } else {
    []
  }

  columns = headings.map(heading => {
    if names.count(name => name == heading) > 1 {
      fail csv.ParseError { line: reader.line, kind: :duplicate_column }
    }

    names.find(heading) else fail Mistake {
      line: reader.line,
      message: "there's no {heading} column (the headings are {headings.join(",")})",
    }
  })

  var tidy = csv.Writer.for_programs(','), lines = List<Int>()
  tidy.write_row(headings)
  while next_filled_row(edit reader) {
    if reader.row.size != names.size {
      fail csv.ParseError { line: reader.line, kind: :wrong_cell_count }
    }

    for column in columns { tidy.write_cell(reader.row[column]) }
    tidy.end_row()
    lines.push(reader.line)
  }

  (tidy.take_text(), lines)
}

fn next_filled_row(edit reader: csv.Reader) -> Bool {
  while reader.next() {
    if not reader.row.all(cell => cell.is_blank()) { return true }
  }

  false
}
