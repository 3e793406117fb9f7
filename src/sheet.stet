// Reads the CSV files that clerks keep, and remembers which line each row came from.
import csv
import system

// Something in a file that its author has to mend.
pub data Mistake { line: Int, message: Text }

pub data Row<T> { line: Int, cells: T }

// A row is one line. Columns are found by their headings, in any order and any case, and others are
// ignored. So are spaces around a cell, and the rows of empty cells that spreadsheets leave behind.
// A column in `unread` counts as one of the others, and its field gets its default.
pub fn read<T: csv.Csv + Owned>(text: Str, unread: [Str] = []) -> List<Row<T>> {
  read_rows<T>(text, unread) catch csv.ParseError(error) { fail mistake_of(error) }
}

pub fn has_column(text: Str, heading: Str) -> Bool {
  var source = Lines(text)
  names = source.read_headings() catch csv.ParseError(error) { fail mistake_of(error) }
  names.has(heading)
}

fn mistake_of(error: csv.ParseError) -> Mistake {
  Mistake { line: error.line, message: "{error.kind.message()}" }
}

fn read_rows<T: csv.Csv + Owned>(text: Str, unread: [Str]) -> List<Row<T>> {
  (tidy, lines) = tidy_copy(text, csv.column_names<T>().filter(name => not unread.has(name)))
  options = csv.RecordOptions { trim_cells: true, allow_missing: unread }
  var reader = csv.named_reader(tidy, ','), rows = List<Row<T>>()
  while reader.next() {
    line = lines[rows.size]
    cells = reader.decode<T>(options) catch error {
      fail Mistake { line, message: "{error.column} {error.message}" }
    }

    rows.push(Row { line, cells })
  }

  rows
}

// Leaves out the columns and rows that are ignored, since the reader that decodes records would
// find fault with them. Also returns the line that each row came from.
fn tidy_copy(text: Str, headings: [Text]) -> (Text, List<Int>) {
  var source = Lines(text)
  names = source.read_headings()
  columns = headings.map(heading => {
    if names.count(name => name == heading) > 1 {
      fail csv.ParseError { line: source.row_line, kind: :duplicate_column }
    }

    names.find(heading) else fail Mistake {
      line: source.row_line,
      message: "there's no {heading} column (the headings are {headings.join(",")})",
    }
  })

  var tidy = csv.Writer.for_programs(','), lines = List<Int>()
  tidy.write_row(headings)
  while source.next_filled_row() {
    if source.reader.row.size != names.size {
      fail csv.ParseError { line: source.row_line, kind: :wrong_cell_count }
    }

    for column in columns { tidy.write_cell(source.reader.row[column]) }
    tidy.end_row()
    lines.push(source.row_line)
  }

  (tidy.take_text(), lines)
}

// Reads one row from each line. CSV would let a quoted cell run on, but then two stray quotes would
// make one cell of all the rows between them.
type Lines { all: List<Str>, done: Size = 0, row_line: Size = 1, reader: csv.LineReader }

fn Lines.new(text: Str) -> Lines {
  leniency = csv.Leniency { trim_around_quotes: true }
  Lines {
    all: text.lines(),
    reader: csv.line_reader_with(csv.Options { leniency, max_row_bytes: system.no_limit }),
  }
}

fn Lines.read_headings(edit self) -> List<Text> {
  if @next_filled_row() { @reader.row.map(name => name.trim().lower_ascii()) } else { [] }
}

fn Lines.next_filled_row(edit self) -> Bool {
  while @all.get(@done) is some(line) {
    @done += 1
    match @reader.add_line(line) {
      :row => {
        @row_line = @done
        if not @reader.row.all(cell => cell.is_blank()) { return true }
      }
      :invalid(kind) => fail csv.ParseError { line: @done, kind }
      :need_input if @reader.is_mid_row() => fail Mistake {
        line: @done,
        message: "a quote isn't closed, and a cell can't run over several lines",
      }
      :need_input => {}  // The line is empty.
    }
  }

  false
}
