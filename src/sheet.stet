// Reads the CSV files that clerks keep, and remembers which line each row came from.
import csv
import system
import unicode

// Something in a file that its author has to mend.
pub data Mistake { line: Int, message: Text }

pub data Row<T> { line: Int, cells: T }

// A row is one line. Columns are found by their headings, in any order and any case, and others are
// ignored. So are spaces around a cell, and the rows of empty cells that spreadsheets leave behind.
// A column in `unread` counts as one of the others, and its field gets its default.
pub fn read<T: csv.Csv + Owned>(text: Str, unread: [Str] = []) -> List<Row<T>> {
  read_rows<T>(text, unread) catch csv.ParseError(error) { fail mistake_of(error) }
}

pub fn has_column(text: Str, heading: Str) -> Bool {
  headings_in(text).any(name => name.lower_ascii() == heading)
}

// The headings of the columns that `read` ignores, in order and as they're written.
pub fn ignored_columns<T: csv.Csv>(text: Str, unread: [Str]) -> List<Text> {
  used = used_headings<T>(unread)
  headings_in(text).filter(name => not used.has(name.lower_ascii()))
}

fn headings_in(text: Str) -> List<Text> {
  var source = Lines(text)
  source.read_headings() catch csv.ParseError(error) { fail mistake_of(error) }
}

fn used_headings<T: csv.Csv>(unread: [Str]) -> List<Text> {
  csv.column_names<T>().filter(name => not unread.has(name))
}

fn mistake_of(error: csv.ParseError) -> Mistake {
  Mistake { line: error.line, message: "{error.kind.message()}" }
}

fn read_rows<T: csv.Csv + Owned>(text: Str, unread: [Str]) -> List<Row<T>> {
  (tidy, lines) = tidy_copy(text, used_headings<T>(unread))
  options = csv.RecordOptions { trim_cells: true, allow_missing: unread }
  var reader = csv.named_reader(tidy, ','), rows = List<Row<T>>()
  while reader.next() {
    line = lines[rows.size]
    cells = reader.decode<T>(options) catch error {
      fail Mistake { line, message: "{error.column} {error.message}" }
    }

    rows.push(Row { line, cells })
  }

  rows
}

// Leaves out the columns and rows that are ignored, since the reader that decodes records would
// find fault with them. Also returns the line that each row came from.
fn tidy_copy(text: Str, headings: [Text]) -> (Text, List<Int>) {
  var source = Lines(text)
  names = source.read_headings().map(name => name.lower_ascii())
  columns = headings.map(heading => {
    if names.count(name => name == heading) > 1 {
      fail csv.ParseError { line: source.row_line, kind: :duplicate_column }
    }

    names.find(heading) else fail Mistake {
      line: source.row_line,
      message: "there's no {heading} column (the headings are {headings.join(",")})",
    }
  })

  var tidy = csv.Writer.for_programs(','), lines = List<Int>()
  tidy.write_row(headings)
  while source.next_filled_row() {
    if source.reader.row.size != names.size {
      fail csv.ParseError { line: source.row_line, kind: :wrong_cell_count }
    }

    for column in columns { tidy.write_cell(source.reader.row[column]) }
    tidy.end_row()
    lines.push(source.row_line)
  }

  (tidy.take_text(), lines)
}

// Reads one row from each line. CSV would let a quoted cell run on, but then two stray quotes would
// make one cell of all the rows between them.
type Lines { all: List<Str>, done: Size = 0, row_line: Size = 1, reader: csv.LineReader }

fn Lines.new(text: Str) -> Lines {
  leniency = csv.Leniency { trim_around_quotes: true }
  Lines {
    all: text.lines(),
    reader: csv.line_reader_with(csv.Options { leniency, max_row_bytes: system.no_limit }),
  }
}

fn Lines.read_headings(edit self) -> List<Text> {
  if not @next_filled_row(of_headings: true) { return [] }
  @reader.row.map(name => Text(unicode.trim_where(name, is_heading_space)))
}

fn is_heading_space(char: Char) -> Bool { char is ' ' | '\t' | '\r' | '\u{c}' | '\u{a0}' }

// The CSV reader allows only plain spaces beside a cell's quotes, so this replaces the no-break
// ones there. Those within a heading stay.
fn with_plain_padding(line: Str) -> Text {
  var parts = List<Text>()
  for part in line.split('"') {
    is_quoted = parts.size % 2 == 1
    pieces = part.split(',').map(piece => {
      if piece.is_blank() and not is_quoted { piece.replace("\u{a0}", " ") } else { Text(piece) }
    })

    parts.push(pieces.join(","))
  }

  parts.join("\"")
}

fn Lines.next_filled_row(edit self, of_headings: Bool = false) -> Bool {
  while @all.get(@done) is some(line) {
    @done += 1
    added = if of_headings {
      @reader.add_line(with_plain_padding(line))
    } else {
      @reader.add_line(line)
    }

    match added {
      :row => {
        @row_line = @done
        if not @reader.row.all(cell => cell.is_blank()) { return true }
      }
      :invalid(kind) => fail csv.ParseError { line: @done, kind }
      :need_input if @reader.is_mid_row() => fail Mistake {
        line: @done,
        message: "a quote isn't closed, and a cell can't run over several lines",
      }
      :need_input => {}  // The line is empty.
    }
  }

  false
}
