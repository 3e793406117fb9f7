// Reads the CSV files that clerks keep, and remembers which line each row came from.
import csv
import system
import unicode

// Something in a file that its author has to mend.
pub data Mistake { line: Int, message: Text }

pub data Row<T> { line: Int, cells: T }

// `used` names the columns that the rows were read from, as T spells them. `ignored` has the other
// headings, in order and as they're written.
pub data Sheet<T> { rows: List<Row<T>>, used: List<Text>, ignored: List<Text> }

// A row is one line. Columns are found by their headings, in any order and any case, and others are
// ignored. So are spaces around a cell, and the rows of empty cells that spreadsheets leave behind.
//
// The file needs each of T's columns, except that it may lack an `optional` one, and an `unwanted`
// one is ignored even if it's there. A field with no column gets its default.
pub fn read<T: csv.Csv + Owned>(text: Str, optional: [Str] = [], unwanted: [Str] = []) -> Sheet<T> {
  var lines = Lines(text)
  headings = Headings.read(edit lines)
  used = csv.column_names<T>()
    .filter(name => not unwanted.has(name) and (headings.has(name) or not optional.has(name)))
  tidy = tidy_copy(edit lines, used, headings.positions_of(used), headings.names.size)
  Sheet { rows: tidy.decode<T>(optional + unwanted), ignored: headings.other_than(used), used }
}

// A file's first row that isn't empty. `written` has each heading without the spaces around it, and
// `names` has the same in lower case.
type Headings { line: Int, written: List<Text>, names: List<Text> }

fn Headings.read(edit lines: Lines) -> Headings {
  var written = List<Text>()
  while written.is_empty() and lines.next() is some(line) {
    if lines.split(with_plain_padding(line)) {
      written = lines.reader.row.map(cell => Text(unicode.trim_where(cell, is_heading_space)))
    }
  }

  Headings { line: lines.row_line, names: written.map(heading => heading.lower_ascii()), written }
}

fn Headings.has(self, name: Str) -> Bool { @names.has(name) }

fn Headings.other_than(self, used: [Text]) -> List<Text> {
  @written.filter(heading => not used.has(heading.lower_ascii()))
}

// Each of these columns has to be there just once.
fn Headings.positions_of(self, used: [Text]) -> List<Int> {
  used.map(name => {
    if @names.count(other => other == name) > 1 { fail csv_mistake(@line, :duplicate_column) }
    @names.find(name) else fail Mistake {
      line: @line,
      message: "there's no {name} column (the headings are {used.join(",")})",
    }
  })
}

fn is_heading_space(char: Char) -> Bool { char is ' ' | '\t' | '\r' | '\u{c}' | '\u{a0}' }

// The CSV reader allows only plain spaces beside a cell's quotes, so this replaces the no-break
// ones there. Those within a heading stay.
fn with_plain_padding(line: Str) -> Text {
  var parts = List<Text>()
  for part in line.split('"') {
    is_quoted = parts.size % 2 == 1
    pieces = part.split(',').map(piece => {
      if piece.is_blank() and not is_quoted { piece.replace("\u{a0}", " ") } else { Text(piece) }
    })

    parts.push(pieces.join(","))
  }

  parts.join("\"")
}

// A file as plain CSV, without the columns and rows that are ignored, since the reader that decodes
// records would find fault with them. `lines` has the line that each row came from.
type TidyCopy { text: Text, lines: List<Int> }

fn tidy_copy(edit source: Lines, names: [Text], positions: [Int], width: Size) -> TidyCopy {
  var tidy = csv.Writer.for_programs(','), lines = List<Int>()
  tidy.write_row(names)
  while source.next_row(width) {
    for position in positions { tidy.write_cell(source.reader.row[position]) }
    tidy.end_row()
    lines.push(source.row_line)
  }

  TidyCopy { text: tidy.take_text(), lines }
}

fn TidyCopy.decode<T: csv.Csv + Owned>(self, may_lack: [Str]) -> List<Row<T>> {
  options = csv.RecordOptions { trim_cells: true, allow_missing: may_lack }
  var rows = List<Row<T>>()
  {
    var reader = csv.named_reader(@text, ',')
    while reader.next() {
      line = @lines[rows.size]
      cells = reader.decode<T>(options) catch error {
        fail Mistake { line, message: "{error.column} {error.message}" }
      }

      rows.push(Row { line, cells })
    }
  } catch csv.ParseError(error) {
    fail csv_mistake(error.line, error.kind)
  }

  rows
}

// Reads one row from each line. CSV would let a quoted cell run on, but then two stray quotes would
// make one cell of all the rows between them. The latest row is `reader.row`, from `row_line`.
type Lines { all: List<Str>, done: Size = 0, row_line: Size = 1, reader: csv.LineReader }

fn Lines.new(text: Str) -> Lines {
  leniency = csv.Leniency { trim_around_quotes: true }
  Lines {
    all: text.lines(),
    reader: csv.line_reader_with(csv.Options { leniency, max_row_bytes: system.no_limit }),
  }
}

fn Lines.next(edit self) -> Str? {
  line = try @all.get(@done)
  @done += 1
  line
}

// Splits the line that `next` gave into cells, and returns whether any has something in it.
fn Lines.split(edit self, line: Str) -> Bool {
  match @reader.add_line(line) {
    :row => {
      @row_line = @done
      not @reader.row.all(cell => cell.is_blank())
    }
    :invalid(kind) => fail csv_mistake(@done, kind)
    :need_input if @reader.is_mid_row() => fail Mistake {
      line: @done,
      message: "a quote isn't closed, and a cell can't run over several lines",
    }
    :need_input => false  // The line is empty.
  }
}

// Moves to the next row that isn't empty, which has to have `width` cells.
fn Lines.next_row(edit self, width: Size) -> Bool {
  while @next() is some(line) {
    if not @split(line) { continue }
    if @reader.row.size != width { fail csv_mistake(@row_line, :wrong_cell_count) }
    return true
  }

  false
}

fn csv_mistake(line: Int, kind: csv.ErrorKind) -> Mistake {
  Mistake { line, message: "{kind.message()}" }
}
