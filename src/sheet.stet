// Reads the CSV files that clerks keep, and remembers which line each row came from.
import csv

// Something in a file that its author has to mend.
pub data Mistake { line: Int, message: Text }

pub data Row<T> { line: Int, cells: T }

// Columns are found by their headings, in any order and any case, and others are ignored. So are
// spaces around a cell, and the rows of empty cells that spreadsheets leave behind.
pub fn read<T: csv.Csv + Owned>(text: Str) -> List<Row<T>> {
  read_rows<T>(text) catch e {
    fail match e {
      csv.ParseError(error) => Mistake { line: error.line, message: "{error.kind.message()}" }
      csv.RecordError(error) => Mistake {
        line: error.line,
        message: "{error.column} {error.message}",
      }
      Mistake(mistake) => mistake
    }
  }
}

fn read_rows<T: csv.Csv + Owned>(text: Str) -> List<Row<T>> {
  var reader = csv.named_reader(text, ',')
  reader.rename_columns(name => name.trim().lower_ascii())
  headings = csv.column_names<T>()
  if headings.first_where(heading => not reader.names.has(heading)) is some(missing) {
    fail Mistake {
      line: reader.line,
      message: "there's no {missing} column (the headings are {headings.join(",")})",
    }
  }

  var rows = List<Row<T>>()
  while reader.next() {
    if reader.row.all(cell => cell.is_blank()) { continue }
    cells = reader.decode<T>(csv.RecordOptions { trim_cells: true })
    rows.push(Row { line: reader.line, cells })
  }

  rows
}
