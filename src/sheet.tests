data Stock { item: Text, count: Int }
Stock is csv.Csv

fn read_stock(text: Str) -> List<Row<Stock>> { read<Stock>(text).rows }

test "a file from a spreadsheet is read, with its line numbers" {
  text = "\u{feff}Count, note, Item\r\n 3,,\"rope, long\"\r\n\r\n,,\r\n4,new, tent \r\n"
  expect read_stock(text) == [
    Row { line: 2, cells: Stock { item: "rope, long", count: 3 } },
    Row { line: 5, cells: Stock { item: "tent", count: 4 } },
  ]
}

test "a missing column is noticed even if there are no rows" {
  expect read_stock("item\n") fails Mistake {
    line: 1,
    message: "there's no count column (the headings are item,count)",
  }

  expect read_stock("") fails Mistake {
    line: 1,
    message: "there's no item column (the headings are item,count)",
  }
}

test "a bad row is reported by its line" {
  expect read_stock("item,count\nrope,3\ntent\n") fails Mistake {
    line: 3,
    message: "a row has a different number of cells than the header",
  }
}

test "a bad cell is reported by its line and column" {
  expect read_stock("item,count\nrope,many\n") fails Mistake {
    line: 2,
    message: "count must be a whole number",
  }
}

const rope = Stock { item: "rope", count: 3 }

test "other columns are ignored even if they share a heading" {
  headings = each("note,note", "note,Note", ",")
  expect read_stock("item,{headings},count\nrope,a,b,3\n") == [Row { line: 2, cells: rope }]
}

test "a column that counts can't be given twice" {
  expect read_stock("item,count,{each("count", " Count")}\nrope,3,4\n") fails Mistake {
    line: 1,
    message: "two columns have the same name",
  }
}

test "an empty row is ignored wherever it is, and however many cells it has" {
  empty = each("", "  ", ",", " , ,,")
  expect read_stock("{empty}\nitem,count\n{empty}\nrope,3\n{empty}")
    == [Row { line: 4, cells: rope }]
}

test "line numbers count the rows that are ignored" {
  text = ",,\nitem,count,note\nrope,3,\"a b\"\n\n \n"
  expect read_stock("{text}tent,many,\n") fails Mistake { line: 6, .. }
  expect read_stock("{text}tent,4,,\n") fails Mistake { line: 6, .. }
  expect read_stock("{text}te\"nt,4,\n") fails Mistake { line: 6, .. }
}

const left_open = "a quote isn't closed, and a cell can't run over several lines"

test "any rows that are written read back the same, unless a cell has a line break" (
  stock: List<Stock>,
  note: Text,
) {
  var file = csv.Writer.for_programs(',')
  file.write_row(["count", "note", "item"])
  for entry in stock { file.write_row(["{entry.count}", note, entry.item]) }
  text = file.take_text()
  if stock.find_where(entry => note.has('\n') or entry.item.has('\n')) is some(at) {
    expect read_stock(text) fails Mistake { line: at + 2, message: left_open }
    return
  }

  expect read_stock(text).map(row => row.cells)
    == stock.map(entry => Stock { ..entry, item: entry.item.trim_chars(ascii_set(" \t")) })
}

test "spaces around a quoted cell are ignored too" {
  expect read_stock("count, item\n3, \"rope, long\" \n")
    == [Row { line: 2, cells: Stock { item: "rope, long", count: 3 } }]
}

table Gap | spaces: Str {
  tight   | ""
  space   | " "
  wide    | " \t "
}

// What a cell may hold that matters to a CSV reader.
table Piece | chars: Str {
  word      | "é"
  space     | " "
  comma     | ","
  quote     | "\""
}

data Padding { before: Gap, after: Gap, is_quoted: Bool }

fn Padding.around(self, cell: Str) -> Text {
  is_quoted = @is_quoted or cell.has(',') or cell.has('"')
  written = if is_quoted { "\"{cell.replace("\"", "\"\"")}\"" } else { "{cell}" }
  "{@before.spaces}{written}{@after.spaces}"
}

test "a file reads the same however its cells are padded and quoted" (
  pieces: List<Piece>,
  pads: [Padding; 5],
) {
  item = text_of(pieces)
  lines = [
    "{each("", "\u{feff}")}{pads[0].around("item")},{pads[1].around("count")}",
    pads[2].around(""),
    "{pads[3].around(item)},{pads[4].around("3")}",
  ]
  ending = each("\n", "\r\n")
  expect read_stock("{lines.join(ending)}{each("", ending)}")
    == [Row { line: 3, cells: Stock { item: item.trim(), count: 3 } }]
}

test "ditto marks after spaces don't join their rows into one" {
  expect read_stock("item, count, note\nrope, 3, \"\ntent, 4, \"\n") fails Mistake {
    line: 2,
    message: left_open,
  }
}

test "a quote inside a cell doesn't open one" {
  expect read_stock("item,count,note\nrope,3,12\"\ntent,4,14\"\n") fails Mistake {
    line: 2,
    message: "an unquoted cell contains a quote",
  }
}

test "a cell keeps the spaces around its own quotes" {
  expect read_stock("item,count\n\"b, \"\"\"\" ,c\",3\n")[0].cells.item == "b, \"\" ,c"
}

test "a line may be of any length" {
  expect read_stock("item,count,note\nrope,3,\"{"x".repeat(2 << 20)}\"")
    == [Row { line: 2, cells: rope }]
}

type Scrawl = List<Piece> where it.size <= 3

fn text_of(pieces: [Piece]) -> Text { pieces.map(piece => piece.chars).join("") }

test "whatever is typed as notes, each line is a row unless the file is refused" (
  notes: [Scrawl; 4],
) {
  ending = each("\n", "\r\n")
  var text = "item,count,{text_of(notes[0])}"
  for count in 1..4 { text.add("{ending}rope,{count},{text_of(notes[count])}") }
  rows = read_stock(text) catch _ { return }
  expect rows == [1, 2, 3].map(count => Row { line: count + 1, cells: Stock { ..rope, count } })
}

type Place = Int where 0 <= it <= 2

test "a quote that's left open stops the reading at its line, whatever comes later" (
  line: Place,
  column: Place,
  pad: Padding,
  inside: List<Piece>,
  later: Scrawl,
) {
  var rows = [["item", "count", "note"], ["rope", "3", ""], ["", "", ""]].map(
    row => row.map(cell => pad.around(cell))
  )

  // The cell takes the rest of its line, and any quotes in it are doubled.
  rows[line].truncate(column)
  rows[line].push("{pad.before.spaces}\"{text_of(inside).replace("\"", "\"\"")}")
  lines = rows[..line + 1].map(row => row.join(","))
  ending = each("\n", "\r\n")
  rest = each("", ending, "{ending}\"", "{ending}tent,4,{text_of(later)}\"{ending}")
  expect read_stock("{lines.join(ending)}{rest}") fails Mistake {
    line: line + 1,
    message: left_open,
  }
}

test "a CR by itself is part of a quoted cell, and a mistake anywhere else" {
  expect read_stock("item,count\n\"ro\rpe\",3\n")[0].cells.item == "ro\rpe"
  expect read_stock("item,count\nro\rpe,3\n") fails Mistake { line: 2, .. }
}

fn has_column(text: Str, name: Str) -> Bool {
  var lines = Lines(text)
  Headings.read(edit lines).has(name)
}

test "a column is found by its heading alone" {
  expect has_column("\u{feff}\n,,\nitem, \"COLOR\" {each("", "\nrope,red")}", "color")
  expect not has_column(each("", "item,colors", "item\ncolor"), "color")
  expect has_column("\nitem,\"color", "color") fails Mistake { line: 2, message: left_open }
}

data Paint { item: Text, count: Int, color: Text = "plain" }
Paint is csv.Csv

const plain_rope = Row { line: 2, cells: Paint { item: "rope", count: 3 } }

test "an unwanted column is ignored, whether it's there once, twice or not at all" {
  copies = each(0..3)
  text = "item,count{",Color".repeat(copies)}\nrope,3{",red".repeat(copies)}"
  ignored = List.filled(copies, Text("Color"))
  expect read<Paint>(text, unwanted: ["color"])
    == Sheet { rows: [plain_rope], used: ["item", "count"], ignored }
}

test "an optional column is read if it's there, but can't be there twice" {
  expect read<Paint>("item,count\nrope,3", optional: ["color"])
    == Sheet { rows: [plain_rope], used: ["item", "count"], ignored: [] }
  expect read<Paint>("Color,item,count\nred,rope,3", optional: ["color"]).rows[0].cells.color
    == "red"
  expect read<Paint>("item,count,color,Color", optional: ["color"]) fails Mistake {
    line: 1,
    message: "two columns have the same name",
  }
}

test "a missing column's message names the headings that would have been read" {
  two = "there's no count column (the headings are item,count)"
  expect read<Paint>(each("item\n", "item,color\n"), unwanted: ["color"]) fails Mistake {
    line: 1,
    message: two,
  }

  expect read<Paint>("item\n", optional: ["color"]) fails Mistake { line: 1, message: two }
  expect read<Paint>("item,color\n", optional: ["color"]) fails Mistake {
    line: 1,
    message: "there's no count column (the headings are item,count,color)",
  }
}

test "a row of the wrong length is reported before a bad cell in an earlier row" {
  expect read_stock("item,count\nrope,many\ntent\n") fails Mistake { line: 3, .. }
}
