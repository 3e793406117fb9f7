data Stock { item: Text, count: Int }
Stock is csv.Csv

test "a file from a spreadsheet is read, with its line numbers" {
  text = "\u{feff}Count, note, Item\r\n 3,,\"rope, long\"\r\n\r\n,,\r\n4,new, tent \r\n"
  expect read<Stock>(text) == [
    Row { line: 2, cells: Stock { item: "rope, long", count: 3 } },
    Row { line: 5, cells: Stock { item: "tent", count: 4 } },
  ]
}

test "a missing column is noticed even if there are no rows" {
  expect read<Stock>("item\n") fails Mistake {
    line: 1,
    message: "there's no count column (the headings are item,count)",
  }

  expect read<Stock>("") fails Mistake {
    line: 1,
    message: "there's no item column (the headings are item,count)",
  }
}

test "a bad row is reported by its line" {
  expect read<Stock>("item,count\nrope,3\ntent\n") fails Mistake {
    line: 3,
    message: "a row has a different number of cells than the header",
  }
}

test "a bad cell is reported by its line and column" {
  expect read<Stock>("item,count\nrope,many\n") fails Mistake {
    line: 2,
    message: "count must be a whole number",
  }
}
