import csv

fn split_line(line: [u8]) -> List<List<u8>> {
  var cells = Cells()
  bytes = concat([line, "\n", ",\"\n".repeat(margin)])
  next = cells.split(bytes, 0)
  expect next == line.size + 1
  List.filled_by(cells.spans.size, column => copy cells.cell(column))
}

fn expect_library_cells(line: Str) {
  cells = split_line(line) catch _ { return }
  expect csv.rows("{line}\n", ',').flatten().map(cell => copy cell.bytes) == cells
}

test "a row that isn't declined has the library's cells" {
  var lines: List<Text> = [""]
  for _ in 0..5 {
    lines = lines.flat_map(line => ["a", ",", "\"", "\r", "é"].map(next => "{line}{next}"))
    for line in lines { expect_library_cells(line) }
  }
}

test "so has one that ends near the end of a vector" {
  expect_library_cells(
    "{"a".repeat(each(58..67))}{each("", ",", ",b", "\r", ",\r", "\rb", ",\"b\"")}"
  )
}

test "ordinary rows aren't declined" {
  expect split_line("").is_empty() and split_line("\r").is_empty()
  expect split_line(each("a,,c", "a,,c\r", "\"a,b\",\"\",crème\t", "{"long".repeat(30)},,")).size
    == 3
}

test "bytes that aren't UTF-8, and a byte-order mark, are declined" {
  expect split_line(['a', 0xff]) fails Declined {}
  expect split_line("\u{feff}a") fails Declined {}
}
