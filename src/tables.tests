import system { FakeDisk }
import ./helpers { table_of }

with Fs, Disk, FileInfo, FileControl = FakeDisk.new()

fn rows_of(bytes: [u8], piece_bytes: Size) -> List<(Int, List<Text>)> {
  var table = table_of(bytes, piece_bytes), found = List<(Int, List<Text>)>()
  while table.next() is some(piece) {
    piece.each_record((line, cells) => found.push((line, cells)))
  }

  found
}

test "rows and their line numbers are the same wherever the pieces end" {
  text = "a,b\r\n\n\"c\n,\"\"\",d\né,\nlast"
  expect rows_of(text, each(0..30))
    == [(1, ["a", "b"]), (3, ["c\n,\"", "d"]), (5, ["é", ""]), (6, ["last"])]
}

// Each is one row, or a blank line, with something that a reader might take for more than text.
table Oddity    | line: Str {
  ordinary      | "a,b"
  blank         | ""
  crlf          | "a,\r"
  two_lines     | "\"a\n\"\"\",b"
  marked        | "\u{feff}a,b"
  marked_twice  | "\u{feff}\u{feff}a"
  marked_blank  | "\u{feff}"
  marked_quoted | "\u{feff}\"a,\",b"
  mark_in_cell  | "a,\u{feff}b"
  mark_in_quote | "\"a\n\u{feff}b\",c"
}

test "a row is read as it would be alone, wherever it is in a file" (
  oddities: List<Oddity>,
  piece_bytes: u8,
) {
  lines = oddities.map(oddity => "{oddity.line}\n")
  expect rows_of(lines.join(""), piece_bytes).map(row => row.1)
    == lines.flat_map(line => rows_of(line, 0)).map(row => row.1)
}

test "damage is reported with its line" {
  size = each(0, 5, 1000)
  expect rows_of("a\nb\n\"c\nd\n", size) fails BadInput { line: some(3), .. }
  expect rows_of("a\nb\n12\" pizza\nd\n", size) fails BadInput { line: some(3), .. }
  expect rows_of(['a', '\n', 0xff, '\n'], size) fails BadInput { line: some(2), .. }
}

test "columns are found by name, in any case" {
  var table = table_of("\u{feff}\nUnits, Product ,note,note\n")
  header = table.read_header()
  expect header.column("product") == 1 and header.column("units") == 0 and header.width() == 4
  expect header.optional_column("override") is none
  expect header.column("date") fails BadInput { line: some(2), .. }
  expect header.column("note") fails BadInput { line: some(2), .. }
}

test "a file needs a header" {
  var table = table_of(each("", "\n\r\n"))
  expect table.read_header() fails BadInput { line: none, .. }
}
