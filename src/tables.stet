// Reads a CSV file in pieces of whole rows, so that each core can take its own piece and the file
// is never all in memory.
import csv
import io
import ./cells as split { Cells, byte_order_mark, margin }

// A mistake in a file. `line` is none if no one line is to blame.
pub data BadInput { line: Int?, message: Text }

pub fn bad_line(line: Int, message: Str) -> BadInput { BadInput { line, message } }

pub type Header { names: List<Text>, line: Int }

pub fn Header.width(self) -> Size { @names.size }

pub fn Header.optional_column(self, name: Str) -> Size? {
  if @names.count(each => each == name) > 1 {
    fail bad_line(@line, "there are two columns named {name}")
  }

  @names.find_where(each => each == name)
}

pub fn Header.column(self, name: Str) -> Size {
  @optional_column(name) else fail bad_line(@line, "there's no column named {name}")
}

// Whole rows, ending in a line feed, and then the quick readers' margin.
pub data Piece { bytes: List<u8>, first_line: Int }

pub type Table { reader: io.Reader, piece_bytes: Size, pub readonly next_line: Int = 1 }

pub fn Table.new(take reader: io.Reader, piece_bytes: Size = 1 << 20) -> Table {
  Table { reader, piece_bytes }
}

// Call this once, before `next`.
pub fn Table.read_header(edit self) -> Header {
  while @read_piece(0) is some(piece) {
    var header: Header? = none
    piece.each_record((line, cells) => {
      header = Header { names: cells.map(cell => cell.trim().lower_ascii()), line }
    })

    if header is some(found) { return found }
  }

  fail BadInput { line: none, message: "the file is empty" }
}

// How many bytes have been read.
pub fn Table.position(self) -> Size { @reader.position() }

pub fn Table.next(edit self) -> Piece? { @read_piece(@piece_bytes) }

// Reads `size` bytes, and then on to the end of a row, which is a line end outside any quotes.
fn Table.read_piece(edit self, size: Size) -> Piece? {
  if @reader.fill(1) == 0 { return none }

  var bytes = List<u8>()
  bytes.reserve(size + size / 16)
  while bytes.size < size and @reader.fill(1) > 0 {
    count = min(@reader.buffered().size, size - bytes.size)
    bytes.extend(@reader.buffered()[..count])
    @reader.skip(count)
  }

  var quotes = occurrences(bytes, '"')
  while @reader.read_until('\n') is some(rest) {
    quotes += occurrences(rest, '"')
    bytes.extend(rest)
    bytes.push('\n')
    if quotes % 2 == 0 { break }
  }

  if bytes.last() != '\n' { bytes.push('\n') }
  first_line = @next_line
  @next_line += occurrences(bytes, '\n')
  bytes.grow_by(margin, 0)
  Piece { bytes, first_line }
}

simd fn occurrences(bytes: [u8], wanted: u8) -> Int { bytes.count(byte => byte == wanted) }

// Calls `visit` with each row's line number and cells. Blank lines are skipped.
pub fn Piece.each_row(self, visit: fn(Int, Cells) fails BadInput) {
  var cells = Cells()
  @each_record((line, texts) => {
    cells.set(texts)
    visit(line, cells)
  })
}

fn Piece.each_record(self, visit: fn(Int, [Text]) fails BadInput) {
  text = @bytes[..@bytes.size - margin].utf8() else {
    at = @bytes.find_invalid_utf8() else panic("some byte is invalid")
    fail bad_line(@first_line + occurrences(@bytes[..at], '\n'), "the text isn't UTF-8")
  }

  unmarked = without_later_marks(text)
  var reader = csv.reader(unmarked, ',')
  loop {
    has_row = reader.next() catch e {
      fail bad_line(@first_line + e.line - 1, "{e.kind.message()}")
    }

    if not has_row { return }
    visit(@first_line + reader.line - 1, reader.row)
  }
}

// Any row may start with a byte-order mark, if files were joined. The library only skips the first
// row's.
fn without_later_marks(text: Str) -> Text {
  marked_line = "\n{byte_order_mark}"
  var kept = "", quotes = 0
  for i, part in text.split_text(marked_line) {
    if i > 0 {
      kept.add(if quotes % 2 == 0 { "\n" } else { marked_line })
    }

    kept.add(part)
    quotes += occurrences(part, '"')
  }

  kept
}
