// Splits a row into cells. Ordinary rows are split here, which is quicker than the CSV library and
// says where in the row each cell is.
import masks
import ./lines { is_within_line, line_after, line_ends, lines_add_up, next_line }

// The quick readers give up on anything that's wrong or out of the ordinary. The CSV library then
// reads those rows, and any message comes from there.
pub data Declined {}

// The quick readers take whole rows that end in a line feed, and then this many bytes of any kind,
// so that they can load a vector anywhere in a row.
pub const margin = 128

// A cell's place in its row, inside any quotes.
pub data Span { start: Size, end: Size }

// A row, without its line ending. A blank line has no cells.
pub type Cells { pub readonly text: List<u8> = [], pub readonly spans: List<Span> = [] }

pub fn Cells.new() -> Cells { Cells {} }

pub inline fn Cells.cell(self, column: Size) -> [u8] {
  Span { start, end } = @spans[column]
  @text[start..end]
}

// Whether the row at `at` may have the same cell in this column. It's only a quick guess.
pub inline fn Cells.is_repeated_at(self, bytes: [u8], at: Size, column: Size) -> Bool {
  Span { start, end } = @spans[column]
  start < end and bytes.get(at + end - 1) is some(last) and last == @text[end - 1]
}

// Takes a row that the CSV library has split.
pub fn Cells.set(edit self, cells: [Text]) {
  @text.clear()
  @spans.clear()
  for cell in cells {
    @spans.push(Span { start: @text.size, end: @text.size + cell.size })
    @text.extend(cell)
  }
}

spec fn are_in_order(spans: [Span], end: Int) -> Bool {
  (every span in spans { span.start <= span.end < end }) and every j in 0..spans.size {
    every i in 0..j { spans[i].end < spans[j].start }
  }
}

pub spec fn Cells.text_in(self, column: Size) -> [u8] {
  if @spans.get(column) is some(span) and span.start <= span.end <= @text.size {
    @text[span.start..span.end]
  } else {
    []
  }
}

// The cells are parts of the line at `at`, one after another.
pub spec fn Cells.are_at(self, bytes: [u8], at: Int) -> Bool {
  is_within_line(bytes, at, at + @text.size)
    and @text == bytes[at..at + @text.size]
    and are_in_order(@spans, @text.size + 1)
}

pub spec fn is_blank_line(bytes: [u8], at: Int) -> Bool {
  0 <= at < bytes.size
    and (bytes[at] == '\n' or (at + 1 < bytes.size and bytes[at] == '\r' and bytes[at + 1] == '\n'))
}

// How many of these lines, from `start` on, aren't blank.
pub spec fn rows_among(bytes: [u8], start: Int, count: Int) -> Int {
  if count <= 0 { return 0 }
  rows_among(bytes, start, count - 1)
    + Int(not is_blank_line(bytes, line_after(bytes, start, count - 1)))
}

pub proof fn rows_add_up(bytes: [u8], start: Int, count: Int, more: Int) {
  require count >= 0, more >= 0
  decreases more
  claim rows_among(bytes, start, count + more)
    == rows_among(bytes, start, count) + rows_among(bytes, line_after(bytes, start, count), more)

  if more > 0 {
    rows_add_up(bytes, start, count, more - 1)
    lines_add_up(bytes, start, count, more - 1)
  }
}

// Splits the row that starts at `at`, and returns where the next one starts. It declines a cell
// that has a quote or a line break in it, as well as anything that the library would refuse.
pub inline fn Cells.split(edit self, bytes: [u8], at: Size) -> Size {
  require at + margin < bytes.size
  claim if succeeds { @are_at(bytes, at) and result == next_line(bytes, at) }
  claim if succeeds { @spans.is_empty() == is_blank_line(bytes, at) }

  @text.clear()
  @spans.clear()

  // These are quotes, line endings and the bytes that aren't ASCII.
  special = masks.bitmask_x64(k => (bytes[at + k] == '"') | (i8.wrap(bytes[at + k]) <= 13))
  size = special.trailing_zeros()
  next = at + size + if bytes[at + size] == '\r' { 2 } else { 1 }
  if bytes[next - 1] != '\n' { return @split_any(bytes, at) }
  prove every k in 0..size { not has_bit(special, k) }
  prove every i in at..at + size { bytes[i] != '\n' } by { prove not has_bit(special, i - at) }
  proof line_ends(bytes, at, next - 1)
  if size == 0 { return next }

  @text.extend(bytes[at..at + size])
  var commas = masks.bitmask_x64(k => bytes[at + k] == ',') & (special ^ (special -% 1))
  var start: Size = 0
  while commas != 0 {
    invariant start <= size and are_in_order(@spans, start)
    invariant every k in 0..64 {
      if has_bit(commas, k) { start <= k < size }
    }

    end = masks.first_set_bit(commas)
    @spans.push(Span { start, end })
    (start, commas) = (end + 1, masks.clear_first_set_bit(commas))
  }

  @spans.push(Span { start, end: size })
  next
}

// At the start of a row, this is no part of the first cell. The quick readers decline such a row.
pub const byte_order_mark = "\u{feff}"

fn Cells.split_any(edit self, bytes: [u8], at: Size) -> Size {
  proved require @text.is_empty() and @spans.is_empty()
  claim if succeeds {
    @are_at(bytes, at) and result == next_line(bytes, at) and @spans.size > 0
  }

  whole = bytes[at..at + bytes[at..].find_or_end('\n')]
  line = whole.strip_suffix("\r") else whole
  if line.has('\r') or line.starts_with(byte_order_mark) or line.utf8() is none { fail Declined {} }

  @text.extend(line)
  var start: Size = 0
  while start <= line.size {
    invariant start <= line.size + 1
      and are_in_order(@spans, start)
      and (start == 0 or @spans.size > 0)

    is_quoted = line.get(start) is some('"')
    if is_quoted { start += 1 }
    end = start + line[start..].find_in_or_end(if is_quoted { quote } else { quote_or_comma })
    @spans.push(Span { start, end })

    start = end + Int(is_quoted)
    if start > line.size or (start < line.size and line[start] != ',') { fail Declined {} }
    start += 1
  }

  at + whole.size + 1
}

const quote = ascii_set("\"")
const quote_or_comma = ascii_set("\",")
const needs_quotes = ascii_set("\",\r\n")

// It has nothing that would end a cell or a row, or start a quotation.
pub spec fn has_no_marks(cell: [u8]) -> Bool {
  every byte in cell { byte is not '"' | ',' | '\r' | '\n' }
}

// Whether this text is read as itself in any column, with quotes or without.
pub fn is_plain(cell: Str) -> Bool {
  claim if result { has_no_marks(cell) }

  cell.find_in(needs_quotes) is none and not cell.starts_with(byte_order_mark)
}
