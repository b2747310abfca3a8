// Reads any part of a regular CSV file, for the quick readers. They decline if it can't be read.
import io
import ./rows { Header, Table }
import ./split { Cells, Declined, margin }

// The rows are the bytes `start..end`, and the first of them is on `first_line`.
pub data Source {
  name: Text,
  file: io.File,
  header: Header,
  start: Size,
  end: Size,
  first_line: Int,
}

pub fn Source.open(path: Path) -> Source {
  {
    // A pipe can only be read once, so it mustn't even be opened.
    if io.stat(path)?.kind is not some(:file) { fail Declined {} }

    file = io.open(path)
    var table = Table.new(file.reader())
    header = table.read_header()
    (start, end) = (table.position(), file.size())
    if start > end { fail Declined {} }
    Source { name: "{path}", file, header, start, end, first_line: table.next_line }
  } catch _ {
    fail Declined {}
  }
}

// Goes through the bytes `at..end` of a source, a chunk of whole rows at a time.
pub type Chunks {
  pub readonly at: Size,
  end: Size,
  chunk_bytes: Size,
  buffer: List<u8> = [],
  size: Size = 0,
}

pub fn Chunks.new(at: Size, end: Size, chunk_bytes: Size) -> Chunks {
  require chunk_bytes > 0

  Chunks { at, end, chunk_bytes }
}

// The chunk that starts at `at`, and then the margin.
pub fn Chunks.bytes(self) -> [u8] { @buffer[..@size + margin] }

// Moves to the next chunk, or returns false if there's none.
pub fn Chunks.advance(edit self, source: Source) -> Bool {
  (@at, @size) = (@at + @size, 0)
  if @at >= @end { return false }

  loop {
    wanted = min(@chunk_bytes, @end - @at)
    @buffer.grow_to(wanted + 1 + margin, 0)
    count = source.file.read_at(@at, edit @buffer[..wanted]) catch _ { fail Declined {} }
    if count < wanted { fail Declined {} }

    if @buffer[..count].find_last('\n') is some(last) {
      @size = last + 1
      return true
    }

    if @at + count == @end {
      @buffer[count] = '\n'
      @size = count + 1
      return true
    }

    @chunk_bytes *= 2
  }
}

const probe_bytes = 192

// Returns the start of the first line at or after `at`, or the end of the source.
pub fn Source.line_start(self, at: Size) -> Size {
  if at <= @start { return @start }
  var chunks = Chunks(at - 1, @end, probe_bytes)
  if not chunks.advance(self) { return @end }
  min(at + chunks.bytes().find_or_end('\n'), @end)
}

// Splits the first row that starts at or after `at`, and returns where that is. It may be wrong
// about a line that starts inside quotes, but whoever reads the line before that one declines it.
pub fn Source.row_from(self, at: Size, edit cells: Cells) -> Size? {
  var chunks = Chunks(max(at, @start) - 1, @end, probe_bytes), is_first = true
  while chunks.advance(self) {
    bytes = chunks.bytes()
    var row = if is_first { bytes.find_or_end('\n') + 1 } else { 0 }
    is_first = false
    while row < bytes.size - margin {
      next = cells.split(bytes, row)
      if not cells.spans.is_empty() { return chunks.at + row }
      row = next
    }
  }

  none
}
