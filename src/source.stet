// Reads any part of a regular CSV file, for the quick readers. They decline if it can't be read.
import io
import ./tables { Header, Table }
import ./cells as split { Cells, Declined, margin }
import ./watch { Watch }

// The rows are the bytes `start..end`, and the first of them is on `first_line`.
pub data Source {
  name: Text,
  file: io.File,
  header: Header,
  start: Size,
  end: Size,
  first_line: Int,
  reach: Size,
}

pub fn Source.open(path: Path, reach: Size, edit watch: Watch) -> Source {
  {
    // A pipe can only be read once, so it mustn't even be opened.
    if not watch.add(path) { fail Declined {} }

    file = io.open(path)
    var table = Table.new(file.reader())
    header = table.read_header()
    (start, end) = (table.position(), file.size())
    if start > end { fail Declined {} }
    Source { name: "{path}", file, header, start, end, first_line: table.next_line, reach }
  } catch _ {
    fail Declined {}
  }
}

// A buffer's first row has this much before it, since a pattern looks back from a row's start.
const front = 8

// Goes through the rows in some bytes of a source, a chunk at a time. The chunk's rows are
// `buffer[front..size]`, and they start at `offset` in the file.
pub type Chunks {
  offset: Size,
  end: Size,
  limit: Size,  // It declines to read past this.
  chunk_bytes: Size,
  buffer: List<u8> = [],
  size: Size = front,

  // Where the next row starts. The caller moves it on.
  pub at: Size = front,

  // A row that starts here or later can wait for the next chunk, but doesn't have to. That lets a
  // reader finish a product in one chunk.
  pub readonly stop: Size = front,
}

pub fn Chunks.new(start: Size, end: Size, chunk_bytes: Size) -> Chunks {
  require chunk_bytes > 0

  Chunks { offset: start, end, limit: end, chunk_bytes }
}

// The chunk, which ends with the margin.
pub fn Chunks.bytes(self) -> [u8] { @buffer[..@size + margin] }

// Where `at` is in the file.
fn Chunks.position(self) -> Size { min(@offset + @at - front, @end) }

// Sees to it that `at` is before `stop`, or returns false if there are no more rows.
pub fn Chunks.fill(edit self, source: Source) -> Bool {
  if @at < @stop { return true }
  (@offset, @at, @size, @stop) = (@position(), front, front, front)
  if @offset >= @end { return false }

  loop {
    wanted = min(@chunk_bytes, @end - @offset)
    if @offset + wanted > @limit { fail Declined {} }
    @buffer.grow_to(front + wanted + 1 + margin, 0)
    edit room = @buffer[front..]
    count = source.file.read_at(@offset, edit room[..wanted]) catch _ { fail Declined {} }
    if count < wanted { fail Declined {} }

    if @offset + count == @end {
      room[count] = '\n'
      @size = front + count + Int(room[count - 1] != '\n')
      @stop = @size
      return true
    }

    if room[..count].find_last('\n') is some(last) {
      (@size, @stop) = (front + last + 1, front + last + 1 - last / 64)
      return true
    }

    @chunk_bytes *= 2
  }
}

const probe_bytes = 192

// Goes through the lines that start at or after `at`. It may be wrong about one that starts inside
// quotes, but whoever reads the line before that one declines it. It only reads so far, or
// every probe would go through the same blank lines or the same huge row.
fn Source.lines_from(self, at: Size) -> Chunks {
  offset = max(at, @start) - 1
  var chunks = Chunks { offset, end: @end, limit: offset + @reach, chunk_bytes: probe_bytes }
  if chunks.fill(self) { chunks.at += chunks.bytes()[front..].find_or_end('\n') + 1 }
  chunks
}

// Returns the start of the first line at or after `at`, or the end of the source.
pub fn Source.line_start(self, at: Size) -> Size { @lines_from(at).position() }

// Splits the first row that starts at or after `at`, and returns where that is.
pub fn Source.row_from(self, at: Size, edit cells: Cells) -> Size? {
  var chunks = @lines_from(at)
  while chunks.fill(self) {
    start = chunks.position()
    chunks.at = cells.split(chunks.bytes(), chunks.at)
    if not cells.spans.is_empty() { return start }
  }

  none
}
