// Words for claims about a file's text.

pub spec fn byte_of(word: u64, k: Int) -> Int {
  require 0 <= k < 8

  Int((word >> (8 * k)) & 0xff)
}

pub proof fn loads_bytes(bytes: [u8], at: Int) {
  require 0 <= at, at + 8 <= bytes.size
  claim every k in 0..8 { byte_of(bytes.load_le64(at), k) == bytes[at + k] }
  claim every i in at..at + 8 { bytes[i] == byte_of(bytes.load_le64(at), i - at) }
}

// The bytes `start..end` are all on one line.
pub spec fn is_within_line(bytes: [u8], start: Int, end: Int) -> Bool {
  0 <= start <= end <= bytes.size and every i in start..end { bytes[i] != '\n' }
}

// Where the line after the one at `at` starts.
pub spec fn next_line(bytes: [u8], at: Int) -> Int {
  opaque

  decreases bytes.size - at
  claim result > at

  if at < 0 or at >= bytes.size or bytes[at] == '\n' { at + 1 } else { next_line(bytes, at + 1) }
}

pub proof fn line_ends(bytes: [u8], start: Int, end: Int) {
  require is_within_line(bytes, start, end), end == bytes.size or bytes[end] == '\n'
  decreases end - start
  claim next_line(bytes, start) == end + 1

  if start < end { line_ends(bytes, start + 1, end) }
}

// Where the line that's `count` lines after the one at `start` starts.
pub spec fn line_after(bytes: [u8], start: Int, count: Int) -> Int {
  if count <= 0 { start } else { next_line(bytes, line_after(bytes, start, count - 1)) }
}

pub proof fn lines_add_up(bytes: [u8], start: Int, count: Int, more: Int) {
  require count >= 0, more >= 0
  decreases more
  claim line_after(bytes, line_after(bytes, start, count), more)
    == line_after(bytes, start, count + more)

  if more > 0 { lines_add_up(bytes, start, count, more - 1) }
}
