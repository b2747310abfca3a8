// Most rows repeat the one before them, apart from the next date and a new number. Once a row has
// been checked in full, each row like it only takes one vector comparison.
part proofs/pattern

import masks
import ./dates { has_no_line_feed, max_rows }
import ./lines { is_within_line, line_after, next_line }
import ./numbers { Numbers, Word, word_of }
import ./cells as split { Cells, margin, rows_among }

// Where a pattern's cells are. `units` is the last column, or the last but the override.
pub data Layout { product: Size, date: Size, units: Size, has_override: Bool }
  where product < units, date < units, product != date

const window_size = 64
type Offset = Int where 0 <= it <= window_size

// What ends a row, or follows its units, as a little-endian number.
type Ending { bytes: u32, mask: u32, size: Int where 1 <= it <= 3 }
  claim (@bytes, @mask, @size) is (0x0a, 0xff, 1)
    | (0x0a0d | 0x0a2c, 0xffff, 2)
    | (0x0a_0d2c, 0xff_ffff, 3)

spec fn Ending.is_in(self, bytes: [u8], at: Int) -> Bool {
  0 <= at
    and at + @size <= bytes.size
    and bytes[at] == @bytes & 0xff
    and (@size < 2 or bytes[at + 1] == (@bytes >> 8) & 0xff)
    and (@size < 3 or bytes[at + 2] == @bytes >> 16)
}

inline fn Ending.is_at(self, bytes: [u8], at: Size) -> Bool {
  claim result == @is_in(bytes, at)

  bytes.load_le32(at) & @mask == @bytes
}

inline fn Ending.after_comma(self) -> Ending {
  proved require @bytes is 0x0a | 0x0a0d

  Ending { bytes: (@bytes << 8) | ',', mask: (@mask << 8) | 0xff, size: @size + 1 }
}

// A row's head is all that comes before its units. These count from the row's start.
pub spec data Shape { size: Int, date_at: Int, product_at: Int, product_end: Int }

pub spec fn Shape.is_in_product(self, k: Int) -> Bool { @product_at <= k < @product_end }

pub spec fn Shape.product_in(self, bytes: [u8], row: Int) -> [u8] {
  if 0 <= row + @product_at <= row + @product_end <= bytes.size {
    bytes[row + @product_at..row + @product_end]
  } else {
    []
  }
}

// All of the head is compared, but for the date's last eight bytes.
pub spec fn Shape.is_compared(self, k: Int) -> Bool {
  0 <= k < @size and not (@date_at + 2 <= k < @date_at + 10)
}

// The two rows have the same head, apart from the product and the date's last eight bytes.
pub spec fn Shape.are_alike(self, bytes: [u8], first: Int, other: Int) -> Bool {
  0 <= first
    and first + @size <= bytes.size
    and 0 <= other
    and other + @size <= bytes.size
    and every k in 0..@size {
      if @is_compared(k) and not @is_in_product(k) { bytes[first + k] == bytes[other + k] }
    }
}

// The window is all that stands between one row's units and the next one's, if there's no override:
// the first row's ending, and then the second one's head. Each mask has a bit for each of its
// bytes.
pub type Pattern {
  window: [u8; window_size],
  size: Offset,
  fixed: u64,       // all but the date's last eight bytes
  fixed_head: u64,  // the same, without the ending
  date_at: Offset,
  product_at: Offset,
  pub readonly product_size: Offset,
  product_mask: u64,
  product_bytes: [u8; window_size],  // the same mask, with a byte for each bit
  ending: Ending,
  line_ending: Ending,
  has_override: Bool,
}
  claim @ending.size + 2 <= @date_at and @date_at + 8 <= @size
  claim @ending.size <= @product_at and @product_at + @product_size <= @size
  claim @product_at + @product_size <= @date_at - 2 or @date_at + 8 <= @product_at
  claim not @has_override or @ending.size == @line_ending.size + 1
  claim every k in 0..window_size {
    has_bit(@fixed, k) == (k < @size and not (@date_at <= k < @date_at + 8))
  }
  claim every k in 0..window_size {
    has_bit(@fixed_head, k) == (has_bit(@fixed, k) and k >= @ending.size)
  }
  claim every k in 0..window_size {
    has_bit(@product_mask, k) == (@product_at <= k < @product_at + @product_size)
  }
  claim every k in 0..window_size {
    @product_bytes[k] == if @product_at <= k < @product_at + @product_size { 0xff } else { 0 }
  }
  claim @ending.is_in(@window, 0) and is_within_line(@window, @ending.size, @size)

pub spec fn Pattern.shape(self) -> Shape {
  product_at = @product_at - @ending.size
  Shape {
    size: @size - @ending.size,
    date_at: @date_at - 2 - @ending.size,
    product_at,
    product_end: product_at + @product_size,
  }
}

// The row at `at` has this head, with any date of the century.
pub spec fn Pattern.has_head(self, bytes: [u8], at: Int) -> Bool {
  opaque
  start = at - @ending.size
  0 <= start and start + @size <= bytes.size and every k in @ending.size..@size {
    @date_at <= k < @date_at + 8 or bytes[start + k] == @window[k]
  }
}

// It has this head, and this word as the end of its date.
pub spec fn Pattern.has_row(self, bytes: [u8], at: Int, date: u64) -> Bool {
  word_at = at + @shape().date_at + 2
  @has_head(bytes, at)
    and 0 <= word_at
    and word_at + 8 <= bytes.size
    and bytes.load_le64(word_at) == date
}

inline fn bits_between(start: Offset, end: Offset) -> u64 {
  require start < end
  claim every k in 0..window_size { has_bit(result, k) == (start <= k < end) }

  (u64.max_value() >> (window_size - (end - start))) << start
}

// `cells` is the row at `at`, which has been checked. Returns none if its head can't be compared.
pub inline fn Pattern.of(bytes: [u8], at: Size, cells: Cells, layout: Layout) -> Pattern? {
  spec spans = cells.spans
  proved require cells.are_at(bytes, at)
  proved require spans.get(layout.date) is some(date) and date.end == date.start + 10
  claim if result is some(pattern) {
    pattern.has_head(bytes, at)
      and layout.units < spans.size
      and pattern.shape() == Shape {
        size: spans[layout.units].start,
        date_at: spans[layout.date].start,
        product_at: spans[layout.product].start,
        product_end: spans[layout.product].end,
      }
  }

  line_ending = if bytes[at + cells.text.size] == '\r' {
    Ending { bytes: 0x0a0d, mask: 0xffff, size: 2 }
  } else {
    Ending { bytes: 0x0a, mask: 0xff, size: 1 }
  }

  ending = if layout.has_override { line_ending.after_comma() } else { line_ending }
  start = try Size.of(at - ending.size)
  size = try Offset.of(ending.size + cells.spans[layout.units].start)
  if bytes[start + size - 1] != ',' { return none }

  window = window_of(bytes, start, ending)
  date_at = ending.size + cells.spans[layout.date].start + 2
  fixed = bits_between(0, size) & ~bits_between(date_at, date_at + 8)
  product = cells.spans[layout.product]
  (product_at, product_end) = (u8(ending.size + product.start), u8(ending.size + product.end))
  var product_bytes = [u8(0); window_size]
  for k in 0..window_size {
    product_bytes[k] = if (u8(k) >= product_at) & (u8(k) < product_end) { 0xff } else { 0 }
  }

  Pattern {
    window,
    size,
    fixed,
    fixed_head: fixed & ~bits_between(0, ending.size),
    date_at,
    product_at,
    product_size: product.end - product.start,
    product_mask: bits_between(product_at, product_end),
    product_bytes,
    ending,
    line_ending,
    has_override: layout.has_override,
  }
}

inline fn window_of(bytes: [u8], start: Size, ending: Ending) -> [u8; window_size] {
  claim start + window_size <= bytes.size and ending.is_in(result, 0)
  claim every k in ending.size..window_size { result[k] == bytes[start + k] }

  var window = [u8(0); window_size]
  for k in 0..window_size { window[k] = bytes[start + k] }
  window.store_le32(0, (window.load_le32(0) & ~ending.mask) | ending.bytes)
  window
}

// Whether the bytes from `start` are the window's, wherever the mask has a bit.
inline fn Pattern.agrees(self, bytes: [u8], start: Size, mask: u64) -> Bool {
  claim start + window_size <= bytes.size
  claim if result {
    every k in 0..window_size {
      if has_bit(mask, k) { bytes[start + k] == @window[k] }
    }
  }

  @differences(bytes, start) & mask == 0
}

inline fn Pattern.differences(self, bytes: [u8], start: Size) -> u64 {
  require start + window_size <= bytes.size
  claim every k in 0..window_size { has_bit(result, k) == (bytes[start + k] != @window[k]) }

  masks.bitmask_x64(k => bytes[start + k] != @window[k])
}

// Whether the row at `at` has this head, with any product of its size and any date of the century.
pub inline fn Pattern.matches_but_for_product(self, bytes: [u8], at: Size) -> Bool {
  claim if result { @has_head_but_for_product(bytes, at) }

  @agrees(bytes, at - @ending.size, @fixed_head & ~@product_mask)
}

pub spec fn Pattern.has_head_but_for_product(self, bytes: [u8], at: Int) -> Bool {
  opaque
  start = at - @ending.size
  0 <= start and start + @size <= bytes.size and every k in @ending.size..@size {
    @date_at <= k < @date_at + 8
      or @product_at <= k < @product_at + @product_size
      or bytes[start + k] == @window[k]
  }
}

pub proof fn Pattern.heads_are_alike(self, bytes: [u8], first: Int, other: Int) {
  require @has_head(bytes, first),
    @has_head(bytes, other) or @has_head_but_for_product(bytes, other)
  claim @shape().are_alike(bytes, first, other)
  claim if @has_head(bytes, other) {
    @shape().product_in(bytes, first) == @shape().product_in(bytes, other)
  }
}

// Where the product is, if the row at `at` is like this one.
pub inline fn Pattern.product_start(self, at: Size) -> Size { at - @ending.size + @product_at }

// Takes the product of the row at `at`. Its name has to be one that needs no quotes.
pub inline fn Pattern.switch_product(edit self, bytes: [u8], at: Size) {
  spec shape = (old self).shape()
  proved require @has_head_but_for_product(bytes, at)
  proved require is_within_line(bytes, at + shape.product_at, at + shape.product_end)
  claim @has_head(bytes, at) and @shape() == shape

  blend(edit @window, bytes[at - @ending.size..][..window_size], @product_bytes)
}

inline fn blend(edit window: [u8; window_size], row: [u8], mask: [u8; window_size]) {
  require row.size == window_size
  claim every k in 0..window_size {
    (mask[k] != 0 or window[k] == (old window)[k]) and (mask[k] != 0xff or window[k] == row[k])
  }

  for k in 0..window_size { window[k] ^= (window[k] ^ row[k]) & mask[k] }
}

// Returns the cell at `at`, and its size.
inline fn word_at(bytes: [u8], at: Size) -> (Word, Size) {
  claim is_within_line(bytes, at, at + result.1)

  word_of(bytes.load_le64(at))
}

// A chunk is too large for the nearest cache, and a row can only be found from the one before it.
const prefetch_bytes = 768

// `overridden` has a bit for each row.
pub data Followed { end: Size, count: Size, overridden: u64 }

pub spec fn Pattern.has_rows(self, bytes: [u8], start: Int, dates: [u64], count: Int) -> Bool {
  count <= dates.size
    and every i in 0..count { @has_row(bytes, line_after(bytes, start, i), dates[i]) }
}

// Reads the rows from `start` on that have this head and these dates in turn, and whose numbers are
// short. The first has to match. Whether its numbers are numbers is found out when they're drained.
pub inline fn Pattern.follow(
  self,
  bytes: [u8],
  start: Size,
  dates: [u64],
  edit units: Numbers,
  edit overrides: Numbers,
) -> Followed {
  require dates.size <= max_rows, units.has_room(max_rows), overrides.has_room(max_rows)
  proved require @has_head(bytes, start), every date in dates { has_no_line_feed(date) }
  claim units.count == old units.count + result.count

  // It passes as many lines as it counts, and each has this head and the next date.
  claim result.end == line_after(bytes, start, result.count)
  claim @has_rows(bytes, start, dates, result.count)
  claim rows_among(bytes, start, result.count) == result.count

  // A window that starts here or later is past the last row.
  end = bytes.size - margin - @ending.size
  var window: Size = start - @ending.size, count: Size = 0, overridden: u64 = 0
  while count < dates.size and window < end and bytes.load_le64(window + @date_at) == dates[count] {
    invariant window + @ending.size == line_after(bytes, start, count)
    invariant @has_rows(bytes, start, dates, count) and @has_head(bytes, window + @ending.size)

    // A row's ending is checked along with the next one's head.
    var size: Size = 0
    loop {
      invariant window + @ending.size == line_after(bytes, start, count)

      spec row = line_after(bytes, start, count)
      proof head_is_one_line(self, bytes, row, dates[count])
      bytes.prefetch(window + prefetch_bytes)
      cell = window + @size
      found = word_at(bytes, cell)
      units.put_ahead(count, found.0)
      size = found.1
      (window, count) = (cell + size, count + 1)
      proof ends_line(@ending, bytes, row, window)
      if count >= dates.size or window >= end { break }
      if not @agrees(bytes, window, @fixed) { break }
      prove @ending.is_in(bytes, window) and @has_head(bytes, window + @ending.size)
      if bytes.load_le64(window + @date_at) != dates[count] { break }
    }

    if @ending.is_at(bytes, window) { break }

    (override, override_size) = word_at(bytes, window + 1)
    line_end = window + 1 + override_size
    if not @has_override or bytes[window] != ',' or not @line_ending.is_at(bytes, line_end) {
      (window, count) = (window - size - @size, count - 1)
      break
    }

    prove is_within_line(bytes, line_after(bytes, start, count - 1), line_end)
    overrides.push(override)
    overridden |= u64(1) << (count - 1)
    window = line_end - 1
    if not @agrees(bytes, window, @fixed_head) { break }
  }

  proof none_is_blank(self, bytes, start, dates, count)
  units.advance(count)
  Followed { end: window + @ending.size, count, overridden }
}
