// Most rows repeat the one before them, apart from the next date and a new number. Once a row has
// been checked in full, each row like it only takes one vector comparison.
import masks
import ./dates { max_rows }
import ./numbers { Numbers, word_of }
import ./split { Cells, margin }

// Where a pattern's cells are. `units` is the last column, or the last but the override.
pub data Layout { product: Size, date: Size, units: Size, has_override: Bool }

const window_size = 64
type Offset = Int where 0 <= it <= window_size

// What ends a row, or follows its units, as a little-endian number.
type Ending { bytes: u32, mask: u32, size: Int where 1 <= it <= 3 }

inline fn Ending.is_at(self, bytes: [u8], at: Size) -> Bool {
  bytes.load_le32(at) & @mask == @bytes
}

inline fn Ending.after_comma(self) -> Ending {
  Ending { bytes: (@bytes << 8) | ',', mask: (@mask << 8) | 0xff, size: @size + 1 }
}

// The window is all that stands between one row's units and the next one's, if there's no override:
// the first row's ending, and then the second one's head. Each mask has a bit for each of its
// bytes.
pub type Pattern {
  window: [u8; window_size],
  size: Offset,
  fixed: u64,       // all but the date's last eight bytes
  fixed_head: u64,  // the same, without the ending
  date_at: Offset,
  product_at: Offset,
  pub readonly product_size: Offset,
  product_mask: u64,
  product_bytes: [u8; window_size],  // the same mask, with a byte for each bit
  ending: Ending,
  line_ending: Ending,
  has_override: Bool,
}

inline fn bits_between(start: Offset, end: Offset) -> u64 {
  require start < end

  (u64.max_value() >> (window_size - (end - start))) << start
}

// `cells` is the row at `at`, which has been checked. Returns none if its head can't be compared.
pub inline fn Pattern.of(bytes: [u8], at: Size, cells: Cells, layout: Layout) -> Pattern? {
  line_ending = if bytes[at + cells.text.size] == '\r' {
    Ending { bytes: 0x0a0d, mask: 0xffff, size: 2 }
  } else {
    Ending { bytes: 0x0a, mask: 0xff, size: 1 }
  }

  ending = if layout.has_override { line_ending.after_comma() } else { line_ending }
  start = try Size.of(at - ending.size)
  size = try Offset.of(ending.size + cells.spans[layout.units].start)
  if bytes[start + size - 1] != ',' { return none }

  var window = [u8(0); window_size]
  for k in 0..window_size { window[k] = bytes[start + k] }
  window.store_le32(0, (window.load_le32(0) & ~ending.mask) | ending.bytes)

  date_at = ending.size + cells.spans[layout.date].start + 2
  fixed = bits_between(0, size) & ~bits_between(date_at, date_at + 8)
  product = cells.spans[layout.product]
  (product_at, product_end) = (u8(ending.size + product.start), u8(ending.size + product.end))
  var product_bytes = [u8(0); window_size]
  for k in 0..window_size {
    product_bytes[k] = if (u8(k) >= product_at) & (u8(k) < product_end) { 0xff } else { 0 }
  }

  Pattern {
    window,
    size,
    fixed,
    fixed_head: fixed & ~bits_between(0, ending.size),
    date_at,
    product_at,
    product_size: product.end - product.start,
    product_mask: bits_between(product_at, product_end),
    product_bytes,
    ending,
    line_ending,
    has_override: layout.has_override,
  }
}

inline fn Pattern.differences(self, bytes: [u8], start: Size) -> u64 {
  require start + window_size <= bytes.size

  masks.bitmask_x64(k => bytes[start + k] != @window[k])
}

// Whether the row at `at` has this head, with any product of its size and any date of the century.
pub inline fn Pattern.matches_but_for_product(self, bytes: [u8], at: Size) -> Bool {
  @differences(bytes, at - @ending.size) & @fixed_head & ~@product_mask == 0
}

// Where the product is, if the row at `at` is like this one.
pub inline fn Pattern.product_start(self, at: Size) -> Size { at - @ending.size + @product_at }

// Takes the product of the row at `at`. Its name has to be one that needs no quotes.
pub inline fn Pattern.switch_product(edit self, bytes: [u8], at: Size) {
  row = bytes[at - @ending.size..][..window_size]
  for k in 0..window_size { @window[k] ^= (@window[k] ^ row[k]) & @product_bytes[k] }
}

// A chunk is too large for the nearest cache, and a row can only be found from the one before it.
const prefetch_bytes = 768

// `overridden` has a bit for each row.
pub data Followed { end: Size, count: Size, overridden: u64 }

// Reads the rows from `start` on that have this head and these dates in turn, and whose numbers are
// short. The first has to match. Whether its numbers are numbers is found out when they're drained.
pub inline fn Pattern.follow(
  self,
  bytes: [u8],
  start: Size,
  dates: [u64],
  edit units: Numbers,
  edit overrides: Numbers,
) -> Followed {
  require dates.size <= max_rows, units.has_room(max_rows), overrides.has_room(max_rows)
  claim units.count == old units.count + result.count

  // A window that starts here or later is past the last row.
  end = bytes.size - margin - @ending.size
  var window: Size = start - @ending.size, count: Size = 0, overridden: u64 = 0
  while count < dates.size and window < end and bytes.load_le64(window + @date_at) == dates[count] {
    // A row's ending is checked along with the next one's head.
    var size: Size = 0
    loop {
      bytes.prefetch(window + prefetch_bytes)
      cell = window + @size
      found = word_of(bytes.load_le64(cell))
      units.put_ahead(count, found.0)
      size = found.1
      (window, count) = (cell + size, count + 1)
      if count >= dates.size or window >= end { break }
      if @differences(bytes, window) & @fixed != 0 { break }
      if bytes.load_le64(window + @date_at) != dates[count] { break }
    }

    if @ending.is_at(bytes, window) { break }

    (override, override_size) = word_of(bytes.load_le64(window + 1))
    line_end = window + 1 + override_size
    if not @has_override or bytes[window] != ',' or not @line_ending.is_at(bytes, line_end) {
      (window, count) = (window - size - @size, count - 1)
      break
    }

    overrides.push(override)
    overridden |= u64(1) << (count - 1)
    window = line_end - 1
    if @differences(bytes, window) & @fixed_head != 0 { break }
  }

  units.advance(count)
  Followed { end: window + @ending.size, count, overridden }
}
