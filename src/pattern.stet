// Most rows repeat the one before them, apart from the next date and a new number. Once a row has
// been checked in full, each row like it only takes one vector comparison.
import hint
import masks
import time { Date }
import ./calendar { Day, Unit }
import ./numbers { Numbers, word_of }
import ./split { Cells, Span, margin }

// The most rows that are followed at once.
pub const max_rows = 64

// The dates of consecutive periods in one century, each as its last eight bytes.
type Dates = List<u64>

pub type DateCache { unit: Unit, known: Map<Int, Dates> = Map() }

pub fn DateCache.new(unit: Unit) -> DateCache { DateCache { unit } }

pub fn DateCache.starting(edit self, first: Day) -> edit [u64] {
  unit = @unit
  @known.get_or_insert_by(first.number, () => dates_from(first.date, unit))
}

fn dates_from(first: Date, unit: Unit) -> Dates {
  var dates = List<u64>()
  for ahead in 0..max_rows {
    later = match unit {
      :day => first.plus_days(ahead)
      :week => first.plus_days(7 * ahead)
      :month => first.plus_months(ahead)
    }

    date = later else break
    if date.year / 100 != first.year / 100 { break }
    digits =
      two_digits(date.year % 100) | (two_digits(date.month) << 24) | (two_digits(date.day) << 48)
    dates.push("00-00-00".bytes.load_le64(0) | digits)
  }

  dates
}

fn two_digits(n: Int) -> u64 { u64(n / 10 + 256 * (n % 10)) }

// Where a pattern's cells are. `units` is the last column, or the last but the override.
pub data Layout { product: Size, date: Size, units: Size, has_override: Bool }

const max_head = 64
type Offset = Int where 0 <= it <= max_head

// What ends a row, or follows its units, as a little-endian number.
type Ending { bytes: u32, mask: u32, size: Int where 1 <= it <= 3 }

inline fn Ending.is_at(self, bytes: [u8], at: Size) -> Bool {
  bytes.load_le32(at) & @mask == @bytes
}

inline fn Ending.after_comma(self) -> Ending {
  Ending { bytes: (@bytes << 8) | ',', mask: (@mask << 8) | 0xff, size: @size + 1 }
}

// A row's head is all that comes before its units. Each mask has a bit for each of its bytes.
pub type Pattern {
  head: [u8; max_head],
  head_size: Offset,
  fixed: u64,  // all of the head but the date's last eight bytes
  date_at: Offset,
  product_at: Offset,
  product_size: Offset,
  product_mask: u64,
  line_ending: Ending,
  ending: Ending,  // what follows the units if there's no override
  has_override: Bool,
}

inline fn bits_between(start: Offset, end: Offset) -> u64 {
  require start < end

  (u64.max_value() >> (max_head - (end - start))) << start
}

// `cells` is the row at `at`, which has been checked. Returns none if its head can't be compared.
pub inline fn Pattern.of(bytes: [u8], at: Size, cells: Cells, layout: Layout) -> Pattern? {
  require at + margin < bytes.size

  head_size = try Offset.of(cells.spans[layout.units].start)
  if bytes[at + head_size - 1] != ',' { return none }

  var head = [u8(0); max_head]
  for k in 0..max_head { head[k] = bytes[at + k] }
  date_at = cells.spans[layout.date].start + 2
  Span { start, end } = cells.spans[layout.product]
  line_ending = if bytes[at + cells.text.size] == '\r' {
    Ending { bytes: 0x0a0d, mask: 0xffff, size: 2 }
  } else {
    Ending { bytes: 0x0a, mask: 0xff, size: 1 }
  }

  Pattern {
    head,
    head_size,
    fixed: bits_between(0, head_size) & ~bits_between(date_at, date_at + 8),
    date_at,
    product_at: start,
    product_size: end - start,
    product_mask: bits_between(start, end),
    line_ending,
    ending: if layout.has_override { line_ending.after_comma() } else { line_ending },
    has_override: layout.has_override,
  }
}

// The fixed bytes in which the row at `at` differs.
inline fn Pattern.differences(self, bytes: [u8], at: Size) -> u64 {
  require at + margin <= bytes.size

  masks.bitmask_x64(k => bytes[at + k] != @head[k]) & @fixed
}

pub inline fn Pattern.matches(self, bytes: [u8], at: Size) -> Bool {
  require at + margin <= bytes.size

  @differences(bytes, at) == 0
}

pub inline fn Pattern.matches_but_for_product(self, bytes: [u8], at: Size) -> Bool {
  require at + margin <= bytes.size

  @differences(bytes, at) & ~@product_mask == 0
}

// The bytes that the row at `at` has where the product was.
pub inline fn Pattern.product_in(self, bytes: [u8], at: Size) -> [u8] {
  from bytes

  bytes[at + @product_at..at + @product_at + @product_size]
}

// Takes the product of the row at `at`, which has to match in all else. Its name has to be one that
// could stand in a row without quotes.
pub inline fn Pattern.switch_product(edit self, bytes: [u8], at: Size) {
  require at + margin <= bytes.size

  for k in 0..max_head { @head[k] = bytes[at + k] }
}

// `overridden` has a bit for each row.
pub data Followed { end: Size, count: Size, overridden: u64 }

// Reads the rows from `start` on that have this head and these dates in turn, and whose numbers are
// short. Whether those are numbers at all is found out when they're drained.
pub inline fn Pattern.follow(
  self,
  bytes: [u8],
  start: Size,
  dates: [u64],
  edit units: Numbers,
  edit overrides: Numbers,
) -> Followed {
  require dates.size <= max_rows, units.has_room(max_rows), overrides.has_room(max_rows)

  var at = start, count: Size = 0, overridden: u64 = 0
  while count < dates.size and at < bytes.size - margin {
    if not @matches(bytes, at) or bytes.load_le64(at + @date_at) != dates[count] { break }

    (word, size) = word_of(bytes.load_le64(at + @head_size))
    after = at + @head_size + size
    if @ending.is_at(bytes, after) {
      at = after + @ending.size
    } else {
      hint.cold_path()
      if not @has_override or bytes[after] != ',' { break }
      (override, override_size) = word_of(bytes.load_le64(after + 1))
      if not @line_ending.is_at(bytes, after + 1 + override_size) { break }

      overrides.push(override)
      overridden |= u64(1) << count
      at = after + 1 + override_size + @line_ending.size
    }

    units.put_ahead(count, word)
    count += 1
  }

  units.advance(count)
  Followed { end: at, count, overridden }
}
