// Parses short numbers with vector instructions, sixteen at a time.
import masks
import ./figures {
  Figures, Lanes, Tile, code_of, each_lane, lane_count, lanes_between, large, unknown,
}
import ./lines { byte_of }
import ./quantity { Quantity }
import ./cells as split { Declined }

// A cell of up to eight bytes, none of them zero. It's little-endian and ends in the top byte, so
// zeros come before it.
pub type Word = u64

// Returns the cell that `bytes` starts with, and its size. It ends at a comma or a line end, at
// some other bytes that no number has, or after eight. An empty cell gives a word that isn't a
// number.
pub inline fn word_of(bytes: u64) -> (Word, Size) {
  claim result.1 <= 8
  claim every k in 0..8 { k >= result.1 or byte_of(bytes, k) != 10 }
  claim result.1 == 0 or is_cell(result.0)
  claim result.1 == 0
    or every k in 0..8 { byte_of(result.0, k) == character(bytes, k + result.1 - 8) }

  // Only the bytes from '-' to 0xac have their top bit set by this sum.
  stops = ~(bytes +% 0x5353_5353_5353_5353) & 0x8080_8080_8080_8080
  size = stops.trailing_zeros() >> 3
  (bytes <<% ((-8 * size) & 63), size)
}

// What a word's number is, by definition.
fn parse_word(word: Word) -> Quantity? {
  quantity.parse(word.le_bytes()[word.trailing_zeros() >> 3..])
}

// It ends in a character, and each byte is padding or one that can't end a cell.
spec fn is_cell(word: Word) -> Bool {
  byte_of(word, 7) != 0 and every k in 0..8 { is_in_cell(byte_of(word, k)) }
}

spec fn is_in_cell(byte: Int) -> Bool { byte == 0 or byte >= '-' }

// The number that these four digits spell.
spec fn value_of(four: u32) -> Int {
  1000 * digit(four, 0) + 100 * digit(four, 1) + 10 * digit(four, 2) + digit(four, 3)
}

spec fn is_digit_or_padding(byte: Int) -> Bool { byte == 0 or '0' <= byte <= '9' }

// The cell is digits, with a point before the last `places` of them if there are any, and comes to
// this many thousandths.
spec fn spells(word: Word, places: Places, thousandths: Int) -> Bool {
  point = point_at(places)
  (every k in 0..8 {
    if k == point { byte_of(word, k) == '.' } else { is_digit_or_padding(byte_of(word, k)) }
  })
    and byte_of(word, point - 1) != 0
    and (every k in 0..8 { k >= point - 5 or byte_of(word, k) == 0 })
    and thousandths
      == 10_000_000 * digit(word, point - 5)
        + 1_000_000 * digit(word, point - 4)
        + 100_000 * digit(word, point - 3)
        + 10_000 * digit(word, point - 2)
        + 1000 * digit(word, point - 1)
        + 100 * digit(word, point + 1)
        + 10 * digit(word, point + 2)
        + digit(word, point + 3)
}

spec fn point_at(places: Places) -> Int {
  if places == 0 { 8 } else { 7 - places }
}

spec fn places_in(word: Word) -> Places {
  if byte_of(word, 4) == '.' { return 3 }
  if byte_of(word, 5) == '.' { return 2 }
  if byte_of(word, 6) == '.' { 1 } else { 0 }
}

spec fn character(word: Word, k: Int) -> Int {
  if 0 <= k < 8 { byte_of(word, k) } else { 0 }
}

spec fn digit(word: Word, k: Int) -> Int { max(character(word, k) - '0', 0) }

// The value of four digits, with one in each byte and the most significant first.
inline fn four_digits(digits: u32) -> u32 {
  claim if every k in 0..4 { byte_of(digits, k) < 10 } {
    result
      == 1000 * byte_of(digits, 0)
        + 100 * byte_of(digits, 1)
        + 10 * byte_of(digits, 2)
        + byte_of(digits, 3)
  }

  ((((digits *% (10 * 256 + 1)) >> 8) & 0x00ff_00ff) *% (100 * 65_536 + 1)) >> 16
}

// A number's characters, lined up as the digits of 12345.678 are. `first` has 1234, `last` has
// 5678, and `lost` has any that don't fit.
type Digits { first: u32, last: u32, lost: u32 = 0 }

type Places = Int where 0 <= it <= 3

inline fn has_point(word: Word, places: Places) -> Bool {
  claim result == (byte_of(word, 7 - places) == '.')

  (u32.wrap(word >> 32) >> (8 * (3 - places))) & 0xff == '.'
}

inline fn line_up(word: Word, places: Places) -> Digits {
  spec point = point_at(places)
  claim every k in 0..4 { byte_of(result.first, k) == character(word, point - 5 + k) }
  claim every k in 0..4 {
    byte_of(result.last, k) == character(word, if k == 0 { point - 1 } else { point + k })
  }

  claim if result.lost == 0 {
    every k in 0..8 { k >= point - 5 or byte_of(word, k) == 0 }
  }

  (low, high) = (u32.wrap(word), u32.wrap(word >> 32))
  match places {
    0 => Digits { first: (low >> 24) | (high <<% 8), last: high >> 24, lost: low & 0x00ff_ffff }
    1 => Digits {
      first: (low >> 8) | (high <<% 24),
      last: ((high >> 8) & 0xff) | ((high >> 16) & 0xff00),
      lost: low & 0xff,
    }
    2 => Digits { first: low, last: (high & 0xff) | ((high >> 8) & 0x00ff_ff00) }
    else => Digits { first: low <<% 8, last: (low >> 24) | (high & 0xffff_ff00) }
  }
}

// A word has no byte from 1 to ',', so only a digit or the padding comes to less than 10 here.
inline fn digit_values(characters: u32) -> u32 {
  claim every k in 0..4 {
    if is_in_cell(byte_of(characters, k)) and byte_of(result, k) < 10 {
      is_digit_or_padding(byte_of(characters, k)) and byte_of(result, k) == digit(characters, k)
    }
  }

  characters & 0xcfcf_cfcf
}

// Returns 0 if every byte is under 10.
inline fn over_nine(values: u32) -> u32 {
  claim (result == 0) == every k in 0..4 { byte_of(values, k) < 10 }

  (values | (values +% 0x0606_0606)) & 0xf0f0_f0f0
}

// Returns -1 unless they're all digits, with one at least before the point.
inline fn Digits.thousandths(self) -> i32 {
  claim if result >= 0
      and (every k in 0..4 {
        is_in_cell(byte_of(@first, k)) and is_in_cell(byte_of(@last, k))
      }) {
    result == 10_000 * value_of(@first) + value_of(@last)
      and @lost == 0
      and byte_of(@last, 0) != 0
      and every k in 0..4 {
        is_digit_or_padding(byte_of(@first, k)) and is_digit_or_padding(byte_of(@last, k))
      }
  }

  (first, last) = (digit_values(@first), digit_values(@last))
  is_number = (over_nine(first) | over_nine(last) | @lost | (~@last & 0x10)) == 0
  if is_number { i32.wrap(four_digits(first) *% 10_000 +% four_digits(last)) } else { -1 }
}

// These three return a word's thousandths, or -1 if it isn't their kind of number.

// Up to four digits.
inline fn parse_whole(word: Word) -> i32 {
  claim if is_cell(word) and result >= 0 { spells(word, 0, result) }

  values = digit_values(u32.wrap(word >> 32))
  if over_nine(values) | u32.wrap(word) == 0 { i32.wrap(four_digits(values) *% 1000) } else { -1 }
}

// Up to five digits, and then two places.
inline fn parse_two_places(word: Word) -> i32 {
  claim if is_cell(word) and result >= 0 { spells(word, 2, result) }

  units = line_up(word, 2).thousandths()
  if has_point(word, 2) { units } else { -1 }
}

// Up to five digits, and up to three places.
inline fn parse_any(word: Word) -> i32 {
  claim if is_cell(word) and result >= 0 { spells(word, places_in(word), result) }

  var digits = line_up(word, 0)
  if has_point(word, 1) { digits = line_up(word, 1) }
  if has_point(word, 2) { digits = line_up(word, 2) }
  if has_point(word, 3) { digits = line_up(word, 3) }
  units = digits.thousandths()

  // The proof takes each number of places in turn.
  spec is_number = is_cell(word) and units >= 0
  prove if is_number and places_in(word) == 0 { spells(word, 0, units) }
  prove if is_number and places_in(word) == 1 { spells(word, 1, units) }
  prove if is_number and places_in(word) == 2 { spells(word, 2, units) }
  prove if is_number and places_in(word) == 3 { spells(word, 3, units) }
  units
}

// The most words that can be put in before a `drain`.
pub const capacity = 512

// Words that are waiting to be parsed.
pub type Numbers { words: [Word; capacity] = [0; capacity], pub readonly count: Size = 0 }
  where count <= capacity

pub fn Numbers.new() -> Numbers { Numbers {} }

pub inline fn Numbers.has_room(self, more: Size) -> Bool { @count + more <= capacity }

// Puts a word this far past the last one. It only counts after `advance`.
pub inline fn Numbers.put_ahead(edit self, ahead: Size, word: Word) {
  require @count + ahead < capacity

  @words[@count + ahead] = word
}

pub inline fn Numbers.advance(edit self, more: Size) {
  require @has_room(more)

  @count += more
}

pub inline fn Numbers.push(edit self, word: Word) {
  require @count < capacity

  @words[@count] = word
  @count += 1
}

// The figures are those from before, and then this many known ones.
spec fn has_grown(figures: Figures, before: Figures, count: Int) -> Bool {
  figures.values.size == before.values.size + count
    and before.values.is_prefix_of(figures.values)
    and every i in before.values.size..figures.values.size { figures.values[i] is not none }
}

// Moves the numbers to the end of `figures`. Fails if a word isn't a quantity.
pub simd fn Numbers.drain(edit self, edit figures: Figures) {
  claim @count == 0
  claim if succeeds { has_grown(figures, old figures, old @count) }

  count = replace(edit @count, 0)
  if count == 0 { return }

  // A file's numbers are usually all of one kind, which takes less work than any kind.
  var block = if has_point(@words[0], 2) {
    @drain_while(count, edit figures, parse_two_places)
  } else {
    @drain_while(count, edit figures, parse_whole)
  }

  while block * lane_count < count {
    invariant has_grown(figures, old figures, min(block * lane_count, count))

    size = min(count - block * lane_count, lane_count)
    (tile, odd) = @parse_block(block, size, parse_any)
    if odd == 0 {
      figures.push_tile(tile, size)
    } else {
      push_with_odd(edit figures, tile, odd, @words[block * lane_count..][..size])
    }

    block += 1
  }
}

// Adds a block's numbers, of which the vector code has left those in the lanes of `odd`.
inline fn push_with_odd(edit figures: Figures, take tile: Tile, odd: Lanes, words: [Word]) {
  require words.size <= lane_count
  claim if succeeds { has_grown(figures, old figures, words.size) }

  each_lane(odd, lane => { tile[lane] = code_of(parse_word(words[lane])) })
  if masks.bitmask_x16(k => (tile[k] == unknown) | (tile[k] == large)) == 0 {
    figures.push_tile(tile, words.size)
    return
  }

  for word in words { figures.push(parse_word(word) else fail Declined {}) }
}

// Returns the first block that `parse` can't do all of.
inline fn Numbers.drain_while(
  self,
  count: Size,
  edit figures: Figures,
  parse: fn(Word) -> i32,
) -> Size {
  claim has_grown(figures, old figures, min(result * lane_count, count))

  blocks = count.ceil_div(lane_count)
  for block in 0..blocks {
    size = min(count - block * lane_count, lane_count)
    (tile, odd) = @parse_block(block, size, parse)
    if odd != 0 { return block }
    figures.push_tile(tile, size)
  }

  blocks
}

// Also returns which of the first `size` lanes weren't parsed.
inline fn Numbers.parse_block(
  self,
  block: Size,
  size: Size,
  parse: fn(Word) -> i32,
) -> (Tile, Lanes) {
  require block < capacity / lane_count

  var tile: Tile = [0; lane_count]
  for k in 0..lane_count { tile[k] = parse(@words[block * lane_count + k]) }
  (tile, masks.bitmask_x16(k => tile[k] < 0) & lanes_between(0, size))
}
