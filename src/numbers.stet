// Parses short numbers with vector instructions, sixteen at a time.
import hint
import masks
import ./figures { Figures, Tile, each_lane, lane_count, lanes_between }
import ./quantity { Quantity }
import ./split { Declined }

// A cell of up to eight bytes, none of them zero. It's little-endian and ends in the top byte, so
// zeros come before it.
pub type Word = u64

// Returns the cell that `bytes` starts with, and its size. It ends at a comma or a line end, at
// some other bytes that no number has, or after eight. An empty cell gives a word that isn't a
// number.
pub inline fn word_of(bytes: u64) -> (Word, Size) {
  // Only the bytes from '-' to 0xac have their top bit set by this sum.
  stops = ~(bytes +% 0x5353_5353_5353_5353) & 0x8080_8080_8080_8080
  size = stops.trailing_zeros() >> 3
  (bytes <<% ((-8 * size) & 63), size)
}

// What a word's number is, by definition.
fn parse_word(word: Word) -> Quantity? {
  quantity.parse(word.le_bytes()[word.trailing_zeros() >> 3..])
}

// The value of four digits, with one in each byte and the most significant first.
inline fn four_digits(digits: u32) -> u32 {
  ((((digits *% (10 * 256 + 1)) >> 8) & 0x00ff_00ff) *% (100 * 65_536 + 1)) >> 16
}

// Returns the word's thousandths, or -1 unless it has up to five digits and up to three places.
inline fn quick_parse(word: Word) -> i32 {
  (low, high) = (u32.wrap(word), u32.wrap(word >> 32))
  has_one_place = high & 0x00ff_0000 == 0x002e_0000
  has_two_places = high & 0x0000_ff00 == 0x0000_2e00
  has_three_places = high & 0x0000_00ff == 0x0000_002e

  // The digits are lined up as 12345.678 is, without the point. `first` has 1234, `last` has 5678,
  // and `lost` has any that don't fit.
  var first = (low >> 24) | (high <<% 8), last = high >> 24, lost = low & 0x00ff_ffff
  if has_one_place {
    (first, last) = ((low >> 8) | (high <<% 24), ((high >> 8) & 0xff) | ((high >> 16) & 0xff00))
    lost = low & 0xff
  }

  if has_two_places {
    (first, last, lost) = (low, (high & 0xff) | ((high >> 8) & 0x00ff_ff00), 0)
  }

  if has_three_places {
    (first, last, lost) = (low <<% 8, (low >> 24) | (high & 0xffff_ff00), 0)
  }

  // A word has no byte from 1 to ',', so only a digit or the padding comes to less than 10 here.
  (first_digits, last_digits) = (first & 0xcfcf_cfcf, last & 0xcfcf_cfcf)
  over_nine =
    first_digits | (first_digits +% 0x0606_0606) | last_digits | (last_digits +% 0x0606_0606)
  is_number = ((over_nine & 0xf0f0_f0f0) | lost | (~last & 0x10)) == 0
  if is_number {
    i32.wrap(four_digits(first_digits) *% 10_000 +% four_digits(last_digits))
  } else {
    -1
  }
}

// The most words that can be put in before a `drain`.
pub const capacity = 512

// Words that are waiting to be parsed.
pub type Numbers { words: [Word; capacity] = [0; capacity], pub readonly count: Size = 0 }
  where count <= capacity

pub fn Numbers.new() -> Numbers { Numbers {} }

pub inline fn Numbers.has_room(self, more: Size) -> Bool { @count + more <= capacity }

// Puts a word this far past the last one. It only counts after `advance`.
pub inline fn Numbers.put_ahead(edit self, ahead: Size, word: Word) {
  require @count + ahead < capacity

  @words[@count + ahead] = word
}

pub inline fn Numbers.advance(edit self, more: Size) {
  require @has_room(more)

  @count += more
}

pub inline fn Numbers.push(edit self, word: Word) {
  require @count < capacity

  @words[@count] = word
  @count += 1
}

// Moves the numbers to the end of `figures`. Fails if a word isn't a quantity.
pub simd fn Numbers.drain(edit self, edit figures: Figures) {
  count = replace(edit @count, 0)
  for block in 0..count.ceil_div(lane_count) {
    at = block * lane_count
    size = min(count - at, lane_count)
    var tile: Tile = [0; lane_count]
    for k in 0..lane_count { tile[k] = quick_parse(@words[at + k]) }

    odd = masks.bitmask_x16(k => tile[k] < 0) & lanes_between(0, size)
    figures.push_tile(tile, size)
    each_lane(odd, lane => {
      hint.cold_path()
      figures.correct(size - lane, parse_word(@words[at + lane]) else fail Declined {})
    })
  }
}
