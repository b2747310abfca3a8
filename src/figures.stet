// Lists of quantities at four bytes each, which are read a vector at a time.
import masks
import ./quantity { Quantity }

pub const lane_count = 16
pub type Lane = Int where 0 <= it < lane_count

// A set of lanes, with a bit for each.
pub type Lanes = u16

// The lanes `first..end`.
pub inline fn lanes_between(first: Int, end: Int) -> Lanes {
  require 0 <= first <= end <= lane_count

  u16((1 << end) - (1 << first))
}

pub inline fn each_lane<E>(lanes: Lanes, visit: fn(Lane) fails E) {
  var rest = u64(lanes)
  while rest != 0 {
    visit(masks.first_set_bit(rest))
    rest = masks.clear_first_set_bit(rest)
  }
}

// A code is the quantity itself if that's under `large` either way, which is about a million units.
// The difference of two codes fits an i32.
pub type Code = i32 where -(1 << 30) < it < 1 << 30
pub const large: Code = (1 << 30) - 1
pub const unknown: Code = -large

// Consecutive figures, one in each lane.
pub type Tile = [Code; lane_count]

pub inline fn known_lanes(tile: Tile) -> Lanes { masks.bitmask_x16(k => tile[k] != unknown) }

// `exact` has the position and quantity of each figure whose code is `large`, in order.
pub type Figures { pub readonly codes: List<Code> = [], exact: List<(Size, Quantity)> = [] }

pub fn Figures.new() -> Figures { Figures {} }

pub fn Figures.size(self) -> Size { @codes.size }

pub inline fn Figures.push(edit self, units: Quantity) {
  if units.abs() < large {
    @codes.push(i32(units))
  } else {
    @exact.push((@codes.size, units))
    @codes.push(large)
  }
}

// Adds the tile's first `count` figures, none of which may be large.
pub inline fn Figures.push_tile(edit self, tile: Tile, count: Size) {
  size = @codes.size
  @codes.extend(tile)
  @codes.truncate(size + count)
}

// Sets the figure that's this far from the end. Neither it nor any later one may be large yet.
pub fn Figures.correct(edit self, from_end: Size, units: Quantity) {
  at = @codes.size - from_end
  @codes[at] = code_of(units)
  if @codes[at] == large { @exact.push((at, units)) }
}

// Adds this many unknown figures.
pub fn Figures.skip(edit self, count: Size) { @codes.grow_by(count, unknown) }

pub fn Figures.clear(edit self) {
  @codes.clear()
  @exact.clear()
}

pub fn Figures.append(edit self, other: Figures) {
  for (at, units) in other.exact { @exact.push((@codes.size + at, units)) }
  @codes.extend(other.codes)
}

// Returns none for an unknown figure, or outside the list.
pub inline fn Figures.get(self, at: Int) -> Quantity? {
  code = try @codes.get(at)
  if code == unknown { return none }
  if code != large { return Int(code) }

  @exact[@exact.partition_point(each => each.0 < at)].1
}

// Returns the figures from `at` on. Those outside the list are unknown.
pub inline fn Figures.tile(self, at: Int) -> Tile { vector_at<Code>(@codes, at, unknown) }

// Returns the items from `at` on, with `outside` in each lane that has none.
pub inline fn vector_at<T: Plain>(items: [T], at: Int, outside: T) -> [T; lane_count] {
  var vector = [outside; lane_count]
  if 0 <= at <= items.size - lane_count {
    for k in 0..lane_count { vector[k] = items[at + k] }
  } else if items.size >= lane_count and -lane_count < at < items.size {
    // The nearest whole vector is loaded, and shifted.
    start = at.clamp(0, items.size - lane_count)
    shift = i16(at - start)
    var nearest = [outside; lane_count]
    for k in 0..lane_count { nearest[k] = items[start + k] }
    for k in 0..lane_count {
      from = i16(k) + shift
      vector[k] = if (from >= 0) & (from < lane_count) { nearest[Int(from & 15)] } else { outside }
    }
  } else {
    return short_vector_at(items, at, outside)
  }

  vector
}

fn short_vector_at<T: Plain>(items: [T], at: Int, outside: T) -> [T; lane_count] {
  var vector = [outside; lane_count]
  for k in max(-at, 0)..min(items.size - at, lane_count) { vector[k] = items[at + k] }
  vector
}

pub fn code_of(units: Quantity?) -> Code {
  known = units else return unknown
  if known.abs() < large { i32(known) } else { large }
}
