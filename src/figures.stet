// Lists of quantities at four bytes each, which are read a vector at a time.
import masks
import ./quantity { Quantity }

pub const lane_count = 16
pub type Lane = Int where 0 <= it < lane_count

// A set of lanes, with a bit for each.
pub type Lanes = u16
pub const all_lanes: Lanes = 0xffff

pub spec fn has_lane(lanes: Lanes, lane: Int) -> Bool { has_bit(lanes, lane) }

pub proof fn is_empty_without_lanes(lanes: Lanes) {
  claim (lanes == 0) == every k in 0..lane_count { not has_lane(lanes, k) }
}

pub proof fn lanes_split(lanes: Lanes, mask: Lanes) {
  claim lanes.count_ones() == (lanes & mask).count_ones() + (lanes & ~mask).count_ones() by bits
}

pub proof fn lanes_within(part: Lanes, whole: Lanes) {
  require every k in 0..lane_count {
    if has_lane(part, k) { has_lane(whole, k) }
  }

  claim whole & part == part
}

// The lanes `first..end`.
pub inline fn lanes_between(first: Int, end: Int) -> Lanes {
  require 0 <= first <= end <= lane_count
  claim every k in 0..lane_count { has_lane(result, k) == (first <= k < end) }
  claim result.count_ones() == end - first and (first == end or result.trailing_zeros() == first)

  u16((1 << end) - (1 << first))
}

pub inline fn each_lane<E>(lanes: Lanes, visit: fn(Lane) fails E) {
  var rest = u64(lanes)
  while rest != 0 {
    invariant every k in 0..64 {
      if has_bit(rest, k) { has_lane(lanes, k) }
    }

    visit(masks.first_set_bit(rest))
    rest = masks.clear_first_set_bit(rest)
  }
}

// A code is the quantity itself if that's under `large` either way, which is about a million units.
// The difference of two codes fits an i32.
pub type Code = i32 where -(1 << 30) < it < 1 << 30
pub const large: Code = (1 << 30) - 1
pub const unknown: Code = -large

pub spec fn code_for(units: Quantity?) -> Int {
  known = units else return unknown
  if -large < known < large { known } else { large }
}

// Consecutive figures, one in each lane.
pub type Tile = [Code; lane_count]

pub inline fn known_lanes(tile: Tile) -> Lanes {
  claim every k in 0..lane_count { has_lane(result, k) == (tile[k] != unknown) }

  masks.bitmask_x16(k => tile[k] != unknown)
}

// `exact` has the position and quantity of each figure whose code is `large`, in order.
pub type Figures {
  pub readonly codes: List<Code> = [],
  exact: List<(Size, Quantity)> = [],
  pub readonly values: ProofOnly<List<Quantity?>> = proof_only([]),  // what was put in
}
  claim @codes.size == @values.size
  claim every i in 0..@codes.size { @codes[i] == code_for(@values[i]) }
  claim every each in @exact {
    each.0 < @codes.size and @values[each.0] == each.1 and @codes[each.0] == large
  }
  claim every j in 0..@exact.size {
    every i in 0..j { @exact[i].0 < @exact[j].0 }
  }
  claim every i in 0..@codes.size {
    @codes[i] != large or any each in @exact { each.0 == i }
  }

// The figure that was put at this position, if any.
pub spec fn Figures.value(self, at: Int) -> Quantity? {
  if 0 <= at < @values.size { @values[at] } else { none }
}

pub spec fn Figures.are_all_known(self) -> Bool {
  every value in @values { value is not none }
}

pub fn Figures.new() -> Figures { Figures {} }

pub fn Figures.size(self) -> Size { @codes.size }

pub inline fn Figures.push(edit self, units: Quantity) {
  claim @values == old @values + [some(units)]

  if units.abs() < large {
    @codes.push(i32(units))
  } else {
    @exact.push((@codes.size, units))
    @codes.push(large)
  }

  @values = proof_only(@values + [some(units)])
}

// Adds the tile's first `count` figures.
pub inline fn Figures.push_tile(edit self, tile: Tile, count: Size) {
  proved require count <= lane_count, every code in tile { unknown < code < large }
  claim @values == old @values + tile[..count].map(code => Quantity.of(code))

  size = @codes.size
  @codes.extend(tile)
  @codes.truncate(size + count)
  @values = proof_only(@values + tile[..count].map(code => Quantity.of(code)))
}

// Adds this many unknown figures.
pub fn Figures.skip(edit self, count: Size) {
  claim @values.size == old @values.size + count
  claim every at in 0..@values.size { @values[at] == (old self).value(at) }

  @codes.grow_by(count, unknown)
  @values = proof_only(
    range_list(0, @values.size + count)
      .map(at => if at < @values.size { @values[at] } else { none })
  )
}

pub fn Figures.clear(edit self) {
  claim @values.is_empty()

  @codes.clear()
  @exact.clear()
  @values = proof_only([])
}

pub fn Figures.append(edit self, other: Figures) {
  claim @values == old @values + other.values

  for (at, units) in other.exact { @exact.push((@codes.size + at, units)) }

  @codes.extend(other.codes)
  @values = proof_only(@values + other.values)
}

// Returns none for an unknown figure, or outside the list.
pub inline fn Figures.get(self, at: Int) -> Quantity? {
  claim result == @value(at)

  code = try @codes.get(at)
  if code == unknown { return none }
  if code != large { return Int(code) }

  @exact[@exact.partition_point(each => each.0 < at)].1
}

// Returns the figures from `at` on. Those outside the list are unknown.
pub inline fn Figures.tile(self, at: Int) -> Tile {
  claim every k in 0..lane_count { result[k] == code_for(@value(at + k)) }

  vector_at<Code>(@codes, at, unknown)
}

// Returns the items from `at` on, with `outside` in each lane that has none.
pub inline fn vector_at<T: Plain>(items: [T], at: Int, outside: T) -> [T; lane_count] {
  claim every k in 0..lane_count {
    identical(result[k], if 0 <= at + k < items.size { items[at + k] } else { outside })
  }

  var vector = [outside; lane_count]
  if 0 <= at <= items.size - lane_count {
    for k in 0..lane_count { vector[k] = items[at + k] }
  } else if items.size >= lane_count and -lane_count < at < items.size {
    // The nearest whole vector is loaded, and shifted.
    start = at.clamp(0, items.size - lane_count)
    shift = i16(at - start)
    var nearest = [outside; lane_count]
    for k in 0..lane_count { nearest[k] = items[start + k] }
    for k in 0..lane_count {
      from = i16(k) + shift
      vector[k] = if (from >= 0) & (from < lane_count) { nearest[Int(from & 15)] } else { outside }
    }
  } else {
    return short_vector_at(items, at, outside)
  }

  vector
}

fn short_vector_at<T: Plain>(items: [T], at: Int, outside: T) -> [T; lane_count] {
  claim every k in 0..lane_count {
    identical(result[k], if 0 <= at + k < items.size { items[at + k] } else { outside })
  }

  var vector = [outside; lane_count]
  for k in max(-at, 0)..min(items.size - at, lane_count) { vector[k] = items[at + k] }
  vector
}

pub fn code_of(units: Quantity?) -> Code {
  claim result == code_for(units)

  known = units else return unknown
  if known.abs() < large { i32(known) } else { large }
}
