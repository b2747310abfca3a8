// One product's sales, by period.
import ./figures { Code, Figures, Tile, lane_count, unknown, vector_at }
import ./quantity { Quantity, per_unit }

// Most sales are whole units, and few enough for two bytes.
const max_whole = 32_767
const unknown_whole: i16 = -32_768

inline fn is_whole(units: Int) -> Bool {
  (units % per_unit == 0) & (units.abs() <= max_whole * per_unit)
}

inline fn code_of_whole(units: i16) -> Code {
  if units == unknown_whole { unknown } else { i32(units) * per_unit }
}

// The sales of consecutive periods, of which a few may be unknown.
type Stretch { first: Int, figures: Figures = Figures() }

// A longer gap starts a new stretch, so a tile never reaches into two.
const max_gap = lane_count

// The sales are in `whole`, from the period `first` on, as long as they're all whole and make one
// stretch. Otherwise that's empty, and they're in `stretches`, in order.
pub type History { first: Int = 0, whole: List<i16> = [], stretches: List<Stretch> = [] }

pub fn History.new() -> History { History {} }

// The period after the last sale.
pub inline fn History.end(self) -> Int? {
  if @stretches.last() is some(last) { return last.first + last.figures.size() }
  if @whole.is_empty() { none } else { @first + @whole.size }
}

// Whether sales from this period on can be added.
pub inline fn History.is_before(self, period: Int) -> Bool { (@end() else period) <= period }

// Has `whole` reach up to this period, or returns false if it can't.
inline fn History.reach_whole(edit self, period: Int) -> Bool {
  gap = period - (@end() else period)
  if not @stretches.is_empty() or gap > max_gap { return false }
  if @whole.is_empty() { @first = period }
  if gap > 0 { @whole.grow_by(gap, unknown_whole) }
  true
}

// Returns the last stretch's figures, which now reach up to this period.
fn History.reach_any(edit self, period: Int) -> edit Figures {
  if not @whole.is_empty() {
    @stretches.push(Stretch { first: @first, figures: figures_of(@whole.take()) })
  }

  if @end() is some(end) and period - end <= max_gap {
    @stretches[@stretches.size - 1].figures.skip(period - end)
  } else {
    @stretches.push(Stretch { first: period })
  }

  @stretches[@stretches.size - 1].figures
}

fn figures_of(whole: [i16]) -> Figures {
  var figures = Figures()
  for units in whole {
    if units == unknown_whole { figures.skip(1) } else { figures.push(Int(units) * per_unit) }
  }

  figures
}

pub inline fn History.push(edit self, period: Int, units: Quantity) {
  require @is_before(period)

  if is_whole(units) and @reach_whole(period) {
    @whole.push(i16(units / per_unit))
  } else {
    @reach_any(period).push(units)
  }
}

// Adds the sales of consecutive periods.
pub simd fn History.add(edit self, first: Int, figures: Figures) {
  require @is_before(first)

  if figures.codes.count(code => not is_whole(code)) == 0 and @reach_whole(first) {
    if @whole.is_empty() { @whole.reserve_exact(figures.size()) }
    for code in figures.codes { @whole.push(i16(code / per_unit)) }
  } else {
    @reach_any(first).append(figures)
  }
}

// Adds the other's sales, or returns false if they aren't all later than these.
pub fn History.append(edit self, later: History) -> Bool {
  first = later.stretches.first()?.first else later.first
  if not @is_before(first) { return false }

  if later.stretches.is_empty() {
    if @reach_whole(first) {
      @whole.extend(later.whole)
    } else {
      @add(first, figures_of(later.whole))
    }
  }

  for stretch in later.stretches { @add(stretch.first, stretch.figures) }
  true
}

// Returns the last stretch that starts before `end`, or else the first.
fn History.stretch_before(self, end: Int) -> read Stretch {
  @stretches[max(@stretches.partition_point(each => each.first < end) - 1, 0)]
}

pub fn History.units(self, period: Int) -> Quantity? {
  if @stretches.is_empty() {
    units = try @whole.get(period - @first)
    return if units == unknown_whole { none } else { Int(units) * per_unit }
  }

  stretch = @stretch_before(period + 1)
  stretch.figures.get(period - stretch.first)
}

// Returns the sales from the period `first` on.
pub inline fn History.tile(self, first: Int) -> Tile {
  if not @stretches.is_empty() {
    stretch = @stretch_before(first + lane_count)
    return stretch.figures.tile(first - stretch.first)
  }

  whole = vector_at(@whole, first - @first, unknown_whole)
  var tile: Tile = [unknown; lane_count]
  for k in 0..lane_count { tile[k] = code_of_whole(whole[k]) }
  tile
}

// Starts to fetch what `tile` would usually read.
pub inline fn History.prefetch(self, first: Int) {
  @whole.prefetch(first - @first)
  @whole.prefetch(first - @first + lane_count - 1)
}
