// One product's sales, by period.
import ./figures { Code, Figures, Tile, code_for, lane_count, unknown, vector_at }
import ./quantity { Quantity, per_unit }

// Most sales are whole units, and few enough for two bytes.
const max_whole = 32_767
const unknown_whole: i16 = -32_768

inline fn is_whole(units: Int) -> Bool {
  (units % per_unit == 0) & (units.abs() <= max_whole * per_unit)
}

inline fn code_of_whole(units: i16) -> Code {
  if units == unknown_whole { unknown } else { i32(units) * per_unit }
}

// The sales of consecutive periods, of which a few may be unknown.
type Stretch { first: Int, figures: Figures = Figures() }

// A longer gap starts a new stretch, so a tile never reaches into two.
const max_gap = lane_count

spec fn Stretch.end(self) -> Int { @first + @figures.values.size }
spec fn Stretch.sale(self, period: Int) -> Quantity? { @figures.value(period - @first) }

spec fn whole_sale(whole: [i16], at: Int) -> Quantity? {
  if 0 <= at < whole.size and whole[at] != unknown_whole { Int(whole[at]) * per_unit } else { none }
}

// The sale that any of the stretches has for this period.
spec fn sale_among(stretches: [Stretch], period: Int) -> Quantity? {
  last = stretches.last() else return none
  last.sale(period) else sale_among(stretches[..stretches.size - 1], period)
}

// The sales are in `whole`, from the period `first` on, as long as they're all whole and make one
// stretch. Otherwise that's empty, and they're in `stretches`, in order.
pub type History { first: Int = 0, whole: List<i16> = [], stretches: List<Stretch> = [] }
  claim @whole.is_empty() or @stretches.is_empty()
  claim every j in 0..@stretches.size {
    every i in 0..j { @stretches[i].end() + max_gap < @stretches[j].first }
  }

// The sale that was entered for this period, if any.
pub spec fn History.sale(self, period: Int) -> Quantity? {
  if @stretches.is_empty() {
    whole_sale(@whole, period - @first)
  } else {
    sale_among(@stretches, period)
  }
}

pub fn History.new() -> History {
  claim every period: Int { result.sale(period) is none }

  History {}
}

// The period after the last sale.
pub inline fn History.end(self) -> Int? {
  claim every period: Int {
    if period >= (result else period) { @sale(period) is none }
  }

  if @stretches.last() is some(last) { return last.first + last.figures.size() }
  if @whole.is_empty() { none } else { @first + @whole.size }
}

// Whether sales from this period on can be added.
pub inline fn History.is_before(self, period: Int) -> Bool { (@end() else period) <= period }

// Has `whole` reach up to this period, or returns false if it can't.
inline fn History.reach_whole(edit self, period: Int) -> Bool {
  proved require @whole.is_empty() or @first + @whole.size <= period
  claim if result {
    @stretches.is_empty() and @first + @whole.size == period
  } else {
    identical(self, old self)
  }

  claim every other: Int { @sale(other) == (old self).sale(other) }

  gap = period - (@end() else period)
  if not @stretches.is_empty() or gap > max_gap { return false }
  if @whole.is_empty() { @first = period }
  if gap > 0 { @whole.grow_by(gap, unknown_whole) }
  true
}

// Has the last stretch reach up to this period.
fn History.reach_any(edit self, period: Int) {
  claim @stretches.size > 0 and @stretches[@stretches.size - 1].end() == period
  claim every other: Int { @sale(other) == (old self).sale(other) }

  if not @whole.is_empty() {
    @stretches.push(Stretch { first: @first, figures: figures_of(@whole.take()) })
  }

  prove every other: Int { @sale(other) == (old self).sale(other) }
  if @end() is some(end) and period - end <= max_gap {
    @stretches[@stretches.size - 1].figures.skip(period - end)
  } else {
    @stretches.push(Stretch { first: period })
  }
}

fn figures_of(whole: [i16]) -> Figures {
  claim result.values.size == whole.size
  claim every at in 0..whole.size { result.values[at] == whole_sale(whole, at) }

  var figures = Figures()
  for units in whole {
    if units == unknown_whole { figures.skip(1) } else { figures.push(Int(units) * per_unit) }
  }

  figures
}

pub inline fn History.push(edit self, period: Int, units: Quantity) {
  require @is_before(period)
  claim @sale(period) == units
  claim every other: Int { other == period or @sale(other) == (old self).sale(other) }

  if is_whole(units) and @reach_whole(period) {
    @whole.push(i16(units / per_unit))
  } else {
    @reach_any(period)
    @stretches[@stretches.size - 1].figures.push(units)
  }
}

// Adds the sales of consecutive periods.
pub simd fn History.add(edit self, first: Int, figures: Figures) {
  require @is_before(first)
  claim every period: Int {
    @sale(period) == (figures.value(period - first) else (old self).sale(period))
  }

  if figures.codes.count(code => not is_whole(code)) == 0 and @reach_whole(first) {
    if @whole.is_empty() { @whole.reserve_exact(figures.size()) }
    spec before = @whole
    for done, code in figures.codes {
      invariant @whole.size == before.size + done
      invariant every at in before.size..@whole.size {
        whole_sale(@whole, at) == figures.values[at - before.size]
      }

      @whole.push(i16(code / per_unit))
    }
  } else {
    @reach_any(first)
    @stretches[@stretches.size - 1].figures.append(figures)
  }
}

// Adds the other's sales, or returns false if they aren't all later than these.
pub fn History.append(edit self, later: History) -> Bool {
  claim if result {
    every period: Int {
      @sale(period) == (later.sale(period) else (old self).sale(period))
    }
  }

  first = later.stretches.first()?.first else later.first
  if not @is_before(first) { return false }

  if later.stretches.is_empty() {
    if @reach_whole(first) {
      @whole.extend(later.whole)
    } else {
      @add(first, figures_of(later.whole))
    }

    return true
  }

  for done, stretch in later.stretches {
    invariant every period: Int {
      @sale(period) == (sale_among(later.stretches[..done], period) else (old self).sale(period))
    }

    @add(stretch.first, stretch.figures)
  }

  true
}

// Returns the position of the last stretch that starts before `end`, or else of the first.
fn History.stretch_before(self, end: Int) -> Size {
  proved require @stretches.size > 0
  claim result < @stretches.size
  claim every period in end - lane_count..end { @sale(period) == @stretches[result].sale(period) }

  max(@stretches.partition_point(each => each.first < end) - 1, 0)
}

pub fn History.units(self, period: Int) -> Quantity? {
  claim result == @sale(period)

  if @stretches.is_empty() {
    units = try @whole.get(period - @first)
    return if units == unknown_whole { none } else { Int(units) * per_unit }
  }

  stretch = @stretches[@stretch_before(period + 1)]
  stretch.figures.get(period - stretch.first)
}

// Returns the sales from the period `first` on.
pub inline fn History.tile(self, first: Int) -> Tile {
  claim every k in 0..lane_count { result[k] == code_for(@sale(first + k)) }

  if not @stretches.is_empty() {
    stretch = @stretches[@stretch_before(first + lane_count)]
    return stretch.figures.tile(first - stretch.first)
  }

  whole = vector_at(@whole, first - @first, unknown_whole)
  var tile: Tile = [unknown; lane_count]
  for k in 0..lane_count { tile[k] = code_of_whole(whole[k]) }
  tile
}

// Starts to fetch what `tile` would usually read.
pub inline fn History.prefetch(self, first: Int) {
  @whole.prefetch(first - @first)
  @whole.prefetch(first - @first + lane_count - 1)
}
