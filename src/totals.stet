// Totals a forecast's errors with vector instructions, exactly.
import hint
import masks
import ./figures { Lane, Lanes, Tile, each_lane, lane_count, large }
import ./quantity { Quantity }

// An error is the forecast minus what sold, so a positive bias means that forecasts ran high.
// `absolute` and `bias` are in thousandths of a unit, and `squared` is in millionths.
pub data Totals { absolute: i128 = 0, squared: i128 = 0, bias: i128 = 0 }

pub fn Totals.add(edit self, other: Totals) {
  @absolute += other.absolute
  @squared += other.squared
  @bias += other.bias
}

// What the totals are, by definition.
pub fn plain_errors(forecast: [Quantity], sold: [Quantity]) -> Totals {
  require forecast.size == sold.size

  var absolute: i128 = 0, squared: i128 = 0, bias: i128 = 0
  for i in 0..forecast.size {
    error = i128(forecast[i] - sold[i])
    absolute += error.abs()
    squared += error * error
    bias += error
  }

  Totals { absolute, squared, bias }
}

// A vector adds up errors that are under this size, which is about 16,000 units, and only so many
// of them that a lane can't overflow.
const small_error = 1 << 24
const max_pending = 127

// A separate total in each lane. It's what is pending in the vectors, plus what has been carried.
pub type LaneTotals {
  absolute: [u32; lane_count] = [0; lane_count],
  bias: [i32; lane_count] = [0; lane_count],
  squared: [u64; lane_count] = [0; lane_count],
  pending: Size = 0,
  carried: List<Totals> = [],  // empty, or one for each lane
}

pub fn LaneTotals.new() -> LaneTotals { LaneTotals {} }

pub fn LaneTotals.total(self, lane: Lane) -> Totals {
  var sum = if @carried.is_empty() { Totals {} } else { @carried[lane] }
  sum.add(Totals { absolute: @absolute[lane], squared: @squared[lane], bias: @bias[lane] })
  sum
}

// Adds the errors in the lanes of `cases`, where both tiles have to be known. `exact` gives a
// lane's forecast and sales, and is only asked where they're too large for the vector.
pub inline fn LaneTotals.add(
  edit self,
  forecast: Tile,
  sold: Tile,
  cases: Lanes,
  exact: fn(Lane) -> (Quantity, Quantity),
) {
  if @pending == max_pending { @carry() }

  var errors = [i32(0); lane_count]
  for k in 0..lane_count { errors[k] = forecast[k] - sold[k] }
  small =
    masks.bitmask_x16(k => (errors[k].abs() < small_error) & (max(forecast[k], sold[k]) != large))
  for k in 0..lane_count {
    errors[k] = if ((cases & small) >> k) & 1 == 1 { errors[k] } else { 0 }
  }

  for k in 0..lane_count { @absolute[k] += errors[k].abs() }
  for k in 0..lane_count { @bias[k] += errors[k] }
  for k in 0..lane_count { @squared[k] += u64(Int(errors[k]) * Int(errors[k])) }
  @pending += 1

  each_lane(cases & ~small, lane => {
    hint.cold_path()
    (predicted, actual) = exact(lane)
    @add_exactly(lane, predicted, actual)
  })
}

fn LaneTotals.add_exactly(edit self, lane: Lane, forecast: Quantity, sold: Quantity) {
  @carried.grow_to(lane_count, Totals {})
  @carried[lane].add(plain_errors([forecast], [sold]))
}

fn LaneTotals.carry(edit self) {
  hint.no_inline()
  @carried.grow_to(lane_count, Totals {})
  for lane in 0..lane_count { @carried[lane] = @total(lane) }
  (@absolute, @bias, @squared, @pending) = ([0; lane_count], [0; lane_count], [0; lane_count], 0)
}
