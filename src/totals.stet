// Totals a forecast's errors with vector instructions, exactly.
import ./figures { Lane, Lanes, Tile, each_lane, lane_count, large }
import ./quantity { Quantity }

// An error is the forecast minus what sold, so a positive bias means that forecasts ran high.
// `absolute` and `bias` are in thousandths of a unit, and `squared` is in millionths.
pub data Totals { absolute: i128 = 0, squared: i128 = 0, bias: i128 = 0 }

pub fn Totals.add(edit self, other: Totals) {
  @absolute += other.absolute
  @squared += other.squared
  @bias += other.bias
}

// What the totals are, by definition.
pub fn plain_errors(forecast: [Quantity], sold: [Quantity]) -> Totals {
  require forecast.size == sold.size

  var absolute: i128 = 0, squared: i128 = 0, bias: i128 = 0
  for i in 0..forecast.size {
    error = i128(forecast[i] - sold[i])
    absolute += error.abs()
    squared += error * error
    bias += error
  }

  Totals { absolute, squared, bias }
}

// A vector adds up errors that are under this size, which is about 16,000 units, and only so many
// of them that a lane can't overflow.
const small_error = 1 << 24
const max_count = 127
type SmallError = i32 where -small_error < it < small_error

type SmallSums {
  absolute: [u32; lane_count] = [0; lane_count],
  bias: [i32; lane_count] = [0; lane_count],
  squared: [u64; lane_count] = [0; lane_count],
  count: Int where 0 <= it <= max_count = 0,
}
  where every k in 0..lane_count { absolute[k] <= count * small_error },
    every k in 0..lane_count { -count * small_error <= bias[k] <= count * small_error },
    every k in 0..lane_count { squared[k] <= count * (small_error * small_error) }

inline fn SmallSums.add(edit self, errors: [SmallError; lane_count]) {
  require @count < max_count
  claim every k in 0..lane_count { @absolute[k] == old @absolute[k] + errors[k].abs() }
  claim every k in 0..lane_count { @bias[k] == old @bias[k] + errors[k] }
  claim every k in 0..lane_count {
    @squared[k] == old @squared[k] + Int(errors[k]) * Int(errors[k])
  }

  for k in 0..lane_count { @absolute[k] += errors[k].abs() }
  for k in 0..lane_count { @bias[k] += errors[k] }
  for k in 0..lane_count { @squared[k] += u64(Int(errors[k]) * Int(errors[k])) }
  @count += 1
}

// A separate total in each lane. `carried` is empty, or has the rest of each lane's total.
pub type LaneTotals { small: SmallSums = SmallSums {}, carried: List<Totals> = [] }

pub fn LaneTotals.new() -> LaneTotals { LaneTotals {} }

pub fn LaneTotals.total(self, lane: Lane) -> Totals {
  var sum = if @carried.is_empty() { Totals {} } else { @carried[lane] }
  sum.add(Totals {
    absolute: @small.absolute[lane],
    squared: @small.squared[lane],
    bias: @small.bias[lane],
  })

  sum
}

// Adds the errors in the lanes of `cases`, where both tiles have to be known. `exact` gives a
// lane's forecast and sales, and is only asked where they're too large for the vector.
pub inline fn LaneTotals.add(
  edit self,
  forecast: Tile,
  sold: Tile,
  cases: Lanes,
  exact: fn(Lane) -> (Quantity, Quantity),
) {
  if @small.count == max_count { @carry() }

  var errors: [SmallError; lane_count] = [0; lane_count], others: Lanes = 0
  for k in 0..lane_count {
    error = forecast[k] - sold[k]
    is_case = (cases >> k) & 1 == 1
    is_small = (error.abs() < small_error) & (sold[k] < large - small_error)
    errors[k] = if is_case & is_small { error } else { 0 }
    others |= if is_small { 0 } else { u16(1) << k }
  }

  @small.add(errors)
  each_lane(cases & others, lane => {
    (predicted, actual) = exact(lane)
    @add_exactly(lane, predicted, actual)
  })
}

fn LaneTotals.add_exactly(edit self, lane: Lane, forecast: Quantity, sold: Quantity) {
  @carried.grow_to(lane_count, Totals {})
  @carried[lane].add(one_error(forecast, sold))
}

fn one_error(forecast: Quantity, sold: Quantity) -> Totals {
  claim if plain_errors([forecast], [sold]) returns exact { result == exact }

  error = i128(forecast - sold)
  Totals { absolute: error.abs(), squared: error * error, bias: error }
}

fn LaneTotals.carry(edit self) {
  claim @small.count == 0

  @carried.grow_to(lane_count, Totals {})
  for lane in 0..lane_count { @carried[lane] = @total(lane) }
  @small = SmallSums {}
}
