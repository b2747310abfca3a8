// Totals a forecast's errors with vector instructions, exactly.
import masks
import ./figures { Lane, Lanes, Tile, has_lane, lane_count, large }
import ./quantity { Quantity }

// An error is the forecast minus what sold, so a positive bias means that forecasts ran high.
// `absolute` and `bias` are in thousandths of a unit, and `squared` is in millionths.
pub data Totals { absolute: i128 = 0, squared: i128 = 0, bias: i128 = 0 }

// Totals as arithmetic has them, with no limit.
pub spec data Sums { absolute: Int = 0, squared: Int = 0, bias: Int = 0 }

pub spec fn Sums.plus(self, other: Sums) -> Sums {
  Sums {
    absolute: @absolute + other.absolute,
    squared: @squared + other.squared,
    bias: @bias + other.bias,
  }
}

pub spec fn sums_of_error(error: Int) -> Sums {
  Sums { absolute: error.abs(), squared: error * error, bias: error }
}

pub spec fn sums_of(errors: [Int]) -> Sums {
  last = errors.last() else return Sums {}
  sums_of(errors[..errors.size - 1]).plus(sums_of_error(last))
}

pub spec fn Totals.sums(self) -> Sums {
  Sums { absolute: Int(@absolute), squared: Int(@squared), bias: Int(@bias) }
}

pub fn Totals.add(edit self, other: Totals) {
  claim @sums() == (old self).sums().plus(other.sums())

  @absolute += other.absolute
  @squared += other.squared
  @bias += other.bias
}

// What the totals are, by definition.
pub fn plain_errors(forecast: [Quantity], sold: [Quantity]) -> Totals {
  require forecast.size == sold.size
  spec errors = range_list(0, sold.size).map(i => forecast[i] - sold[i])
  claim result.sums() == sums_of(errors)

  var absolute: i128 = 0, squared: i128 = 0, bias: i128 = 0
  for i in 0..forecast.size {
    invariant Totals { absolute, squared, bias }.sums() == sums_of(errors[..i])

    error = i128(forecast[i] - sold[i])
    absolute += error.abs()
    squared += error * error
    bias += error
  }

  Totals { absolute, squared, bias }
}

// A lane's running totals take errors under this size, which is about 16,000 units. `max_count` of
// those fit in its 32 bits, and then they're carried.
const running_error_limit = 1 << 24
const max_count = 127
type RunningError = i32 where -running_error_limit < it < running_error_limit

type SmallSums {
  absolute: [u32; lane_count] = [0; lane_count],
  bias: [i32; lane_count] = [0; lane_count],
  squared: [u64; lane_count] = [0; lane_count],
  count: Int where 0 <= it <= max_count = 0,
}
  where every k in 0..lane_count { absolute[k] <= count * running_error_limit },
    every k in 0..lane_count {
      -count * running_error_limit <= bias[k] <= count * running_error_limit
    },
    every k in 0..lane_count {
      squared[k] <= count * (running_error_limit * running_error_limit)
    }

inline fn SmallSums.add(edit self, errors: [RunningError; lane_count]) {
  require @count < max_count
  claim every k in 0..lane_count { @absolute[k] == old @absolute[k] + errors[k].abs() }
  claim every k in 0..lane_count { @bias[k] == old @bias[k] + errors[k] }
  claim every k in 0..lane_count {
    @squared[k] == old @squared[k] + Int(errors[k]) * Int(errors[k])
  }

  for k in 0..lane_count { @absolute[k] += errors[k].abs() }
  for k in 0..lane_count { @bias[k] += errors[k] }
  for k in 0..lane_count { @squared[k] += u64(Int(errors[k]) * Int(errors[k])) }
  @count += 1
}

// A separate total in each lane. `carried` is empty, or has the rest of each lane's total.
pub type LaneTotals { small: SmallSums = SmallSums {}, carried: List<Totals> = [] }
  claim @carried.is_empty() or @carried.size == lane_count

pub spec fn LaneTotals.sums(self, lane: Lane) -> Sums {
  carried = if lane < @carried.size { @carried[lane].sums() } else { Sums {} }
  carried.plus(Sums {
    absolute: @small.absolute[lane],
    squared: Int(@small.squared[lane]),
    bias: @small.bias[lane],
  })
}

pub fn LaneTotals.new() -> LaneTotals {
  claim every lane in 0..lane_count { result.sums(lane) == Sums {} }

  LaneTotals {}
}

pub fn LaneTotals.total(self, lane: Lane) -> Totals {
  claim result.sums() == @sums(lane)

  var sum = if @carried.is_empty() { Totals {} } else { @carried[lane] }
  sum.add(Totals {
    absolute: @small.absolute[lane],
    squared: @small.squared[lane],
    bias: @small.bias[lane],
  })

  sum
}

spec fn LaneTotals.has_gained(self, before: LaneTotals, lane: Lane, error: Int) -> Bool {
  @sums(lane) == before.sums(lane).plus(sums_of_error(error))
}

// Adds the errors in the lanes of `cases`, where both tiles have to be known. `exact` gives a
// lane's forecast and sales, and is only asked where they're too large for the vector.
pub inline fn LaneTotals.add(
  edit self,
  forecast: Tile,
  sold: Tile,
  cases: Lanes,
  exact: fn(Lane) -> (Quantity?, Quantity?),
) {
  claim every k in 0..lane_count {
    if has_lane(cases, k) {
      (forecast[k] != large
          and sold[k] != large
          and @has_gained(old self, k, forecast[k] - sold[k]))
        or (exact(k) is (some(predicted), some(actual))
          and @has_gained(old self, k, predicted - actual))
    }
  }

  claim every k in 0..lane_count { has_lane(cases, k) or @sums(k) == (old self).sums(k) }

  others = @add_small(forecast, sold, cases)
  spec small_added = self
  var rest = u64(others)
  while rest != 0 {
    invariant every k in 0..64 {
      if has_bit(rest, k) { has_lane(others, k) }
    }

    invariant every k in 0..lane_count {
      if has_lane(others, k) and not has_bit(rest, k) {
        exact(k) is (some(predicted), some(actual))
          and @has_gained(small_added, k, predicted - actual)
      } else {
        @sums(k) == small_added.sums(k)
      }
    }

    lane = masks.first_set_bit(rest)
    (some(predicted), some(actual)) = exact(lane) else panic("a case has both figures")
    @add_exactly(lane, predicted, actual)
    rest = masks.clear_first_set_bit(rest)
  }
}

// Adds the errors that the vector can take, and returns the other cases.
inline fn LaneTotals.add_small(edit self, forecast: Tile, sold: Tile, cases: Lanes) -> Lanes {
  claim every k in 0..lane_count {
    if has_lane(result, k) { has_lane(cases, k) }
  }

  claim every k in 0..lane_count {
    if has_lane(cases, k) and not has_lane(result, k) {
      forecast[k] != large and sold[k] != large and @has_gained(old self, k, forecast[k] - sold[k])
    } else {
      @sums(k) == (old self).sums(k)
    }
  }

  if @small.count == max_count { @carry() }

  var errors: [RunningError; lane_count] = [0; lane_count], others: Lanes = 0
  for k in 0..lane_count {
    invariant every j in 0..lane_count {
      has_lane(others, j) == (j < k and not fits_vector(forecast[j], sold[j]))
    }

    invariant every j in 0..k {
      errors[j]
        == if has_lane(cases, j) and fits_vector(forecast[j], sold[j]) {
          forecast[j] - sold[j]
        } else {
          0
        }
    }

    error = forecast[k] - sold[k]
    is_case = (cases >> k) & 1 == 1
    is_small = (error.abs() < running_error_limit) & (sold[k] < large - running_error_limit)
    errors[k] = if is_case & is_small { error } else { 0 }
    others |= if is_small { 0 } else { u16(1) << k }
  }

  @small.add(errors)
  cases & others
}

spec fn fits_vector(forecast: Int, sold: Int) -> Bool {
  (forecast - sold).abs() < running_error_limit and sold < large - running_error_limit
}

fn LaneTotals.add_exactly(edit self, lane: Lane, forecast: Quantity, sold: Quantity) {
  claim @sums(lane) == (old self).sums(lane).plus(sums_of_error(forecast - sold))
  claim every k in 0..lane_count { k == lane or @sums(k) == (old self).sums(k) }

  @carried.grow_to(lane_count, Totals {})
  @carried[lane].add(one_error(forecast, sold))
}

pub fn one_error(forecast: Quantity, sold: Quantity) -> Totals {
  claim if plain_errors([forecast], [sold]) returns exact { result == exact }
  claim result.sums() == sums_of_error(forecast - sold)

  error = i128(forecast - sold)
  Totals { absolute: error.abs(), squared: error * error, bias: error }
}

fn LaneTotals.carry(edit self) {
  claim @small.count == 0
  claim every k in 0..lane_count { @sums(k) == (old self).sums(k) }

  @carried.grow_to(lane_count, Totals {})
  for lane in 0..lane_count {
    // The lanes so far have their whole totals in `carried`, and the others are as they were.
    invariant every k in 0..lane { @carried[k].sums() == (old self).sums(k) }
    invariant every k in lane..lane_count { @sums(k) == (old self).sums(k) }

    @carried[lane] = @total(lane)
  }

  @small = SmallSums {}
}
