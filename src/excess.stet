// Sets a method against the baseline on its own cases, which are all those with sales, a baseline
// and its prediction, whether or not its rivals matched them.
import ./batches { Placed }
import ./contests { Contest }
import ./figures { Lanes, Tile, known_lanes, lane_count, large }
import ./totals { Totals, one_error }

// A method's errors minus the baseline's, in the units of Totals.
pub data Excess { absolute: i128 = 0, squared: i128 = 0 }

pub fn Excess.between(method: Totals, baseline: Totals) -> Excess {
  Excess {
    absolute: method.absolute - baseline.absolute,
    squared: method.squared - baseline.squared,
  }
}

pub inline fn Excess.plus(self, other: Excess) -> Excess {
  Excess { absolute: @absolute + other.absolute, squared: @squared + other.squared }
}

// Whether the method has no more error than the baseline, by either measure.
pub fn Excess.holds_up(self) -> Bool { @absolute <= 0 and @squared <= 0 }

// The excess of a run's predictions in those of the lanes that have a baseline.
pub inline fn excess_of(contest: Contest, placed: Placed, lanes: Lanes) -> Excess {
  baseline = contest.baseline()
  cases = lanes & known_lanes(baseline)
  forecast = contest.batch.units.tile(placed.tile_at())
  small_excess(forecast, baseline, contest.sold, cases) else exact_excess(contest, placed, cases)
}

// Errors under this size, which is about 130,000 units, can be added up across a vector.
const small_error = 1 << 27

// Returns none if a case's figures are too large for the vector.
inline fn small_excess(forecast: Tile, baseline: Tile, sold: Tile, cases: Lanes) -> Excess? {
  var ours: [SmallError; lane_count] = [0; lane_count], others: Lanes = 0
  var theirs: [SmallError; lane_count] = [0; lane_count]
  for k in 0..lane_count {
    (error, base) = ((forecast[k] - sold[k]).abs(), (baseline[k] - sold[k]).abs())
    is_case = (cases >> k) & 1 == 1
    is_small = (error < small_error) & (base < small_error) & (sold[k] < large - small_error)
    ours[k] = if is_case & is_small { i32(error) } else { 0 }
    theirs[k] = if is_case & is_small { i32(base) } else { 0 }
    others |= if is_small { 0 } else { u16(1) << k }
  }

  if cases & others != 0 { return none }

  var absolute: i32 = 0, squared = 0
  for k in 0..lane_count { absolute += ours[k] - theirs[k] }
  for k in 0..lane_count {
    squared += Int(ours[k] - theirs[k]) * Int(ours[k] + theirs[k])
  }

  Excess { absolute, squared }
}

type SmallError = i32 where 0 <= it < small_error

fn exact_excess(contest: Contest, placed: Placed, cases: Lanes) -> Excess {
  var total = Excess {}
  for lane in 0..lane_count {
    if (cases >> lane) & 1 == 0 { continue }
    (some(forecast), some(baseline), some(sold)) = (
      contest.batch.units.get(placed.tile_at() + lane),
      contest.repeated_units(lane),
      contest.units_sold(lane),
    ) else panic("a case has all three figures")
    total = total.plus(Excess.between(one_error(forecast, sold), one_error(baseline, sold)))
  }

  total
}
