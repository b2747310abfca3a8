// Sets a method against the baseline on its own cases, which are all those with sales, a baseline
// and its prediction, whether or not its rivals matched them.
part proofs/excess

import ./batches { Placed }
import ./contests { Contest, Standing, first_run }
import ./figures { Lane, Lanes, Tile, has_lane, known_lanes, lane_count, large }
import ./quantity { Quantity }
import ./totals { Sums, Totals, one_error, sums_of_error }

// A method's errors minus the baseline's, in the units of Totals.
pub data Excess { absolute: i128 = 0, squared: i128 = 0 }

// The two ways in which a method can lose, so that a claim can be about both.
pub type Loss = absolute | squared

pub spec fn Excess.value(self, loss: Loss) -> Int {
  if loss is :absolute { Int(@absolute) } else { Int(@squared) }
}

pub spec fn difference(method: Sums, baseline: Sums, loss: Loss) -> Int {
  if loss is :absolute {
    method.absolute - baseline.absolute
  } else {
    method.squared - baseline.squared
  }
}

// A figure's excess in one lane, or 0 unless there's a figure, a baseline and sales.
pub spec fn excess_at(contest: Contest, lane: Lane, figure: Quantity?, loss: Loss) -> Int {
  opaque
  (some(forecast), some(baseline), some(sold)) =
    (figure, contest.repeated_sale(lane), contest.sale(lane)) else return 0
  difference(sums_of_error(forecast - sold), sums_of_error(baseline - sold), loss)
}

// A method's excess over all of its own cases in the contest.
pub spec fn own_excess(contest: Contest, method: u32, loss: Loss) -> Int {
  opaque
  range_list(0, lane_count).map(k => excess_at(contest, k, contest.figure(method, k), loss)).sum()
}

pub fn Excess.between(method: Totals, baseline: Totals) -> Excess {
  claim every loss: Loss {
    result.value(loss) == difference(method.sums(), baseline.sums(), loss)
  }

  Excess {
    absolute: method.absolute - baseline.absolute,
    squared: method.squared - baseline.squared,
  }
}

pub inline fn Excess.plus(self, other: Excess) -> Excess {
  claim every loss: Loss { result.value(loss) == @value(loss) + other.value(loss) }

  Excess { absolute: @absolute + other.absolute, squared: @squared + other.squared }
}

// The excess of a run's predictions in those of the lanes that have a baseline.
pub inline fn excess_of(contest: Contest, placed: Placed, lanes: Lanes) -> Excess {
  proved require contest.batch.locates(placed)
  proved require every k in 0..lane_count {
    if has_lane(lanes, k) {
      has_lane(placed.run.lanes, k) and contest.sale(k) is not none
    }
  }

  claim every loss: Loss {
    result.value(loss) == run_excess(contest, placed, lanes, loss).sum()
  }

  baseline = contest.baseline()
  cases = lanes & known_lanes(baseline)
  forecast = contest.batch.units.tile(placed.tile_at())
  prove every loss: Loss {
    run_excess(contest, placed, cases, loss) == run_excess(contest, placed, lanes, loss)
  }

  total = small_excess(forecast, baseline, contest.sold, cases)
    else return exact_excess(contest, placed, cases)
  prove every loss: Loss {
    tile_excess(forecast, baseline, contest.sold, cases, loss)
      == run_excess(contest, placed, cases, loss)
  } by {
    tiles_agree(contest, placed, forecast, baseline, cases, loss)
  }

  total
}

// One tile's errors are added up across its 16 lanes, which fits in 32 bits if each is under this
// size. That's about 130,000 units.
const tile_error_limit = 1 << 27

// Returns none if a case's figures are too large for the vector.
inline fn small_excess(forecast: Tile, baseline: Tile, sold: Tile, cases: Lanes) -> Excess? {
  claim if result is some(total) {
    (every k in 0..lane_count {
      if has_lane(cases, k) {
        forecast[k] != large and baseline[k] != large and sold[k] != large
      }
    })
      and every loss: Loss {
        total.value(loss) == tile_excess(forecast, baseline, sold, cases, loss).sum()
      }
  }

  var ours: [TileError; lane_count] = [0; lane_count], others: Lanes = 0
  var theirs: [TileError; lane_count] = [0; lane_count]
  for k in 0..lane_count {
    invariant every j in 0..lane_count {
      has_lane(others, j) == (j < k and not fits_vector(forecast[j], baseline[j], sold[j]))
    }

    invariant every j in 0..k {
      (Int(ours[j]), Int(theirs[j]))
        == if has_lane(cases, j) and fits_vector(forecast[j], baseline[j], sold[j]) {
          ((Int(forecast[j]) - sold[j]).abs(), (Int(baseline[j]) - sold[j]).abs())
        } else {
          (0, 0)
        }
    }

    (error, base) = ((forecast[k] - sold[k]).abs(), (baseline[k] - sold[k]).abs())
    is_case = (cases >> k) & 1 == 1
    is_small =
      (error < tile_error_limit) & (base < tile_error_limit) & (sold[k] < large - tile_error_limit)
    ours[k] = if is_case & is_small { i32(error) } else { 0 }
    theirs[k] = if is_case & is_small { i32(base) } else { 0 }
    others |= if is_small { 0 } else { u16(1) << k }
  }

  if cases & others != 0 { return none }

  spec (absolutes, squares) = (
    tile_excess(forecast, baseline, sold, cases, :absolute),
    tile_excess(forecast, baseline, sold, cases, :squared),
  )
  prove every k in 0..lane_count { absolutes[k] == ours[k] - theirs[k] }
  prove every k in 0..lane_count {
    squares[k] == (ours[k] - theirs[k]) * (ours[k] + theirs[k])
  } by {
    squares_differ(Int(forecast[k]) - sold[k], Int(baseline[k]) - sold[k])
  }

  var absolute: i32 = 0, squared = 0
  for k in 0..lane_count { absolute += ours[k] - theirs[k] }

  for k in 0..lane_count {
    invariant squared == squares[..k].sum()

    squared += Int(ours[k] - theirs[k]) * Int(ours[k] + theirs[k])
  }

  Excess { absolute, squared }
}

spec fn fits_vector(forecast: Int, baseline: Int, sold: Int) -> Bool {
  (forecast - sold).abs() < tile_error_limit
    and (baseline - sold).abs() < tile_error_limit
    and sold < large - tile_error_limit
}

type TileError = i32 where 0 <= it < tile_error_limit

fn exact_excess(contest: Contest, placed: Placed, cases: Lanes) -> Excess {
  claim every loss: Loss {
    result.value(loss) == run_excess(contest, placed, cases, loss).sum()
  }

  var total = Excess {}
  for lane in 0..lane_count {
    invariant every loss: Loss {
      total.value(loss) == run_excess(contest, placed, cases, loss)[..lane].sum()
    }

    if (cases >> lane) & 1 == 0 { continue }
    (some(forecast), some(baseline), some(sold)) = (
      contest.batch.units.get(placed.tile_at() + lane),
      contest.repeated_units(lane),
      contest.units_sold(lane),
    ) else panic("a case has all three figures")
    total = total.plus(Excess.between(one_error(forecast, sold), one_error(baseline, sold)))
  }

  total
}
