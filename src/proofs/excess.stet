// The definitions and lemmas behind the claims in excess.stet. Each list has a term for each lane.
part of excess

spec fn tile_term(forecast: Int, baseline: Int, sold: Int, loss: Loss) -> Int {
  opaque
  difference(sums_of_error(forecast - sold), sums_of_error(baseline - sold), loss)
}

spec fn tile_excess(forecast: Tile, baseline: Tile, sold: Tile, cases: Lanes, loss: Loss) -> [Int] {
  opaque

  claim result.size == lane_count
  claim every k in 0..lane_count {
    result[k]
      == if has_lane(cases, k) { tile_term(forecast[k], baseline[k], sold[k], loss) } else { 0 }
  }

  range_list(0, lane_count).map(k => if has_lane(cases, k) {
    tile_term(forecast[k], baseline[k], sold[k], loss)
  } else {
    0
  })
}

pub spec fn run_excess(contest: Contest, placed: Placed, lanes: Lanes, loss: Loss) -> [Int] {
  opaque

  claim result.size == lane_count
  claim every k in 0..lane_count {
    result[k]
      == if has_lane(lanes, k) {
        excess_at(contest, k, contest.batch.units.value(placed.tile_at() + k), loss)
      } else {
        0
      }
  }

  range_list(0, lane_count).map(k => if has_lane(lanes, k) {
    excess_at(contest, k, contest.batch.units.value(placed.tile_at() + k), loss)
  } else {
    0
  })
}

// A method's excess in those of the lanes whose figure is in the first `done` runs.
pub spec fn method_excess(
  contest: Contest,
  method: u32,
  lanes: Lanes,
  loss: Loss,
  done: Int,
) -> [Int] {
  opaque

  claim result.size == lane_count
  claim every k in 0..lane_count {
    result[k]
      == if has_lane(lanes, k) and first_run(contest.runs, method, k) < done {
        excess_at(contest, k, contest.figure(method, k), loss)
      } else {
        0
      }
  }

  range_list(0, lane_count)
    .map(k => if has_lane(lanes, k) and first_run(contest.runs, method, k) < done {
      excess_at(contest, k, contest.figure(method, k), loss)
    } else {
      0
    })
}

proof fn squares_differ(a: Int, b: Int) {
  claim a * a - b * b == (a.abs() - b.abs()) * (a.abs() + b.abs())
}

pub proof fn sums_add(whole: [Int], a: [Int], b: [Int]) {
  require a.size == whole.size, b.size == whole.size
  require every k in 0..whole.size { whole[k] == a[k] + b[k] }
  claim whole.sum() == a.sum() + b.sum()

  if whole.size > 0 { sums_add(whole[1..], a[1..], b[1..]) }
}

// A run adds to its own method's excess, and to no other's.
pub proof fn one_more_run(
  contest: Contest,
  i: Int,
  standing: Standing,
  rival: Int,
  method: u32,
  lanes: Lanes,
  loss: Loss,
) {
  require 0 <= i < contest.runs.size, contest.stands(i, standing, rival, method)

  spec (after, before) = (
    method_excess(contest, method, lanes, loss, i + 1),
    method_excess(contest, method, lanes, loss, i),
  )
  spec added = run_excess(contest, contest.runs[i], standing.lanes & lanes, loss)
  claim after.sum()
    == before.sum()
      + if standing.rival == rival and standing.lanes & lanes != 0 { added.sum() } else { 0 }

  if standing.rival == rival and standing.lanes & lanes != 0 {
    sums_add(after, before, added)
  } else {
    prove after == before
  }
}

pub proof fn own_cases_split(contest: Contest, method: u32, shared: Lanes, loss: Loss) {
  spec inside = method_excess(contest, method, shared, loss, contest.runs.size)
  spec outside = method_excess(contest, method, ~shared, loss, contest.runs.size)
  claim own_excess(contest, method, loss) == inside.sum() + outside.sum()

  sums_add(
    range_list(0, lane_count).map(k => excess_at(contest, k, contest.figure(method, k), loss)),
    inside,
    outside,
  )
}

// Where no code is `large`, the codes are the figures.
proof fn tiles_agree(
  contest: Contest,
  placed: Placed,
  forecast: Tile,
  baseline: Tile,
  cases: Lanes,
  loss: Loss,
) {
  require every k in 0..lane_count {
    if has_lane(cases, k) {
      contest.batch.units.value(placed.tile_at() + k) == Quantity.of(forecast[k])
        and contest.repeated_sale(k) == Quantity.of(baseline[k])
        and contest.sale(k) == Quantity.of(contest.sold[k])
    }
  }

  claim tile_excess(forecast, baseline, contest.sold, cases, loss)
    == run_excess(contest, placed, cases, loss)
}
