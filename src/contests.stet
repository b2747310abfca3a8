// Lines up one product's predictions with its sales and its baseline, with a lead time in each
// lane.
part proofs/contests

import ./batches { Batch, Label, Placed, Run, lead_at }
import ./calendar { Period, Season, last_season }
import ./figures {
  Lane, Lanes, Tile, all_lanes, code_for, code_of, has_lane, is_empty_without_lanes, known_lanes,
  lane_count, lanes_between, lanes_within, large, unknown,
}
import ./quantity { Quantity }
import ./sales { Product, Sales }

// One product's block of lead times, in one period of issue. Each lane is a case.
pub data Place { product: u32, issue: Period, block: i32 }

pub inline fn Place.period(self, lane: Lane) -> Int {
  claim every run: Run {
    if run.block == @block { result == @issue + run.label(lane).lead }
  }

  @issue + lead_at(@block, lane)
}

// The lanes that are about this period or a later one.
pub inline fn Place.lanes_from(self, period: Int) -> Lanes {
  claim every k in 0..lane_count { has_lane(result, k) == (@period(k) >= period) }

  lanes_between((period - @period(0)).clamp(0, lane_count), lane_count)
}

// The latest period before that of issue that's a whole number of seasons before the lane's.
pub spec fn Place.season_before(self, lane: Lane, season: Season) -> Int {
  claim @issue - season <= result < @issue and (@period(lane) - result) % season == 0

  @period(lane) - (lead_at(@block, lane).floor_div(season) + 1) * season
}

// The period whose sales the baseline repeats, which was over before the period of issue.
inline fn Place.repeated(self, lane: Lane, season: Season) -> Int {
  claim result < @issue
  claim result == @season_before(lane, season)

  last_season(@period(lane), lead_at(@block, lane), season)
}

pub spec fn has_run(runs: [Placed], run: Run) -> Bool {
  any placed in runs { placed.run == run }
}

// These are all of the batch's runs for the place, by method and then starting with the latest.
pub spec fn are_runs_of(runs: [Placed], place: Place, batch: Batch) -> Bool {
  (every placed in runs {
    placed.run.product == place.product
      and placed.run.block == place.block
      and batch.locates(placed)
  })
    and (every run in batch.runs {
      if run.product == place.product and run.block == place.block { has_run(runs, run) }
    })
    and every j in 0..runs.size {
      every i in 0..j { may_precede(runs[i].run, runs[j].run) }
    }
}

spec fn may_precede(run: Run, next: Run) -> Bool {
  run.method < next.method or (run.method == next.method and run.issued >= next.issued)
}

// A place's runs and sales. It only knows the sales in `scope`, so no other lane can have a case,
// or make a method a rival.
pub type Contest {
  pub readonly place: Place,
  pub readonly season: Season,
  pub readonly product: read Product,
  pub readonly runs: [Placed],
  pub readonly batch: read Batch,
  pub readonly scope: Lanes,
  pub readonly sold: Tile,
}
  claim are_runs_of(@runs, @place, @batch)
  claim every lane in 0..lane_count {
    @sold[lane]
      == if has_lane(@scope, lane) {
        code_for(@product.history.sale(@place.period(lane)))
      } else {
        unknown
      }
  }

pub inline fn Contest.new(
  place: Place,
  season: Season,
  runs: [Placed],
  batch: read Batch,
  sales: read Sales,
) -> Contest {
  proved require are_runs_of(runs, place, batch)
  claim result.place == place and result.season == season and result.runs == runs
  claim identical(result.batch, batch) and result.scope == all_lanes

  // The predictions meet the sales of their own product.
  claim place.product < sales.products.size
    and identical(result.product, sales.products[place.product])

  product = sales.products[place.product]
  sold = product.history.tile(place.period(0))
  Contest { place, season, product, runs, batch, scope: all_lanes, sold }
}

// The same contest, in just these of its lanes.
pub inline fn Contest.within(self, lanes: Lanes) -> Contest {
  claim result.place == @place and result.season == @season and result.runs == @runs
  claim identical(result.batch, @batch) and identical(result.product, @product)
  claim result.scope == @scope & lanes

  var sold: Tile = [unknown; lane_count]
  for k in 0..lane_count {
    sold[k] = if (lanes >> k) & 1 == 1 { @sold[k] } else { unknown }
  }

  Contest { ..self, scope: @scope & lanes, sold }
}

pub spec fn Contest.sale(self, lane: Lane) -> Quantity? {
  if has_lane(@scope, lane) { @product.history.sale(@place.period(lane)) } else { none }
}

pub spec fn Contest.repeated_sale(self, lane: Lane) -> Quantity? {
  @product.history.sale(@place.season_before(lane, @season))
}

pub inline fn Contest.with_sales(self) -> Lanes {
  claim every lane in 0..lane_count { has_lane(result, lane) == (@sale(lane) is not none) }

  known_lanes(@sold)
}

pub inline fn Contest.baseline(self) -> Tile {
  claim every lane in 0..lane_count { result[lane] == code_for(@repeated_sale(lane)) }

  // Unless the lead times reach a whole number of seasons, the periods are consecutive.
  first = @place.repeated(0, @season)
  if first + lane_count <= @place.issue { return @product.history.tile(first) }

  var tile: Tile = [unknown; lane_count]
  for lane in 0..lane_count { tile[lane] = code_of(@repeated_units(lane)) }

  tile
}

pub inline fn Contest.repeated_units(self, lane: Lane) -> Quantity? {
  claim result == @repeated_sale(lane)

  @product.history.units(@place.repeated(lane, @season))
}

pub inline fn Contest.units_sold(self, lane: Lane) -> Quantity? {
  claim result == @sale(lane)

  if unknown < @sold[lane] < large {
    Int(@sold[lane])
  } else if @sold[lane] == unknown {
    none
  } else {
    @product.history.units(@place.period(lane))
  }
}

pub spec fn predicts(run: Run, method: u32, lane: Int) -> Bool {
  run.method == method and has_lane(run.lanes, lane)
}

// The position of the first run in which the method predicts this lane, or else the runs' size.
pub spec fn first_run(runs: [Placed], method: u32, lane: Int) -> Int {
  opaque

  claim 0 <= result <= runs.size
  claim result == runs.size or predicts(runs[result].run, method, lane)
  claim every i in 0..result { not predicts(runs[i].run, method, lane) }

  runs.find_where(placed => predicts(placed.run, method, lane)) else runs.size
}

// The figure that the method is scored on in this lane, if it has one.
pub spec fn Contest.figure(self, method: u32, lane: Lane) -> Quantity? {
  opaque

  claim (result is not none) == (first_run(@runs, method, lane) < @runs.size)

  placed = @runs.get(first_run(@runs, method, lane)) else return none
  @batch.units.value(placed.tile_at() + lane)
}

// If the batch has a method's prediction for a case, the figure that's scored is one of that
// method's for the same product and lead time, and wasn't issued any earlier.
pub proof fn latest_prediction_counts(contest: Contest, run: Run, lane: Lane) {
  spec batch = contest.batch

  require batch.runs.has(run), has_lane(run.lanes, lane)
  require run.product == contest.place.product, run.block == contest.place.block

  claim contest.figure(run.method, lane) is not none
  claim any at, label in batch.labels() {
    contest.figure(run.method, lane) == batch.units.value(at)
      and label.issued >= run.issued
      and Label { ..label, issued: run.issued } == run.label(lane)
  }

  first = first_run(contest.runs, run.method, lane)
  unfold batch.locates(contest.runs[first])
}

// The lanes in which a run counts, and its method's position among the group's rivals.
pub data Standing { lanes: Lanes = 0, rival: Size = 0 }

// Run `i` stands for this rival just where there are sales and it's the method's latest.
pub spec fn Contest.stands(self, i: Int, standing: Standing, rival: Int, method: u32) -> Bool {
  every lane in 0..lane_count {
    (standing.rival == rival and has_lane(standing.lanes, lane))
      == (@sale(lane) is not none and first_run(@runs, method, lane) == i)
  }
}

pub spec fn Contest.stands_as(self, methods: [u32], standing: [Standing]) -> Bool {
  standing.size == @runs.size and every rival, method in methods {
    every i in 0..@runs.size { @stands(i, standing[i], rival, method) }
  }
}

// The lane has sales, and a prediction from each of these methods.
pub spec fn Contest.is_shared(self, methods: [u32], lane: Lane) -> Bool {
  @sale(lane) is not none
    and every method in methods { first_run(@runs, method, lane) < @runs.size }
}

pub spec fn Contest.is_settled(self, methods: [u32], standing: [Standing], shared: Lanes) -> Bool {
  @stands_as(methods, standing)
    and every lane in 0..lane_count { has_lane(shared, lane) == @is_shared(methods, lane) }
}

// No run stands where it has no prediction, or there are no sales.
pub spec fn Contest.has_lanes_of(self, standing: [Standing]) -> Bool {
  standing.size == @runs.size and every i, each in standing {
    every k in 0..lane_count {
      if has_lane(each.lanes, k) { has_lane(@runs[i].run.lanes, k) and @sale(k) is not none }
    }
  }
}

pub spec fn count_standing(standing: [Standing]) -> Int {
  standing.sum(each => each.lanes.count_ones())
}

pub spec fn count_within(standing: [Standing], lanes: Lanes) -> Int {
  standing.sum(each => (each.lanes & lanes).count_ones())
}

// Each shared lane has just one standing prediction from each rival.
pub proof fn counts_shared(contest: Contest, methods: [u32], standing: [Standing], shared: Lanes) {
  require contest.is_settled(methods, standing, shared)
  require every each in standing { each.rival < methods.size }
  claim count_within(standing, shared) == shared.count_ones() * methods.size

  prove every i, each in standing { lanes_of(standing[..i], each.rival) & each.lanes == 0 } by {
    lanes_so_far(contest, methods, standing, each.rival, i)
    is_empty_without_lanes(lanes_of(standing[..i], each.rival) & each.lanes)
  }

  counts_by_rival(standing, methods.size, shared)
  prove every rival in 0..methods.size {
    count_for(standing, rival, shared) == shared.count_ones()
  } by {
    lanes_so_far(contest, methods, standing, rival, standing.size)
    lanes_within(shared, lanes_of(standing, rival))
  }
}
