// Predictions, packed as runs of consecutive dates.
//
// Predictions only replace or rival each other if they have the same product and period of issue.
// So a batch, which has all those of one such period for a band of products, can be scored by
// itself.
import ./calendar { Lead, Period }
import ./figures { Figures, Lane, Lanes, lane_count, lanes_between }
import ./quantity { Quantity }

pub data Slot { issue: Period, band: Size }

// The products `first..end`.
pub data Band { first: u32, end: u32 }

// Lead times are cut into blocks, with one in each lane. Block 0 has the lead times 1 to 16.
pub inline fn block_of(lead: Int) -> Int { (lead - 1).floor_div(lane_count) }
pub inline fn lane_of(lead: Int) -> Lane { (lead - 1).floor_mod(lane_count) }
pub inline fn lead_at(block: i32, lane: Lane) -> Int { Int(block) * lane_count + lane + 1 }

// What a method predicted on one day for one product, at consecutive lead times of one block. It
// has a figure for each of `lanes`, and an override for each of `overridden`.
pub data Run { product: u32, method: u32, issued: i32, block: i32, lanes: Lanes, overridden: Lanes }

// The runs' figures follow each other in `units`, and their overrides in `overrides`.
pub data Batch { runs: List<Run> = [], units: Figures = Figures(), overrides: Figures = Figures() }

pub data Prediction {
  product: u32,
  method: u32,
  issued: i32,
  lead: Lead,
  units: Quantity,
  override: Quantity?,
}

pub inline fn Batch.add(edit self, prediction: Prediction) {
  Prediction { product, method, issued, lead, units, override } = prediction
  (block, lanes) = (i32(block_of(lead)), u16(1) << lane_of(lead))
  overridden: Lanes = if override is none { 0 } else { lanes }
  @units.push(units)
  if override is some(final) { @overrides.push(final) }

  if edit @runs.last() is some(last)
      and (last.product, last.method, last.issued, last.block) == (product, method, issued, block)
      and last.lanes.bit_width() == lane_of(lead) {
    last.lanes |= lanes
    last.overridden |= overridden
  } else {
    @runs.push(Run { product, method, issued, block, lanes, overridden })
  }
}

// Adds the runs for `count` consecutive lead times, whose figures the caller adds. They start at
// this lane of `like`'s block, and `overridden` has a bit for each.
pub inline fn Batch.add_runs(edit self, like: Run, lane: Lane, count: Size, overridden: u64) {
  require count > 0

  lanes = lanes_between(lane, min(lane + count, lane_count))
  @runs.push(Run { ..like, lanes, overridden: u16.wrap(overridden <<% lane) })

  var block = like.block
  for done in lane_count - lane..count by lane_count {
    block += 1
    more = lanes_between(0, min(count - done, lane_count))
    @runs.push(Run { ..like, block, lanes: more, overridden: u16.wrap(overridden >> done) })
  }
}

pub fn Batch.clear(edit self) {
  @runs.clear()
  @units.clear()
  @overrides.clear()
}

// `methods` has this batch's number for each of the other's methods.
pub fn Batch.append(edit self, other: Batch, methods: [u32]) {
  for run in other.runs { @runs.push(Run { ..run, method: methods[run.method] }) }
  @units.append(other.units)
  @overrides.append(other.overrides)
}

// A run, with where its figures and its overrides start.
pub data Placed { run: Run, units_at: u32, overrides_at: u32 }

// Where the figure of lane 0 would be, if the run had one.
pub inline fn Placed.tile_at(self) -> Int { Int(@units_at) - @run.lanes.trailing_zeros() }

pub inline fn Batch.figure(self, placed: Placed, lane: Lane) -> Quantity {
  @units.get(placed.tile_at() + lane) else panic("the run has this lane")
}

pub inline fn Batch.override(self, placed: Placed, lane: Lane) -> Quantity {
  earlier = (placed.run.overridden & ((u16(1) << lane) - 1)).count_ones()
  @overrides.get(placed.overrides_at + earlier) else panic("this lane is overridden")
}

// Fills the start of `sorted` with the runs, in order of product.
pub fn Batch.sort_into(self, band: Band, edit sorted: List<Placed>) {
  low = band.first
  var starts = List<u32>.filled(band.end - low + 1, 0)
  for run in @runs { starts[run.product - low + 1] += 1 }
  for i in 1..starts.size { starts[i] += starts[i - 1] }

  if @runs.first() is some(run) {
    sorted.grow_to(@runs.size, Placed { run, units_at: 0, overrides_at: 0 })
  }

  var units_at: u32 = 0, overrides_at: u32 = 0
  for run in @runs {
    edit start = starts[run.product - low]
    sorted[start] = Placed { run, units_at, overrides_at }
    start += 1
    units_at += u32(run.lanes.count_ones())
    overrides_at += u32(run.overridden.count_ones())
  }
}
