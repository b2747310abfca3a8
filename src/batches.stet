// Predictions, packed as runs of consecutive dates.
//
// Predictions only replace or rival each other if they have the same product and period of issue.
// So a batch, which has all those of one such period for a band of products, can be scored by
// itself. README.md says how these words fit together, under "The words in the code".
part sorting, proofs/batches

import ./calendar { Lead, Period }
import ./figures { Figures, Lane, Lanes, has_lane, lane_count, lanes_between }
import ./quantity { Quantity }

pub data Slot { issue: Period, band: Size }

// The products `first..end`.
pub data Band { first: u32, end: u32 }

// Lead times are cut into blocks, with one in each lane. Block 0 has the lead times 1 to 16.
pub inline fn block_of(lead: Int) -> Int { (lead - 1).floor_div(lane_count) }
pub inline fn lane_of(lead: Int) -> Lane { (lead - 1).floor_mod(lane_count) }
pub inline fn lead_at(block: i32, lane: Lane) -> Int { Int(block) * lane_count + lane + 1 }

// What a method predicted on one day for one product, at consecutive lead times of one block. It
// has a figure for each of `lanes`, and an override for each of `overridden`.
pub data Run { product: u32, method: u32, issued: i32, block: i32, lanes: Lanes, overridden: Lanes }

// Which prediction a figure is.
pub spec data Label { product: Int, method: Int, issued: Int, lead: Int }

pub spec fn Run.label(self, lane: Int) -> Label {
  Label {
    product: @product,
    method: @method,
    issued: @issued,
    lead: Int(@block) * lane_count + lane + 1,
  }
}

// This label, and those of the lead times after it.
pub spec fn Label.series(self, count: Int) -> [Label] {
  claim result.size == max(count, 0)
  claim every i in 0..count { result[i] == Label { ..self, lead: @lead + i } }

  if count <= 0 {
    []
  } else {
    @series(count - 1) + [Label { ..self, lead: @lead + count - 1 }]
  }
}

spec fn Run.labels(self) -> [Label] { @label(@lanes.trailing_zeros()).series(@lanes.count_ones()) }

pub spec fn labels_of(runs: [Run]) -> [Label] {
  claim result.size == runs.sum(run => run.lanes.count_ones())

  last = runs.last() else return []
  labels_of(runs[..runs.size - 1]) + last.labels()
}

// There's at least one lane, and no gap.
pub spec fn is_unbroken(lanes: Lanes) -> Bool {
  first = lanes.trailing_zeros()
  lanes != 0 and every k in 0..lane_count {
    has_lane(lanes, k) == (first <= k < first + lanes.count_ones())
  }
}

// The runs' figures follow each other in `units`, and their overrides in `overrides`.
pub data Batch { runs: List<Run> = [], units: Figures = Figures(), overrides: Figures = Figures() }

// Says which prediction each of `units` is.
pub spec fn Batch.labels(self) -> [Label] { labels_of(@runs) }

// The runs have a figure for each of their lanes.
pub spec fn Batch.is_complete(self) -> Bool {
  (every run in @runs { is_unbroken(run.lanes) })
    and @units.values.size == @labels().size
    and @units.are_all_known()
}

pub data Prediction {
  product: u32,
  method: u32,
  issued: i32,
  lead: Lead,
  units: Quantity,
  override: Quantity?,
}

pub spec fn Prediction.label(self) -> Label {
  Label { product: @product, method: @method, issued: @issued, lead: @lead }
}

pub inline fn Batch.add(edit self, prediction: Prediction) {
  proved require @is_complete()
  claim @is_complete()
  claim @labels() == (old self).labels() + [prediction.label()]
  claim @units.values == old @units.values + [some(prediction.units)]

  Prediction { product, method, issued, lead, units, override } = prediction
  (block, lanes) = (i32(block_of(lead)), u16(1) << lane_of(lead))
  overridden: Lanes = if override is none { 0 } else { lanes }
  @units.push(units)
  if override is some(final) { @overrides.push(final) }

  if edit @runs.last() is some(last)
      and (last.product, last.method, last.issued, last.block) == (product, method, issued, block)
      and last.lanes.bit_width() == lane_of(lead) {
    proof one_more_lane(last.lanes, lane_of(lead))
    spec before = last.labels()
    last.lanes |= lanes
    last.overridden |= overridden
    prove last.labels() == before + [prediction.label()]
  } else {
    proof one_lane(lane_of(lead))
    @runs.push(Run { product, method, issued, block, lanes, overridden })
  }
}

// Adds the runs for `count` consecutive lead times, whose figures the caller adds. They start at
// this lane of `like`'s block, and `overridden` has a bit for each.
pub inline fn Batch.add_runs(edit self, like: Run, lane: Lane, count: Size, overridden: u64) {
  require count > 0
  proved require every run in @runs { is_unbroken(run.lanes) }
  claim every run in @runs { is_unbroken(run.lanes) }
  claim @labels() == (old self).labels() + like.label(lane).series(count)
  claim identical(@units, old @units)

  lanes = lanes_between(lane, min(lane + count, lane_count))
  @runs.push(Run { ..like, lanes, overridden: u16.wrap(overridden <<% lane) })

  var block = like.block, done = lane_count - lane
  while done < count {
    invariant every run in @runs { is_unbroken(run.lanes) }
    invariant done > 0 and (block + 1 - like.block) * lane_count == lane + done
    invariant @labels() == (old self).labels() + like.label(lane).series(min(done, count))

    proof series_join(like.label(lane), done, min(count - done, lane_count))
    block += 1
    more = lanes_between(0, min(count - done, lane_count))
    @runs.push(Run { ..like, block, lanes: more, overridden: u16.wrap(overridden >> done) })
    done += lane_count
  }
}

pub fn Batch.clear(edit self) {
  claim @runs.is_empty() and @units.values.is_empty()

  @runs.clear()
  @units.clear()
  @overrides.clear()
}

spec fn renumbered(labels: [Label], methods: [u32]) -> [Label] {
  labels.map(label => Label { ..label, method: methods.get(label.method) else 0 })
}

// `methods` has this batch's number for each of the other's methods.
pub fn Batch.append(edit self, other: Batch, methods: [u32]) {
  proved require @is_complete() and other.is_complete()
  claim @is_complete()
  claim @labels() == (old self).labels() + renumbered(other.labels(), methods)
  claim @units.values == old @units.values + other.units.values

  for done, run in other.runs {
    invariant every each in @runs { is_unbroken(each.lanes) }
    invariant @labels() == (old self).labels() + renumbered(labels_of(other.runs[..done]), methods)

    @runs.push(Run { ..run, method: methods[run.method] })
    prove @runs[@runs.size - 1].labels() == renumbered(run.labels(), methods)
  }

  @units.append(other.units)
  @overrides.append(other.overrides)
}

// A run, with where its figures and its overrides start.
pub data Placed { run: Run, units_at: u32, overrides_at: u32 }

pub spec fn size_of(runs: [Placed]) -> Int { runs.sum(placed => placed.run.lanes.count_ones()) }

// How many of their predictions are in these lanes.
pub spec fn size_within(runs: [Placed], lanes: Lanes) -> Int {
  runs.sum(placed => (placed.run.lanes & lanes).count_ones())
}

// Where the figure of lane 0 would be, if the run had one.
pub inline fn Placed.tile_at(self) -> Int { Int(@units_at) - @run.lanes.trailing_zeros() }

// Each of the run's lanes leads to the figure that has its label.
pub spec fn Batch.locates(self, placed: Placed) -> Bool {
  opaque
  every lane in 0..lane_count {
    if has_lane(placed.run.lanes, lane) {
      at = placed.tile_at() + lane
      0 <= at < @labels().size
        and @labels()[at] == placed.run.label(lane)
        and @units.value(at) is not none
    }
  }
}

pub inline fn Batch.figure(self, placed: Placed, lane: Lane) -> Quantity {
  @units.get(placed.tile_at() + lane) else panic("the run has this lane")
}

pub inline fn Batch.override(self, placed: Placed, lane: Lane) -> Quantity {
  earlier = (placed.run.overridden & ((u16(1) << lane) - 1)).count_ones()
  @overrides.get(placed.overrides_at + earlier) else panic("this lane is overridden")
}
