// The lemmas behind the claims in batches.stet.
part of batches

proof fn series_join(first: Label, count: Int, more: Int) {
  require count >= 0, more >= 0
  claim first.series(count) + Label { ..first, lead: first.lead + count }.series(more)
    == first.series(count + more)
}

proof fn one_lane(lane: Lane) {
  spec lanes = u16(1 << lane)
  claim is_unbroken(lanes) and lanes.trailing_zeros() == lane and lanes.count_ones() == 1
}

proof fn one_more_lane(lanes: Lanes, lane: Lane) {
  require is_unbroken(lanes), lanes.bit_width() == lane

  spec more = lanes | u16(1 << lane)
  claim lanes.trailing_zeros() + lanes.count_ones() == lane by bits
  claim more.trailing_zeros() == lanes.trailing_zeros()
    and more.count_ones() == lanes.count_ones() + 1 by bits
  claim is_unbroken(more)
}

proof fn labels_start_with(runs: [Run], count: Int) {
  require 0 <= count <= runs.size
  claim labels_of(runs[..count]).is_prefix_of(labels_of(runs))

  if count < runs.size { labels_start_with(runs[..runs.size - 1], count) }
}

proof fn is_located(batch: Batch, at: Int, placed: Placed) {
  require batch.is_complete(), 0 <= at < batch.runs.size, placed.run == batch.runs[at]
  require placed.units_at == labels_of(batch.runs[..at]).size
  claim batch.locates(placed)

  labels_start_with(batch.runs, at + 1)
}
