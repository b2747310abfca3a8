// The definitions and lemmas behind the claims in tally.stet.
part of tally

// It has the same rules as `before`, and has lost none of its cases.
spec fn Tally.follows(self, before: Tally) -> Bool {
  @season == before.season
    and @is_excluded == before.is_excluded
    and @horizons == before.horizons
    and every h, groups in @groups { extend_all(groups, before.groups[h]) }
}

// The horizon at `h` has missed none of these runs' cases.
spec fn Tally.covers(
  self,
  h: Int,
  runs: [Placed],
  batch: Batch,
  issue: Period,
  sales: Sales,
) -> Bool {
  0 <= h < @groups.size
    and cover_all(@groups[h], @round(@horizons.list[h], batch, issue), runs, sales)
}

// Since `before`, these runs' predictions have been accounted for, and none of their cases missed.
spec fn Tally.has_scored(
  self,
  before: Tally,
  runs: [Placed],
  batch: Batch,
  issue: Period,
  sales: Sales,
) -> Bool {
  @accounted() == before.accounted() + size_of(runs)
    and @follows(before)
    and every h in 0..@groups.size { @covers(h, runs, batch, issue, sales) }
}

proof fn sizes_split(runs: [Placed], lanes: Lanes, part: Lanes) {
  require lanes & part == part
  claim size_within(runs, lanes) == size_within(runs, part) + size_within(runs, lanes & ~part)

  if runs.last() is some(last) { sizes_split(runs[..runs.size - 1], lanes, part) }
}

proof fn scores_more(
  last: Tally,
  middle: Tally,
  first: Tally,
  runs: [Placed],
  start: Int,
  end: Int,
  batch: Batch,
  issue: Period,
  sales: Sales,
) {
  require 0 <= start <= end <= runs.size
  require middle.has_scored(first, runs[..start], batch, issue, sales)
  require last.has_scored(middle, runs[start..end], batch, issue, sales)
  claim last.has_scored(first, runs[..end], batch, issue, sales)
}
