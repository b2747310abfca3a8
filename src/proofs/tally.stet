// The lemmas behind the claims in tally.stet.
part of tally

proof fn splits_off_product(rest: [Placed], count: Int, batch: Batch) {
  require is_rest_of(rest, batch), first_product_has(rest, count)
  claim is_rest_of(rest[count..], batch)
  claim size_of(rest) == size_of(rest[..count]) + size_of(rest[count..])
  claim is_product_in(rest[..count], rest[0].run.product, batch)
}

proof fn sizes_split(runs: [Placed], lanes: Lanes, part: Lanes) {
  require lanes & part == part
  claim size_within(runs, lanes) == size_within(runs, part) + size_within(runs, lanes & ~part)

  if runs.last() is some(last) { sizes_split(runs[..runs.size - 1], lanes, part) }
}

proof fn scores_more(
  last: Tally,
  middle: Tally,
  first: Tally,
  runs: [Placed],
  start: Int,
  end: Int,
  batch: Batch,
  issue: Period,
  sales: Sales,
) {
  require 0 <= start <= end <= runs.size
  require middle.has_scored(first, runs[..start], batch, issue, sales)
  require last.has_scored(middle, runs[start..end], batch, issue, sales)
  claim last.has_scored(first, runs[..end], batch, issue, sales)
}
