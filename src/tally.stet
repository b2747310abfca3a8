// Scores batches of predictions, and keeps each group's running totals in each horizon. It goes
// through a batch by product, then by block of lead times, and then by horizon, which leaves one
// contest.
part proofs/tally

import ./batches { Batch, Placed, Slot, lead_at, size_of, size_within }
import ./calendar { Period, Season }
import ./contests { Contest, Place, Standing }
import ./coverage {
  Round, cover_all, cover_run, covers_contest, covers_without_cases, extend_all, has_none_excluded,
  is_scoped_to, keeps_to,
}
import ./figures { Lanes, all_lanes, has_lane, lane_count, lanes_within }
import ./forecasts { Forecasts }
import ./groups { Group, accounted_by }
import ./horizons { Horizon, Horizons }
import ./left_out { Accounts, LeftOut }
import ./overrides { Effect }
import ./product_runs {
  count_first_product, is_by_rank, is_product_in, is_rest_of, sort_by_rank, splits_off_product,
}
import ./repeats { Repeat, find_repeats }
import ./results { Results }
import ./sales { Sales }
import ./settings { Rules }
import ./standings { enroll_rivals, settle, settle_usual }

pub type Tally {
  season: Season,
  exclude: List<Text>,
  horizons: Horizons,
  methods: List<Text> = [],
  is_excluded: List<Bool> = [],
  groups: List<List<Group>>,  // each horizon has its own
  left_out: LeftOut = LeftOut {},
  on_products: List<Effect> = [],  // empty until there is an override
  repeat: Repeat? = none,
  sorted: List<Placed> = [],      // scratch space
  standing: List<Standing> = [],  // scratch space
}
  claim @groups.size == @horizons.list.size
  // An excluded method is never a rival.
  claim every groups in @groups {
    every group in groups { has_none_excluded(group, @is_excluded) }
  }
  // No horizon has a case at another lead time.
  claim every h, groups in @groups {
    every group in groups { keeps_to(group, @horizons.list[h]) }
  }

// How many predictions it has scored, or counted as left out.
pub spec fn Tally.accounted(self) -> Int {
  @left_out.total() + @groups.sum(groups => accounted_by(groups))
}

spec fn Tally.round(self, horizon: Horizon, batch: Batch, issue: Period) -> Round {
  Round { batch, issue, season: @season, is_excluded: @is_excluded, horizon }
}

pub fn Tally.new(rules: Rules, sales: Sales) -> Tally {
  Tally {
    season: rules.season,
    exclude: rules.exclude,
    horizons: rules.horizons,
    groups: rules.horizons.list.map(_ => List.filled(sales.groups.size, Group())),
  }
}

// Scores a batch, which has to have every prediction of its slot.
pub fn Tally.add(edit self, forecasts: Forecasts, slot: Slot, sales: Sales) {
  claim @accounted() == (old self).accounted() + forecasts.labels_in(slot).size

  // No horizon misses any of the batch's shared cases, or loses any of an earlier batch.
  claim @horizons == old @horizons
  claim forecasts.filed.get(slot) is some(filed) and every h, horizon in @horizons.list {
    every run in filed.runs {
      cover_run(@groups[h], @round(horizon, filed, slot.issue), run, sales)
    }
  }

  claim every h, groups in @groups { extend_all(groups, (old @groups)[h]) }

  known = @methods.size
  names =
    List.filled_by(forecasts.methods.size - known, i => copy forecasts.methods.key_at(known + i))
  @is_excluded.append(names.map(name => @exclude.has(name)))
  @methods.append(names)

  batch = forecasts.filed[slot]
  if batch.overrides.size() > 0 { @on_products.grow_to(sales.products.size, Effect {}) }
  var sorted = @sorted.take()
  batch.sort_into(forecasts.products_in(slot, sales), edit sorted)
  proof permutation_sum(
    sorted[..batch.runs.size].map(placed => placed.run),
    batch.runs,
    run => run.lanes.count_ones(),
  )
  @add_sorted(edit sorted[..batch.runs.size], batch, slot.issue, sales)
  @sorted = sorted
}

simd fn Tally.add_sorted(
  edit self,
  edit sorted: [Placed],
  batch: Batch,
  issue: Period,
  sales: Sales,
) {
  proved require is_rest_of(sorted, batch)
  claim @has_scored(old self, old sorted, batch, issue, sales)

  var first: Size = 0
  while first < sorted.size {
    // The products before `first` have been scored, and the runs of the others are untouched.
    invariant sorted[first..] == (old sorted)[first..]
    invariant @has_scored(old self, (old sorted)[..first], batch, issue, sales)

    place = Place { product: sorted[first].run.product, issue, block: 0 }
    if sales.products.get(place.product + prefetch_distance) is some(later) {
      later.history.prefetch(place.period(0))
      later.history.prefetch(place.period(0) - @season)
      @on_products.prefetch(place.product + prefetch_distance)
    }

    spec (rest, before) = (sorted[first..], self)
    count = count_first_product(sorted[first..])
    proof splits_off_product(rest, count, batch)
    edit runs = sorted[first..first + count]
    if not @add_usual(place, runs, batch, sales) {
      sort_by_rank(edit runs)
      @add_any(place, runs, batch, sales)
    }

    proof scores_more(self, before, old self, old sorted, first, first + count, batch, issue, sales)
    first += count
  }
}

// Each product's sales are in an allocation of their own, which is seldom in the cache. They're
// requested this many products ahead, so that they arrive while those between are scored. The
// number only affects the speed.
const prefetch_distance = 6

// A shortcut for the usual product, which has one run from each of its group's rivals, all in the
// place's block. It gives the totals that `add_any` would, but has nothing to sort, no rival to
// enroll and no prediction that could replace another. That saves about 7% of a whole run on tidy
// files.
//
// It also needs one horizon to have the whole block. The place's block starts at lead 1, so that
// can only be the first horizon, which is the only one if there's no --horizons.
//
// Returns false and does nothing if the product isn't like that.
inline fn Tally.add_usual(
  edit self,
  place: Place,
  runs: [Placed],
  batch: Batch,
  sales: Sales,
) -> Bool {
  proved require is_product_in(runs, place.product, batch)
  claim if result {
    @has_scored(old self, runs, batch, place.issue, sales)
  } else {
    identical(self, old self)
  }

  if @horizons.list[0].lanes_in(place.block) != all_lanes { return false }
  edit group = @groups[0][sales.products[place.product].group]
  if runs.size != group.rivals.size { return false }
  for i, placed in runs {
    if placed.run.method != group.rivals[i].method or placed.run.block != place.block {
      return false
    }
  }

  contest = Contest(place, @season, runs, batch, sales)
  prove size_within(runs, all_lanes) == size_of(runs)
  shared = settle_usual(contest, proof_only(group.methods()), edit @standing)
  if contest.with_sales() != all_lanes {
    @left_out.count_not_standing(contest, @standing, @is_excluded, sales)
  }

  spec before = group
  group.add(contest, shared, @standing, edit @on_products)
  proof covers_contest(
    group,
    before,
    contest,
    (old self).round(@horizons.list[0], batch, place.issue),
  )
  true
}

// The general way to score the runs of `start`'s product, a block at a time.
simd fn Tally.add_any(edit self, start: Place, runs: [Placed], batch: Batch, sales: Sales) {
  proved require is_product_in(runs, start.product, batch) and is_by_rank(runs)
  claim @has_scored(old self, runs, batch, start.issue, sales)

  var first: Size = 0
  while first < runs.size {
    invariant first == 0 or first >= runs.size or runs[first - 1].run.block < runs[first].run.block

    place = Place { ..start, block: runs[first].run.block }
    end = runs.partition_point(placed => placed.run.block <= place.block)
    spec before = self
    @add_block(Contest(place, @season, runs[first..end], batch, sales), sales)
    proof scores_more(self, before, old self, runs, first, end, batch, start.issue, sales)
    first = end
  }
}

// Has each horizon score its own part of the block, and counts what's in none of them.
inline fn Tally.add_block(edit self, whole: Contest, sales: Sales) {
  proved require whole.season == @season and whole.scope == all_lanes
  proved require whole.place.product < sales.products.size
    and identical(whole.product, sales.products[whole.place.product])
  claim @has_scored(old self, whole.runs, whole.batch, whole.place.issue, sales)

  block = whole.place.block
  var outside = all_lanes
  for h in @horizons.first_from(lead_at(block, 0))..@groups.size {
    // The horizons before `h` have been scored, and `outside` has the lanes that none of them has.
    invariant @follows(old self)
    invariant every i in 0..h {
      @covers(i, whole.runs, whole.batch, whole.place.issue, sales)
    }

    invariant every k in 0..lane_count {
      has_lane(outside, k) == every i in 0..h { not @horizons.list[i].has(lead_at(block, k)) }
    }

    invariant @accounted() + size_within(whole.runs, outside)
      == (old self).accounted() + size_of(whole.runs)

    lanes = @horizons.list[h].lanes_in(block)
    if lanes == 0 { break }
    proof {
      lanes_within(lanes, outside)
      sizes_split(whole.runs, outside, lanes)
    }

    @add_contest(h, whole.within(lanes), sales)
    outside &= ~lanes
  }

  if outside != 0 { @left_out.count_outside(whole, outside, @is_excluded, sales) }
}

// Scores the contest in the horizon at `h`.
inline fn Tally.add_contest(edit self, h: Size, contest: Contest, sales: Sales) {
  proved require contest.season == @season
  proved require h < @groups.size and is_scoped_to(contest, @horizons.list[h])
  proved require contest.place.product < sales.products.size
    and identical(contest.product, sales.products[contest.place.product])
  claim @accounted() == (old self).accounted() + size_within(contest.runs, contest.scope)
  claim @follows(old self) and @covers(h, contest.runs, contest.batch, contest.place.issue, sales)
  claim every other, groups in @groups { other == h or identical(groups, (old @groups)[other]) }

  spec round = @round(@horizons.list[h], contest.batch, contest.place.issue)
  group = contest.product.group
  enroll_rivals(edit @groups[h][group], contest, @is_excluded)
  shared = settle(contest, @groups[h][group], edit @standing)
  superseded_before = @left_out.superseded
  @left_out.count_not_standing(contest, @standing, @is_excluded, sales)

  // One of two predictions from the same day always looks superseded, so the search can usually be
  // skipped.
  if @left_out.superseded > superseded_before {
    find_repeats(contest, @methods, @is_excluded, edit @repeat)
  }

  spec before = @groups[h][group]
  if @standing.any(each => each.lanes != 0) {
    @groups[h][group].add(contest, shared, @standing, edit @on_products)
    proof covers_contest(@groups[h][group], before, contest, round)
  } else {
    proof covers_without_cases(before, contest, @standing, round)
  }
}

pub fn Tally.into_results(take self, sales: Sales) -> Results {
  claim result.accounted() == @accounted()

  Tally { horizons, methods, groups, left_out, on_products, repeat, .. } = take self
  var results = Results { accounts: Accounts { left_out }, on_products, repeat }
  for h, horizon in horizons.list { results.add_horizon(h, horizon, groups[h], methods, sales) }

  results
}
