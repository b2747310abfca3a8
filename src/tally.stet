// Scores batches of predictions: settles which ones count, lines them up with the sales and the
// baseline, and keeps running totals. It works on a product's block of lead times at once.
import ./batches { Batch, Placed, Run, Slot, is_by_product, lead_at }
import ./calendar { Period, Season }
import ./contests { Contest, Place, are_runs_of, has_run }
import ./figures { Lanes, each_lane, known_lanes, lane_count }
import ./forecasts { Forecasts }
import ./overrides { Effect }
import ./results { Repeat, Results }
import ./sales { Sales }
import ./scorecard { AtLead, GroupCard }
import ./scores { Scores }
import ./settings { Rules }
import ./totals { LaneTotals }

// A method that has predicted one of a group's sales in time.
type Rival { method: u32, predictions: Int = 0 }

// `effects` is empty, or has one for each lane.
type Column { totals: LaneTotals = LaneTotals(), effects: List<Effect> = [] }

// A group's totals at one block of lead times, with a column for each rival.
type Sheet {
  block: i32,
  cases: [Int; lane_count] = [0; lane_count],
  baseline: LaneTotals = LaneTotals(),
  columns: List<Column>,
}

// The rivals are in order of number, and the sheets in order of block.
type Group {
  rivals: List<Rival> = [],
  sheets: List<Sheet> = [],
  cases_without_baseline: Int = 0,
  unmatched: Int = 0,
}
  claim every j in 0..@rivals.size {
    every i in 0..j { @rivals[i].method < @rivals[j].method }
  }

// The new rival has none of the cases so far, so they no longer count.
fn Group.add_rival(edit self, at: Size, method: u32) {
  proved require every i, rival in @rivals {
    if i < at { rival.method < method } else { method < rival.method }
  }

  @rivals.insert(at, Rival { method })
  @cases_without_baseline = 0
  @unmatched = @rivals.sum(rival => rival.predictions)
  for edit sheet in @sheets {
    sheet.columns.insert(at, Column {})
    (sheet.cases, sheet.baseline) = ([0; lane_count], LaneTotals())
    for edit column in sheet.columns { column.totals = LaneTotals() }
  }
}

// Returns the method's position, which is `from` or later.
inline fn Group.rival_at(edit self, method: u32, from: Size) -> Size {
  if @rivals.get(from) is some(rival) and rival.method == method { return from }

  at = @rivals.partition_point(each => each.method < method)
  if at == @rivals.size or @rivals[at].method != method { @add_rival(at, method) }
  at
}

inline fn Group.sheet_at(edit self, block: i32) -> Size {
  if @sheets.first() is some(sheet) and sheet.block == block { return 0 }

  at = @sheets.partition_point(each => each.block < block)
  if at == @sheets.size or @sheets[at].block != block {
    @sheets.insert(at, Sheet { block, columns: List.filled(@rivals.size, Column {}) })
  }

  at
}

pub type Tally {
  season: Season,
  exclude: List<Text>,
  methods: List<Text> = [],
  is_excluded: List<Bool> = [],
  groups: List<Group>,
  results: Results = Results {},  // all but what's in `groups`
  sorted: List<Placed> = [],      // scratch space
  standing: List<Standing> = [],  // scratch space
}

// The lanes in which a run counts, and its method's position among the group's rivals.
type Standing { lanes: Lanes = 0, rival: Size = 0 }

pub fn Tally.new(rules: Rules, sales: Sales) -> Tally {
  Tally {
    season: rules.season,
    exclude: rules.exclude,
    groups: List.filled(sales.groups.size, Group {}),
  }
}

// A product's runs are scored by block and then by method, starting with the latest.
inline fn rank(run: Run) -> (i32, u32, Int) { (run.block, run.method, -Int(run.issued)) }

// Scores a batch, which has to have every prediction of its slot.
pub fn Tally.add(edit self, forecasts: Forecasts, slot: Slot, sales: Sales) {
  if forecasts.methods.size != @methods.size {
    @methods = forecasts.methods.keys()
    @is_excluded = @methods.map(name => @exclude.has(name))
  }

  batch = forecasts.filed[slot]
  if batch.overrides.size() > 0 { @results.on_products.grow_to(sales.products.size, Effect {}) }
  var sorted = @sorted.take()
  batch.sort_into(forecasts.products_in(slot, sales), edit sorted)
  @add_sorted(edit sorted[..batch.runs.size], batch, slot.issue, sales)
  @sorted = sorted
}

// These are the batch's runs for the first one's product and all later products, in order.
spec fn is_rest_of(rest: [Placed], batch: Batch) -> Bool {
  is_by_product(rest)
    and (every placed in rest { batch.locates(placed) })
    and every run in batch.runs {
      if rest.size > 0 and run.product >= rest[0].run.product { has_run(rest, run) }
    }
}

// The first product has this many runs.
spec fn first_product_has(rest: [Placed], count: Int) -> Bool {
  0 < count <= rest.size
    and every i in 0..rest.size { (rest[i].run.product == rest[0].run.product) == (i < count) }
}

proof fn splits_off_product(rest: [Placed], count: Int, batch: Batch) {
  require is_rest_of(rest, batch), first_product_has(rest, count)
  claim is_rest_of(rest[count..], batch)
  claim is_product_in(rest[..count], rest[0].run.product, batch)
}

// These are all of the product's runs.
spec fn is_product_in(runs: [Placed], product: u32, batch: Batch) -> Bool {
  (every placed in runs { placed.run.product == product and batch.locates(placed) })
    and every run in batch.runs {
      if run.product == product { has_run(runs, run) }
    }
}

simd fn Tally.add_sorted(
  edit self,
  edit sorted: [Placed],
  batch: Batch,
  issue: Period,
  sales: Sales,
) {
  proved require is_rest_of(sorted, batch)

  var first: Size = 0
  while first < sorted.size {
    invariant first <= sorted.size and is_rest_of(sorted[first..], batch)

    place = Place { product: sorted[first].run.product, issue, block: 0 }
    if sales.products.get(place.product + prefetch_distance) is some(later) {
      later.history.prefetch(place.period(0))
      later.history.prefetch(place.period(0) - @season)
      @results.on_products.prefetch(place.product + prefetch_distance)
    }

    spec rest = sorted[first..]
    count = count_first_product(sorted[first..])
    proof splits_off_product(rest, count, batch)
    edit runs = sorted[first..first + count]
    if not @add_usual(place, runs, batch, sales) {
      sort_by_rank(edit runs)
      @add_any(place, runs, batch, sales)
    }

    first += count
    prove sorted[first..] == rest[count..]
  }
}

const prefetch_distance = 6

inline fn count_first_product(rest: [Placed]) -> Size {
  claim first_product_has(rest, result) or not is_by_product(rest)

  product = rest[0].run.product
  rest.find_where(placed => placed.run.product != product) else rest.size
}

spec fn is_by_rank(runs: [Placed]) -> Bool {
  every j in 0..runs.size {
    every i in 0..j { rank(runs[i].run) <= rank(runs[j].run) }
  }
}

fn sort_by_rank(edit runs: [Placed]) {
  claim is_by_rank(runs)
  claim every placed in runs { (old runs).has(placed) }
  claim every placed in old runs { has_run(runs, placed.run) }

  runs.sort_by(placed => rank(placed.run))
}

// Scores a product's runs. Returns false and does nothing, unless there's just one from each of its
// group's rivals, all in the place's block.
inline fn Tally.add_usual(
  edit self,
  place: Place,
  runs: [Placed],
  batch: Batch,
  sales: Sales,
) -> Bool {
  proved require is_product_in(runs, place.product, batch)

  edit group = @groups[sales.products[place.product].group]
  if runs.size != group.rivals.size { return false }
  for i, placed in runs {
    if placed.run.method != group.rivals[i].method or placed.run.block != place.block {
      return false
    }
  }

  contest = Contest(place, @season, runs, batch, sales)
  with_sales = known_lanes(contest.sold)
  var shared = with_sales, without_sales = 0
  @standing.grow_to(runs.size, Standing {})
  for i, placed in runs {
    lanes = placed.run.lanes
    @standing[i] = Standing { lanes: lanes & with_sales, rival: i }
    without_sales += (lanes & ~with_sales).count_ones()
    shared &= lanes
  }

  @results.without_sales += without_sales
  group.add(contest, shared, @standing, edit @results.on_products)
  true
}

// Scores the runs of `start`'s product, a block at a time.
simd fn Tally.add_any(edit self, start: Place, runs: [Placed], batch: Batch, sales: Sales) {
  proved require is_product_in(runs, start.product, batch) and is_by_rank(runs)

  var first: Size = 0
  while first < runs.size {
    invariant first == 0 or first >= runs.size or runs[first - 1].run.block < runs[first].run.block

    place = Place { ..start, block: runs[first].run.block }
    end = runs.partition_point(placed => placed.run.block <= place.block)
    proof splits_off_block(runs, first, end, place, batch)
    contest = Contest(place, @season, runs[first..end], batch, sales)
    first = end

    group = contest.product.group
    shared = @settle(place, contest.runs, known_lanes(contest.sold), group, sales) else continue
    @groups[group].add(contest, shared, @standing, edit @results.on_products)
  }
}

proof fn splits_off_block(runs: [Placed], first: Int, end: Int, place: Place, batch: Batch) {
  require is_product_in(runs, place.product, batch), is_by_rank(runs), 0 <= first < end <= runs.size
  require every i in 0..runs.size { (runs[i].run.block == place.block) == (first <= i < end) }
  claim are_runs_of(runs[first..end], place, batch)
}

// `standing` says where each run counts, and `shared` is the lanes that have sales and a prediction
// from every rival.
inline fn Group.add(
  edit self,
  contest: Contest,
  shared: Lanes,
  standing: [Standing],
  edit on_products: [Effect],
) {
  Contest { place, runs, batch, sold, .. } = contest
  sheet_at = @sheet_at(place.block)
  edit sheet = @sheets[sheet_at]

  baseline = contest.baseline()
  cases = shared & known_lanes(baseline)
  @cases_without_baseline += (shared & ~cases).count_ones()
  for k in 0..lane_count { sheet.cases[k] += Int((cases >> k) & 1) }
  sheet.baseline.add(baseline, sold, cases, lane => {
    (contest.repeated_units(lane), contest.units_sold(lane))
  })

  for i, placed in runs {
    Standing { lanes, rival } = standing[i]
    @rivals[rival].predictions += lanes.count_ones()
    @unmatched += (lanes & ~shared).count_ones()
    edit column = sheet.columns[rival]
    column.totals.add(batch.units.tile(placed.tile_at()), sold, cases & lanes, lane => {
      (batch.units.get(placed.tile_at() + lane), contest.units_sold(lane))
    })

    overridden = lanes & placed.run.overridden
    if overridden == 0 { continue }
    column.effects.grow_to(lane_count, Effect {})
    edit on_product = on_products[place.product]
    each_lane(overridden, lane => {
      (original, override) = (batch.figure(placed, lane), batch.override(placed, lane))
      if override == original { return }

      effect =
        Effect.of(original, override, contest.units_sold(lane) else panic("the lane has a sale"))
      column.effects[lane].add(effect)
      on_product.add(effect)
    })
  }
}

// Works out where each run stands, and counts the predictions that are left out. Returns the lanes
// that every rival in the group has predicted, or none if no prediction stands.
inline fn Tally.settle(
  edit self,
  place: Place,
  runs: [Placed],
  with_sales: Lanes,
  group_number: u32,
  sales: Sales,
) -> Lanes? {
  @standing.grow_to(runs.size, Standing {})
  edit group = @groups[group_number]

  // `covered` is the lanes that the latest method has predicted so far.
  var shared = with_sales, covered = with_sales, method_count = 0, rival: Size = 0
  for i, placed in runs {
    run = placed.run
    lanes = run.lanes & with_sales
    @results.without_sales += (run.lanes & ~with_sales).count_ones()
    if lanes == 0 or @is_excluded[run.method] {
      @results.excluded += lanes.count_ones()
      @standing[i] = Standing {}
      continue
    }

    if method_count == 0 or group.rivals[rival].method != run.method {
      rival = group.rival_at(run.method, method_count)
      (shared, covered) = (shared & covered, 0)
      method_count += 1
    }

    if lanes & covered != 0 {
      @results.superseded += (lanes & covered).count_ones()
      if find_repeat(place, runs[..i + 1], lanes, @methods, sales) is some(repeat) {
        @results.add_repeat(repeat)
      }
    }

    @standing[i] = Standing { lanes: lanes & ~covered, rival }
    covered |= lanes
  }

  if method_count == 0 { return none }
  if method_count == group.rivals.size { shared & covered } else { 0 }
}

// Looks for a run from the same method and day as the last one, with one of these lanes too.
fn find_repeat(
  place: Place,
  runs: [Placed],
  lanes: Lanes,
  methods: [Text],
  sales: Sales,
) -> Repeat? {
  run = runs[runs.size - 1].run
  var repeated: Lanes = 0
  for earlier in reverse runs[..runs.size - 1] {
    if rank(earlier.run) != rank(run) or repeated & lanes == lanes { break }
    repeated |= earlier.run.lanes
  }

  if repeated & lanes == 0 { return none }
  lane = (repeated & lanes).trailing_zeros()
  Repeat {
    group: sales.products[place.product].group,
    lead: lead_at(place.block, lane),
    method: methods[run.method],
    position: sales.products[place.product].position,
    product: place.product,
    period: place.period(lane),
    issued: run.issued,
  }
}

pub fn Tally.into_results(take self, sales: Sales) -> Results {
  var results = take @results
  for number, group in @groups {
    if group.rivals.is_empty() { continue }
    names = group.rivals.map(rival => @methods[rival.method])
    results.cards[u32(number)] = group.card(sales.groups[number], names)
    for sheet in group.sheets {
      for rival, column in sheet.columns {
        for lane, effect in column.effects {
          lead = lead_at(sheet.block, lane)
          if effect.count > 0 { results.on_leads[(u32(number), names[rival], lead)] = effect }
        }
      }
    }
  }

  results
}

// `names` has each rival's.
fn Group.card(self, name: Str, names: [Text]) -> GroupCard {
  order = names.sorted_indexes((a, b) => a < b)
  var by_lead = List<AtLead>()
  for sheet in @sheets {
    for lane in 0..lane_count {
      if sheet.cases[lane] == 0 { continue }
      methods = order.map(rival => sheet.columns[rival].totals.total(lane))
      scores = Scores { cases: sheet.cases[lane], baseline: sheet.baseline.total(lane), methods }
      by_lead.push(AtLead { lead: lead_at(sheet.block, lane), scores })
    }
  }

  GroupCard {
    name,
    methods: order.map(rival => names[rival]),
    by_lead,
    predictions: order.map(rival => @rivals[rival].predictions),
    without_baseline: @cases_without_baseline * names.size,
    unmatched: @unmatched,
  }
}
