// Scores batches of predictions: settles which ones count, lines them up with the sales and the
// baseline, and keeps running totals. It works on a product's block of lead times at once.
import ./batches { Batch, Placed, Run, Slot, lead_at }
import ./calendar { Period, Season, last_season }
import ./figures { Lane, Lanes, Tile, code_of, each_lane, known_lanes, lane_count, large, unknown }
import ./forecasts { Forecasts }
import ./overrides { Effect }
import ./quantity { Quantity }
import ./results { Repeat, Results }
import ./sales { Product, Sales }
import ./scorecard { AtLead, GroupCard }
import ./scores { Scores }
import ./settings { Rules }
import ./totals { LaneTotals }

// A method that has predicted one of a group's sales in time.
type Rival { method: u32, predictions: Int = 0 }

// `effects` is empty, or has one for each lane.
type Column { totals: LaneTotals = LaneTotals(), effects: List<Effect> = [] }

// A group's totals at one block of lead times, with a column for each rival.
type Sheet {
  block: i32,
  cases: [Int; lane_count] = [0; lane_count],
  baseline: LaneTotals = LaneTotals(),
  columns: List<Column>,
}

// The rivals are in order of number, and the sheets in order of block.
type Group {
  rivals: List<Rival> = [],
  sheets: List<Sheet> = [],
  cases_without_baseline: Int = 0,
  unmatched: Int = 0,
}

// The new rival has none of the cases so far, so they no longer count.
fn Group.add_rival(edit self, at: Size, method: u32) {
  @rivals.insert(at, Rival { method })
  @cases_without_baseline = 0
  @unmatched = @rivals.sum(rival => rival.predictions)
  for edit sheet in @sheets {
    sheet.columns.insert(at, Column {})
    (sheet.cases, sheet.baseline) = ([0; lane_count], LaneTotals())
    for edit column in sheet.columns { column.totals = LaneTotals() }
  }
}

// Returns the method's position, which is `from` or later.
inline fn Group.rival_at(edit self, method: u32, from: Size) -> Size {
  if @rivals.get(from) is some(rival) and rival.method == method { return from }

  at = @rivals.partition_point(each => each.method < method)
  if at == @rivals.size or @rivals[at].method != method { @add_rival(at, method) }
  at
}

inline fn Group.sheet_at(edit self, block: i32) -> Size {
  if @sheets.first() is some(sheet) and sheet.block == block { return 0 }

  at = @sheets.partition_point(each => each.block < block)
  if at == @sheets.size or @sheets[at].block != block {
    @sheets.insert(at, Sheet { block, columns: List.filled(@rivals.size, Column {}) })
  }

  at
}

pub type Tally {
  season: Season,
  exclude: List<Text>,
  methods: List<Text> = [],
  is_excluded: List<Bool> = [],
  groups: List<Group>,
  results: Results = Results {},  // all but what's in `groups`
  sorted: List<Placed> = [],      // scratch space
  standing: List<Standing> = [],  // scratch space
}

// The lanes in which a run counts, and its method's position among the group's rivals.
type Standing { lanes: Lanes = 0, rival: Size = 0 }

pub fn Tally.new(rules: Rules, sales: Sales) -> Tally {
  Tally {
    season: rules.season,
    exclude: rules.exclude,
    groups: List.filled(sales.groups.size, Group {}),
  }
}

// A product's runs are scored by block and then by method, starting with the latest.
inline fn rank(run: Run) -> (i32, u32, Int) { (run.block, run.method, -Int(run.issued)) }

// Scores a batch, which has to have every prediction of its slot.
pub fn Tally.add(edit self, forecasts: Forecasts, slot: Slot, sales: Sales) {
  if forecasts.methods.size != @methods.size {
    @methods = forecasts.methods.keys()
    @is_excluded = @methods.map(name => @exclude.has(name))
  }

  batch = forecasts.filed[slot]
  if batch.overrides.size() > 0 { @results.on_products.grow_to(sales.products.size, Effect {}) }
  var sorted = @sorted.take()
  batch.sort_into(forecasts.products_in(slot, sales), edit sorted)
  @add_sorted(edit sorted[..batch.runs.size], batch, slot.issue, sales)
  @sorted = sorted
}

simd fn Tally.add_sorted(
  edit self,
  edit sorted: [Placed],
  batch: Batch,
  issue: Period,
  sales: Sales,
) {
  var first: Size = 0
  while first < sorted.size {
    place = Place { product: sorted[first].run.product, issue, block: 0 }
    if sales.products.get(place.product + prefetch_distance) is some(later) {
      later.history.prefetch(place.period(0))
      later.history.prefetch(place.period(0) - @season)
      @results.on_products.prefetch(place.product + prefetch_distance)
    }

    usual = @add_usual(place, sorted[first..], batch, sales)
    first += if usual > 0 { usual } else { @add_any(issue, edit sorted[first..], batch, sales) }
  }
}

const prefetch_distance = 6

// Scores the product that `rest` starts with, and returns how many runs it has. Returns 0 and does
// nothing, unless it has just one run from each of its group's rivals, all in the place's block.
inline fn Tally.add_usual(
  edit self,
  place: Place,
  rest: [Placed],
  batch: Batch,
  sales: Sales,
) -> Size {
  product = sales.products[place.product]
  edit group = @groups[product.group]
  count = group.rivals.size
  if count == 0 or count > rest.size { return 0 }
  if count < rest.size and rest[count].run.product == place.product { return 0 }

  runs = rest[..count]
  if runs[count - 1].run.product != place.product { return 0 }
  for i in 0..count {
    if runs[i].run.method != group.rivals[i].method or runs[i].run.block != place.block { return 0 }
  }

  sold = product.history.tile(place.period(0))
  with_sales = known_lanes(sold)
  var shared = with_sales, without_sales = 0
  for i in 0..count {
    lanes = runs[i].run.lanes
    without_sales += (lanes & ~with_sales).count_ones()
    shared &= lanes
  }

  @results.without_sales += without_sales
  contest = Contest { place, product, runs, batch, sold, shared }
  group.add(contest, @season, edit @results.on_products, i => Standing {
    lanes: runs[i].run.lanes & with_sales,
    rival: i,
  })

  count
}

// Scores the product that `rest` starts with, and returns how many runs it has.
simd fn Tally.add_any(
  edit self,
  issue: Period,
  edit rest: [Placed],
  batch: Batch,
  sales: Sales,
) -> Size {
  number = rest[0].run.product
  product = sales.products[number]
  count = rest.find_where(placed => placed.run.product != number) else rest.size
  rest[..count].sort_by(placed => rank(placed.run))

  var first: Size = 0
  while first < count {
    place = Place { product: number, issue, block: rest[first].run.block }
    size = rest[first..count].partition_point(placed => placed.run.block == place.block)
    runs = rest[first..first + size]
    first += size

    sold = product.history.tile(place.period(0))
    shared = @settle(place, runs, known_lanes(sold), product.group, sales) else continue
    contest = Contest { place, product, runs, batch, sold, shared }
    @groups[product.group].add(contest, @season, edit @results.on_products, i => @standing[i])
  }

  count
}

// One product's block of lead times, in one period of issue. Each lane is a case.
type Place { product: u32, issue: Period, block: i32 }

inline fn Place.period(self, lane: Lane) -> Int { @issue + lead_at(@block, lane) }

// The period whose sales the baseline repeats, which was over before the period of issue.
inline fn Place.repeated(self, lane: Lane, season: Season) -> Int {
  claim result < @issue

  last_season(@period(lane), lead_at(@block, lane), season)
}

// A place's runs and sales. `shared` is the lanes that have sales and a prediction from every
// rival.
type Contest {
  place: Place,
  product: read Product,
  runs: [Placed],
  batch: read Batch,
  sold: Tile,
  shared: Lanes,
}

inline fn Contest.baseline(self, season: Season) -> Tile {
  // Unless the lead times reach a whole number of seasons, the periods are consecutive.
  first = @place.repeated(0, season)
  if first + lane_count <= @place.issue { return @product.history.tile(first) }

  var tile: Tile = [unknown; lane_count]
  for lane in 0..lane_count {
    tile[lane] = code_of(@product.history.units(@place.repeated(lane, season)))
  }

  tile
}

fn sales_in(product: Product, period: Int) -> Quantity {
  product.history.units(period) else panic("the lane is known")
}

inline fn Contest.sold_in(self, lane: Lane) -> Quantity {
  if @sold[lane] != large { Int(@sold[lane]) } else { sales_in(@product, @place.period(lane)) }
}

// `standing` says where each run counts.
inline fn Group.add(
  edit self,
  contest: Contest,
  season: Season,
  edit on_products: [Effect],
  standing: fn(Size) -> Standing,
) {
  Contest { place, product, runs, batch, sold, shared } = contest
  sheet_at = @sheet_at(place.block)
  edit sheet = @sheets[sheet_at]

  baseline = contest.baseline(season)
  cases = shared & known_lanes(baseline)
  @cases_without_baseline += (shared & ~cases).count_ones()
  for k in 0..lane_count { sheet.cases[k] += Int((cases >> k) & 1) }
  sheet.baseline.add(baseline, sold, cases, lane => {
    (product.history.units(place.repeated(lane, season)), product.history.units(place.period(lane)))
  })

  for i, placed in runs {
    Standing { lanes, rival } = standing(i)
    @rivals[rival].predictions += lanes.count_ones()
    @unmatched += (lanes & ~shared).count_ones()
    edit column = sheet.columns[rival]
    column.totals.add(batch.units.tile(placed.tile_at()), sold, cases & lanes, lane => {
      (batch.units.get(placed.tile_at() + lane), product.history.units(place.period(lane)))
    })

    overridden = lanes & placed.run.overridden
    if overridden == 0 { continue }
    column.effects.grow_to(lane_count, Effect {})
    edit on_product = on_products[place.product]
    each_lane(overridden, lane => {
      (original, override) = (batch.figure(placed, lane), batch.override(placed, lane))
      if override == original { return }

      effect = Effect.of(original, override, contest.sold_in(lane))
      column.effects[lane].add(effect)
      on_product.add(effect)
    })
  }
}

// Works out where each run stands, and counts the predictions that are left out. Returns the lanes
// that every rival in the group has predicted, or none if no prediction stands.
inline fn Tally.settle(
  edit self,
  place: Place,
  runs: [Placed],
  with_sales: Lanes,
  group_number: u32,
  sales: Sales,
) -> Lanes? {
  @standing.grow_to(runs.size, Standing {})
  edit group = @groups[group_number]

  // `covered` is the lanes that the latest method has predicted so far.
  var shared = with_sales, covered = with_sales, method_count = 0, rival: Size = 0
  for i, placed in runs {
    run = placed.run
    lanes = run.lanes & with_sales
    @results.without_sales += (run.lanes & ~with_sales).count_ones()
    if lanes == 0 or @is_excluded[run.method] {
      @results.excluded += lanes.count_ones()
      @standing[i] = Standing {}
      continue
    }

    if method_count == 0 or group.rivals[rival].method != run.method {
      rival = group.rival_at(run.method, method_count)
      (shared, covered) = (shared & covered, 0)
      method_count += 1
    }

    if lanes & covered != 0 {
      @results.superseded += (lanes & covered).count_ones()
      if find_repeat(place, runs[..i + 1], lanes, @methods, sales) is some(repeat) {
        @results.add_repeat(repeat)
      }
    }

    @standing[i] = Standing { lanes: lanes & ~covered, rival }
    covered |= lanes
  }

  if method_count == 0 { return none }
  if method_count == group.rivals.size { shared & covered } else { 0 }
}

// Looks for a run from the same method and day as the last one, with one of these lanes too.
fn find_repeat(
  place: Place,
  runs: [Placed],
  lanes: Lanes,
  methods: [Text],
  sales: Sales,
) -> Repeat? {
  run = runs[runs.size - 1].run
  var repeated: Lanes = 0
  for earlier in reverse runs[..runs.size - 1] {
    if rank(earlier.run) != rank(run) or repeated & lanes == lanes { break }
    repeated |= earlier.run.lanes
  }

  if repeated & lanes == 0 { return none }
  lane = (repeated & lanes).trailing_zeros()
  Repeat {
    group: sales.products[place.product].group,
    lead: lead_at(place.block, lane),
    method: methods[run.method],
    position: sales.products[place.product].position,
    product: place.product,
    period: place.period(lane),
    issued: run.issued,
  }
}

pub fn Tally.into_results(take self, sales: Sales) -> Results {
  var results = take @results
  for number, group in @groups {
    if group.rivals.is_empty() { continue }
    names = group.rivals.map(rival => @methods[rival.method])
    results.cards[u32(number)] = group.card(sales.groups[number], names)
    for sheet in group.sheets {
      for rival, column in sheet.columns {
        for lane, effect in column.effects {
          lead = lead_at(sheet.block, lane)
          if effect.count > 0 { results.on_leads[(u32(number), names[rival], lead)] = effect }
        }
      }
    }
  }

  results
}

// `names` has each rival's.
fn Group.card(self, name: Str, names: [Text]) -> GroupCard {
  order = names.sorted_indexes((a, b) => a < b)
  var by_lead = List<AtLead>()
  for sheet in @sheets {
    for lane in 0..lane_count {
      if sheet.cases[lane] == 0 { continue }
      methods = order.map(rival => sheet.columns[rival].totals.total(lane))
      scores = Scores { cases: sheet.cases[lane], baseline: sheet.baseline.total(lane), methods }
      by_lead.push(AtLead { lead: lead_at(sheet.block, lane), scores })
    }
  }

  GroupCard {
    name,
    methods: order.map(rival => names[rival]),
    by_lead,
    predictions: order.map(rival => @rivals[rival].predictions),
    without_baseline: @cases_without_baseline * names.size,
    unmatched: @unmatched,
  }
}
