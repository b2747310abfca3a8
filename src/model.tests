// A slow, plain version of the whole command, for small made-up files. It's written from README.md,
// works with dates and whole units, and shares no code with the real one.
import sim
import time { Date }

pub data Sold { product: Text, group: Text, date: Date, units: Int }
pub data Guess { method: Text, product: Text, issued: Date, date: Date, units: Int, override: Int? }

// `starts` has the first day of each period, and `prefer` is the method that's in use.
pub data World {
  starts: List<Date>,
  season: Int,
  sales: List<Sold>,
  guesses: List<Guess>,
  prefer: Text? = none,
}

const products: List<(Text, Text)> = [("tea", "drinks"), ("bun", "bakery"), ("cola", "drinks")]
const methods: List<Text> = ["ets", "arima", "vendor"]

fn after(date: Date, periods: Int, period: Str) -> Date {
  later = match period {
    "month" => date.plus_months(periods)
    "week" => date.plus_days(7 * periods)
    else => date.plus_days(periods)
  }

  later else panic("that's a date")
}

// Units are few, so that ties are common. Rows are missing here and there, and are in no order.
pub fn any_world(period: Str) -> World {
  first = Date.of(sim.one_of([1969, 2023]), 12, 1) else panic("that's a date")
  starts = List.filled_by(8, i => after(first, i, period))
  var world = World { starts, season: 1 + Sim.below(3), sales: [], guesses: [] }
  for (product, group) in products {
    for i, date in starts {
      if i == 0 or Sim.below(8) < 7 {
        sold = Sold { product, group, date, units: Sim.below(8) - 1 }
        world.sales.insert(Sim.below(world.sales.size + 1), sold)
      }
    }

    for method in methods {
      if Sim.below(8) < 7 { world.add_guesses(method, product) }
    }
  }

  world
}

// In a world of chance, the methods are seldom within 5% of each other. Here the preferred one
// makes another's predictions, with a few of them changed.
pub fn any_close_race(period: Str) -> World {
  var world = any_world(period)
  (mine, rival) = sim.one_of([("ets", "arima"), ("ets", "vendor"), ("vendor", "ets")])
  world.guesses.retain(g => g.method != mine)
  for g in world.guesses.filter(g => g.method == rival) {
    units = g.units + if Sim.below(8) == 7 { sim.one_of([-1, 1, 2]) } else { 0 }
    world.guesses.push(Guess { ..g, method: mine, units })
  }

  if world.guesses.any(g => g.method == mine) { world.prefer = mine }
  world
}

// Here the sales may end early or lack a product, a method may have just a few predictions, and the
// rows may be in order.
pub fn any_patchy_world(period: Str) -> World {
  var world = any_world(period)
  (last, gone) = (sim.one_of(world.starts[3..]), sim.one_of(["", "tea", "bun"]))
  world.sales.retain(s => s.date <= last and s.product != gone)
  for method in methods {
    if Sim.below(2) == 0 { continue }
    kept = world.guesses.filter(g => g.method == method).first_items(2)
    world.guesses.retain(g => g.method != method or kept.has(g))
  }

  if Sim.below(2) == 1 {
    world.sales.sort_by(s => (s.product[..], s.date))
    world.guesses.sort_by(g => (g.issued, g.method[..], g.product[..], g.date))
  }

  world
}

fn World.add_guesses(edit self, method: Str, product: Str) {
  for i in 4..@starts.size {
    for start in @starts[i - 2..i + 1] {
      for days in [0, 3] {
        issued = after(start, days, "day")
        date = @starts[i]
        is_repeat = @guesses.any(g => {
          g.method == method and g.product == product and g.issued == issued and g.date == date
        })

        if is_repeat or Sim.below(4) == 3 { continue }
        override = if Sim.below(4) == 3 { some(Sim.below(8)) } else { none }
        guess = Guess { method, product, issued, date, units: Sim.below(6), override }
        @guesses.insert(Sim.below(@guesses.size + 1), guess)
      }
    }
  }
}

pub fn World.sales_file(self) -> Text {
  "product,group,date,units\n"
    + @sales.map(s => "{s.product},{s.group},{s.date},{s.units}\n").join("")
}

pub fn World.forecast_file(self) -> Text {
  var text = "method,product,issued,date,units,override\n"
  for g in @guesses {
    override = if g.override is some(units) { "{units}" } else { "" }
    text.add("{g.method},{g.product},{g.issued},{g.date},{g.units},{override}\n")
  }

  text
}

fn World.sale(self, product: Str, date: Date) -> Sold? {
  try @sales.first_where(s => s.product == product and s.date == date)
}

fn World.lead(self, g: Guess) -> Int { @starts.count(start => g.issued < start <= g.date) }

fn World.is_rival_of(self, a: Guess, b: Guess) -> Bool {
  a.product == b.product and a.date == b.date and @lead(a) == @lead(b)
}

// The guesses that were in time and have a sale.
fn World.valid(self) -> List<Guess> {
  @guesses.filter(g => g.issued < g.date and @sale(g.product, g.date) is not none)
}

// Those of them that weren't replaced.
fn World.standing(self) -> List<Guess> {
  valid = @valid()
  valid.filter(g => {
    not valid.any(other => {
      other.method == g.method and other.issued > g.issued and @is_rival_of(g, other)
    })
  })
}

fn World.error(self, g: Guess, units: Int) -> Int {
  units - (@sale(g.product, g.date) else panic("it has a sale")).units
}

// Steps back a season at a time, to a period that was over by the day of issue.
fn World.baseline(self, g: Guess) -> Int? {
  var i = (try @starts.find(g.date)) - @season
  while i >= 0 and @starts[i + 1] > g.issued { i -= @season }
  (try @sale(g.product, try @starts.get(i))).units
}

fn absolute(errors: [Int]) -> Int { errors.sum(e => e.abs()) }
fn squared(errors: [Int]) -> Int { errors.sum(e => e * e) }

// `own` has one method's guesses that have a baseline, whether or not its rivals matched them.
fn World.holds_up(self, own: [Guess]) -> Bool {
  errors = own.map(g => @error(g, g.units))
  base = own.map(g => @error(g, @baseline(g) else panic("it has a baseline")))
  absolute(errors) <= absolute(base) and squared(errors) <= squared(base)
}

// Only a method in `eligible` can be recommended.
fn World.rows(
  self,
  group: Str,
  lead: Str,
  rivals: [Text],
  cases: [Guess],
  eligible: [Text] = [],
) -> Text {
  if cases.is_empty() { return "" }

  base = cases
    .filter(g => g.method == rivals[0])
    .map(g => @error(g, @baseline(g) else panic("it has a baseline")))
  scored = rivals.map(name => {
    (name, cases.filter(g => g.method == name).map(g => @error(g, g.units)))
  })

  ranked = scored
    .filter(s => absolute(s.1) < absolute(base) and squared(s.1) <= squared(base))
    .filter(s => eligible.has(s.0))
    .sorted_by(s => (absolute(s.1), squared(s.1), s.0[..]))

  kept = scored
    .filter(s => @prefer == s.0 and eligible.has(s.0))
    .filter(s => absolute(s.1) <= absolute(base) and squared(s.1) <= squared(base))
    .filter(
      s => ranked.size > 0 and 20 * (absolute(s.1) - absolute(ranked[0].1)) <= absolute(ranked[0].1)
    )
  advised = (kept + ranked).first().map(s => s.0)

  var text = "{group},{lead},last-season,{totals(base)},\n"
  for (name, errors) in scored {
    text.add("{group},{lead},{name},{totals(errors)},{if advised == name { "yes" } else { "" }}\n")
  }

  text
}

fn totals(errors: [Int]) -> Text {
  "{errors.size},{absolute(errors)},{squared(errors)},{errors.sum()}"
}

const groups: List<Text> = ["bakery", "drinks"]
const header = "group,lead,method,cases,absolute,squared,bias,recommended"

// Returns the group's rows of --csv, and how many of its predictions are compared.
fn World.group_rows(self, group: Str) -> (Text, Int) {
  here = @standing().filter(g => products.any(p => p.0 == g.product and p.1 == group))
  rivals = methods.filter(name => here.any(g => g.method == name)).sorted()
  own = here.filter(g => @baseline(g) is not none)
  cases = own.filter(g => here.count(other => @is_rival_of(g, other)) == rivals.size)
  eligible = rivals.filter(name => @holds_up(own.filter(g => g.method == name)))

  var text = ""
  for lead in 1..@starts.size {
    text.add(@rows(group, "{lead}", rivals, cases.filter(g => @lead(g) == lead)))
  }

  (text + @rows(group, "all", rivals, cases, eligible), cases.size)
}

fn World.summary(self, compared: Int) -> Text {
  "Compared {compared} of {@guesses.size} prediction"
}

// Returns what --csv prints, and the first line of its summary.
pub fn World.expected(self) -> (Text, Text) {
  parts = groups.map(group => @group_rows(group))
  ("{header}\n" + parts.map(part => part.0).join(""), @summary(parts.sum(part => part.1)))
}

// A horizon's first and last lead times, as --csv writes them.
fn ends_of(horizon: Str) -> (Str, Str) {
  (first, last) = horizon.cut('-')
  (first, last else first)
}

// As if the file held only the predictions in these horizons.
pub fn World.within(self, horizons: Str) -> World {
  guesses = @guesses.filter(g => {
    horizons.split(',').any(horizon => {
      (first, last) = ends_of(horizon)
      (first.to_int() else panic("it's a number")) <= @lead(g) <= (last.to_int() else @lead(g))
    })
  })

  World { ..self, guesses }
}

// Like `expected`, with --horizons. It also returns the summary's line on what's outside them.
pub fn World.expected_in(self, horizons: Str) -> (Text, Text, Text) {
  var text = "{header},first_lead,last_lead\n", compared = 0
  for group in groups {
    for horizon in horizons.split(',') {
      (rows, count) = @within(horizon).group_rows(group)
      (first, last) = ends_of(horizon)
      text.add(rows.replace("\n", ",{first},{last}\n"))
      compared += count
    }
  }

  outside = @valid().size - @within(horizons).valid().size
  line = if outside > 0 { "  {outside} at a lead time outside the horizons" } else { "" }
  (text, @summary(compared), line)
}

// Returns the summary's lines on predictions that were in time, but have no sale.
pub fn World.expected_unsold(self) -> List<Text> {
  unsold = @guesses.filter(g => g.issued < g.date and @sale(g.product, g.date) is none)
  future = unsold.count(g => @sales.all(s => s.date < g.date))
  var lines = List<Text>()
  if future > 0 { lines.push("  {future} for dates after the last sales") }
  if future < unsold.size {
    lines.push("  {unsold.size - future} with no sales for the product and date")
  }

  lines
}

// Returns the line on methods that have nothing to score in these horizons, if there are any.
pub fn World.expected_unscored(self, horizons: Str, exclude: [Text]) -> Text {
  scored = @within(horizons).valid()
  names = methods.sorted().filter(name => {
    @guesses.any(g => g.method == name)
      and not exclude.has(name)
      and not scored.any(g => g.method == name)
  })

  if names.is_empty() { "" } else { "No predictions to score from {names.join(", ")}." }
}

// Returns how the report's section on overrides begins.
pub fn World.expected_overrides(self) -> Text {
  changed = @standing().filter(g => g.override != g.units)
  added = changed.filter_map(g => @error(g, try g.override).abs() - @error(g, g.units).abs())
  if added.is_empty() { return "Overrides\nThere are none" }

  (worse, better) = (added.count(n => n > 0), added.count(n => n < 0))
  "Overrides\n{worse} of {added.size} made matters worse, and {better} better."
}
