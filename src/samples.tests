// Generates files as planners' systems export them: in several orders and layouts, with gaps, odd
// names and odd numbers, and now and then a mistake.
import io
import random { Rng }
import time { Date }
import ./calendar { Unit }
import ./horizons { Horizons }
import ./settings { Rules }

pub data Sample { rules: Rules, sales: List<u8>, forecasts: List<List<u8>> }

// A row's cells, by the name of their column.
type Cells = Map<Text, Text>

type Maker { rng: Rng, unit: Unit, first: Date, is_tidy: Bool }

fn Maker.one_in(edit self, n: Int) -> Bool { @rng.below(n) == 0 }
fn Maker.rarely(edit self, n: Int) -> Bool { not @is_tidy and @one_in(n) }
fn Maker.pick<T: Copy>(edit self, choices: [T]) -> T { choices[@rng.below(choices.size)] }

fn Maker.date(self, period: Int, days: Int = 0) -> Text {
  start = match @unit {
    :day => @first.plus_days(period)
    :week => @first.plus_days(7 * period)
    :month => @first.plus_months(period)
  }

  "{start?.plus_days(if @unit is :day { 0 } else { days }) else panic("that's a date")}"
}

const odd_numbers: List<Text> = [
  "-3", "-0.25", "007", "9999.999", "10000", "99999.99", "1.0005", "12.3456789", "2147483.647",
  "-2147483.648", "16777.216", "65535", "65536", "99999999", "999999999.999", "-999999999.999",
]

fn Maker.number(edit self, places: Int) -> Text {
  if @rarely(25) { return @pick(odd_numbers) }
  limit = @pick([4, 30, 3000])
  whole = @rng.below(limit)
  if places == 0 { "{whole}" } else { "{whole}.{@rng.below(Int(10).pow(places)).zero_pad(places)}" }
}

const odd_names: List<Text> = [
  "x",
  "crème",
  "nuts, salted",
  "12\" pizza",
  "two\nlines",
  "SKU-01,",
  "SKU-0",
  "\u{feff}SKU-01",
  "a product whose name is much too long for one vector to hold all of it",
]

fn Maker.products(edit self) -> List<Text> {
  var names = List.filled_by(1 + @rng.below(6), i => "SKU-0{i}")
  while @rarely(3) { names.push_unique(@pick(odd_names)) }
  if @rarely(4) { @rng.shuffle(edit names) } else { names.sort() }
  names
}

fn Maker.sales(edit self, products: [Text]) -> List<u8> {
  var rows = List<Cells>()
  for product in products {
    if @rarely(8) { continue }
    (group, places) = ("group {@rng.below(3)}", @pick([0, 0, 2]))
    var period = @pick([0, 0, 0, 15, -70])
    while period < 36 {
      (date, units) = (@date(period), @number(places))
      rows.push(Map.of_pairs([
        ("product", product),
        ("group", group),
        ("date", date),
        ("units", units),
      ]))
      period += if period == -67 { 64 } else if @rarely(30) { 1 + @rng.below(20) } else { 1 }
    }
  }

  if @one_in(3) { rows.sort_by(row => cell(row, "date")) }
  @file(rows, ["product", "group", "date", "units"])
}

fn Maker.predictions(
  edit self,
  method: Text,
  products: [Text],
  issues: [Int],
  leads: [Int],
) -> List<Cells> {
  var rows = List<Cells>()
  (places, has_overrides) = (@rng.below(4), @one_in(2))
  days: List<Int> = if @unit is not :day and @rarely(4) { [0, 2, 4] } else { [@rng.below(7)] }
  for issue in issues {
    for day in days {
      for product in products {
        if @rarely(10) { continue }
        for lead in leads {
          if @rarely(30) { continue }
          units = @number(places)
          override = if not has_overrides or not @one_in(5) {
            ""
          } else if @one_in(9) {
            units
          } else {
            @number(0)
          }

          rows.push(Map.of_pairs([
            ("method", method),
            ("product", product),
            ("issued", @date(issue, day)),
            ("date", @date(issue + lead)),
            ("units", units),
            ("override", override),
          ]))
        }
      }
    }
  }

  rows
}

fn Maker.forecasts(edit self, products: [Text]) -> List<List<u8>> {
  issues = List.filled_by(1 + @rng.below(3), i => 14 + 7 * i)
  nearest = @pick([1, 1, 1, 0, -2, 14])
  leads = List.filled_by(@pick([1, 3, 13, 13, 20, 70]), i => nearest + i)
  var tables = List<List<Cells>>()
  methods: [Text; 3] = ["vendor", "ets", "arima"]
  for method in methods[..1 + @rng.below(3)] {
    skipped = Int(@rarely(8))
    rows = @predictions(method, products, issues[skipped..], leads)
    if tables.size > 0 and @rarely(4) { tables[0].append(rows) } else { tables.push(rows) }
  }

  order = @pick(["issued", "issued", "product", "issued product date"]).words().list()
  tables.map(rows => {
    var columns: List<Text> = ["method", "product", "issued", "date", "units"]
    if rows.any(row => cell(row, "override") != "") or @one_in(2) { columns.push("override") }
    @file(rows.sorted_by(row => order.map(column => cell(row, column))), columns)
  })
}

fn cell(row: Cells, column: Str) -> Text { row.get(column) else "note" }

fn Maker.file(edit self, take rows: List<Cells>, take columns: List<Text>) -> List<u8> {
  if @rarely(8) { @rng.shuffle(edit rows) }
  while rows.size > 0 and @rarely(25) {
    at = @rng.below(rows.size)
    rows.insert(at, rows[at])
  }

  if @rarely(6) { columns.insert(@rng.below(columns.size + 1), "comment") }
  if @rarely(6) {
    count = @pick([3, 4, columns.size])
    @rng.shuffle(edit columns[..count])
  }

  ending = if @one_in(4) { "\r\n" } else { "\n" }
  quoted = columns[..if @rarely(6) { @rng.below(columns.size + 1) } else { 0 }]
  var text = columns.join(",") + ending
  for row in rows {
    cells = columns.map(column => written(cell(row, column), quoted.has(column)))
    text.add(
      cells.join(",") + if @rarely(300) { @pick(["\n\n", "\r\n", "\n\r\n"]) } else { ending }
    )
  }

  var bytes = text.into_bytes()
  if @one_in(4) { bytes.truncate(bytes.size - ending.size) }
  if @rarely(12) {
    bytes[@rng.below(bytes.size)] = @pick("0123456789.,-\"\r\n x\u{0}é".bytes)
  }

  bytes
}

fn written(text: Str, is_quoted: Bool) -> Text {
  needs_quotes = text.has(',') or text.has('"') or text.has('\n')
  if is_quoted or needs_quotes { "\"{text.replace("\"", "\"\"")}\"" } else { text }
}

// A tidy sample has no mistakes, odd names or odd numbers, and its rows are in some order.
pub fn sample(seed: Int, is_tidy: Bool) -> Sample {
  var rng = random.new(seed)
  unit = Unit.all[rng.below(3)]
  first = Date.of([1969, 1999, 2023][rng.below(3)], 12, 1) else panic("that's a date")
  var maker = Maker { rng, unit, first, is_tidy }
  var rules = Rules {
    unit,
    season: maker.pick([1, 4, 12, 17, 17, 84]),
    top: maker.pick([0, 1, 2, 10]),
  }

  if maker.rarely(6) { rules.exclude.push(maker.pick(["vendor", "vendor", "ets"])) }

  products = maker.products()
  Sample { rules, sales: maker.sales(products), forecasts: maker.forecasts(products) }
}

// Up to six horizons, with gaps, that often begin or end at the edge of a block of lead times.
pub fn any_horizons(seed: Int) -> Horizons {
  var rng = random.new(seed), ranges = List<Text>(), next = 1
  for _ in 0..1 + rng.below(6) {
    first = next + [0, 0, 0, 1, 2, 15][rng.below(6)]
    next = first + [1, 1, 2, 3, 7, 15, 16, 33][rng.below(8)]
    ranges.push("{first}-{next - 1}")
  }

  if rng.below(2) == 0 { ranges.push("{next + rng.below(2)}-") }
  Horizons.read(ranges.join(",")) else panic("they're in order")
}

// Saves the sales as sales.csv, and returns the paths of the forecasts. The test has to provide a
// fake disk.
pub fn Sample.save(self) -> List<Path> {
  io.save("sales.csv", @sales)
  List.filled_by(@forecasts.size, i => {
    path: Path = "./forecasts-{i}.csv"
    io.save(path, @forecasts[i])
    path
  })
}
