import random
import sim
import system { FakeDisk }
import time { Date }
import ./calendar { Season }
import ./helpers { daily_sales, outcome }
import ./horizons { Horizons }
import ./plain
import ./samples { Sample, any_horizons, sample }
import ./scores { loses }

with Fs, Disk, FileInfo, FileControl = FakeDisk.new()

const small = Sizes { band: 2, chunk_bytes: 700, job_bytes: 1500 }

fn horizons_of(text: Str) -> Horizons { Horizons.read(text) else panic("those are horizons") }

fn expect_plain_outcome(files: Sample, sizes: Sizes) {
  paths = files.save()
  expect outcome(() => of("sales.csv", paths, files.rules, sizes))
    == outcome(() => plain.findings_of("sales.csv", paths, files.rules))
}

test "generated files give the plain version's findings, or its message" (
  seed: u32,
  is_tidy: Bool,
  is_cut_small: Bool,
) {
  expect_plain_outcome(sample(seed, is_tidy), if is_cut_small { small } else { Sizes {} })
}

test "generated files give the plain version's findings in any horizons" (
  seed: u32,
  cuts: u32,
  is_tidy: Bool,
  is_cut_small: Bool,
) {
  var files = sample(seed, is_tidy)
  files.rules.horizons = any_horizons(cuts)
  expect_plain_outcome(files, if is_cut_small { small } else { Sizes {} })
}

const example_sales: [u8] = embed "../example/sales.csv"
const example_forecasts: [u8] = embed "../example/forecasts.csv"

test "the example gives the plain version's findings" {
  rules = Rules { unit: :month, season: 12 }
  expect_plain_outcome(
    Sample { rules, sales: example_sales, forecasts: [example_forecasts] },
    each(small, Sizes {}),
  )
}

test "the quick readers don't decline ordinary files" (seed: u32) {
  files = sample(seed, true)
  paths = files.save()
  var watch = Watch()
  sold = ledger.read("sales.csv", files.rules.unit, small, edit watch)
  streamed =
    in_order.score(paths, sold, files.rules, Sizes { ..small, job_bytes: 1 << 14 }, edit watch)
  expect streamed.all_cards(sold, files.rules.horizons)
    == plain.findings_of("sales.csv", paths, files.rules).cards
}

test "cores that take jobs at the same time find what one would" {
  var files = sample(each(1..4), true)
  if each(false, true) { files.rules.horizons = horizons_of("1-2,4-17,18-") }
  paths = files.save()
  expected = plain.findings_of("sales.csv", paths, files.rules)
  simulate(() => {
    // A read that fails may stop the run, but mustn't change what's found.
    match outcome(() => of("sales.csv", paths, files.rules, small)) {
      :found(found) => expect found == expected
      :stopped(stop) => expect stop.exit_code == 2
    }
  })
}

// These files, scored by the day.
fn by_day(sales: Str, forecasts: [Text], season: Season = 7) -> Sample {
  Sample {
    rules: Rules { unit: :day, season },
    sales: copy sales.bytes,
    forecasts: forecasts.map(file => copy file.bytes),
  }
}

const nine_products: List<Text> = List.filled_by(9, number => "p{number}")

// Twenty days of sales, and rows that go on with the pattern of the ones before them.
fn expect_plain_outcome_after_pattern(rows: Str) {
  sales = daily_sales(["a-1", "a-2", "a-3", "\"a,4\""], 10, 29, "1999-12")
  var forecasts = "method,product,issued,date,units,override\n"
  for product in ["a-1", "a-2"] {
    for day in 21..24 {
      forecasts.add("m,{product},1999-12-20,1999-12-{day},{day},\n")
    }
  }

  expect_plain_outcome(by_day(sales, [forecasts + rows]), Sizes {})
}

test "a row that nearly fits the pattern is read as the plain version reads it" {
  head = each(
    "m,a-2,1999-12-20,1999-12-24,",
    "m,a-2,1999-12-20,2099-12-24,",
    "m,a-2,1999-12-20,1999-12-23,",
    "m,a-3,1999-12-20,1999-12-21,",
    "m,a-3,1999-12-21,1999-12-21,",
    "m,a-1,1999-12-20,1999-12-21,",
    "m,a-9,1999-12-20,1999-12-21,",
    "m,a,4,1999-12-20,1999-12-21,",
    "n,a-2,1999-12-20,1999-12-24,",
  )
  rest = each(
    "5,",
    "5",
    "5,,",
    ",",
    ",5",
    "5,6",
    "5,6,",
    "5,\r",
    "5\r,",
    "5,x",
    "5,\"\"",
    ".5,",
    "-5,-6",
    "12345678,87654321",
    "123456789,",
    "5,1234.56789",
    "5 ,",
  )
  expect_plain_outcome_after_pattern("{head}{rest}\nm,a-3,1999-12-20,1999-12-25,1,\n")
}

test "many products in one chunk, and a row that's longer than a chunk" {
  products = List.filled_by(50, i => "p{i.zero_pad(2)}") + ["z".repeat(1500)]
  var forecasts = "method,product,issued,date,units\n"
  for product in products {
    for day in 18..31 {
      forecasts.add("m,{product},2026-01-17,2026-01-{day},{product.size}.{day}\n")
    }
  }

  expect_plain_outcome(by_day(daily_sales(products, 10, 29), [forecasts]), each(small, Sizes {}))
}

test "sales that clash with those in another core's part of the file" {
  var sales = daily_sales(nine_products, 10, 29)
  sales.add(each("p0,g,2026-01-29,1", "p0,g,2026-01-09,1", "p0,h,2026-01-30,1", ",g,2026-01-30,1"))
  forecasts = "method,product,issued,date,units\nm,p0,2026-01-15,2026-01-16,4"
  expect_plain_outcome(by_day(sales, [forecasts]), small)
}

// Which of a file's rows get a wrong date.
type Slip = first_row | last_row | any_row | one_date | all_rows

// Moves some dates of a tidy file a few days into their periods.
fn slipped(file: [u8], slip: Slip, days: Int) -> List<u8> {
  text = file.utf8() else panic("it's tidy")
  var rows = text.lines().map(line => line.split(',').map(cell => "{cell}"))
  column = rows[0].find_where(title => title == "date") else panic("it has dates")
  chosen = match slip {
    :first_row => 1
    :last_row => rows.size - 1
    else => 1 + Sim.below(rows.size - 1)
  }

  chosen_date = rows[chosen][column]
  for i in 1..rows.size {
    edit date = rows[i][column]
    if i == chosen or slip is :all_rows or (slip is :one_date and date == chosen_date) {
      date = "{Date.parse(date)?.plus_days(days) else panic("that's a date")}"
    }
  }

  concat([rows.map(row => row.join(",")).join("\n")])
}

test "a date that doesn't begin its period stops the run, wherever it is" (
  seed: u32,
  slip: Slip,
  is_in_sales: Bool,
  is_cut_small: Bool,
) {
  var next = Int(seed), files = sample(next, true)
  while files.rules.unit is :day { (next, files) = (next + 1, sample(next + 1, true)) }

  days = 1 + Sim.below(if files.rules.unit is :week { 6 } else { 27 })
  edit file = if is_in_sales {
    files.sales
  } else {
    files.forecasts[Sim.below(files.forecasts.size)]
  }

  file = slipped(file, slip, days)

  (paths, sizes) = (files.save(), if is_cut_small { small } else { Sizes {} })
  expect outcome(() => of("sales.csv", paths, files.rules, sizes)) is :stopped(stop)
    and stop.exit_code == 1
    and stop.message.contains("isn't the first day of a {files.rules.unit.name}")
  expect_plain_outcome(files, sizes)
}

// Puts the columns of a file in the order that has this number.
fn reordered(text: Str, order: Int) -> Text {
  var out = ""
  for line in text.lines() {
    var cells = line.split(',').list(), rest = order
    for i in 1..cells.size {
      cells.swap(i, rest % (i + 1))
      rest /= i + 1
    }

    out.add("{cells.join(",")}\n")
  }

  out
}

test "the columns may be in any order" {
  var forecasts = "method,product,issued,date,units\n"
  for product in ["a", "b"] {
    for day in 13..17 {
      forecasts.add("m,{product},2026-01-13,2026-01-{day},{day + 1}\n")
    }
  }

  order = each(0..120)
  sales = reordered(daily_sales(["a", "b"], 10, 16), order)
  expect_plain_outcome(by_day(sales, [reordered(forecasts, order)], season: 4), Sizes {})
}

// Nine products that sell the day of the month, all through January.
fn january(forecasts: [Text]) -> Sample {
  files = forecasts.map(rows => "method,product,issued,date,units\n{rows}")
  by_day(daily_sales(nine_products, 1, 31), files)
}

// A method's rows for those products from sixteen days of issue. Any that's in time is two units
// too high, and any other is exactly right.
fn january_rows(method: Str, leads: [Int]) -> Text {
  var rows = ""
  for day in 12..28 {
    for product in 0..9 {
      for lead in leads {
        units = day + lead + if lead > 0 { 2 } else { 0 }
        rows.add("{method},p{product},2026-01-{day},2026-01-{day + lead},{units}\n")
      }
    }
  }

  rows
}

test "a method that turns up at any point leaves just the case that it shares" {
  (day, product) = (each(12, 20, 27), each(0, 8))
  stray = "stray,p{product},2026-01-{day},2026-01-{day + 2},{day + 5}\n"
  files = january([january_rows("usual", [1, 2]), stray])
  card = of("sales.csv", files.save(), files.rules, each(small, Sizes {})).cards[0]
  expect card.by_lead.map(each => each.lead) == [2] and card.overall().cases == 1
  expect card.overall().methods.map(each => each.bias) == [3000, 2000]
  expect card.overall().baseline.bias == -7000
  expect card.unmatched == 16 * 9 * 2 - 1 and card.predictions == [1, 16 * 9 * 2]
}

// Each method has the first case. It skips some of the others, and misses by more or less than the
// baseline's 7 units.
fn patchy_rows(seed: Int) -> List<Text> {
  var rng = random.new(seed), rows = List<Text>()
  for method in ["a", "b", "c"] {
    for case in 0..8 {
      if case > 0 and rng.below(2) == 0 { continue }
      (product, day) = (case % 2 * 8, 12 + case / 4 * 9)
      date = day + 1 + case / 2 % 2
      units = date + rng.below(23) - 11
      rows.push("{method},p{product},2026-01-{day},2026-01-{date},{units}\n")
    }
  }

  if rng.below(2) == 0 { rng.shuffle(edit rows) }
  rows
}

test "a recommended method never loses when it's scored without its rivals" (seed: u32) {
  files = january([patchy_rows(seed).join("")])
  (paths, sizes) = (files.save(), each(Sizes { ..small, job_bytes: 100 }, Sizes {}))
  card = of("sales.csv", paths, files.rules, sizes).cards[0]
  if card.winner() is some(winner) {
    rivals = card.methods.filter(method => method != card.methods[winner])
    alone = of("sales.csv", paths, Rules { ..files.rules, exclude: rivals }).cards[0].overall()
    expect not loses(alone.methods[0], alone.baseline)
  }
}

// Rows with their lead times. Each method reaches over a range of its own, and skips some cases. It
// misses by more or less than the baseline does.
fn uneven_rows(seed: Int) -> List<(Int, Text)> {
  var rng = random.new(seed), rows = List<(Int, Text)>()
  reaches = ["a", "b", "c"].map(method => {
    (method, [0, 1, 1, 3, 17][rng.below(5)], [2, 4, 17, 20, 20][rng.below(5)])
  })

  for day in [10, 11] {
    for product in [0, 8] {
      for (method, nearest, furthest) in reaches {
        for lead in nearest..=furthest {
          if rng.below(6) == 0 { continue }
          units = day + lead + rng.below(23) - 11
          rows.push((lead, "{method},p{product},2026-01-{day},2026-01-{day + lead},{units}\n"))
        }
      }
    }
  }

  rows
}

test "a horizon is scored as if the files had only its lead times, in any order" (
  seed: u32,
  cuts: u32,
  is_shuffled: Bool,
) {
  (rows, horizons) = (uneven_rows(seed), any_horizons(cuts))
  var lines = rows.map(row => row.1), rng = random.new(seed)
  if is_shuffled { rng.shuffle(edit lines) }
  files = january([lines.join("")])
  found = of("sales.csv", files.save(), Rules { ..files.rules, horizons }, small)

  var outside = rows.count(row => row.0 > 0)
  for h, horizon in horizons.list {
    kept = rows.filter(row => horizon.first <= row.0 <= (horizon.last else row.0))
    alone = of("sales.csv", january([kept.map(row => row.1).join("")]).save(), files.rules)
    expect found.cards[h] == GroupCard { ..alone.cards[0], horizon }
    outside -= kept.size
  }

  expect found.left.outside_horizons == outside and found.left.rows == rows.size
}

test "a horizon's pick never loses there when it's scored without its rivals" (
  seed: u32,
  cuts: u32,
) {
  files = january([uneven_rows(seed).map(row => row.1).join("")])
  (paths, rules) = (files.save(), Rules { ..files.rules, horizons: any_horizons(cuts) })
  for card in of("sales.csv", paths, rules).cards {
    winner = card.winner() else continue
    rivals = card.methods.filter(method => method != card.methods[winner])
    alone = of("sales.csv", paths, Rules { ..rules, exclude: rivals }).cards
        .first_where(each => each.horizon == card.horizon)
      else panic("it has every horizon")
    expect not loses(alone.overall().methods[0], alone.overall().baseline)
  }
}

test "hindsight gets no credit, wherever it stands among rows that follow a pattern" {
  leads: List<Int> = each([-1, 0, 1, 2], [1, 2, -1, 0], [1, 0, 2, -1])
  files = january([january_rows("m", leads)])
  found = of("sales.csv", files.save(), files.rules, each(small, Sizes {}))
  half = 16 * 9 * 2
  expect found.left.rows == 2 * half and found.left.late[0].count == half
  expect found.cards[0].overall().cases == half
  expect found.cards[0].overall().methods[0].absolute == half * 2000
}

test "blank lines aren't counted as rows, by either reader" {
  name = each("m", "\"a \"\"quoted\"\" name\"")
  files = january(["\n" + january_rows(name, [1, 2]).replace("9\n", "9\n\r\n\n")])
  expect of("sales.csv", files.save(), files.rules, small).left.rows == 16 * 9 * 2
}

// Those rows steer the search for a job's part of the file, but their order isn't checked.
test "rows of unknown products can't send a prediction to another job than its rivals'" {
  stray = "stray,p0,2026-01-20,2026-01-22,25\n"
  rows = each(
    stray + "stray,gone,2026-01-12,2026-01-14,1\n".repeat(5),
    "stray,gone,2026-01-27,2026-01-29,1\n".repeat(5) + stray,
  )
  files = january([january_rows("usual", [1, 2]), rows])
  expect of("sales.csv", files.save(), files.rules, small).cards[0].overall().cases == 1
}

test "rows that follow a pattern are the future from just past the last sales" {
  (product, is_excluded) = (each("p0", "gone"), each(false, true))
  dates = List.filled_by(
    40,
    i => Date.from_day_number(Date { year: 2026, month: 1, day: 13 }.day_number() + i),
  )
  files = january([dates.map(date => "m,{product},2026-01-12,{date},1\n").join("")])
  rules = Rules {
    ..files.rules,
    exclude: if is_excluded { ["m"] } else { [] },
    horizons: horizons_of(each("1-", "1-19", "1-18,21-")),
  }

  left = of("sales.csv", files.save(), rules).left
  expect left.future == 21 and left.without_sales == if product == "gone" { 19 } else { 0 }
}

test "the same repeated prediction is reported, however the work is cut up" {
  rows = january_rows("m", [1, 2])
  expect_plain_outcome(january([rows, rows]), each(small, Sizes {}))
}

test "exports that were joined with their byte-order marks are scored as one file" {
  exports = ["a", "b"].map(method => "\u{feff}{january_rows(method, [1])}")
  files = january([exports.join("")])
  card = of("sales.csv", files.save(), files.rules).cards[0]
  expect card.methods == ["a", "b"] and card.overall().cases == 16 * 9
}

test "a file is only read a few times over, whatever stands between its rows" {
  size = 1 << 15
  filler = each(
    "\n".repeat(size),
    "\r\n".repeat(size / 2),
    "m,{"x".repeat(size)},2026-01-12,2026-01-13,1\n",
  )
  rows = january_rows("m", [1])
  files = january([each(filler + rows, rows + filler)])
  found =
    of("sales.csv", files.save(), files.rules, Sizes { job_bytes: size / 32, reach: size / 64 })
  expect found.cards[0].overall().cases == 16 * 9

  bytes_read =
    Disk.read_at_yielding.calls.sum(call => if call.result is :ok(count) { count } else { 0 })
  expect size <= bytes_read <= 3 * size
}

test "an excluded method is left out, however late it turns up" {
  files = january([january_rows("usual", [1]), "stray,p8,2026-01-27,2026-01-28,1\n"])
  rules = Rules { ..files.rules, exclude: ["stray"] }
  found = of("sales.csv", files.save(), rules, each(small, Sizes {}))
  expect found.left.excluded == 1 and found.cards[0].overall().cases == 16 * 9
}
