// Rows and layouts that could trip up the quick readers.
import sim
import system { FakeDisk }
import time { Date }
import ../findings
import ../helpers { daily_sales, outcome }
import ../samples { sample }
import ../settings { Sizes }
import ./setup { by_day, expect_plain_outcome, january, january_rows, nine_products, small }

with Fs, Disk, FileInfo, FileControl = FakeDisk.new()

// Twenty days of sales, and rows that go on with the pattern of the ones before them.
fn expect_plain_outcome_after_pattern(rows: Str) {
  sales = daily_sales(["a-1", "a-2", "a-3", "\"a,4\""], 10, 29, "1999-12")
  var forecasts = "method,product,issued,date,units,override\n"
  for product in ["a-1", "a-2"] {
    for day in 21..24 {
      forecasts.add("m,{product},1999-12-20,1999-12-{day},{day},\n")
    }
  }

  expect_plain_outcome(by_day(sales, [forecasts + rows]), Sizes {})
}

test "a row that nearly fits the pattern is read as the plain version reads it" {
  head = each(
    "m,a-2,1999-12-20,1999-12-24,",
    "m,a-2,1999-12-20,2099-12-24,",
    "m,a-2,1999-12-20,1999-12-23,",
    "m,a-3,1999-12-20,1999-12-21,",
    "m,a-3,1999-12-21,1999-12-21,",
    "m,a-1,1999-12-20,1999-12-21,",
    "m,a-9,1999-12-20,1999-12-21,",
    "m,a,4,1999-12-20,1999-12-21,",
    "n,a-2,1999-12-20,1999-12-24,",
  )
  rest = each(
    "5,",
    "5",
    "5,,",
    ",",
    ",5",
    "5,6",
    "5,6,",
    "5,\r",
    "5\r,",
    "5,x",
    "5,\"\"",
    ".5,",
    "-5,-6",
    "12345678,87654321",
    "123456789,",
    "5,1234.56789",
    "5 ,",
  )
  expect_plain_outcome_after_pattern("{head}{rest}\nm,a-3,1999-12-20,1999-12-25,1,\n")
}

test "many products in one chunk, and a row that's longer than a chunk" {
  products = List.filled_by(50, i => "p{i.zero_pad(2)}") + ["z".repeat(1500)]
  var forecasts = "method,product,issued,date,units\n"
  for product in products {
    for day in 18..31 {
      forecasts.add("m,{product},2026-01-17,2026-01-{day},{product.size}.{day}\n")
    }
  }

  expect_plain_outcome(by_day(daily_sales(products, 10, 29), [forecasts]), each(small, Sizes {}))
}

test "sales that clash with those in another core's part of the file" {
  var sales = daily_sales(nine_products, 10, 29)
  sales.add(each("p0,g,2026-01-29,1", "p0,g,2026-01-09,1", "p0,h,2026-01-30,1", ",g,2026-01-30,1"))
  forecasts = "method,product,issued,date,units\nm,p0,2026-01-15,2026-01-16,4"
  expect_plain_outcome(by_day(sales, [forecasts]), small)
}

// Which of a file's rows get a wrong date.
type Slip = first_row | last_row | any_row | one_date | all_rows

// Moves some dates of a tidy file a few days into their periods.
fn slipped(file: [u8], slip: Slip, days: Int) -> List<u8> {
  text = file.utf8() else panic("it's tidy")
  var rows = text.lines().map(line => line.split(',').map(cell => "{cell}"))
  column = rows[0].find_where(title => title == "date") else panic("it has dates")
  chosen = match slip {
    :first_row => 1
    :last_row => rows.size - 1
    else => 1 + Sim.below(rows.size - 1)
  }

  chosen_date = rows[chosen][column]
  for i in 1..rows.size {
    edit date = rows[i][column]
    if i == chosen or slip is :all_rows or (slip is :one_date and date == chosen_date) {
      date = "{Date.parse(date)?.plus_days(days) else panic("that's a date")}"
    }
  }

  concat([rows.map(row => row.join(",")).join("\n")])
}

test "a date that doesn't begin its period stops the run, wherever it is" (
  seed: u32,
  slip: Slip,
  is_in_sales: Bool,
  is_cut_small: Bool,
) {
  var next = Int(seed), files = sample(next, true)
  while files.rules.unit is :day { (next, files) = (next + 1, sample(next + 1, true)) }

  days = 1 + Sim.below(if files.rules.unit is :week { 6 } else { 27 })
  edit file = if is_in_sales {
    files.sales
  } else {
    files.forecasts[Sim.below(files.forecasts.size)]
  }

  file = slipped(file, slip, days)

  (paths, sizes) = (files.save(), if is_cut_small { small } else { Sizes {} })
  expect outcome(() => findings.of("sales.csv", paths, files.rules, sizes)) is :stopped(stop)
    and stop.exit_code == 1
    and stop.message.contains("isn't the first day of a {files.rules.unit.name}")
  expect_plain_outcome(files, sizes)
}

// Puts the columns of a file in the order that has this number.
fn reordered(text: Str, order: Int) -> Text {
  var out = ""
  for line in text.lines() {
    var cells = line.split(',').list(), rest = order
    for i in 1..cells.size {
      cells.swap(i, rest % (i + 1))
      rest /= i + 1
    }

    out.add("{cells.join(",")}\n")
  }

  out
}

test "the columns may be in any order" {
  var forecasts = "method,product,issued,date,units\n"
  for product in ["a", "b"] {
    for day in 13..17 {
      forecasts.add("m,{product},2026-01-13,2026-01-{day},{day + 1}\n")
    }
  }

  order = each(0..120)
  sales = reordered(daily_sales(["a", "b"], 10, 16), order)
  expect_plain_outcome(by_day(sales, [reordered(forecasts, order)], season: 4), Sizes {})
}

test "blank lines aren't counted as rows, by either reader" {
  name = each("m", "\"a \"\"quoted\"\" name\"")
  files = january(["\n" + january_rows(name, [1, 2]).replace("9\n", "9\n\r\n\n")])
  expect findings.of("sales.csv", files.save(), files.rules, small).accounts.rows == 16 * 9 * 2
}

// Those rows steer the search for a job's part of the file, but their order isn't checked.
test "rows of unknown products can't send a prediction to another job than its rivals'" {
  stray = "stray,p0,2026-01-20,2026-01-22,25\n"
  rows = each(
    stray + "stray,gone,2026-01-12,2026-01-14,1\n".repeat(5),
    "stray,gone,2026-01-27,2026-01-29,1\n".repeat(5) + stray,
  )
  files = january([january_rows("usual", [1, 2]), rows])
  expect findings.of("sales.csv", files.save(), files.rules, small).cards[0].overall().cases == 1
}

test "exports that were joined with their byte-order marks are scored as one file" {
  exports = ["a", "b"].map(method => "\u{feff}{january_rows(method, [1])}")
  files = january([exports.join("")])
  card = findings.of("sales.csv", files.save(), files.rules).cards[0]
  expect card.methods == ["a", "b"] and card.overall().cases == 16 * 9
}

test "a file is only read a few times over, whatever stands between its rows" {
  size = 1 << 15
  filler = each(
    "\n".repeat(size),
    "\r\n".repeat(size / 2),
    "m,{"x".repeat(size)},2026-01-12,2026-01-13,1\n",
  )
  rows = january_rows("m", [1])
  files = january([each(filler + rows, rows + filler)])
  found = findings.of("sales.csv", files.save(), files.rules, Sizes {
    job_bytes: size / 32,
    reach: size / 64,
  })

  expect found.cards[0].overall().cases == 16 * 9

  bytes_read =
    Disk.read_at_yielding.calls.sum(call => if call.result is :ok(count) { count } else { 0 })
  expect size <= bytes_read <= 3 * size
}
