// What the tests of findings.of share. Each has to provide a fake disk.
import ../calendar { Season }
import ../findings
import ../helpers { daily_sales, outcome }
import ../horizons { Horizons }
import ../plain
import ../samples { Sample }
import ../settings { Rules, Sizes }

pub const small = Sizes { band: 2, chunk_bytes: 700, job_bytes: 1500 }

pub fn horizons_of(text: Str) -> Horizons { Horizons.read(text) else panic("those are horizons") }

pub fn expect_plain_outcome(files: Sample, sizes: Sizes) {
  paths = files.save()
  expect outcome(() => findings.of("sales.csv", paths, files.rules, sizes))
    == outcome(() => plain.findings_of("sales.csv", paths, files.rules))
}

// These files, scored by the day.
pub fn by_day(sales: Str, forecasts: [Text], season: Season = 7) -> Sample {
  Sample {
    rules: Rules { unit: :day, season },
    sales: copy sales.bytes,
    forecasts: forecasts.map(file => copy file.bytes),
  }
}

pub const nine_products: List<Text> = List.filled_by(9, number => "p{number}")

// Nine products that sell the day of the month, all through January.
pub fn january(forecasts: [Text]) -> Sample {
  files = forecasts.map(rows => "method,product,issued,date,units\n{rows}")
  by_day(daily_sales(nine_products, 1, 31), files)
}

// A method's rows for those products from sixteen days of issue. Any that's in time is two units
// too high, and any other is exactly right.
pub fn january_rows(method: Str, leads: [Int]) -> Text {
  var rows = ""
  for day in 12..28 {
    for product in 0..9 {
      for lead in leads {
        units = day + lead + if lead > 0 { 2 } else { 0 }
        rows.add("{method},p{product},2026-01-{day},2026-01-{day + lead},{units}\n")
      }
    }
  }

  rows
}
