// Helpers that the tests of several modules share.
import io
import ./calendar { Season, Unit }
import ./findings { Findings, Stop }
import ./tables { Table }
import ./settings { Rules }

// The test has to provide a fake disk.
pub fn table_of(bytes: [u8], piece_bytes: Size = 1000) -> Table {
  io.save("in.csv", bytes)
  Table.new(io.reader("in.csv"), piece_bytes)
}

// The headers are added here. The forecasts' columns are method,product,issued,date,units,override.
pub fn findings_of(
  sale_lines: Str,
  forecast_lines: Str,
  season: Season,
  unit: Unit = :day,
) -> Findings {
  io.save("sales.csv", "product,group,date,units\n{sale_lines}")
  io.save("forecasts.csv", "method,product,issued,date,units,override\n{forecast_lines}")
  findings.of("sales.csv", ["forecasts.csv"], Rules { unit, season })
}

pub type Outcome = found(Findings) | stopped(Stop)

pub fn outcome(find: fn() -> Findings fails Stop) -> Outcome {
  :found(find() catch stop { return :stopped(stop) })
}

// A file in which each product sells the day of the month, from `first` to `last` of that month.
pub fn daily_sales(products: [Text], first: Int, last: Int, month: Str = "2026-01") -> Text {
  var sales = "product,group,date,units\n"
  for product in products {
    for day in first..=last { sales.add("{product},g,{month}-{day.zero_pad(2)},{day}\n") }
  }

  sales
}
