import io
import ./calendar { Season, Unit }
import ./findings { Findings }
import ./rows { Table }
import ./settings { Rules }

// The test has to provide a fake disk.
pub fn table_of(bytes: [u8], piece_bytes: Size = 1000) -> Table {
  io.save("in.csv", bytes)
  Table.new(io.reader("in.csv"), piece_bytes)
}

// The headers are added here. The forecasts' columns are method,product,issued,date,units,override.
pub fn findings_of(
  sale_lines: Str,
  forecast_lines: Str,
  season: Season,
  unit: Unit = :day,
) -> Findings {
  io.save("sales.csv", "product,group,date,units\n{sale_lines}")
  io.save("forecasts.csv", "method,product,issued,date,units,override\n{forecast_lines}")
  findings.of("sales.csv", ["forecasts.csv"], Rules { unit, season })
}
