import io
import ./calendar { Unit }
import ./forecasts
import ./rows { Table }
import ./sales { Sales }
import ./series { Settled }

// The test has to provide a fake disk.
pub fn table_of(bytes: [u8], piece_bytes: Size = 1000) -> Table {
  io.save("in.csv", bytes)
  Table.new(io.reader("in.csv"), piece_bytes)
}

// The headers are added here. The forecasts' columns are method,product,issued,date,units,override.
pub fn load(sale_lines: Str, forecast_lines: Str, unit: Unit = :day) -> (Sales, Settled) {
  sold = sales.read(table_of("product,group,date,units\n{sale_lines}"), unit)
  table = table_of("method,product,issued,date,units,override\n{forecast_lines}")
  settled = series.settle(forecasts.read(table, sold).forecasts, sold)
  (sold, settled)
}
