import system { FakeDisk }
import ./helpers { findings_of }

with Fs, Disk, FileInfo, FileControl = FakeDisk.new()

fn units(thousandths: Int) -> Text {
  sign = if thousandths < 0 { "-" } else { "" }
  "{sign}{thousandths.abs() / 1000}.{(thousandths.abs() % 1000).zero_pad(3)}"
}

test "a full vector of the largest errors is exact, on both sides of each limit" {
  (sold, miss) = each(
    (0, tile_error_limit - 1),
    (0, tile_error_limit),
    (0, -tile_error_limit + 1),
    (Int(large) - tile_error_limit - 1, tile_error_limit + 5),
    (Int(large) - tile_error_limit, tile_error_limit + 5),
    (Int(large) + 5, 7),
    (-Int(large) + 1, -7),
    (-999_999_999_999, 2 * 999_999_999_999),
  )
  (error, base) = each((miss, 0), (0, miss))
  var sale_lines = "", forecast_lines = ""
  for day in 10..10 + lane_count {
    sale_lines.add("p,g,2026-01-{day},{units(sold + base)}\np,g,2026-02-{day},{units(sold)}\n")
    forecast_lines.add("m,p,2026-02-09,2026-02-{day},{units(sold + error)},\n")
  }

  // The rival matches none of m's predictions, and turns up either before them or after.
  lines = each(
    "rival,p,2026-02-08,2026-02-11,0,\n{forecast_lines}",
    "{forecast_lines}rival,p,2026-02-10,2026-02-11,0,\n",
  )
  own = findings_of(sale_lines, lines, 31).cards[0].own[0]
  expect own.absolute == lane_count * (error.abs() - base.abs())
  expect own.squared == lane_count * (i128(error) * error - i128(base) * base)
}
