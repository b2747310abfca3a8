import system { FakeDisk }
import ./findings
import ./helpers { findings_of }
import ./settings { Rules }

with Fs, Disk, FileInfo, FileControl = FakeDisk.new()

test "an override that misses by as much on the other side is neither worse nor better" {
  expect Effect.of(8, 12, 10) == Effect { count: 1, before: 2, after: 2 }
}

test "overrides are totaled by method and by product, worst first" {
  sale_lines = "tea,drinks,2026-01-09,10\ncola,drinks,2026-01-09,10\nbun,bakery,2026-01-09,10"
  forecast_lines = """
    a,bun,2026-01-08,2026-01-09,11,8
    a,tea,2026-01-08,2026-01-09,14,10
    a,cola,2026-01-08,2026-01-09,10,11
    a,cola,2026-01-07,2026-01-09,10,16
    a,tea,2026-01-07,2026-01-09,50,
    a,tea,2026-01-09,2026-01-09,50,10
    b,tea,2026-01-07,2026-01-09,50,50
    """
  found = findings_of(sale_lines, forecast_lines, 3).review

  expect found.total == Effect { count: 4, worse: 3, better: 1, before: 5000, after: 9000 }
  expect found.by_method.map(
    each => "{each.group} {each.effect.added_error()} {each.harmful_leads}"
  ) == ["drinks 3000 [2]", "bakery 1000 [1]"]
  expect found.harmed_products.map(each => "{each.product} {each.effect.added_error()}")
    == ["cola 7000", "bun 1000"]
}

test "products that were harmed alike are listed by name, however many are asked for" {
  var sale_lines = "", forecast_lines = ""
  for i, name in ["g", "c", "f", "a", "e", "b", "d"] {
    sale_lines.add("{name},all,2026-01-09,0\n")
    forecast_lines.add("m,{name},2026-01-08,2026-01-09,0,{i % 3}\n")
  }

  _ = findings_of(sale_lines, forecast_lines, 3)
  top = each(0..6)
  found = findings.of("sales.csv", ["forecasts.csv"], Rules { unit: :day, season: 3, top }).review
  expect found.harmed_count == 4
  expect found.harmed_products.map(each => each.product).join("") == "bfce".first_bytes(top)
}
