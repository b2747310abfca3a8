import system { FakeDisk }
import ./helpers { findings_of }

with Fs, Disk, FileInfo, FileControl = FakeDisk.new()

test "an override that misses by as much on the other side is neither worse nor better" {
  expect Effect.of(8, 12, 10) == Effect { count: 1, before: 2, after: 2 }
}

test "overrides are totaled by method and by product, worst first" {
  sale_lines = "tea,drinks,2026-01-09,10\ncola,drinks,2026-01-09,10\nbun,bakery,2026-01-09,10"
  forecast_lines = """
    a,bun,2026-01-08,2026-01-09,11,8
    a,tea,2026-01-08,2026-01-09,14,10
    a,cola,2026-01-08,2026-01-09,10,11
    a,cola,2026-01-07,2026-01-09,10,16
    a,tea,2026-01-07,2026-01-09,50,
    a,tea,2026-01-09,2026-01-09,50,10
    b,tea,2026-01-07,2026-01-09,50,50
    """
  found = findings_of(sale_lines, forecast_lines, 3).review

  expect found.total == Effect { count: 4, worse: 3, better: 1, before: 5000, after: 9000 }
  expect found.by_method.map(
    each => "{each.group} {each.effect.added_error()} {each.harmful_leads}"
  ) == ["drinks 3000 [2]", "bakery 1000 [1]"]
  expect found.harmed_products.map(each => "{each.product} {each.effect.added_error()}")
    == ["cola 7000", "bun 1000"]
}
