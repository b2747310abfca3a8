import system { FakeDisk }
import ./helpers { load }

with Fs, Disk, FileInfo, FileControl = FakeDisk.new()

test "only the cases that every method and the baseline have are kept" {
  sale_lines = List.filled_by(7, i => "p,g,2026-01-0{i + 1},{i + 1}").join("\n")
  forecast_lines = """
    a,p,2026-01-06,2026-01-07,17,
    a,p,2026-01-01,2026-01-02,12,
    a,p,2026-01-03,2026-01-04,14,99
    a,p,2026-01-04,2026-01-05,15,
    b,p,2026-01-01,2026-01-02,22,
    b,p,2026-01-03,2026-01-04,24,
    b,p,2026-01-05,2026-01-06,26,
    b,p,2026-01-06,2026-01-07,27,
    """
  (sold, settled) = load(sale_lines, forecast_lines)
  expect align(settled.series, 1, 3, sold) == Panel {
    cases: [3, 6],
    sold: [4000, 7000],
    baseline: [1000, 4000],
    forecasts: [[14_000, 17_000], [24_000, 27_000]],
    without_baseline: 1,
  }
}

test "the shared cases are the intersection" (mine: Set<u8>, theirs: Set<u8>) {
  var cases = mine.keys().sorted().map(id => u32(id))
  predictions =
    theirs.keys().sorted().map(sale => { Prediction { sale, issued: 0, units: 0, final: 0 } })

  keep_predicted(edit cases, predictions)
  expect cases == mine.intersection(theirs).keys().sorted().map(id => u32(id))
}
