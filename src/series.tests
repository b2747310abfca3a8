import system { FakeDisk }
import ./helpers { load }

with Fs, Disk, FileInfo, FileControl = FakeDisk.new()

const two_months = "p,g,2026-11-01,5\np,g,2026-12-01,5"

test "the latest prediction at each lead time counts" {
  lines = """
    b,p,2026-11-02,2026-12-01,1,
    b,p,2026-11-30,2026-12-01,2,
    b,p,2026-10-31,2026-11-01,3,
    b,p,2026-11-15,2026-12-01,4,
    b,p,2026-10-31,2026-12-01,5,
    a,p,2026-10-01,2026-12-01,6,
    """
  (_, settled) = load(two_months, lines, :month)
  expect settled.superseded == 2
  expect settled.series.map(
    each => "{each.lead} {each.method} {each.predictions.map(p => p.units)}"
  ) == ["1 b [3000, 2000]", "2 a [6000]", "2 b [5000]"]
}

test "two predictions from one day are refused, even if a later one replaces them" {
  lines = """
    a,p,2026-11-02,2026-12-01,1,
    a,p,2026-11-30,2026-12-01,2,
    a,p,2026-11-02,2026-12-01,3,
    """
  expect load(two_months, lines, :month) fails BadInput {
    message: `"a" has two predictions for "p" on 2026-12-01, issued 2026-11-02`,
    ..,
  }
}
