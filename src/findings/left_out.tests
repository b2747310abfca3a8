// Predictions that mustn't be scored, among rows that follow a pattern.
import system { FakeDisk }
import time { Date }
import ../findings
import ../settings { Rules, Sizes }
import ./setup { expect_plain_outcome, horizons_of, january, january_rows, small }

with Fs, Disk, FileInfo, FileControl = FakeDisk.new()

test "hindsight gets no credit, wherever it stands among rows that follow a pattern" {
  leads: List<Int> = each([-1, 0, 1, 2], [1, 2, -1, 0], [1, 0, 2, -1])
  files = january([january_rows("m", leads)])
  found = findings.of("sales.csv", files.save(), files.rules, each(small, Sizes {}))
  half = 16 * 9 * 2
  expect found.accounts.rows == 2 * half and found.accounts.late_files[0].count == half
  expect found.cards[0].overall().cases == half
  expect found.cards[0].overall().methods[0].absolute == half * 2000
}

test "rows that follow a pattern are the future from just past the last sales" {
  (product, is_excluded) = (each("p0", "gone"), each(false, true))
  dates = List.filled_by(
    40,
    i => Date.from_day_number(Date { year: 2026, month: 1, day: 13 }.day_number() + i),
  )
  files = january([dates.map(date => "m,{product},2026-01-12,{date},1\n").join("")])
  rules = Rules {
    ..files.rules,
    exclude: if is_excluded { ["m"] } else { [] },
    horizons: horizons_of(each("1-", "1-19", "1-18,21-")),
  }

  left = findings.of("sales.csv", files.save(), rules).accounts.left_out
  expect left.future == 21 and left.without_sales == if product == "gone" { 19 } else { 0 }
}

test "the same repeated prediction is reported, however the work is cut up" {
  rows = january_rows("m", [1, 2])
  expect_plain_outcome(january([rows, rows]), each(small, Sizes {}))
}
