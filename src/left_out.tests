test "the total is the rows that were read, so one that's lost or counted twice shows" {
  cards = [GroupCard { name: "g", unmatched: 1, without_baseline: 2 }]
  late: List<LateFile> = [LateFile { name: "f.csv", count: 4, first_line: 2 }]
  rows = each(254, 255, 256)
  left = LeftOut {
    rows,
    late,
    without_sales: 8,
    excluded: 16,
    outside_horizons: 32,
    superseded: 64,
    future: 128,
  }

  expect left.adds_up(cards) == (rows == 255)
  expect left.text(cards).starts_with("Compared 0 of {rows} predictions.")
}
