import ./findings { Findings }
import ./overrides { Effect, Review }
import ./report

// Each reason has a power of two, and they come to 255 with those in the cards.
const cards: List<GroupCard> = [GroupCard { name: "g", unmatched: 1, without_baseline: 2 }]

const counts = LeftOut {
  late: 4,
  without_sales: 8,
  excluded: 16,
  outside_horizons: 32,
  superseded: 64,
  future: 128,
}

fn accounts_of(rows: Int, late_in_file: Int) -> Accounts {
  late_files: List<LateFile> = [LateFile { name: "f.csv", count: late_in_file, first_line: 2 }]
  Accounts { rows, left_out: counts, late_files }
}

test "the total is the rows that were read, so one that's lost or counted twice shows" {
  rows = each(254, 255, 256)
  accounts = accounts_of(rows, 4)
  expect accounts.is_balanced(cards) == (rows == 255)

  review = Review { total: Effect {}, by_method: [], harmed_count: 0, harmed_products: [] }
  summary = report.summary(Findings { cards, review, accounts, unscored: [] })
  expect summary.starts_with("Compared 0 of {rows} predictions.")
}

test "so does a late one that's missing from its file's line, or is there twice" {
  expect not accounts_of(255, each(3, 5)).is_balanced(cards)
}
