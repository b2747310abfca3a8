// Methods that skip cases, turn up late or keep to some lead times.
import random
import system { FakeDisk }
import ../advice { loses, winner_of }
import ../findings
import ../samples { any_horizons }
import ../scorecard { GroupCard }
import ../settings { Rules, Sizes }
import ./setup { january, january_rows, small }

with Fs, Disk, FileInfo, FileControl = FakeDisk.new()

test "a method that turns up at any point leaves just the case that it shares" {
  (day, product) = (each(12, 20, 27), each(0, 8))
  stray = "stray,p{product},2026-01-{day},2026-01-{day + 2},{day + 5}\n"
  files = january([january_rows("usual", [1, 2]), stray])
  card = findings.of("sales.csv", files.save(), files.rules, each(small, Sizes {})).cards[0]
  expect card.by_lead.map(each => each.lead) == [2] and card.overall().cases == 1
  expect card.overall().methods.map(each => each.bias) == [3000, 2000]
  expect card.overall().baseline.bias == -7000
  expect card.unmatched == 16 * 9 * 2 - 1 and card.predictions == [1, 16 * 9 * 2]
}

test "an excluded method is left out, however late it turns up" {
  files = january([january_rows("usual", [1]), "stray,p8,2026-01-27,2026-01-28,1\n"])
  rules = Rules { ..files.rules, exclude: ["stray"] }
  found = findings.of("sales.csv", files.save(), rules, each(small, Sizes {}))
  expect found.accounts.left_out.excluded == 1 and found.cards[0].overall().cases == 16 * 9
}

// Each method has the first case. It skips some of the others, and misses by more or less than the
// baseline's 7 units.
fn patchy_rows(seed: Int) -> List<Text> {
  var rng = random.new(seed), rows = List<Text>()
  for method in ["a", "b", "c"] {
    for case in 0..8 {
      if case > 0 and rng.below(2) == 0 { continue }
      (product, day) = (case % 2 * 8, 12 + case / 4 * 9)
      date = day + 1 + case / 2 % 2
      units = date + rng.below(23) - 11
      rows.push("{method},p{product},2026-01-{day},2026-01-{date},{units}\n")
    }
  }

  if rng.below(2) == 0 { rng.shuffle(edit rows) }
  rows
}

test "a recommended method never loses when it's scored without its rivals" (seed: u32) {
  files = january([patchy_rows(seed).join("")])
  (paths, sizes) = (files.save(), each(Sizes { ..small, job_bytes: 100 }, Sizes {}))
  card = findings.of("sales.csv", paths, files.rules, sizes).cards[0]
  if winner_of(card) is some(winner) {
    rivals = card.methods.filter(method => method != card.methods[winner])
    alone =
      findings.of("sales.csv", paths, Rules { ..files.rules, exclude: rivals }).cards[0].overall()
    expect not loses(alone.methods[0], alone.baseline)
  }
}

// Rows with their lead times. Each method reaches over a range of its own, and skips some cases. It
// misses by more or less than the baseline does.
fn uneven_rows(seed: Int) -> List<(Int, Text)> {
  var rng = random.new(seed), rows = List<(Int, Text)>()
  reaches = ["a", "b", "c"].map(method => {
    (method, [0, 1, 1, 3, 17][rng.below(5)], [2, 4, 17, 20, 20][rng.below(5)])
  })

  for day in [10, 11] {
    for product in [0, 8] {
      for (method, nearest, furthest) in reaches {
        for lead in nearest..=furthest {
          if rng.below(6) == 0 { continue }
          units = day + lead + rng.below(23) - 11
          rows.push((lead, "{method},p{product},2026-01-{day},2026-01-{day + lead},{units}\n"))
        }
      }
    }
  }

  rows
}

test "a horizon is scored as if the files had only its lead times, in any order" (
  seed: u32,
  cuts: u32,
  is_shuffled: Bool,
) {
  (rows, horizons) = (uneven_rows(seed), any_horizons(cuts))
  var lines = rows.map(row => row.1), rng = random.new(seed)
  if is_shuffled { rng.shuffle(edit lines) }
  files = january([lines.join("")])
  found = findings.of("sales.csv", files.save(), Rules { ..files.rules, horizons }, small)

  var outside = rows.count(row => row.0 > 0)
  for h, horizon in horizons.list {
    kept = rows.filter(row => horizon.first <= row.0 <= (horizon.last else row.0))
    alone = findings.of("sales.csv", january([kept.map(row => row.1).join("")]).save(), files.rules)
    expect found.cards[h] == GroupCard { ..alone.cards[0], horizon }
    outside -= kept.size
  }

  expect found.accounts.left_out.outside_horizons == outside and found.accounts.rows == rows.size
}

test "a horizon's pick never loses there when it's scored without its rivals" (
  seed: u32,
  cuts: u32,
) {
  files = january([uneven_rows(seed).map(row => row.1).join("")])
  (paths, rules) = (files.save(), Rules { ..files.rules, horizons: any_horizons(cuts) })
  for card in findings.of("sales.csv", paths, rules).cards {
    winner = winner_of(card) else continue
    rivals = card.methods.filter(method => method != card.methods[winner])
    alone = findings.of("sales.csv", paths, Rules { ..rules, exclude: rivals }).cards
        .first_where(each => each.horizon == card.horizon)
      else panic("it has every horizon")
    expect not loses(alone.overall().methods[0], alone.overall().baseline)
  }
}
