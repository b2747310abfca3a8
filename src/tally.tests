import system { FakeDisk }
import ./helpers { findings_of }
import ./findings { Stop }
import ./quantity { Quantity }
import ./scores { Scores }
import ./totals { plain_errors }

with Fs, Disk, FileInfo, FileControl = FakeDisk.new()

test "only the cases that every method and the baseline have are kept" {
  sale_lines = List.filled_by(7, i => "p,g,2026-01-0{i + 1},{i + 1}").join("\n")
  forecast_lines = """
    a,p,2026-01-06,2026-01-07,17,
    a,p,2026-01-01,2026-01-02,12,
    a,p,2026-01-03,2026-01-04,14,99
    a,p,2026-01-04,2026-01-05,15,
    b,p,2026-01-01,2026-01-02,22,
    b,p,2026-01-03,2026-01-04,24,
    b,p,2026-01-05,2026-01-06,26,
    b,p,2026-01-06,2026-01-07,27,
    """
  [card] = findings_of(sale_lines, forecast_lines, 3).cards[..] else panic("there's one group")
  sold: List<Quantity> = [4000, 7000]
  expect card.without_baseline == 2
    and card.overall() == Scores {
      cases: 2,
      baseline: plain_errors([1000, 4000], sold),
      methods: [plain_errors([14_000, 17_000], sold), plain_errors([24_000, 27_000], sold)],
    }
}

type Ahead = Int where 1 <= it <= 25

test "the shared cases are the intersection" (mine: Set<Ahead>, theirs: Set<Ahead>) {
  sale_lines = List.filled_by(
    31,
    i => "p,g,2026-01-{(i + 1).zero_pad(2)},1\np,g,2025-12-{(i + 1).zero_pad(2)},1",
  )
  var lines = "a,p,2025-12-30,2026-01-31,1,\nb,p,2025-12-29,2026-01-31,1,\n"
  for lead in mine { lines.add("a,p,2025-12-31,2026-01-{lead.zero_pad(2)},1,\n") }
  for lead in theirs { lines.add("b,p,2025-12-31,2026-01-{lead.zero_pad(2)},1,\n") }
  card = findings_of(sale_lines.join("\n"), lines, 30).cards[0]
  expect card.by_lead.map(each => Int(each.lead))
    == mine.intersection(theirs).keys().sorted().map(lead => Int(lead))
}

const two_months = "p,g,2026-11-01,5\np,g,2026-12-01,5"

test "the latest prediction at each lead time counts" {
  lines = """
    b,p,2026-11-02,2026-12-01,1,
    b,p,2026-11-30,2026-12-01,2,
    b,p,2026-10-31,2026-11-01,3,
    b,p,2026-11-15,2026-12-01,4,
    b,p,2026-10-31,2026-12-01,5,
    a,p,2026-10-01,2026-12-01,6,
    """
  found = findings_of(two_months, lines, 12, :month)
  expect found.accounts.left_out.superseded == 2 and found.cards[0].predictions == [1, 3]

  // With b alone and a baseline, its totals show which figures stood: 2 and 3, and then 5.
  sale_lines = "p,g,2025-11-01,0\np,g,2025-12-01,0\n{two_months}"
  card = findings_of(sale_lines, lines.cut_last('\n').0, 12, :month).cards[0]
  expect card.by_lead.map(
    each => "{each.lead} {each.scores.methods[0].bias} {each.scores.methods[0].squared}"
  ) == ["1 -5000 13000000", "2 0 0"]
}

test "two predictions from one day are refused, even if a later one replaces them" {
  lines = """
    a,p,2026-11-02,2026-12-01,1,
    a,p,2026-11-30,2026-12-01,2,
    a,p,2026-11-02,2026-12-01,3,
    """
  expect findings_of(two_months, lines, 12, :month) fails Stop {
    message: `"a" has two predictions for "p" on 2026-12-01, issued 2026-11-02`,
    ..,
  }
}
