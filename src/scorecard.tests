import system { FakeDisk }
import ./advice { losing_leads, winner_of }
import ./helpers { findings_of }
import ./pools { pools }

with Fs, Disk, FileInfo, FileControl = FakeDisk.new()

const sale_lines = """
  tea,drinks,2026-01-01,10
  tea,drinks,2026-01-04,14
  tea,drinks,2026-01-05,9
  bun,bakery,2026-01-01,3
  bun,bakery,2026-01-04,5
  mop,tools,2026-01-01,1
  """

const forecast_lines = """
  b,tea,2026-01-03,2026-01-04,15,
  a,tea,2026-01-03,2026-01-04,14,
  b,tea,2026-01-02,2026-01-04,19,
  a,tea,2026-01-02,2026-01-04,24,
  a,tea,2026-01-01,2026-01-04,14,
  a,tea,2026-01-04,2026-01-05,9,
  b,tea,2026-01-04,2026-01-05,9,
  a,bun,2026-01-03,2026-01-04,9,
  """

test "each group is scored among its own rivals" {
  cards = findings_of(sale_lines, forecast_lines, 3).cards
  [bakery, drinks, tools] = cards else panic("there are three groups")

  expect bakery.methods == ["a"] and winner_of(bakery) is none
  expect tools.methods.is_empty() and tools.overall().cases == 0

  // Only a has a prediction at lead 3, so that one doesn't count for it.
  expect drinks.by_lead.map(each => each.lead) == [1, 2]
  expect drinks.overall().methods.map(each => each.absolute) == [10_000, 6000]
  expect drinks.overall().baseline.absolute == 8000 and winner_of(drinks) == 1
  expect losing_leads(drinks, 1) == [2]
  expect (drinks.compared(), drinks.unmatched, drinks.without_baseline) == (4, 1, 2)
}

test "only groups with the same rivals are pooled" {
  more_forecasts = "{forecast_lines}\na,mop,2026-01-03,2026-01-04,9,"
  found = pools(findings_of("{sale_lines}\nmop,tools,2026-01-04,2", more_forecasts, 3).cards)
  expect found.map(pool => pool.groups) == [["bakery", "tools"], ["drinks"]]
  expect found[0].by_lead.size == 1 and found[0].overall().cases == 2
  expect found[0].overall().methods[0].absolute == 11_000
}

// Three cases, one more that has no baseline, and an unmatched prediction from each method.
fn card_of(methods: [Text]) -> GroupCard {
  GroupCard {
    name: "g",
    methods,
    by_lead: [AtLead { lead: 1, scores: Scores { ..Scores.empty(methods.size), cases: 3 } }],
    predictions: methods.map(_ => 5),
    own: methods.map(_ => Excess { absolute: -1, squared: 2 }),
    without_baseline: methods.size,
    unmatched: methods.size,
  }
}

test "merged cards keep the cases that had every method, in either order" {
  (names, cases, unmatched) = each(("a b", 6, 4), ("a", 3, 7), ("b c", 0, 20))
  var first = card_of(["a", "b"]), second = card_of(names.words().map(name => "{name}"))
  if each(false, true) { swap(edit first, edit second) }
  first.merge(second)
  expect (first.overall().cases, first.unmatched) == (cases, unmatched)
  expect first.predictions.sum() == first.compared() + first.without_baseline + first.unmatched
  for m, method in first.methods {
    cards = Int(method != "c") + Int(names.contains(method))
    expect first.own[m] == Excess { absolute: -cards, squared: 2 * cards }
  }
}
