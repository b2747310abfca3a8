// The report that a planner reads. Its averages are rounded for show, and decide nothing.
import printf { replace_control_chars }
import unicode { Align, format_table }
import ./advice {
  Followed, Pick, beats, follow_advice, is_kept, is_trusted, loses, losers_on_own_cases,
  losing_leads, pick_for,
}
import ./calendar { Lead }
import ./findings { Findings }
import ./forecasts { baseline_name }
import ./horizons { Horizon }
import ./left_out { Accounts }
import ./overrides { Effect, Review }
import ./pools { Pool, pools }
import ./rounding { rounded_mean, rounded_percent, rounded_root }
import ./scorecard { GroupCard, by_horizon, is_rising, total_of }
import ./scores { Scores }
import ./settings { Rules }
import ./totals { Totals }

// The whole report, from top to bottom. It takes the findings so as not to copy the cards.
pub fn text(take found: Findings, rules: Rules) -> Text {
  var sections: List<Text> = [
    baseline_sentence(rules) + summary(found),
    recommendations(found.cards, rules),
  ]
  for horizon, cards in by_horizon(take found.cards) {
    sections.append(lead_tables(cards, horizon, rules))
  }

  sections.push(override_tables(found.review))
  sections.join("\n")
}

fn baseline_sentence(rules: Rules) -> Text {
  "The baseline is last season's sales. A season is {rules.season.with_noun(rules.unit.name)}.\n"
}

// How many predictions were compared, why the others weren't, and which methods had none to score.
// With --csv, this is printed by itself.
pub fn summary(found: Findings) -> Text {
  Findings { cards, accounts, unscored, .. } = found
  Accounts { rows, left_out, late_files } = accounts
  var reasons = late_files.map(file => {
    place = "{replace_control_chars(file.name)} (first on line {file.first_line})"
    (file.count, "rejected as issued after the fact, in {place}")
  })

  reasons.push((left_out.future, "for dates after the last sales"))
  reasons.push((left_out.without_sales, "with no sales for the product and date"))
  reasons.push((left_out.excluded, "from an excluded method"))
  reasons.push((left_out.outside_horizons, "at a lead time outside the horizons"))
  reasons.push((left_out.superseded, "replaced by a later one at the same lead time"))
  reasons.push((cards.sum(card => card.unmatched), "not matched by every method in the group"))
  reasons.push((cards.sum(card => card.without_baseline), "with no sales from last season"))

  compared = cards.sum(card => card.compared())
  var text = "Compared {compared.with_commas()} of {rows.with_noun("prediction")}.\n"
  for (count, reason) in reasons {
    if count > 0 { text.add("  {count.with_commas()} {reason}\n") }
  }

  if not unscored.is_empty() {
    text.add("No predictions to score from {replace_control_chars(unscored.join(", "))}.\n")
  }

  text
}

// A group has a row for each horizon, and a last one if it has cases in several. Its cards have to
// be together.
fn recommendations(cards: [GroupCard], rules: Rules) -> Text {
  first_titles = row_start("Group", "Leads", rules)
  var rows: List<List<Text>> = [first_titles + ["Use", "Cases", "MAE", "vs baseline", "Note"]]
  for of_group in cards.chunks_by(card => card.name) {
    for card in of_group { rows.push(advice_row(card, rules)) }
    if of_group.count(card => card.compared() > 0) > 1 { rows.push(followed_row(of_group, rules)) }
  }

  alignments = first_titles.map(_ => Align.left) + [:left, :right, :right, :right]
  "Recommendations\n{format_table(rows, alignments)}"
}

// The cells that come before the column "Use".
fn row_start(group: Str, leads: any Shown, rules: Rules) -> List<Text> {
  if rules.horizons.are_shown { [group, "{leads}"] } else { [group] }
}

fn followed_row(of_group: [GroupCard], rules: Rules) -> List<Text> {
  Followed { cases, baseline, advised } = follow_advice(of_group, rules.prefer)
  row_start(of_group[0].name, "all", rules)
    + ["as above", cases.with_commas(), mean(advised, cases), change(baseline, advised)]
}

fn advice_row(card: GroupCard, rules: Rules) -> List<Text> {
  spec use = if rules.horizons.are_shown { 2 } else { 1 }

  // The column "Use" never names a method that loses to the baseline, on shared cases or its own.
  claim result.size > use and result[0] == card.name
  claim result[use] == "-" or result[use] == baseline_name or any m in 0..card.methods.size {
    result[use] == card.methods[m] and (is_trusted(card, m) or is_kept(card, m, rules.prefer))
  }

  // If any method is trusted, the column names one that has no more absolute error, or else the
  // preferred one, with at most 5% more.
  claim every rival in 0..card.methods.size {
    if total_of(card.by_lead, :cases) > 0 and is_trusted(card, rival) {
      any m in 0..card.methods.size {
        result[use] == card.methods[m]
          and (is_kept(card, m, rules.prefer)
            or (is_trusted(card, m)
              and total_of(card.by_lead, :method(m, :absolute))
                <= total_of(card.by_lead, :method(rival, :absolute))))
      }
    }
  }

  // If the preferred method is kept, the column names it.
  claim every m in 0..card.methods.size {
    if total_of(card.by_lead, :cases) > 0
        and is_rising(card.methods)
        and is_kept(card, m, rules.prefer) {
      result[use] == card.methods[m]
    }
  }

  start = row_start(card.name, card.horizon, rules)
  overall = card.overall()
  cases = overall.cases.with_commas()
  pick = pick_for(card, rules.prefer)
  note = notes(card, overall, pick).join("; ")
  if overall.cases == 0 { return start + ["-", cases, "", "", note] }

  baseline = overall.baseline.absolute
  method =
    pick?.method else return start + [baseline_name, cases, mean(baseline, overall.cases), "", note]
  absolute = overall.methods[method].absolute
  error = mean(absolute, overall.cases)
  start + [card.methods[method], cases, error, change(baseline, absolute), note]
}

fn notes(card: GroupCard, overall: Scores, pick: Pick?) -> List<Text> {
  sparsest = card.predictions.find_min_by(count => count) else return ["no predictions to score"]

  own_losers = losers_on_own_cases(card)
  var found = List<Text>()
  if pick is some(picked) {
    if picked.instead_of is some(winner) {
      error = mean(overall.methods[winner].absolute, overall.cases)
      found.push("preferred to {card.methods[winner]} (MAE {error})")
    }

    losing = losing_leads(card, picked.method)
    if not losing.is_empty() { found.push("loses at lead {lead_ranges(losing)}") }
  } else if card.compared() > 0 {
    if own_losers.is_empty() { found.push("no method beats it") }
  } else if card.without_baseline > 0 {
    found.push("no sales from last season")
  }

  for method in own_losers {
    found.push("{method} loses when its unmatched predictions count")
  }

  // One sparse method can shrink the comparison until it says little about the others.
  if card.unmatched > card.compared() + card.without_baseline {
    found.push("most predictions are unmatched, and {card.methods[sparsest]} has fewest")
  }

  found
}

// `cards` has each group's card in this horizon.
fn lead_tables(cards: [GroupCard], horizon: Horizon, rules: Rules) -> List<Text> {
  var tables = List<Text>()
  for together in cards.chunks(if rules.by_group { 1 } else { cards.size }) {
    for pool in pools(together) { tables.push(lead_table(pool, cards.size, horizon, rules)) }
  }

  tables
}

fn lead_table(pool: Pool, group_count: Size, horizon: Horizon, rules: Rules) -> Text {
  var rows: List<List<Text>> = [["Lead", "Cases", "Method", "MAE", "RMSE", "Bias", "vs baseline"]]
  for each in pool.by_lead {
    rows.append(score_rows("{each.lead}", each.scores, pool.methods))
  }

  rows.append(score_rows("all", pool.overall(), pool.methods))

  is_everything = pool.groups.size == group_count and group_count > 1
  groups = if is_everything { "all groups" } else { replace_control_chars(pool.groups.join(", ")) }
  alignments: List<Align> = [:right, :right, :left, :right, :right, :right, :right]
  leads = if rules.horizons.are_shown { ", at lead {horizon}" } else { "" }
  "By lead time in {rules.unit.name}s, for {groups}{leads}\n{format_table(rows, alignments)}"
}

fn score_rows(lead: Str, scores: Scores, methods: [Text]) -> List<List<Text>> {
  Scores { cases, baseline, .. } = scores
  var rows: List<List<Text>> = [[lead, cases.with_commas(), baseline_name] + means(baseline, cases)]
  for m, sum in scores.methods {
    verdict = if beats(sum, baseline) {
      "beats"
    } else if loses(sum, baseline) {
      "loses"
    } else {
      "ties"
    }

    var row: List<Text> = ["", "", methods[m]]
    row.append(means(sum, cases))
    row.append([change(baseline.absolute, sum.absolute), verdict])
    rows.push(row)
  }

  rows
}

fn means(sum: Totals, cases: Int) -> List<Text> {
  bias = "{if sum.bias > 0 { "+" } else { "" }}{mean(sum.bias, cases)}"
  [mean(sum.absolute, cases), two_places(rounded_root(sum.squared, cases)), bias]
}

fn override_tables(review: Review) -> Text {
  total = review.total
  if total.count == 0 { return "Overrides\nThere are none to score.\n" }

  var text = "Overrides\n{total.worse.with_commas()} of {total.count.with_commas()} made matters "
  text.add("worse, and {total.better.with_commas()} better. Their MAE is ")
  text.add(
    "{mean(total.after, total.count)}, against {mean(total.before, total.count)} without them.\n"
  )

  titles: List<Text> = ["Overrides", "Worse", "Better", "Added error", "Change"]
  alignments: List<Align> = [:left, :left, :right, :right, :right, :right, :right]
  var rows: List<List<Text>> = [["Group", "Method"] + titles + ["Worse at lead"]]
  for each in review.by_method {
    rows.push(
      [each.group, each.method] + effect_cells(each.effect) + [lead_ranges(each.harmful_leads)]
    )
  }

  text.add("\n{format_table(rows, alignments)}")

  shown = review.harmed_products
  if shown.is_empty() { return text }
  rows = [["Product", "Group"] + titles]
  for each in shown {
    rows.push([each.product, each.group] + effect_cells(each.effect))
  }

  counts = "{shown.size.with_commas()} of {review.harmed_count.with_commas()}"
  "{text}\nProducts that overrides harmed most ({counts})\n{format_table(rows, alignments)}"
}

fn effect_cells(effect: Effect) -> List<Text> {
  [
    effect.count.with_commas(),
    effect.worse.with_commas(),
    effect.better.with_commas(),
    mean(effect.added_error(), 1).with_commas(),
    change(effect.before, effect.after),
  ]
}

// In units, to two places.
fn mean(thousandths: i128, count: Int) -> Text {
  "{if thousandths < 0 { "-" } else { "" }}{two_places(rounded_mean(thousandths.abs(), count))}"
}

fn two_places(hundredths: i128) -> Text { "{hundredths / 100}.{Int(hundredths % 100).zero_pad(2)}" }

// How much more or less error `after` is. A rise from none at all has no percentage.
fn change(before: i128, after: i128) -> Text {
  if after == before { return "same" }
  if before == 0 { return "more" }
  tenths = rounded_percent((after - before).abs(), before)
  "{if after > before { "+" } else { "-" }}{tenths / 10}.{tenths % 10}%"
}

// Writes rising numbers as in "1-3, 7".
fn lead_ranges(leads: [Lead]) -> Text {
  var text = ""
  for i, lead in leads {
    follows = i > 0 and leads[i - 1] == lead - 1
    is_followed = leads.get(i + 1) is some(next) and next == lead + 1
    if not follows {
      text.add(if i > 0 { ", {lead}" } else { "{lead}" })
    } else if not is_followed {
      text.add("-{lead}")
    }
  }

  text
}

expect lead_ranges([]) == "" and lead_ranges([1, 2, 3, 7, 9, 10]) == "1-3, 7, 9-10"
expect mean(1005, 1) == "1.01" and mean(-1005, 1) == "-1.01" and mean(10_000, 3) == "3.33"
expect change(8, 6) == "-25.0%" and change(8, 20) == "+150.0%"
expect change(0, 0) == "same" and change(0, 1) == "more"
