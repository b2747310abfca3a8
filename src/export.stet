// Writes the exact totals as CSV.
import csv
import ./advice { is_kept, is_trusted, pick_for }
import ./forecasts { baseline_name }
import ./horizons { Horizon }
import ./scorecard { GroupCard }
import ./scores { Scores }
import ./settings { Rules }
import ./totals { Totals }

pub fn csv_text(cards: [GroupCard], rules: Rules) -> Text {
  // No row is marked as recommended unless its method is trusted or kept, in its group and horizon.
  claim before row(group, _, method, _, _, is_picked, horizon, given) {
    not is_picked or any card in cards {
      card.name == group
        and card.horizon == horizon
        and given.horizons.are_shown == rules.horizons.are_shown
        and any m, name in card.methods {
          name == method and (is_trusted(card, m) or is_kept(card, m, rules.prefer))
        }
    }
  }

  // `for_people` would put quotes on every row with a negative bias, so `inert` guards the names.
  var out = csv.Writer.for_programs(',', line_ending: :lf)
  var titles: List<Text> = [
    "group", "lead", "method", "cases", "absolute", "squared", "bias", "recommended",
  ]
  if rules.horizons.are_shown { titles.append(["first_lead", "last_lead"]) }
  out.write_row(titles)
  for card in cards {
    overall = card.overall()
    if overall.cases == 0 { continue }

    for each in card.by_lead {
      write_scores(edit out, card, "{each.lead}", each.scores, none, rules)
    }

    write_scores(edit out, card, "all", overall, pick_for(card, rules.prefer)?.method, rules)
  }

  out.take_text()
}

fn write_scores(
  edit out: csv.Writer,
  card: GroupCard,
  lead: Str,
  scores: Scores,
  picked: Size?,
  rules: Rules,
) {
  Scores { cases, baseline, .. } = scores
  GroupCard { name, horizon, .. } = card
  out.write_row(row(name, lead, baseline_name, cases, baseline, false, horizon, rules))
  for m, method in card.methods {
    out.write_row(row(name, lead, method, cases, scores.methods[m], picked == m, horizon, rules))
  }
}

fn row(
  group: Str,
  lead: Str,
  method: Str,
  cases: Int,
  sum: Totals,
  is_picked: Bool,
  horizon: Horizon,
  rules: Rules,
) -> List<Text> {
  (absolute, squared, bias) = (exact(sum.absolute, 3), exact(sum.squared, 6), exact(sum.bias, 3))
  recommended = if is_picked { "yes" } else { "" }
  var cells: List<Text> = [
    inert(group),
    lead,
    inert(method),
    "{cases}",
    absolute,
    squared,
    bias,
    recommended,
  ]
  if rules.horizons.are_shown {
    cells.append(["{horizon.first}", if horizon.last is some(last) { "{last}" } else { "" }])
  }

  cells
}

// Marks a name that a spreadsheet would run as a formula.
fn inert(name: Str) -> Text {
  if name.get(0) is some('=' | '+' | '-' | '@' | '\t' | '\r' | '\n') { "'{name}" } else { name }
}

// Moves the decimal point left by `places`, and leaves off the zeros that would trail it.
fn exact(scaled: i128, places: Int) -> Text {
  scale = Int(10).pow(places)
  whole = "{if scaled < 0 { "-" } else { "" }}{scaled.abs() / scale}"
  var fraction = Int(scaled.abs() % scale), digits = places
  if fraction == 0 { return whole }

  while fraction % 10 == 0 { (fraction, digits) = (fraction / 10, digits - 1) }
  "{whole}.{fraction.zero_pad(digits)}"
}

expect exact(0, 3) == "0" and exact(120_000, 3) == "120" and exact(-50, 3) == "-0.05"
expect exact(1_000_001, 6) == "1.000001"
expect exact(i128(1 << 62) * 1_000_000_000, 6) == "4611686018427387904000"
