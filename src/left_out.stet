// Accounts for every prediction that was read: how many were compared, and why the rest weren't.
// It also names the methods that had none to score.
import printf { replace_control_chars }
import ./scorecard { GroupCard }

pub data LateFile { name: Text, count: Int, first_line: Int }

// How many rows the files have, and the predictions that were dropped before any group was scored.
pub data LeftOut {
  rows: Int = 0,
  late: List<LateFile> = [],
  future: Int = 0,  // for dates after the last sales
  without_sales: Int = 0,
  excluded: Int = 0,
  outside_horizons: Int = 0,
  superseded: Int = 0,
  unscored: List<Text> = [],  // the methods that are in no group, and weren't excluded
}

pub spec fn LeftOut.dropped(self) -> Int {
  @late.sum(file => file.count)
    + @future
    + @without_sales
    + @excluded
    + @outside_horizons
    + @superseded
}

// Whether each row was either compared or left out for one reason.
pub fn LeftOut.adds_up(self, cards: [GroupCard]) -> Bool {
  claim result == (@rows == cards.sum(card => card.accounted()) + @dropped())

  in_groups = cards.sum(card => card.compared() + card.unmatched + card.without_baseline)
  late = @late.sum(file => file.count)
  @rows == in_groups + late + @future + @without_sales + @excluded + @outside_horizons + @superseded
}

// Returns those of the methods that aren't excluded and are in no card, in order of name.
pub fn unscored_among(methods: Set<Text>, exclude: [Text], cards: [GroupCard]) -> List<Text> {
  // No method drops out without being named, and none is named that was scored or excluded.
  claim every name: Text {
    result.has(name)
      == (methods.has(name)
        and not exclude.has(name)
        and every card in cards { not card.methods.has(name) })
  }

  var known = Set.of(exclude)
  for done, card in cards {
    invariant every name: Text {
      known.has(name) == (exclude.has(name) or any i in 0..done { cards[i].methods.has(name) })
    }

    known.extend(card.methods)
  }

  methods.difference(known).keys().sorted()
}

pub fn LeftOut.text(self, cards: [GroupCard]) -> Text {
  var reasons = @late.map(file => {
    place = "{replace_control_chars(file.name)} (first on line {file.first_line})"
    (file.count, "rejected as issued after the fact, in {place}")
  })

  reasons.push((@future, "for dates after the last sales"))
  reasons.push((@without_sales, "with no sales for the product and date"))
  reasons.push((@excluded, "from an excluded method"))
  reasons.push((@outside_horizons, "at a lead time outside the horizons"))
  reasons.push((@superseded, "replaced by a later one at the same lead time"))
  reasons.push((cards.sum(card => card.unmatched), "not matched by every method in the group"))
  reasons.push((cards.sum(card => card.without_baseline), "with no sales from last season"))

  compared = cards.sum(card => card.compared())
  var text = "Compared {compared.with_commas()} of {@rows.with_noun("prediction")}.\n"
  for (count, reason) in reasons {
    if count > 0 { text.add("  {count.with_commas()} {reason}\n") }
  }

  if not @unscored.is_empty() {
    text.add("No predictions to score from {replace_control_chars(@unscored.join(", "))}.\n")
  }

  text
}
