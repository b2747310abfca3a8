// Chooses the method to advise for a group in one horizon. Each step builds on the one before:
//
// 1. A method *loses* if it has more absolute or more squared error than the baseline, over all
//    lead times, on the shared cases or on its own. Such a method is never advised.
// 2. It's *trusted* if it doesn't lose, and has less absolute error than the baseline on the shared
//    cases.
// 3. The *winner* is the trusted method with the least absolute error on the shared cases. With no
//    winner, the advice is to repeat last season's figures.
// 4. The preferred method is *kept* if it doesn't lose, and has at most 5% more absolute error than
//    the winner. It needn't be trusted, so a tie with the baseline is enough.
// 5. The *pick* is the method that's kept, or else the winner.
//
// The spec functions state those rules for the claims. They're written apart from the code below
// them on purpose, so that one slip can't change both.
import ./calendar { Lead }
import ./excess { Excess }
import ./scorecard { GroupCard, is_rising, total_of }
import ./scores { Scores }
import ./totals { Totals }

pub spec fn does_not_lose(card: GroupCard, m: Size) -> Bool {
  m < card.methods.size
    and total_of(card.by_lead, :method(m, :absolute))
      <= total_of(card.by_lead, :baseline(:absolute))
    and total_of(card.by_lead, :method(m, :squared)) <= total_of(card.by_lead, :baseline(:squared))
    and m < card.own.size
    and card.own[m].absolute <= 0
    and card.own[m].squared <= 0
}

pub spec fn is_trusted(card: GroupCard, m: Size) -> Bool {
  does_not_lose(card, m)
    and total_of(card.by_lead, :method(m, :absolute)) < total_of(card.by_lead, :baseline(:absolute))
}

pub spec fn is_kept(card: GroupCard, m: Size, prefer: Str?) -> Bool {
  does_not_lose(card, m)
    and prefer is some(name)
    and card.methods[m] == name
    and (any rival in 0..card.methods.size { is_trusted(card, rival) })
    and every rival in 0..card.methods.size {
      if is_trusted(card, rival) {
        100 * total_of(card.by_lead, :method(m, :absolute))
          <= 105 * total_of(card.by_lead, :method(rival, :absolute))
      }
    }
}

// Both totals are over the same cases. This is also the verdict in the report's tables.
pub fn loses(method: Totals, baseline: Totals) -> Bool {
  method.absolute > baseline.absolute or method.squared > baseline.squared
}

// A tie isn't enough, since the baseline costs nothing to make.
pub fn beats(method: Totals, baseline: Totals) -> Bool {
  method.absolute < baseline.absolute and not loses(method, baseline)
}

fn loses_on_own_cases(own: Excess) -> Bool { own.absolute > 0 or own.squared > 0 }

// Returns the method to recommend for the group, if none is preferred.
pub fn winner_of(card: GroupCard) -> Size? {
  claim if result is some(m) { is_trusted(card, m) }
  claim every rival in 0..card.methods.size {
    if is_trusted(card, rival) {
      result is some(m)
        and total_of(card.by_lead, :method(m, :absolute))
          <= total_of(card.by_lead, :method(rival, :absolute))
    }
  }

  best_trusted(card.overall(), card.own)
}

// `own` has each method's excess over its own cases, which can rule it out but doesn't rank it.
// Ties go to the smaller squared error, and then to the first name.
fn best_trusted(shared: Scores, own: [Excess]) -> Size? {
  require own.size == shared.methods.size

  // Nobody who follows the advice does worse than the baseline, by either measure.
  claim if result is some(m) {
    m < shared.methods.size
      and shared.methods[m].absolute < shared.baseline.absolute
      and shared.methods[m].squared <= shared.baseline.squared
      and own[m].absolute <= 0
      and own[m].squared <= 0
  }

  // No such method is passed over for a worse one, or for none.
  claim every r, rival in shared.methods {
    if rival.absolute < shared.baseline.absolute
        and rival.squared <= shared.baseline.squared
        and own[r].absolute <= 0
        and own[r].squared <= 0 {
      result is some(m) and shared.methods[m].absolute <= rival.absolute
    }
  }

  var best: Size? = none
  for m, method in shared.methods {
    if not beats(method, shared.baseline) or loses_on_own_cases(own[m]) { continue }
    if best is some(b) and not is_closer(method, shared.methods[b]) { continue }
    best = m
  }

  best
}

fn is_closer(a: Totals, b: Totals) -> Bool { (a.absolute, a.squared) < (b.absolute, b.squared) }

// How much more absolute error than the winner the preferred method may have, and be kept.
const margin_percent = 5

fn should_keep(shared: Scores, own: [Excess], preferred: Size, winner: Size) -> Bool {
  100 * shared.methods[preferred].absolute
      <= (100 + margin_percent) * shared.methods[winner].absolute
    and not loses(shared.methods[preferred], shared.baseline)
    and not loses_on_own_cases(own[preferred])
}

// The method to advise. `instead_of` is the winner, if a preferred method was kept in its place.
pub data Pick { method: Size, instead_of: Size? = none }

// Returns none if there's no winner. `prefer` names the method that's in use.
pub fn pick_for(card: GroupCard, prefer: Str?) -> Pick? {
  // The winner is advised, unless the preferred method is kept. Then that one always is.
  claim (result is none) == (winner_of(card) is none)
  claim if result is some(pick) {
    if pick.instead_of is some(winner) {
      winner_of(card) == winner and pick.method != winner and is_kept(card, pick.method, prefer)
    } else {
      winner_of(card) == pick.method
    }
  }

  claim every m in 0..card.methods.size {
    if is_rising(card.methods) and is_kept(card, m, prefer) {
      result is some(pick) and pick.method == m
    }
  }

  // No preference gets a loser advised, or costs over 5% more absolute error.
  claim if result is some(pick) { does_not_lose(card, pick.method) }
  claim if result is some(pick) and winner_of(card) is some(usual) and pick.method != usual {
    100 * total_of(card.by_lead, :method(pick.method, :absolute))
      <= 105 * total_of(card.by_lead, :method(usual, :absolute))
  }

  winner = try winner_of(card)
  if prefer is some(name)
      and card.methods.find_where(method => method == name) is some(preferred)
      and preferred != winner
      and should_keep(card.overall(), card.own, preferred, winner) {
    return Pick { method: preferred, instead_of: winner }
  }

  Pick { method: winner }
}

// The methods that beat the baseline on the shared cases, but lose to it on their own.
pub fn losers_on_own_cases(card: GroupCard) -> List<Text> {
  overall = card.overall()
  var names = List<Text>()
  for m, method in overall.methods {
    if beats(method, overall.baseline) and loses_on_own_cases(card.own[m]) {
      names.push(card.methods[m])
    }
  }

  names
}

// Even the pick can lose at a single lead time.
pub fn losing_leads(card: GroupCard, method: Size) -> List<Lead> {
  card.by_lead
    .filter(each => loses(each.scores.methods[method], each.scores.baseline))
    .map(each => each.lead)
}

// The least absolute error of the baseline, and of those of the first `count` methods that are
// trusted.
spec fn least_error(card: GroupCard, count: Size) -> Int {
  spec baseline = total_of(card.by_lead, :baseline(:absolute))
  claim result <= baseline
  claim every m in 0..count {
    if is_trusted(card, m) { result <= total_of(card.by_lead, :method(m, :absolute)) }
  }

  claim result == baseline or any m in 0..count {
    is_trusted(card, m) and result == total_of(card.by_lead, :method(m, :absolute))
  }

  if count == 0 { return total_of(card.by_lead, :baseline(:absolute)) }
  (last, others) = (count - 1, least_error(card, count - 1))
  if is_trusted(card, last) {
    min(others, total_of(card.by_lead, :method(last, :absolute)))
  } else {
    others
  }
}

// The absolute errors on some cards' shared cases, of the baseline and of what each card advises.
pub data Followed { cases: Int = 0, baseline: i128 = 0, advised: i128 = 0 }

pub fn follow_advice(cards: [GroupCard], prefer: Str?) -> Followed {
  claim result.cases == cards.sum(card => total_of(card.by_lead, :cases))
  claim result.baseline == cards.sum(card => total_of(card.by_lead, :baseline(:absolute)))

  // Following the advice never does worse than repeating last season's figures.
  claim result.advised <= result.baseline

  // It has the least error that trusted methods allow, or at most 5% more with a preference.
  spec least = cards.sum(card => least_error(card, card.methods.size))
  claim if prefer is none { result.advised == least }
  claim if every card in cards { least_error(card, card.methods.size) >= 0 } {
    100 * result.advised <= 105 * least
  }

  var total = Followed {}
  for card in cards {
    overall = card.overall()
    advised = if pick_for(card, prefer) is some(pick) {
      overall.methods[pick.method]
    } else {
      overall.baseline
    }

    total.cases += overall.cases
    total.baseline += overall.baseline.absolute
    total.advised += advised.absolute
  }

  total
}
