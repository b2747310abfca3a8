// The scores of a product group at each lead time, and of several groups together.
import ./calendar { Lead }
import ./excess { Excess, Loss }
import ./horizons { Horizon }
import ./scores { Statistic, Scores, beats, loses }

pub data AtLead { lead: Lead, scores: Scores }

// A group's scores in one horizon. Its rivals are the methods that predicted any of its sales in
// time there, in order of name.
pub data GroupCard {
  name: Text,
  horizon: Horizon = Horizon {},
  methods: List<Text> = [],
  by_lead: List<AtLead> = [],  // in order, and only where some case was compared
  predictions: List<Int> = [],  // how many each method has
  own: List<Excess> = [],  // each method's, over its own cases
  without_baseline: Int = 0,  // predictions that every rival matched, but that have no last season
  unmatched: Int = 0,  // predictions that some rival didn't match
}

// One of the numbers in the scores, added up over all lead times.
pub spec fn total_of(by_lead: [AtLead], statistic: Statistic) -> Int {
  by_lead.sum(each => each.scores.value(statistic))
}

// The same, at one lead time.
pub spec fn total_at(by_lead: [AtLead], lead: Int, statistic: Statistic) -> Int {
  by_lead.sum(each => if each.lead == lead { each.scores.value(statistic) } else { 0 })
}

fn sum_over(by_lead: [AtLead], method_count: Size) -> Scores {
  claim result.methods.size == method_count
  claim every statistic: Statistic { result.value(statistic) == total_of(by_lead, statistic) }

  var sum = Scores.empty(method_count)
  for each in by_lead { sum.add(each.scores) }

  sum
}

// Adds scores to a list that's in order of lead time.
fn add_by_lead(edit by_lead: List<AtLead>, more: [AtLead]) {
  claim total_of(by_lead, :cases) == total_of(old by_lead, :cases) + total_of(more, :cases)
  claim every lead: Lead {
    every statistic: Statistic {
      total_at(by_lead, lead, statistic)
        == total_at(old by_lead, lead, statistic) + total_at(more, lead, statistic)
    }
  }

  for done, each in more {
    invariant every lead: Lead {
      every statistic: Statistic {
        total_at(by_lead, lead, statistic)
          == total_at(old by_lead, lead, statistic) + total_at(more[..done], lead, statistic)
      }
    }

    at = by_lead.partition_point(known => known.lead < each.lead)
    if at < by_lead.size and by_lead[at].lead == each.lead {
      by_lead[at].scores.add(each.scores)
    } else {
      by_lead.insert(at, each)
    }
  }
}

pub fn GroupCard.overall(self) -> Scores { sum_over(@by_lead, @methods.size) }

// Over all lead times, the method has less absolute error than the baseline and no more squared.
pub spec fn GroupCard.beats_baseline(self, m: Size) -> Bool {
  m < @methods.size
    and total_of(@by_lead, :method(m, :absolute)) < total_of(@by_lead, :baseline(:absolute))
    and total_of(@by_lead, :method(m, :squared)) <= total_of(@by_lead, :baseline(:squared))
}

// It beats the baseline on the shared cases, and doesn't lose to it on its own.
pub spec fn GroupCard.deserves_trust(self, m: Size) -> Bool {
  @beats_baseline(m) and m < @own.size and @own[m].absolute <= 0 and @own[m].squared <= 0
}

// It has no more error than the baseline by either measure, on the shared cases or on its own.
pub spec fn GroupCard.never_loses(self, m: Size) -> Bool {
  m < @methods.size
    and total_of(@by_lead, :method(m, :absolute)) <= total_of(@by_lead, :baseline(:absolute))
    and total_of(@by_lead, :method(m, :squared)) <= total_of(@by_lead, :baseline(:squared))
    and m < @own.size
    and @own[m].absolute <= 0
    and @own[m].squared <= 0
}

// It's the preferred method, and doesn't lose. Some method deserves trust, but this has at most 5%
// more absolute error than any that does.
pub spec fn GroupCard.may_stay(self, m: Size, prefer: Str?) -> Bool {
  @never_loses(m)
    and prefer is some(name)
    and @methods[m] == name
    and (any rival in 0..@methods.size { @deserves_trust(rival) })
    and every rival in 0..@methods.size {
      if @deserves_trust(rival) {
        100 * total_of(@by_lead, :method(m, :absolute))
          <= 105 * total_of(@by_lead, :method(rival, :absolute))
      }
    }
}

// Returns the method to recommend for the group, if none is preferred.
pub fn GroupCard.winner(self) -> Size? {
  claim if result is some(m) { @deserves_trust(m) }
  claim every rival in 0..@methods.size {
    if @deserves_trust(rival) {
      result is some(m)
        and total_of(@by_lead, :method(m, :absolute))
          <= total_of(@by_lead, :method(rival, :absolute))
    }
  }

  @overall().winner(@own)
}

// The method to advise. `instead_of` is the winner, if a preferred method was kept in its place.
pub data Pick { method: Size, instead_of: Size? = none }

// Returns none if there's no winner. `prefer` names the method that's in use.
pub fn GroupCard.pick(self, prefer: Str?) -> Pick? {
  // The winner is advised, unless the preferred method may stay. Then that one always is.
  claim (result is none) == (@winner() is none)
  claim if result is some(pick) {
    if pick.instead_of is some(winner) {
      @winner() == winner and pick.method != winner and @may_stay(pick.method, prefer)
    } else {
      @winner() == pick.method
    }
  }

  claim every m in 0..@methods.size {
    if is_rising(@methods) and @may_stay(m, prefer) { result is some(pick) and pick.method == m }
  }

  // No preference gets a loser advised, or costs over 5% more absolute error.
  claim if result is some(pick) { @never_loses(pick.method) }
  claim if result is some(pick) and @winner() is some(usual) and pick.method != usual {
    100 * total_of(@by_lead, :method(pick.method, :absolute))
      <= 105 * total_of(@by_lead, :method(usual, :absolute))
  }

  winner = try @winner()
  if prefer is some(name)
      and @methods.find_where(method => method == name) is some(mine)
      and mine != winner
      and @overall().is_worth_keeping(mine, winner, @own) {
    return Pick { method: mine, instead_of: winner }
  }

  Pick { method: winner }
}

// The least absolute error of the baseline, and of those of the first `count` methods that deserve
// trust.
spec fn GroupCard.least_error(self, count: Size) -> Int {
  spec baseline = total_of(@by_lead, :baseline(:absolute))
  claim result <= baseline
  claim every m in 0..count {
    if @deserves_trust(m) { result <= total_of(@by_lead, :method(m, :absolute)) }
  }

  claim result == baseline or any m in 0..count {
    @deserves_trust(m) and result == total_of(@by_lead, :method(m, :absolute))
  }

  if count == 0 { return total_of(@by_lead, :baseline(:absolute)) }
  (last, others) = (count - 1, @least_error(count - 1))
  if @deserves_trust(last) {
    min(others, total_of(@by_lead, :method(last, :absolute)))
  } else {
    others
  }
}

// The absolute errors on some cards' shared cases, of the baseline and of what each card advises.
pub data Followed { cases: Int = 0, baseline: i128 = 0, advised: i128 = 0 }

pub fn follow_advice(cards: [GroupCard], prefer: Str?) -> Followed {
  claim result.cases == cards.sum(card => total_of(card.by_lead, :cases))
  claim result.baseline == cards.sum(card => total_of(card.by_lead, :baseline(:absolute)))

  // Following the advice never does worse than repeating last season's figures.
  claim result.advised <= result.baseline

  // It has the least error that trusted methods allow, or at most 5% more with a preference.
  spec least = cards.sum(card => card.least_error(card.methods.size))
  claim if prefer is none { result.advised == least }
  claim if every card in cards { card.least_error(card.methods.size) >= 0 } {
    100 * result.advised <= 105 * least
  }

  var total = Followed {}
  for card in cards {
    overall = card.overall()
    advised = if card.pick(prefer) is some(pick) {
      overall.methods[pick.method]
    } else {
      overall.baseline
    }

    total.cases += overall.cases
    total.baseline += overall.baseline.absolute
    total.advised += advised.absolute
  }

  total
}

// The methods that beat the baseline on the shared cases, but lose to it on their own.
pub fn GroupCard.flattered(self) -> List<Text> {
  overall = @overall()
  var names = List<Text>()
  for m, method in overall.methods {
    if beats(method, overall.baseline) and not @own[m].holds_up() { names.push(@methods[m]) }
  }

  names
}

pub fn GroupCard.compared(self) -> Int {
  claim result == total_of(@by_lead, :cases) * @methods.size

  @by_lead.sum(each => each.scores.cases) * @methods.size
}

// How many predictions the card accounts for.
pub spec fn GroupCard.accounted(self) -> Int {
  total_of(@by_lead, :cases) * @methods.size + @without_baseline + @unmatched
}

pub fn GroupCard.losing_leads(self, method: Size) -> List<Lead> {
  @by_lead
    .filter(each => loses(each.scores.methods[method], each.scores.baseline))
    .map(each => each.lead)
}

// What the card adds to a comparison of these methods.
spec fn GroupCard.share(self, methods: [Text], lead: Lead, statistic: Statistic) -> Int {
  if @methods == methods { total_at(@by_lead, lead, statistic) } else { 0 }
}

// The excess of the method with this name, or 0 if the card doesn't have it.
spec fn GroupCard.own_by(self, method: Str, loss: Loss) -> Int {
  at = @methods.find_where(name => name == method) else return 0
  (@own.get(at) else Excess {}).value(loss)
}

pub spec fn is_rising(names: [Text]) -> Bool {
  every j in 0..names.size {
    every i in 0..j { names[i] < names[j] }
  }
}

// Adds what came of the group's other cases. A case needs every rival, so a card's scores are
// dropped if the other has a method that it lacks. A method's own cases are never dropped.
pub fn GroupCard.merge(edit self, other: GroupCard) {
  claim every name: Text {
    @methods.has(name) == ((old @methods).has(name) or other.methods.has(name))
  }

  claim every lead: Lead {
    every statistic: Statistic {
      total_at(@by_lead, lead, statistic)
        == (old self).share(@methods, lead, statistic) + other.share(@methods, lead, statistic)
    }
  }

  // No scores are dropped without need, and the predictions behind any that are stay counted.
  claim if is_rising(old @methods) and (every name in other.methods { (old @methods).has(name) }) {
    @methods == old @methods
  }

  claim if is_rising(other.methods) and (every name in old @methods { other.methods.has(name) }) {
    @methods == other.methods
  }

  claim @accounted() == (old self).accounted() + other.accounted()

  // Each method keeps its own cases from both cards.
  claim if is_rising(old @methods) and is_rising(other.methods) {
    @own.size == @methods.size and every m, name in @methods {
      every loss: Loss {
        @own[m].value(loss) == (old self).own_by(name, loss) + other.own_by(name, loss)
      }
    }
  }

  methods = names_in_either(@methods, other.methods)
  predictions = methods.map(method => @predictions_of(method) + other.predictions_of(method))
  own = methods.map(method => @own_of(method).plus(other.own_of(method)))
  if @methods != methods {
    @unmatched += @compared() + @without_baseline
    (@by_lead, @without_baseline) = ([], 0)
  }

  (@methods, @predictions, @own) = (methods, predictions, own)
  @unmatched += other.unmatched
  if other.methods != @methods {
    @unmatched += other.compared() + other.without_baseline
    return
  }

  @without_baseline += other.without_baseline
  add_by_lead(edit @by_lead, other.by_lead)
}

fn names_in_either(a: [Text], b: [Text]) -> List<Text> {
  claim is_rising(result)
  claim every name: Text { result.has(name) == (a.has(name) or b.has(name)) }
  claim if is_rising(a) and (every name in b { a.has(name) }) { result == a } by {
    same_members_sorted(result, a, (x, y) => x < y)
  }

  claim if is_rising(b) and (every name in a { b.has(name) }) { result == b } by {
    same_members_sorted(result, b, (x, y) => x < y)
  }

  Set.of(a + b).keys().sorted()
}

fn GroupCard.position_of(self, method: Str) -> Size? {
  at = @methods.partition_point(name => name < method)
  if at < @methods.size and @methods[at] == method { at } else { none }
}

fn GroupCard.predictions_of(self, method: Str) -> Int {
  if @position_of(method) is some(at) { @predictions[at] } else { 0 }
}

fn GroupCard.own_of(self, method: Str) -> Excess {
  claim if is_rising(@methods) {
    every loss: Loss { result.value(loss) == @own_by(method, loss) }
  }

  if @position_of(method) is some(at) { @own[at] } else { Excess {} }
}

// Unlike `group_by`, this doesn't copy the cards, of which there may be very many.
pub fn by_horizon(take cards: List<GroupCard>) -> Map<Horizon, List<GroupCard>> {
  var parts = Map<Horizon, List<GroupCard>>()
  for card in take cards { parts.get_or_insert(copy card.horizon, []).push(card) }

  parts
}

// The scores of some groups together.
pub data Pool { groups: List<Text>, methods: List<Text>, by_lead: List<AtLead> }

pub fn Pool.overall(self) -> Scores { sum_over(@by_lead, @methods.size) }

// Only groups with the same rivals are pooled, or methods would be compared on different products.
// Groups with no cases are left out.
pub fn pools(cards: [GroupCard]) -> List<Pool> {
  claim every pool in result {
    pool.adds_up(
      cards.filter(card => card.compared() > 0).filter(card => card.methods == pool.methods)
    )
  }

  claim every card in cards {
    if card.compared() > 0 {
      any pool in result { pool.methods == card.methods }
    }
  }

  cards
    .filter(card => card.compared() > 0)
    .group_by(card => card.methods)
    .map((methods, alike) => pool_of(methods, alike))
}

spec fn Pool.adds_up(self, cards: [GroupCard]) -> Bool {
  opaque
  every lead: Lead {
    every statistic: Statistic {
      total_at(@by_lead, lead, statistic)
        == cards.sum(card => total_at(card.by_lead, lead, statistic))
    }
  }
}

fn pool_of(methods: [Text], cards: [GroupCard]) -> Pool {
  claim result.methods == methods and result.adds_up(cards)

  var pool = Pool { groups: cards.map(card => card.name), methods, by_lead: [] }
  for done, card in cards {
    invariant pool.adds_up(cards[..done])

    add_by_lead(edit pool.by_lead, card.by_lead)
  }

  pool
}
