// A card: the finished scores of one product group in one horizon, at each lead time.
import ./calendar { Lead }
import ./excess { Excess, Loss }
import ./horizons { Horizon }
import ./scores { Statistic, Scores }

pub data AtLead { lead: Lead, scores: Scores }

// A group's scores in one horizon. Its rivals are the methods that predicted any of its sales in
// time there, in order of name.
pub data GroupCard {
  name: Text,
  horizon: Horizon = Horizon {},
  methods: List<Text> = [],
  by_lead: List<AtLead> = [],  // in order, and only where some case was compared
  predictions: List<Int> = [],  // how many each method has
  own: List<Excess> = [],  // each method's, over its own cases
  without_baseline: Int = 0,  // predictions that every rival matched, but that have no last season
  unmatched: Int = 0,  // predictions that some rival didn't match
}

// One of the numbers in the scores, added up over all lead times.
pub spec fn total_of(by_lead: [AtLead], statistic: Statistic) -> Int {
  by_lead.sum(each => each.scores.value(statistic))
}

// The same, at one lead time.
pub spec fn total_at(by_lead: [AtLead], lead: Int, statistic: Statistic) -> Int {
  by_lead.sum(each => if each.lead == lead { each.scores.value(statistic) } else { 0 })
}

pub fn sum_over(by_lead: [AtLead], method_count: Size) -> Scores {
  claim result.methods.size == method_count
  claim every statistic: Statistic { result.value(statistic) == total_of(by_lead, statistic) }

  var sum = Scores.empty(method_count)
  for each in by_lead { sum.add(each.scores) }

  sum
}

// Adds scores to a list that's in order of lead time.
pub fn add_by_lead(edit by_lead: List<AtLead>, more: [AtLead]) {
  claim total_of(by_lead, :cases) == total_of(old by_lead, :cases) + total_of(more, :cases)
  claim every lead: Lead {
    every statistic: Statistic {
      total_at(by_lead, lead, statistic)
        == total_at(old by_lead, lead, statistic) + total_at(more, lead, statistic)
    }
  }

  for done, each in more {
    invariant every lead: Lead {
      every statistic: Statistic {
        total_at(by_lead, lead, statistic)
          == total_at(old by_lead, lead, statistic) + total_at(more[..done], lead, statistic)
      }
    }

    at = by_lead.partition_point(known => known.lead < each.lead)
    if at < by_lead.size and by_lead[at].lead == each.lead {
      by_lead[at].scores.add(each.scores)
    } else {
      by_lead.insert(at, each)
    }
  }
}

pub fn GroupCard.overall(self) -> Scores { sum_over(@by_lead, @methods.size) }

pub fn GroupCard.compared(self) -> Int {
  claim result == total_of(@by_lead, :cases) * @methods.size

  @by_lead.sum(each => each.scores.cases) * @methods.size
}

// How many predictions the card accounts for.
pub spec fn GroupCard.accounted(self) -> Int {
  total_of(@by_lead, :cases) * @methods.size + @without_baseline + @unmatched
}

// What the card adds to a comparison of these methods.
spec fn GroupCard.share(self, methods: [Text], lead: Lead, statistic: Statistic) -> Int {
  if @methods == methods { total_at(@by_lead, lead, statistic) } else { 0 }
}

// The excess of the method with this name, or 0 if the card doesn't have it.
spec fn GroupCard.own_by(self, method: Str, loss: Loss) -> Int {
  at = @methods.find_where(name => name == method) else return 0
  (@own.get(at) else Excess {}).value(loss)
}

pub spec fn is_rising(names: [Text]) -> Bool {
  every j in 0..names.size {
    every i in 0..j { names[i] < names[j] }
  }
}

// Adds what came of the group's other cases. A case needs every rival, so a card's scores are
// dropped if the other has a method that it lacks. A method's own cases are never dropped.
pub fn GroupCard.merge(edit self, other: GroupCard) {
  claim every name: Text {
    @methods.has(name) == ((old @methods).has(name) or other.methods.has(name))
  }

  claim every lead: Lead {
    every statistic: Statistic {
      total_at(@by_lead, lead, statistic)
        == (old self).share(@methods, lead, statistic) + other.share(@methods, lead, statistic)
    }
  }

  // No scores are dropped without need, and the predictions behind any that are stay counted.
  claim if is_rising(old @methods) and (every name in other.methods { (old @methods).has(name) }) {
    @methods == old @methods
  }

  claim if is_rising(other.methods) and (every name in old @methods { other.methods.has(name) }) {
    @methods == other.methods
  }

  claim @accounted() == (old self).accounted() + other.accounted()

  // Each method keeps its own cases from both cards.
  claim if is_rising(old @methods) and is_rising(other.methods) {
    @own.size == @methods.size and every m, name in @methods {
      every loss: Loss {
        @own[m].value(loss) == (old self).own_by(name, loss) + other.own_by(name, loss)
      }
    }
  }

  methods = names_in_either(@methods, other.methods)
  predictions = methods.map(method => @predictions_of(method) + other.predictions_of(method))
  own = methods.map(method => @own_of(method).plus(other.own_of(method)))
  if @methods != methods {
    @unmatched += @compared() + @without_baseline
    (@by_lead, @without_baseline) = ([], 0)
  }

  (@methods, @predictions, @own) = (methods, predictions, own)
  @unmatched += other.unmatched
  if other.methods != @methods {
    @unmatched += other.compared() + other.without_baseline
    return
  }

  @without_baseline += other.without_baseline
  add_by_lead(edit @by_lead, other.by_lead)
}

fn names_in_either(a: [Text], b: [Text]) -> List<Text> {
  claim is_rising(result)
  claim every name: Text { result.has(name) == (a.has(name) or b.has(name)) }
  claim if is_rising(a) and (every name in b { a.has(name) }) { result == a } by {
    same_members_sorted(result, a, (x, y) => x < y)
  }

  claim if is_rising(b) and (every name in a { b.has(name) }) { result == b } by {
    same_members_sorted(result, b, (x, y) => x < y)
  }

  Set.of(a + b).keys().sorted()
}

fn GroupCard.position_of(self, method: Str) -> Size? {
  at = @methods.partition_point(name => name < method)
  if at < @methods.size and @methods[at] == method { at } else { none }
}

fn GroupCard.predictions_of(self, method: Str) -> Int {
  if @position_of(method) is some(at) { @predictions[at] } else { 0 }
}

fn GroupCard.own_of(self, method: Str) -> Excess {
  claim if is_rising(@methods) {
    every loss: Loss { result.value(loss) == @own_by(method, loss) }
  }

  if @position_of(method) is some(at) { @own[at] } else { Excess {} }
}

// Unlike `group_by`, this doesn't copy the cards, of which there may be very many.
pub fn by_horizon(take cards: List<GroupCard>) -> Map<Horizon, List<GroupCard>> {
  var parts = Map<Horizon, List<GroupCard>>()
  for card in take cards { parts.get_or_insert(copy card.horizon, []).push(card) }

  parts
}
