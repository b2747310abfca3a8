// The scores of a product group at each lead time, and of several groups together.
import ./calendar { Lead }
import ./scores { Scores, loses }

pub data AtLead { lead: Lead, scores: Scores }

// A group's rivals are the methods that predicted any of its sales in time, in order of name.
pub data GroupCard {
  name: Text,
  methods: List<Text> = [],
  by_lead: List<AtLead> = [],  // in order, and only where some case was compared
  predictions: List<Int> = [],  // how many each method has
  without_baseline: Int = 0,  // predictions that every rival matched, but that have no last season
  unmatched: Int = 0,  // predictions that some rival didn't match
}

fn sum_over(by_lead: [AtLead], method_count: Size) -> Scores {
  var sum = Scores.empty(method_count)
  for each in by_lead { sum.add(each.scores) }
  sum
}

pub fn GroupCard.overall(self) -> Scores { sum_over(@by_lead, @methods.size) }

pub fn GroupCard.compared(self) -> Int { @by_lead.sum(each => each.scores.cases) * @methods.size }

pub fn GroupCard.losing_leads(self, method: Size) -> List<Lead> {
  @by_lead
    .filter(each => loses(each.scores.methods[method], each.scores.baseline))
    .map(each => each.lead)
}

// Adds what came of the group's other cases. A case needs every rival, so a card's scores are
// dropped if the other has a method that it lacks.
pub fn GroupCard.merge(edit self, other: GroupCard) {
  methods = Set.of(@methods + other.methods).keys().sorted()
  predictions = methods.map(method => @predictions_of(method) + other.predictions_of(method))
  if @methods != methods {
    (@by_lead, @without_baseline, @unmatched) = ([], 0, @predictions.sum())
  }

  (@methods, @predictions) = (methods, predictions)
  if other.methods != @methods {
    @unmatched += other.predictions.sum()
    return
  }

  @unmatched += other.unmatched
  @without_baseline += other.without_baseline
  both = (@by_lead + other.by_lead).sorted_by(each => each.lead)
  @by_lead = both
    .chunks_by(each => each.lead)
    .map(same => AtLead { lead: same[0].lead, scores: sum_over(same, @methods.size) })
}

fn GroupCard.predictions_of(self, method: Str) -> Int {
  at = @methods.partition_point(name => name < method)
  if at < @methods.size and @methods[at] == method { @predictions[at] } else { 0 }
}

// The scores of some groups together.
pub data Pool { groups: List<Text>, methods: List<Text>, by_lead: List<AtLead> }

pub fn Pool.overall(self) -> Scores { sum_over(@by_lead, @methods.size) }

// Only groups with the same rivals are pooled, or methods would be compared on different products.
// Groups with no cases are left out.
pub fn pools(cards: [GroupCard]) -> List<Pool> {
  var found = List<Pool>()
  for methods, alike in cards.filter(card => card.compared() > 0).group_by(card => card.methods) {
    var sums = Map<Lead, Scores>()
    for card in alike {
      for each in card.by_lead {
        sums.get_or_insert(each.lead, Scores.empty(methods.size)).add(each.scores)
      }
    }

    by_lead = sums.map((lead, scores) => AtLead { lead, scores }).sorted_by(each => each.lead)
    found.push(Pool { groups: alike.map(card => card.name), methods, by_lead })
  }

  found
}
