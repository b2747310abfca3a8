// Scores each product group at each lead time, on all cores.
import parallel
import ./calendar { Lead, Season }
import ./panel
import ./sales { Sales }
import ./scores { Scores, loses }
import ./series { Series }

pub data AtLead { lead: Lead, scores: Scores }

// A group's rivals are the methods that predicted any of its sales in time, in order of name.
pub data GroupCard {
  name: Text,
  methods: List<Text>,
  by_lead: List<AtLead>,   // in order, and only where some case was compared
  predictions: List<Int>,  // how many each method has
  without_baseline: Int,   // predictions that every rival matched, but that have no last season
}

fn sum_over(by_lead: [AtLead], method_count: Size) -> Scores {
  var sum = Scores.empty(method_count)
  for each in by_lead { sum.add(each.scores) }
  sum
}

pub fn GroupCard.overall(self) -> Scores { sum_over(@by_lead, @methods.size) }

pub fn GroupCard.compared(self) -> Int { @by_lead.sum(each => each.scores.cases) * @methods.size }

// Counts the predictions that some rival didn't match.
pub fn GroupCard.unmatched(self) -> Int { @predictions.sum() - @compared() - @without_baseline }

pub fn GroupCard.losing_leads(self, method: Size) -> List<Lead> {
  @by_lead
    .filter(each => loses(each.scores.methods[method], each.scores.baseline))
    .map(each => each.lead)
}

// Returns a card for every group in the sales, in order of name. `series` is as `settle` left it.
pub fn score(series: [Series], season: Season, sales: Sales) -> List<GroupCard> {
  var cards = parallel.filled_by(sales.groups.size, group => {
    first = series.partition_point(each => each.group < group)
    end = series.partition_point(each => each.group <= group)
    score_group(sales.groups[group], series[first..end], season, sales)
  })

  cards.sort_by(card => card.name[..])
  cards
}

fn score_group(name: Str, series: [Series], season: Season, sales: Sales) -> GroupCard {
  methods = Set.of(series.map(each => each.method)).keys().sorted()
  contests = series.chunks_by(each => each.lead).filter(rivals => rivals.size == methods.size)
  results = parallel.map(contests, rivals => {
    lead = rivals[0].lead
    aligned = panel.align(rivals, lead, season, sales)
    (AtLead { lead, scores: Scores.of(aligned) }, aligned.without_baseline)
  })

  GroupCard {
    name,
    by_lead: results.map(each => each.0).filter(each => each.scores.cases > 0),
    predictions: methods.map(method => {
      series.sum(each => if each.method == method { each.predictions.size } else { 0 })
    }),
    without_baseline: results.sum(each => each.1) * methods.size,
    methods,
  }
}

// The scores of some groups together.
pub data Pool { groups: List<Text>, methods: List<Text>, by_lead: List<AtLead> }

pub fn Pool.overall(self) -> Scores { sum_over(@by_lead, @methods.size) }

// Only groups with the same rivals are pooled, or methods would be compared on different products.
// Groups with no cases are left out.
pub fn pools(cards: [GroupCard]) -> List<Pool> {
  var found = List<Pool>()
  for methods, alike in cards.filter(card => card.compared() > 0).group_by(card => card.methods) {
    var sums = Map<Lead, Scores>()
    for card in alike {
      for each in card.by_lead {
        sums.get_or_insert(each.lead, Scores.empty(methods.size)).add(each.scores)
      }
    }

    by_lead = sums.map((lead, scores) => AtLead { lead, scores }).sorted_by(each => each.lead)
    found.push(Pool { groups: alike.map(card => card.name), methods, by_lead })
  }

  found
}
