// Scores each product group at each lead time, on all cores.
import parallel
import ./calendar { Lead, Season }
import ./panel
import ./sales { Sales }
import ./scores { Scores, loses }
import ./series { Series, prediction_count }

pub data AtLead { lead: Lead, scores: Scores }

// A group's rivals are the methods that predicted any of its sales in time, in order of name.
pub data GroupCard {
  name: Text,
  methods: List<Text>,
  by_lead: List<AtLead>,  // in order, and only where some case was compared
  predictions: Int,
  without_baseline: Int,  // predictions that every rival matched, but that have no last season
}

pub fn GroupCard.overall(self) -> Scores {
  var sum = Scores.empty(@methods.size)
  for each in @by_lead { sum.add(each.scores) }
  sum
}

pub fn GroupCard.compared(self) -> Int { @by_lead.sum(each => each.scores.cases) * @methods.size }

// Counts the predictions that some rival didn't match.
pub fn GroupCard.unmatched(self) -> Int { @predictions - @compared() - @without_baseline }

pub fn GroupCard.losing_leads(self, method: Size) -> List<Lead> {
  @by_lead
    .filter(each => loses(each.scores.methods[method], each.scores.baseline))
    .map(each => each.lead)
}

// Returns a card for every group in the sales, in order of name. `series` is as `settle` left it.
pub fn score(series: [Series], season: Season, sales: Sales) -> List<GroupCard> {
  var cards = parallel.filled_by(sales.groups.size, group => {
    first = series.partition_point(each => each.group < group)
    end = series.partition_point(each => each.group <= group)
    score_group(sales.groups[group], series[first..end], season, sales)
  })

  cards.sort_by(card => card.name[..])
  cards
}

fn score_group(name: Str, series: [Series], season: Season, sales: Sales) -> GroupCard {
  methods = Set.of(series.map(each => each.method)).keys().sorted()
  contests = series.chunks_by(each => each.lead).filter(rivals => rivals.size == methods.size)
  results = parallel.map(contests, rivals => {
    lead = rivals[0].lead
    aligned = panel.align(rivals, lead, season, sales)
    (AtLead { lead, scores: Scores.of(aligned) }, aligned.without_baseline)
  })

  GroupCard {
    name,
    by_lead: results.map(each => each.0).filter(each => each.scores.cases > 0),
    predictions: prediction_count(series),
    without_baseline: results.sum(each => each.1) * methods.size,
    methods,
  }
}
