// Adds up the scores of several groups, for a table of lead times that they share.
import ./calendar { Lead }
import ./scorecard { AtLead, GroupCard, add_by_lead, sum_over, total_at }
import ./scores { Scores, Statistic }

// The scores of some groups together.
pub data Pool { groups: List<Text>, methods: List<Text>, by_lead: List<AtLead> }

pub fn Pool.overall(self) -> Scores { sum_over(@by_lead, @methods.size) }

// Only groups with the same rivals are pooled, or methods would be compared on different products.
// Groups with no cases are left out.
pub fn pools(cards: [GroupCard]) -> List<Pool> {
  claim every pool in result {
    pool.adds_up(
      cards.filter(card => card.compared() > 0).filter(card => card.methods == pool.methods)
    )
  }

  claim every card in cards {
    if card.compared() > 0 {
      any pool in result { pool.methods == card.methods }
    }
  }

  cards
    .filter(card => card.compared() > 0)
    .group_by(card => card.methods)
    .map((methods, alike) => pool_of(methods, alike))
}

spec fn Pool.adds_up(self, cards: [GroupCard]) -> Bool {
  opaque
  every lead: Lead {
    every statistic: Statistic {
      total_at(@by_lead, lead, statistic)
        == cards.sum(card => total_at(card.by_lead, lead, statistic))
    }
  }
}

fn pool_of(methods: [Text], cards: [GroupCard]) -> Pool {
  claim result.methods == methods and result.adds_up(cards)

  var pool = Pool { groups: cards.map(card => card.name), methods, by_lead: [] }
  for done, card in cards {
    invariant pool.adds_up(cards[..done])

    add_by_lead(edit pool.by_lead, card.by_lead)
  }

  pool
}
