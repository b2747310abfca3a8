import ./scorecard { AtLead }

fn winner_among(methods: [(Int, Int)]) -> Size? {
  shared = Scores {
    cases: 9,
    baseline: Totals { absolute: 10, squared: 100 },
    methods: methods.map(((absolute, squared)) => Totals { absolute, squared }),
  }

  best_trusted(shared, methods.map(_ => Excess {}))
}

test "the smallest absolute error wins" { expect winner_among([(9, 20), (7, 90), (8, 10)]) == 1 }

test "a tie with the baseline isn't a win" {
  expect winner_among([(10, 50), (11, 50)]) is none
  expect best_trusted(Scores.empty(2), [Excess {}; 2]) is none
}

test "a method with a few huge misses is passed over" {
  expect winner_among([(5, 101), (9, 100)]) == 1
}

test "a tie goes to the smaller squared error, and then to the first name" {
  expect winner_among([(7, 50), (7, 40), (7, 40)]) == 1
}

// The methods a, b and c have these absolute and squared errors. The baseline has 50,000 and 900.
fn card_with(errors: [(Int, Int)]) -> GroupCard {
  scores = Scores {
    cases: 2,
    baseline: Totals { absolute: 50_000, squared: 900 },
    methods: errors.map(((absolute, squared)) => Totals { absolute, squared }),
  }

  GroupCard {
    name: "g",
    methods: ["a", "b", "c"].first_items(errors.size).map(name => "{name}"),
    by_lead: [AtLead { lead: 1, scores }],
    own: errors.map(_ => Excess {}),
  }
}

const first_wins = Pick { method: 0 }
const second_is_kept = Pick { method: 1, instead_of: 0 }

test "a preferred method is kept up to 5% more error, and not a thousandth beyond" {
  expect pick_for(card_with([(40_000, 800), (42_000, 850)]), "b") == second_is_kept
  expect pick_for(card_with([(40_000, 800), (42_001, 700)]), "b") == first_wins
  expect pick_for(card_with([(0, 0), (0, 0)]), "b") == second_is_kept
  expect pick_for(card_with([(0, 0), (1, 1)]), "b") == first_wins
}

test "a preferred method is set against the winner, and not one that was ruled out" {
  expect pick_for(card_with([(40_000, 800), (42_000, 850), (30_000, 901)]), "b") == second_is_kept
  expect pick_for(card_with([(40_000, 800), (44_000, 850), (42_000, 850)]), "b") == first_wins
}

test "a preference for the winner, or for a method that isn't there, changes nothing" {
  card = card_with([(40_000, 800), (41_000, 800)])
  expect pick_for(card, none) == first_wins
    and pick_for(card, each("a", "c", "B", "")) == first_wins
}

test "a preferred method that loses to the baseline isn't kept, however close it is" {
  expect pick_for(card_with([(49_000, 800), each((50_001, 800), (49_001, 901))]), "b") == first_wins

  var card = card_with([(40_000, 800), (40_001, 800)])
  card.own[1] = each(Excess { absolute: 1 }, Excess { squared: 1 })
  expect pick_for(card, "b") == first_wins
}

test "a preferred method that ties with the baseline is kept, but only in place of a winner" {
  expect pick_for(card_with([(49_000, 800), (50_000, 900)]), "b") == second_is_kept
  expect pick_for(card_with([(50_000, 800), (50_000, 900)]), "b") is none
}
