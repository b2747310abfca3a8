fn winner_among(methods: [(Int, Int)]) -> Size? {
  Scores {
    cases: 9,
    baseline: Totals { absolute: 10, squared: 100 },
    methods: methods.map(((absolute, squared)) => Totals { absolute, squared }),
  }.winner(methods.map(_ => Excess {}))
}

test "the smallest absolute error wins" { expect winner_among([(9, 20), (7, 90), (8, 10)]) == 1 }

test "a tie with the baseline isn't a win" {
  expect winner_among([(10, 50), (11, 50)]) is none
  expect Scores.empty(2).winner([Excess {}; 2]) is none
}

test "a method with a few huge misses is passed over" {
  expect winner_among([(5, 101), (9, 100)]) == 1
}

test "a tie goes to the smaller squared error, and then to the first name" {
  expect winner_among([(7, 50), (7, 40), (7, 40)]) == 1
}
