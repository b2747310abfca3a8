test "a worked example" {
  expect errors([5000, 1000, 2500], [3000, 4000, 2500])
    == Totals { absolute: 5000, squared: 13_000_000, bias: -1000 }
  expect errors([], []) == Totals {}
}

test "the vector totals are the plain ones" (pairs: List<(Quantity, Quantity)>) {
  forecast: List<Quantity> = pairs.map(pair => pair.0)
  sold: List<Quantity> = pairs.map(pair => pair.1)
  expect errors(forecast, sold) == plain_errors(forecast, sold)
}

test "the largest errors are exact, across the end of a block" {
  count = each(block_size - 1, block_size, 2 * block_size + 3)
  high = List<Quantity>.filled(count, 999_999_999_999)
  low = List<Quantity>.filled(count, -999_999_999_999)
  error: i128 = 1_999_999_999_998
  expect errors(low, high)
    == Totals { absolute: error * count, squared: error * error * count, bias: -error * count }
}
