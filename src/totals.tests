import ./figures { code_of }

test "a worked example" {
  expect lane_totals([5000, 1000, 2500], [3000, 4000, 2500], 1).total(0)
    == Totals { absolute: 5000, squared: 13_000_000, bias: -1000 }
  expect LaneTotals().total(0) == Totals {}
}

// Gives every lane the same errors, but only counts them in the lanes of `cases`.
fn lane_totals(forecast: [Quantity], sold: [Quantity], cases: Lanes) -> LaneTotals {
  var totals = LaneTotals()
  for i in 0..forecast.size {
    (predicted, actual) = (forecast[i], sold[i])
    totals.add([code_of(predicted); 16], [code_of(actual); 16], cases, _ => (predicted, actual))
  }

  totals
}

test "each lane's totals are the plain ones" (pairs: List<(Quantity, Quantity)>, cases: Lanes) {
  forecast: List<Quantity> = pairs.map(pair => pair.0)
  sold: List<Quantity> = pairs.map(pair => pair.1)
  totals = lane_totals(forecast, sold, cases)
  for lane in 0..lane_count {
    is_case = (cases >> lane) & 1 == 1
    expect totals.total(lane) == if is_case { plain_errors(forecast, sold) } else { Totals {} }
  }
}

test "a lane's largest errors are exact, across a carry" {
  count = each(max_count, max_count + 1, 2 * max_count + 3)
  (low, high) = each(
    (0, running_error_limit - 1),
    (0, running_error_limit),
    (Int(large) - 1, Int(large) + 5),
    (-999_999_999_999, 999_999_999_999),
  )
  error = i128(high - low)
  expect lane_totals(List<Quantity>.filled(count, low), List<Quantity>.filled(count, high), 1)
      .total(0)
    == Totals { absolute: error * count, squared: error * error * count, bias: -error * count }
}
