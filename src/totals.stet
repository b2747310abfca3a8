// Totals a forecast's errors with vector instructions, exactly.
import ./quantity { Quantity }

// An error is the forecast minus what sold, so a positive bias means that forecasts ran high.
// `absolute` and `bias` are in thousandths of a unit, and `squared` is in millionths.
pub data Totals { absolute: i128 = 0, squared: i128 = 0, bias: i128 = 0 }

pub fn Totals.add(edit self, other: Totals) {
  @absolute += other.absolute
  @squared += other.squared
  @bias += other.bias
}

// What the totals are, by definition.
pub fn plain_errors(forecast: [Quantity], sold: [Quantity]) -> Totals {
  require forecast.size == sold.size

  var absolute: i128 = 0, squared: i128 = 0, bias: i128 = 0
  for i in 0..forecast.size {
    error = i128(forecast[i] - sold[i])
    absolute += error.abs()
    squared += error * error
    bias += error
  }

  Totals { absolute, squared, bias }
}

// This many items can't overflow a 64-bit lane.
const block_size = 1 << 16

pub simd fn errors(forecast: [Quantity], sold: [Quantity]) -> Totals {
  require forecast.size == sold.size
  claim same as plain_errors

  var totals = Totals {}, at: Size = 0
  while at < forecast.size {
    invariant totals.absolute == plain_errors.after(at).absolute
    invariant totals.squared == plain_errors.after(at).squared
    invariant totals.bias == plain_errors.after(at).bias

    // An error has up to 41 bits, and its square wouldn't fit in a lane. So it's cut into two
    // 21-bit digits, whose products take one vector multiplication each.
    end = min(at + block_size, forecast.size)
    var absolute: u64 = 0, bias = 0, highs: u64 = 0, crossed: u64 = 0, lows: u64 = 0
    for i in at..end {
      invariant totals.absolute + absolute == plain_errors.after(i).absolute
      invariant totals.bias + bias == plain_errors.after(i).bias
      invariant totals.squared + highs * (1 << 42) + crossed * (1 << 22) + lows
        == plain_errors.after(i).squared

      error = forecast[i] - sold[i]
      size = u64(error.abs())
      high = (size >> 21) & 0x1f_ffff  // The mask drops no bits, but selects the 32-bit multiply.
      low = size & 0x1f_ffff
      absolute += size
      bias += error
      highs += high * high
      crossed += high * low
      lows += low * low
    }

    squared = i128(highs) * (1 << 42) + i128(crossed) * (1 << 22) + lows
    totals.add(Totals { absolute, squared, bias })
    at = end
  }

  totals
}
