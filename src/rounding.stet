// Rounds the exact totals to the figures that the report shows, with a half going up. It works in
// whole numbers, since a float can't tell a half from what's next to it. The report adds the signs.

// Takes a total in thousandths of a unit, and returns the mean in hundredths.
pub fn rounded_mean(total: i128, count: Int) -> i128 {
  require total >= 0, count > 0
  claim (10 * result - 5) * count <= total < (10 * result + 5) * count

  total.div_round(10 * count, :half_up) else never
}

// Takes a total of squares in millionths, and returns the root of their mean in hundredths.
pub fn rounded_root(squared: i128, count: Int) -> i128 {
  require squared >= 0, count > 0
  claim result >= 0 and squared < (10 * result + 5) * (10 * result + 5) * count
  claim result == 0 or (10 * result - 5) * (10 * result - 5) * count <= squared

  // A half is a whole number of thousandths, so nothing that's dropped below those can matter.
  rounded_mean(square_root(squared / count), 1)
}

// Rounds down. The square of a large error doesn't fit in an Int.
fn square_root(number: i128) -> i128 {
  require number >= 0
  claim result >= 0 and result * result <= number < (result + 1) * (result + 1)

  if number <= Int.max_value() { return Int(number).isqrt() }
  even = 2 * square_root(number / 4)
  if (even + 1) * (even + 1) <= number { even + 1 } else { even }
}

// Returns how much `part` is of `whole`, in tenths of a percent.
pub fn rounded_percent(part: i128, whole: i128) -> i128 {
  require part >= 0, whole > 0
  claim (2 * result - 1) * whole <= 2000 * part < (2 * result + 1) * whole

  (1000 * part).div_round(whole, :half_up) else never
}
