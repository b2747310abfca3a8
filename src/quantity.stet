// Amounts of a product, as whole thousandths of a unit, so that no total is ever rounded.

pub const per_unit = 1000
const max_units = 999_999_999_999 / per_unit

// Less than a billion units either way. Returns can make sales negative.
pub type Quantity = Int where -999_999_999_999 <= it <= 999_999_999_999

// Reads a number such as 12, -3 or 0.25. Further places are rounded to the nearest thousandth, with
// a half going away from zero.
pub fn parse(text: [u8]) -> Quantity? {
  is_negative = text.first() == '-'
  (whole, fraction) = text[Int(is_negative)..].cut('.')
  units = try whole.parse_digits_max(10, max_units)
  size = units * per_unit + if fraction is some(digits) { try thousandths(digits) } else { 0 }
  Quantity.of(if is_negative { -size } else { size })
}

// Reads the digits after a decimal point.
fn thousandths(digits: [u8]) -> Int? {
  if digits.is_empty() or not digits.all(digit => digit.is_digit()) { return none }

  var ten_thousandths = 0
  for place in 0..4 {
    digit = if place < digits.size { Int(digits[place] - '0') } else { 0 }
    ten_thousandths = ten_thousandths * 10 + digit
  }

  (ten_thousandths + 5) / 10
}

expect parse("12") == 12_000 and parse("-3") == -3000 and parse("0.25") == 250
expect parse("1.0005") == 1001 and parse("-1.0005") == -1001 and parse("1.00049999999") == 1000
expect parse("0.9995") == 1000 and parse("007") == 7000 and parse("-0") == 0
expect parse("999999999.999") == 999_999_999_999 and parse("-999999999.999") == -999_999_999_999

test "anything else is refused" {
  text = each("", "-", ".", "1.", ".5", "--1", "+1", " 1", "1e3", "1,000", "1.2.3", "1.0000x", "NA")
  expect parse(text) is none
}

test "a billion units is too many" {
  expect parse(each("1000000000", "999999999.9995", "-1000000000", "99999999999999999999")) is none
}

test "any quantity reads back" (amount: Quantity) {
  sign = if amount < 0 { "-" } else { "" }
  expect parse("{sign}{amount.abs() / 1000}.{(amount.abs() % 1000).zero_pad(3)}") == amount
}
