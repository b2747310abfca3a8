test "horizons are printed in their shortest form" {
  (written, printed) = each(
    ("1-2,3,7-", "1-2,3,7-"),
    ("3-3,4-5", "3,4-5"),
    ("1-", "1-"),
    ("01-002", "1-2"),
    ("1-999999,1000000-1000000", "1-999999,1000000"),
  )
  expect Horizons.read(written).map(horizons => "{horizons}") == printed
}

test "anything but rising ranges of plain numbers is refused" {
  wrong: List<Text> = each(
    ["", ",", "1,", ",1", "1,,2", "-", "-3", "1--", "1--2", "1-2-3", "1-2-"],
    ["x", "+1", "1-+2", " 1", "1, 2", "1_0", "1.0", "1e3", "0x1", "１", "1–2"],
    ["0", "0-2", "1-0", "1000001", "1-1000001", "1000001-", "18446744073709551617"],
    ["2-1", "1,1", "2,1", "1-3,3-5", "1-9,4", "1-,2", "1,3-,5-"],
  )
  for text in wrong { expect Horizons.read(text) is none }
}
