// Returns what a cell of up to eight bytes comes to, when it's read as the scanner does.
fn read_cell(cell: [u8]) -> Quantity? {
  (word, size) = word_of(concat([cell, "\n1234567"]).load_le64(0))
  if size != cell.size { return none }

  var numbers = Numbers(), figures = Figures()
  numbers.push(word)
  numbers.drain(edit figures) catch _ { return none }
  figures.get(0)
}

test "every short cell of these characters is read as the plain parser reads it" {
  var cells: List<Text> = [""]
  for _ in 0..5 {
    cells = cells.flat_map(cell => ["{cell}0", "{cell}7", "{cell}.", "{cell}-"])
  }

  for cell in cells {
    for text in [
      cell[..2],
      cell[..3],
      cell[..4],
      cell[..],
      "12{cell}"[..],
      "129{cell}"[..],
      "{cell}894"[..],
    ] {
      expect read_cell(text) == quantity.parse(text)
    }
  }

  expect read_cell("") is none
}

test "so is a number with any one byte changed" {
  for number in ["5", "12.3", "456.78", "9012.345", "98765.43", "12345678"] {
    for at in 0..number.size {
      for byte in 0..256 {
        var cell = copy number.bytes
        cell[at] = u8(byte)
        expect read_cell(cell) == quantity.parse(cell)
      }
    }
  }
}

test "many numbers keep their order, whichever of them are odd" (amounts: List<i32>) {
  var numbers = Numbers(), figures = Figures(), expected = List<Int>()
  for amount in amounts.repeat(9).first_items(capacity) {
    units = Int(amount) % 10_000_000
    numbers.push(word_of("{units},,,,,,,".bytes.load_le64(0)).0)
    expected.push(units * 1000)
  }

  numbers.drain(edit figures)
  expect List.filled_by(figures.size(), i => Int(figures.get(i) else panic("it's known")))
    == expected
}

test "the vector code answers ordinary numbers itself" {
  (text, thousandths) =
    each(("0", 0), ("99999", 99_999_000), ("1.5", 1500), ("12345.67", 12_345_670), ("0.125", 125))
  expect parse_any(word_of("{text},,,,,,,".bytes.load_le64(0)).0) == thousandths
}
