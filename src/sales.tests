import system { FakeDisk }
import time
import ./helpers { table_of }

with Fs, Disk, FileInfo, FileControl = FakeDisk.new()

fn sales_of(lines: Str, unit: Unit = :day) -> Sales {
  read(table_of("product,group,date,units\n{lines}"), unit)
}

fn refusal(lines: Str, unit: Unit = :day) -> Text {
  _ = sales_of(lines, unit) catch BadInput(e) { return "{e.line else 0}: {e.message}" }
  "accepted"
}

type Day = Int where 0 <= it < 12

test "every sale is found and nothing else, in any order and with any gaps" (days: Set<Day>) {
  var lines = "before,g,1970-01-03,99\n"
  for day in days { lines.add("p,h,{time.Date.from_day_number(day)},{day}\n") }
  sales = sales_of("{lines}after,g,1970-01-13,99\n")
  product = sales.find_product("p") else {
    expect days.is_empty()
    return
  }

  expect sales.groups[sales.products[product].group] == "h"
  for day in -2..15 {
    is_sold = Day.of(day) is some(known) and days.has(known)
    found = sales.products[product].history.units(day).map(units => Int(units))
    expect found == if is_sold { some(day * 1000) } else { none }
  }
}

test "mistakes in the sales are refused" {
  expect refusal("") == "0: there are no sales"
  expect refusal("p,g,2026-01-01") == "2: the row has 3 cells, but the header has 4"
  expect refusal(",g,2026-01-01,1") == "2: product is empty"
  expect refusal("p,g,2026-02-30,1") == `2: date "2026-02-30" isn't a date such as 2026-01-31`
  expect refusal("p,g,2026-01-01,").starts_with(`2: units "" isn't a number`)
  expect refusal("p,g,2026-01-01,1\np,h,2026-01-02,1") == `3: "p" is already in the group "g"`
  expect refusal("p,g,2026-01-02,1\np,g,2026-01-01,1\np,g,2026-01-02,1")
    == `4: "p" has sales for this date on line 2 too`
  expect refusal("p,g,2026-01-02,1", :month) == "2: date 2026-01-02 isn't the first day of a month"
  expect refusal("p,g,2026-01-02,1\nq,g,2026-01-08,1", :week)
    == "3: date 2026-01-08 isn't the first day of a week, going by the first date in the sales"
}
