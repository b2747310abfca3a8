// Reads the cells that both kinds of file have, and words what's wrong with one.
import time { Date }
import ./calendar { Calendar, Day }
import ./quantity { Quantity }
import ./rows { bad_line }

// The quick readers give up on anything that's wrong or out of the ordinary. The CSV library then
// reads those rows, and any message comes from there.
pub data Declined {}

pub type Row { pub readonly line: Int, cells: [Text] }

pub fn Row.new(line: Int, cells: [Text], width: Size) -> Row {
  if cells.size != width {
    fail bad_line(line, "the row has {cells.size.with_noun("cell")}, but the header has {width}")
  }

  Row { line, cells }
}

pub fn Row.is_empty(self, column: Size) -> Bool { @cells[column].is_empty() }

pub fn Row.name(self, column: Size, title: Str) -> Str {
  from self

  if @is_empty(column) { fail bad_line(@line, "{title} is empty") }
  @cells[column]
}

pub fn Row.day(self, column: Size, title: Str) -> Day {
  cell = @cells[column]
  date =
    Date.parse(cell) else fail bad_line(@line, "{title} \"{cell}\" isn't a date such as 2026-01-31")
  Day(date)
}

pub fn Row.quantity(self, column: Size, title: Str) -> Quantity {
  cell = @cells[column]
  quantity.parse(cell) else fail bad_line(
    @line,
    "{title} \"{cell}\" isn't a number such as 12 or 0.25, between minus and plus a billion",
  )
}

pub fn Row.check_start(self, day: Day, calendar: Calendar) {
  claim succeeds == calendar.starts_period(day)

  if calendar.starts_period(day) { return }
  hint = if calendar.unit is :week { ", going by the first date in the sales" } else { "" }
  fail bad_line(@line, "date {day.date} isn't the first day of a {calendar.unit.name}{hint}")
}
