// Reads the names, dates and numbers in a row of either kind of file, and words what's wrong.
import time { Date }
import ./calendar { Calendar, Day }
import ./quantity { Quantity }
import ./tables { bad_line }
import ./cells as split { Cells }

pub type Row { pub readonly line: Int, pub readonly cells: read Cells }

pub inline fn Row.new(line: Int, cells: read Cells, width: Size) -> Row {
  count = cells.spans.size
  if count != width {
    fail bad_line(line, "the row has {count.with_noun("cell")}, but the header has {width}")
  }

  Row { line, cells }
}

pub inline fn Row.is_empty(self, column: Size) -> Bool { @cells.cell(column).is_empty() }

inline fn Row.text(self, column: Size) -> Str {
  from self

  @cells.cell(column).utf8() else panic("the row was UTF-8")
}

pub inline fn Row.name(self, column: Size, title: Str) -> Str {
  from self

  if @is_empty(column) { fail bad_line(@line, "{title} is empty") }
  @text(column)
}

pub fn Row.day(self, column: Size, title: Str) -> Day {
  date = Date.parse(@cells.cell(column))
    else fail bad_line(@line, "{title} \"{@text(column)}\" isn't a date such as 2026-01-31")
  Day(date)
}

pub fn Row.quantity(self, column: Size, title: Str) -> Quantity {
  quantity.parse(@cells.cell(column)) else fail bad_line(
    @line,
    "{title} \"{@text(column)}\" isn't a number such as 12 or 0.25, between minus and plus a billion",
  )
}

pub fn Row.check_start(self, day: Day, calendar: Calendar) {
  claim succeeds == calendar.starts_period(day)

  if calendar.starts_period(day) { return }
  hint = if calendar.unit is :week { ", going by the first date in the sales" } else { "" }
  fail bad_line(@line, "date {day.date} isn't the first day of a {calendar.unit.name}{hint}")
}
