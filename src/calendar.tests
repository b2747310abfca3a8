fn day(text: Str) -> Day { Day(Date.parse(text) else panic("that's a date")) }

fn calendar(unit: Unit) -> Calendar { Calendar { unit, anchor: day("2026-01-05").number } }

fn lead(unit: Unit, issued: Str, start: Str) -> Lead? {
  calendar(unit).lead(day(issued), day(start))
}

test "a lead time counts the periods that begin after the day of issue" {
  expect lead(:day, "2024-02-28", "2024-03-01") == 2
  expect lead(:week, "2026-01-04", "2026-01-05") == 1
  expect lead(:week, "2025-12-29", "2026-01-05") == 1
  expect lead(:week, "2025-12-28", "2026-01-05") == 2
  expect lead(:month, "2025-12-31", "2026-01-01") == 1
  expect lead(:month, "2025-11-30", "2026-01-01") == 2
  expect lead(:day, "0000-01-01", "9999-12-31") == 3_652_424
}

test "a prediction from the first day of its period, or later, has no lead time" {
  expect lead(each(Unit.all), each("2026-06-01", "2026-06-02", "9999-12-31"), "2026-06-01") is none
}

test "a period is named by its first day" {
  expect calendar(:week).starts_period(day("1969-12-29"))
  expect not calendar(:week).starts_period(day("2026-01-06"))
  expect not calendar(:month).starts_period(day("2026-01-05"))
}

test "a period's first day is found again" (date: Date, unit: Unit) {
  periods = calendar(unit)
  if periods.starts_period(Day(date)) {
    expect periods.first_day(periods.period_of(Day(date))) == date
  }
}

test "the baseline goes back another season when the last one wasn't known yet" {
  expect last_season(100, 6, 7) == 93
  expect last_season(100, 7, 7) == 86
  expect last_season(100, 1, 1) == 98
}

test "a season is a year by default, and repeats the same weekday" {
  expect Unit.day.season == 52 * 7 and Unit.week.season == 52 and Unit.month.season == 12
}
