// Spells the dates of consecutive periods, so that a row's date can be compared and not parsed.
import time { Date }
import ./calendar { Calendar, Day, Unit }
import ./lines { byte_of, is_within_line, loads_bytes }

// The most rows that are followed at once.
pub const max_rows = 64

// The dates of consecutive periods in one century, each as its last eight bytes.
type Dates = List<u64>

// The date that's written at `at`.
pub spec fn date_at(bytes: [u8], at: Int) -> Date? {
  opaque

  claim if result is not none { is_within_line(bytes, at, at + 10) }

  if 0 <= at and at + 10 <= bytes.size { time.parsed_date(bytes[at..at + 10]) } else { none }
}

pub spec fn date_after(first: Date, periods: Int, unit: Unit) -> Date? {
  opaque
  if not (0 <= periods < max_rows) { return none }
  match unit {
    :day => first.plus_days(periods)
    :week => first.plus_days(7 * periods)
    :month => first.plus_months(periods)
  }
}

spec fn has_digits(word: u64, at: Int, number: Int) -> Bool {
  require 0 <= at < 7

  byte_of(word, at) == 48 + number / 10 and byte_of(word, at + 1) == 48 + number % 10
}

spec fn spells(word: u64, date: Date) -> Bool {
  opaque
  has_digits(word, 0, date.year % 100)
    and byte_of(word, 2) == 45
    and has_digits(word, 3, date.month)
    and byte_of(word, 5) == 45
    and has_digits(word, 6, date.day)
}

pub spec fn has_no_line_feed(word: u64) -> Bool {
  every k in 0..8 { byte_of(word, k) != 10 }
}

pub spec fn are_dates_from(dates: [u64], first: Date, unit: Unit) -> Bool {
  every i, word in dates {
    has_no_line_feed(word)
      and date_after(first, i, unit) is some(date)
      and date.year / 100 == first.year / 100
      and spells(word, date)
  }
}

pub type DateCache { pub readonly unit: Unit, known: Map<Date, Dates> = Map() }
  claim every first, dates in @known { are_dates_from(dates, first, @unit) }

pub fn DateCache.new(unit: Unit) -> DateCache { DateCache { unit } }

pub fn DateCache.starting(edit self, first: Day) -> edit [u64] {
  unit = @unit
  @known.get_or_insert_by(first.date, () => dates_from(first.date, unit))
}

fn dates_from(first: Date, unit: Unit) -> Dates {
  claim are_dates_from(result, first, unit)

  var dates = List<u64>()
  for ahead in 0..max_rows {
    invariant dates.size == ahead and are_dates_from(dates, first, unit)

    later = match unit {
      :day => first.plus_days(ahead)
      :week => first.plus_days(7 * ahead)
      :month => first.plus_months(ahead)
    }

    proof unfold date_after(first, ahead, unit)
    date = later else break
    if date.year / 100 != first.year / 100 { break }
    dates.push(spell(date))
  }

  dates
}

fn spell(date: Date) -> u64 {
  claim spells(result, date) and has_no_line_feed(result)

  (year, month, day) = (date.year % 100, date.month, date.day)
  text = [tens(year), ones(year), '-', tens(month), ones(month), '-', tens(day), ones(day)]
  text.load_le64(0)
}

fn tens(number: Int) -> u8 { '0' + u8(number / 10) }
fn ones(number: Int) -> u8 { '0' + u8(number % 10) }

pub proof fn reads_alike(bytes: [u8], at: Int, other: Int) {
  require 0 <= at, at + 10 <= bytes.size, 0 <= other, other + 10 <= bytes.size
  require every k in 0..10 { bytes[at + k] == bytes[other + k] }
  claim date_at(bytes, at) == date_at(bytes, other)
}

// A date that has the first one's century and then one of these words is that many periods later.
pub proof fn reads_as_later(
  bytes: [u8],
  first_at: Int,
  at: Int,
  first: Date,
  dates: [u64],
  i: Int,
  unit: Unit,
) {
  require date_at(bytes, first_at) == first, are_dates_from(dates, first, unit), 0 <= i < dates.size
  require 0 <= at, at + 10 <= bytes.size, bytes.load_le64(at + 2) == dates[i]
  require bytes[at] == bytes[first_at], bytes[at + 1] == bytes[first_at + 1]
  claim date_at(bytes, at) is some(date) and date_after(first, i, unit) == date

  loads_bytes(bytes, at + 2)
  unfold date_at(bytes, at)
  unfold date_at(bytes, first_at)
  if date_after(first, i, unit) is some(later) { unfold spells(dates[i], later) }
}

// A later period's lead time is that much longer, so it's in time too.
pub proof fn later_is_in_time(
  calendar: Calendar,
  issued: Day,
  first: Day,
  periods: Int,
  later: Day,
) {
  require calendar.starts_period(first), calendar.lead(issued, first) is not none
  require date_after(first.date, periods, calendar.unit) == later.date
  claim calendar.starts_period(later)
    and calendar.period_of(later) == calendar.period_of(first) + periods
  claim issued.number < later.number
}
