// Numbers the days, weeks or months that sales are counted in, and says what could be known when.
import time { Date }

// `season` is a year. For days that's 52 weeks, so that the baseline repeats the same weekday.
pub table Unit | season: Season {
  day          | 364
  week         | 52
  month        | 12
}

// A period's number, which is one more than that of the period before it.
pub type Period = Int where -1 << 22 < it < 1 << 22

// How many periods ahead a prediction was made. It's 1 for one issued in the period before.
pub type Lead = Int where 1 <= it < 1 << 23

pub type Season = Int where 1 <= it < 1 << 22  // A longer one would reach back before the year 0.

// A date with its number, which is too slow to work out again at each use.
pub type Day { pub readonly date: Date, pub readonly number: time.DayNumber }
  claim @number == time.epoch_day(@date)

pub inline fn Day.new(date: Date) -> Day { Day { date, number: date.day_number() } }

// Weeks begin on the weekday of `anchor`, which is the date of one of the sales.
pub data Calendar { unit: Unit, anchor: time.DayNumber }

pub fn Calendar.period_of(self, day: Day) -> Period {
  match @unit {
    :day => day.number
    :week => (day.number - @anchor).floor_div(7)
    :month => day.date.year * 12 + day.date.month
  }
}

pub fn Calendar.starts_period(self, day: Day) -> Bool {
  match @unit {
    :day => true
    :week => (day.number - @anchor).floor_mod(7) == 0
    :month => day.date.day == 1
  }
}

// From one day to the next, the period goes up by one if a new one starts, and else stays the same.
pub proof fn periods_follow_days(calendar: Calendar, day: Day, next: Day) {
  require next.number == day.number + 1
  claim calendar.period_of(next) == calendar.period_of(day) + Int(calendar.starts_period(next))
}

// `period` has to be that of some date that starts one.
pub fn Calendar.first_day(self, period: Period) -> Date {
  match @unit {
    :day => Date.from_day_number(period)
    :week => Date.from_day_number(@anchor + 7 * period)
    :month => Date { year: (period - 1) / 12, month: (period - 1) % 12 + 1, day: 1 }
  }
}

// Returns none for a prediction that was issued after the fact, when its period had already begun.
pub fn Calendar.lead(self, issued: Day, start: Day) -> Lead? {
  require @starts_period(start)
  claim (result is not none) == (time.epoch_day(issued.date) < time.epoch_day(start.date))
  claim if result is some(lead) { @period_of(start) - lead == @period_of(issued) }

  Lead.of(@period_of(start) - @period_of(issued))
}

// Returns the period whose sales the baseline repeats. That's one season back, or more if those
// sales weren't all in when the prediction was issued.
pub fn last_season(period: Period, lead: Lead, season: Season) -> Int {
  claim result < period - lead  // It ended before the period of issue began.
  claim (period - result) % season == 0
  claim result + season >= period - lead  // No later one would do.

  period - (lead / season + 1) * season
}
