// Counts days, and finds a day's place in its year, quickly if it's near the day before.
import time { Date, DayNumber }

pub const days_in_leap_year = 366

// Counted from zero, on 1 January.
pub type DayOfYear = Int where 0 <= it < days_in_leap_year

// Counted from zero, on Monday. Day 0 was a Thursday.
pub inline fn weekday(day: DayNumber) -> Int { (day + 3).floor_mod(7) }

pub spec fn days_from(since: Date, to: Date) -> Int { time.epoch_day(to) - time.epoch_day(since) }

// It remembers the year of the last day that it was asked about.
pub type Years { first_day: Int = 0, length: Int = 365 }

pub fn Years.new() -> Years { Years {} }

pub inline fn Years.day_of_year(edit self, day: DayNumber) -> DayOfYear {
  if not (@first_day <= day < @first_day + @length) { @move_to(day) }
  day - @first_day
}

// The place that the same month and day have in a leap year.
pub inline fn Years.day_of_leap_year(edit self, day: DayNumber) -> DayOfYear {
  place = @day_of_year(day)
  place + Int((@length == 365) & (place >= 31 + 28))
}

fn Years.move_to(edit self, day: DayNumber) {
  date = Date.from_day_number(day)
  @first_day = day - date.day_of_year() + 1
  @length = 337 + time.days_in_month(date.year, 2)
}
