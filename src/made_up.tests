// A made-up Arctic whose true numbers are known, for tests to see whether a fit finds them.
import math { tau }
import random
import time { Date }
import ./climate { Weather }
import ./timetable { Hours, MonthDay, Session, Weekdays }

pub fn date(text: Str) -> Date { Date.parse(text) else panic("a test's date is valid") }

pub fn normal_celsius(day: Date) -> F64 {
  -12.0 - 18.0 * (tau * F64(day.day_of_year() - 30) / 365.25).cos()
}

// Spells have a spread of 5 degrees, and keep 0.8 of themselves from day to day. Each year from
// July has its own offset, with a spread of `year_spread` degrees.
pub fn weather(first: Str, last: Str, seed: Int, year_spread: F64 = 1.5) -> Weather {
  var rng = random.new(seed), days: Weather = Map()
  var spell = 5.0 * rng.normal(), offset = year_spread * rng.normal()
  for day in date(first).through(date(last)) {
    if day.month == 7 and day.day == 1 { offset = year_spread * rng.normal() }
    spell = 0.8 * spell + 3.0 * rng.normal()
    days[day] = normal_celsius(day) + offset + spell
  }

  days
}

pub fn session(from: Str, to: Str, days: Str, opens: Hours, closes: Hours) -> Session {
  Session {
    from: MonthDay.read(from) else panic("a test's day is valid"),
    to: MonthDay.read(to) else panic("a test's day is valid"),
    days: Weekdays.read(days) else panic("a test's weekdays are valid"),
    opens,
    closes,
  }
}
