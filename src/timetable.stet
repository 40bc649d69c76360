// When a school is in use, and so kept at its day temperature. A timetable repeats every year, so
// it covers past readings and the wait for a late ship alike.
import time { Date }
import ./calendar { DayOfYear, days_in_leap_year }

// A day of any year, written as 08-20.
pub data MonthDay { month: time.Month, day: time.Day }

MonthDay is Ordered

pub MonthDay is Shown {
  fn text(self) -> Text { "{@month.zero_pad(2)}-{@day.zero_pad(2)}" }
}

pub MonthDay is FromText {
  misfit = "must be a month and a day, such as 08-20"

  fn read(text: Str) -> MonthDay? {
    date = try Date.parse("2000-{text}")  // It was a leap year.
    MonthDay { month: date.month, day: date.day }
  }
}

const weekday_names: [Str; 7] = ["mon", "tue", "wed", "thu", "fri", "sat", "sun"]

type Weekday = Int where 0 <= it < 7

// One day of the week or a run of them, written as sat or mon-fri.
pub data Weekdays { first: Weekday, last: Weekday }

pub Weekdays is Shown {
  fn text(self) -> Text { "{weekday_names[@first]}-{weekday_names[@last]}" }
}

pub Weekdays is FromText {
  misfit = "must be a day or a run of days, such as sat or mon-fri"

  fn read(text: Str) -> Weekdays? {
    (first, last) = text.cut('-')
    Weekdays { first: try weekday_named(first), last: try weekday_named(last else first) }
  }
}

fn weekday_named(text: Str) -> Weekday? {
  try weekday_names.find_where(name => name.equals_no_case_ascii(text))
}

pub type Hours = Int where 0 <= it <= 24

// The building is in use from the hour `opens` until `closes`, on these days of the week, from one
// day of the year through another.
pub data Session { from: MonthDay, to: MonthDay, days: Weekdays, opens: Hours, closes: Hours }

// On a circle, a range whose end comes before its start goes around, as December to March does.
fn is_within<T: Ordered>(value: T, first: T, last: T) -> Bool {
  if first <= last { first <= value and value <= last } else { first <= value or value <= last }
}

fn Session.is_held_on(self, date: Date) -> Bool {
  is_within(MonthDay { month: date.month, day: date.day }, @from, @to)
    and is_within<Int>(date.weekday() - 1, @days.first, @days.last)
}

// An hour that two sessions share counts once.
pub fn open_hours(sessions: [Session], date: Date) -> Hours {
  var hours: u32 = 0  // It has a bit for each hour of the day.
  for session in sessions {
    if not session.is_held_on(date) { continue }
    for hour in session.opens..session.closes { hours |= u32(1) << hour }
  }

  hours.count_ones()
}

// The open hours of every day, for when there are years of days to look up.
pub type Table { hours: [[u8; 7]; days_in_leap_year] }

pub simd fn Table.new(sessions: [Session]) -> Table {
  var open = [[u32(0); 7]; days_in_leap_year]
  for session in sessions {
    var week = [u32(0); 7]
    for weekday in 0..7 {
      if not is_within<Int>(weekday, session.days.first, session.days.last) { continue }
      for hour in session.opens..session.closes { week[weekday] |= u32(1) << hour }
    }

    (first, last) = (session.from.day_of_leap_year(), session.to.day_of_leap_year())
    for day in 0..days_in_leap_year {
      if not is_within(day, first, last) { continue }
      for weekday in 0..7 { open[day][weekday] |= week[weekday] }
    }
  }

  var hours = [[u8(0); 7]; days_in_leap_year]
  for day, week in open {
    for weekday in 0..7 { hours[day][weekday] = u8(week[weekday].count_ones()) }
  }

  Table { hours }
}

fn MonthDay.day_of_leap_year(self) -> Int {
  (Date.of(2000, @month, @day) else panic("it was read as a day of 2000")).day_of_year() - 1
}

pub inline fn Table.open_hours(self, day_of_leap_year: DayOfYear, weekday: Int) -> Int {
  @hours[day_of_leap_year][weekday]
}
