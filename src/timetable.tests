import ./made_up { date, session }

test "a term includes both of its ends, and may run over New Year" {
  term = [session("08-20", "06-10", "mon-fri", 8, 17)]
  expect open_hours(term, date("2026-08-19")) == 0
  expect open_hours(term, date("2026-08-20")) == 9
  expect open_hours(term, date("2027-01-08")) == 9
  expect open_hours(term, date("2027-01-09")) == 0  // a Saturday
  expect open_hours(term, date("2027-06-10")) == 9
  expect open_hours(term, date("2027-06-11")) == 0
}

test "hours that overlap count once" {
  sessions = [
    session("01-01", "12-31", "Mon-Fri", 8, 17),
    session("01-01", "12-31", "fri-mon", 15, 24),
  ]
  expect open_hours(sessions, date("2027-01-07")) == 9
  expect open_hours(sessions, date("2027-01-08")) == 16
  expect open_hours(sessions, date("2027-01-10")) == 9
}

test "days are read as a timetable writes them" {
  expect Weekdays.read("sat") == Weekdays { first: 5, last: 5 }
  expect Weekdays.read(each("", "mon-", "monday", "mon-wed-fri")) is none
  expect MonthDay.read("02-29") == MonthDay { month: 2, day: 29 }
  expect MonthDay.read(each("", "02-30", "20-08", "2027-08-20")) is none
}

test "a table has every day's open hours" {
  sessions = [
    session("08-20", "02-29", "mon-fri", 8, 17),
    session("02-29", "06-10", "fri-mon", 15, 24),
    session("03-01", "03-01", "wed", 0, 9),
  ]
  var years = calendar.Years.new()
  hours = Table.new(sessions)
  for day in date("2027-01-01").through(date("2028-12-31")) {
    number = day.day_number()
    expect hours.open_hours(years.day_of_leap_year(number), calendar.weekday(number))
      == open_hours(sessions, day)
  }
}
