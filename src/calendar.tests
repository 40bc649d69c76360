test "a day's place is that of its date, whichever day came before" (days: List<DayNumber>) {
  var years = Years.new()
  for day in days + List.filled_by(800, at => DayNumber(at - 25_600)) {
    date = Date.from_day_number(day)
    expect weekday(day) == date.weekday() - 1
    expect years.day_of_year(day) == date.day_of_year() - 1
    expect years.day_of_leap_year(day) == Date { ..date, year: 2000 }.day_of_year() - 1
  }
}
