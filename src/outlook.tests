import ./made_up { date, true_outlook }

test "the outlook runs from the reading to the latest that next year's ship can be" {
  ahead = true_outlook(date("2027-07-01"), made_up.ship())
  expect (ahead.due_day, ahead.next_due_day, ahead.demand.days.size)
    == (71, 71 + 366, 71 + 366 + 40)
  expect ahead.month_starts.size == 14
  expect ahead.month_starts.first() == MonthStart { date: date("2027-08-01"), day: 31 }
  expect ahead.month_starts.last() == MonthStart { date: date("2028-09-01"), day: 428 }
}

test "a ship can be due on a leap day, or near the end of the calendar" {
  due = date(each("2028-02-29", "9997-12-31"))
  ahead = true_outlook(due, Ship { due, late_percent: 100, max_days_late: 364 })
  expect (ahead.due_day, ahead.next_due_day) == (0, 365)
}

type DaysToShip = Int where 0 <= it <= max_days_to_ship

test "the months are those of the calendar, whenever the reading is" (
  later: u16,
  days: DaysToShip,
) {
  start = date("2027-01-31").plus_days(later) else panic("it's in range")
  ship = Ship { ..made_up.ship(), due: start.plus_days(days) else panic("it's in range") }
  dates = start.through(ship.next_due())
  firsts = dates[1..dates.size - 1].filter(day => day.day == 1)
  expect true_outlook(start, ship).month_starts.map(month => dates[month.day]) == firsts
}

test "each ship is late as often as the board says, and no later than it says" {
  ahead = true_outlook(date("2027-07-01"), made_up.ship())
  winters = List.filled_by(4000, winter => ahead.luck(1, winter))
  this_year = winters.map(luck => luck.ship_day - ahead.due_day)
  next_year = winters.map(luck => luck.next_ship_day - ahead.next_due_day)
  expect this_year != next_year
  for delays in [this_year, next_year] {
    expect delays.all(delay => 0 <= delay <= 40) and delays.any(delay => delay > 35)
    expect 1100 < delays.count(delay => delay > 0) < 1300
  }
}

test "a fit's error makes some winters thirstier, and none burn less than nothing" {
  var ahead = true_outlook(date("2027-07-01"), made_up.ship())
  ahead.demand.heating.error = 1.0
  losses = List.filled_by(4000, winter => ahead.luck(1, winter).heat_loss)
  expect losses.all(loss => loss >= 0.0)
  expect 560 < losses.count(loss => loss > 18.0) < 710  // 15.9% lie over a standard error above
}
