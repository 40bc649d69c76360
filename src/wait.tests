import ./made_up { date, true_outlook, true_wait }
import ./risk { Percent }

test "schools await this year's ship until it has arrived, and then next year's" {
  (arrived, check_on, due_day, is_overdue) = each<(Date?, Str, Int, Bool)>(
    (none, "2027-09-10", 5, false),
    (none, "2027-09-11", 5, true),
    (date("2027-09-01"), "2027-09-11", 5 + 366, false),
    (date("2027-09-01"), "2028-09-10", 5 + 366, false),
    (date("2027-09-01"), "2028-09-11", 5 + 366, true),
  )
  ahead = true_wait(date("2027-09-05"), date(check_on), Ship { ..made_up.ship(), arrived })
  expect (ahead.due_day, ahead.is_overdue()) == (due_day, is_overdue)
  expect ahead.demand.days.size == due_day + 40
}

test "until the ship is overdue, a check has an order's winters" (seed: Int, winter: u32) {
  start = date("2027-07-01")
  usual = true_outlook(start, made_up.ship()).luck(seed, winter)
  ahead = true_wait(start, date(each("2027-07-01", "2027-09-10")), made_up.ship())
  expect ahead.luck(seed, winter) == Luck { ..usual, next_ship_day: usual.ship_day }
}

test "an overdue ship's delays keep their usual proportions, however often it's late" {
  ship = Ship { due: date("2027-09-10"), late_percent: each<Percent>(0, 30, 100), max_days_late: 9 }
  (days_overdue, latest) = each((1, 9), (2, 9), (3, 10), (9, 16))
  today = ship.due.plus_days(days_overdue) else panic("it's in 2027")
  ahead = true_wait(each(date("2027-09-01"), today), today, ship)
  delays = List.filled_by(4000, winter => ahead.luck(1, winter).ship_day - ahead.due_day)
  expect delays.all(delay => days_overdue <= delay <= latest)

  // The odds of each delay are usually 1 for the longest, and then 3, 5 and so on.
  usual = List.filled_by(latest + 1, days => 2 * (latest - days) + 1)
  for days in days_overdue..=latest {
    expected = 4000 * usual[days] / usual[days_overdue..].sum()
    expect (delays.count(delay => delay == days) - expected).abs() < 90
  }
}

test "a wait can end on the calendar's last days" {
  due = date("9997-12-31")
  ship = Ship { due, late_percent: 0, max_days_late: 364, arrived: date("9996-12-31") }
  today = date("9999-12-30")
  ahead = true_wait(date(each("9997-01-01", "9999-12-30")), today, ship)
  expect ahead.luck(1, 0).ship_day == ahead.check_day
}

test "however overdue a ship is, some winters wait another week for it" (
  max_days_late: DaysLate,
  late_percent: Percent,
  days_to_spare: u8,
) {
  days_overdue = max_days_late - each(0, 6, Int(days_to_spare))
  if days_overdue < 1 { return }
  arrived = each<Date?>(none, date("2027-09-12"))
  ship = Ship { due: date("2027-09-10"), late_percent, max_days_late, arrived }
  today = ship.awaited_due().plus_days(days_overdue) else panic("it's in range")
  ahead = true_wait(today, today, ship)
  delays = List.filled_by(500, winter => ahead.luck(1, winter).ship_day - ahead.due_day)
  expect delays.any(delay => delay >= min(days_overdue + 7, 364))
  expect delays.all(delay => days_overdue <= delay <= 364)
}

test "an overdue ship is awaited just as if the board had given it the week" {
  (given, days_overdue, allowed) = each<(DaysLate, Int, DaysLate)>(
    (3, -1, 3),
    (3, 0, 3),
    (3, 1, 8),
    (35, 28, 35),
    (35, 29, 36),
    (35, 35, 42),
    (360, 356, 363),
    (360, 360, 364),
  )
  arrived = each<Date?>(none, date("2027-09-12"))
  ship = Ship { ..made_up.ship(), max_days_late: given, arrived }
  today = ship.awaited_due().plus_days(days_overdue) else panic("it's in range")
  ahead = true_wait(date("2027-09-05"), today, ship)
  if_given = true_wait(date("2027-09-05"), today, Ship { ..ship, max_days_late: allowed })
  expect ahead.longest_delay == allowed and ahead.ship == ship
  expect Wait { ..ahead, ship: if_given.ship } == if_given
  for winter in 0..100 { expect ahead.luck(1, winter) == if_given.luck(1, winter) }
}
