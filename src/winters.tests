import ./made_up { date, true_outlook }
import ./plain
import ./ship { DaysLate, Ship }

fn plain_meters(ahead: Outlook, count: Winters, seed: Int) -> Meters {
  lucks = List.filled_by(count, winter => ahead.luck(seed, winter))
  runs = lucks.map(luck => plain.daily_liters(ahead.demand, luck))
  Meters {
    at_ship: List.filled_by(count, at => Liters(runs[at][..lucks[at].ship_day].sum())),
    at_next_ship: runs.map(days => Liters(days.sum())),
    at_month_starts: ahead.month_starts.map(
      start => runs.map(days => Liters(days[..start.day].sum()))
    ),
  }
}

test "the lanes match a plain run, however full the last batch is" {
  ahead = true_outlook(date("2027-07-01"), made_up.ship())
  count = each(1, lanes - 1, lanes, 2 * lanes + 1)
  expect simulate(ahead, count, 1) == plain_meters(ahead, count, 1)
}

type Tenths = Int where 0 <= it <= 9

test "the lanes match a plain run of any school" (
  seed: Int,
  days_to_ship: u8,
  late_percent: risk.Percent,
  max_days_late: DaysLate,
  persistence: Tenths,
  error: Tenths,
  night_celsius: i8,
) {
  start = date("2027-07-01")
  due = start.plus_days(days_to_ship) else panic("it's within a year")
  var ahead = true_outlook(start, Ship { due, late_percent, max_days_late })
  ahead.demand.anomalies.persistence = F64(persistence) / 10.0
  ahead.demand.heating.error = F64(error) / 10.0
  ahead.demand.night_celsius = F32(night_celsius)
  expect simulate(ahead, lanes + 1, seed) == plain_meters(ahead, lanes + 1, seed)
}

test "a stretch of chosen winters is what a plain run burns in it" {
  ahead = true_outlook(date("2027-07-01"), made_up.ship())
  numbers = List.filled_by(lanes + 3, at => u32(9_999_999 - 7 * at))
  start = each(Start.day(0), :day(31), :order_in_use(0), :order_in_use(14_000))
  end = each(End.day(31), :day(80), :ship, :next_ship)
  expected = numbers.map(number => {
    luck = ahead.luck(5, number)
    days = plain.daily_liters(ahead.demand, luck)
    last = match end {
      :day(day) => day
      :ship => luck.ship_day
      :next_ship => luck.next_ship_day
    }

    i32(match start {
      :day(day) => days[day..last].sum()
      :order_in_use(level) =>
        days[..last].sum() - max(level, days[..min(last, luck.ship_day)].sum())
    })
  })

  expect measure(ahead, Stretch { start, end }, numbers, 5) == expected
}

test "steady cold burns what a calculation by hand says" {
  start = date("2027-09-10")
  var ahead = true_outlook(start, Ship { due: start, late_percent: 100, max_days_late: 1 })
  ahead.demand.days.fill(demand.Day { mean: -19.0, spread: 0.0, open_share: 0.25 })

  // A day takes 25 + 9 * (40 / 4 + 34 * 3 / 4) = 344.5 liters, and each ship is a day late.
  expect simulate(ahead, 1, 1).burn(0) == Burn { before_ship: 344, after_ship: 126_087 }
}

fn mean_and_spread(ahead: Outlook) -> (F64, F64) {
  var sum = 0.0, squares = 0.0
  for liters in simulate(ahead, 1000, 1).at_next_ship {
    sum += F64(liters)
    squares += F64(liters).powi(2)
  }

  (sum / 1000.0, (squares / 1000.0 - (sum / 1000.0).powi(2)).sqrt())
}

test "spells that linger spread the winters as theory says" {
  start = date("2027-09-10")
  var ahead = true_outlook(start, Ship { due: start, late_percent: 0, max_days_late: 0 })
  ahead.demand.days.fill(demand.Day { mean: -25.0, spread: 5.0, open_share: 0.0 })
  persistence = each(0.0, 0.8)
  (ahead.demand.anomalies.persistence, ahead.demand.anomalies.year_spread) = (persistence, 0.0)

  (mean, spread) = mean_and_spread(ahead)
  expected_spread = 9.0 * 5.0 * (366.0 * (1.0 + persistence) / (1.0 - persistence)).sqrt()
  expect (mean / (366.0 * (25.0 + 9.0 * 40.0)) - 1.0).abs() < 0.002
  expect (spread / expected_spread - 1.0).abs() < 0.07
}

test "a burn that's too large to count is refused" {
  var ahead = true_outlook(date("2027-07-01"), made_up.ship())
  ahead.demand.heating.heat_loss = each(2000.0, 1e300)
  expect simulate(ahead, 1, 1) fails TooMuchFuel {}
}
