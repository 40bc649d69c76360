import sim
import ./fuel
import ./made_up { date, true_outlook, true_wait }
import ./plain
import ./risk { Percent }
import ./ship { Ship }

// The days during which a plain run is short, if these liters are put in on the morning of `day`.
fn short_days(daily_liters: [Int], tank: Tank, liters: Int = 0, day: Int = 0) -> List<Int> {
  var level = Int(tank.level), short = List<Int>()
  for today, burned in daily_liters {
    if today == day { level += liters }
    if level > tank.capacity { panic("the tank overflowed") }
    if burned > level { short.push(today) }
    level = max(level - burned, 0)
  }

  short
}

data Case { tank: Tank, ahead: Wait, settings: Settings }

const tolerances: List<Percent> = [0, 1, 10, 35, 50, 99.99, 100]

// Its ship may be this year's or next year's, and overdue or not. Its tank is mostly one that just
// about lasts until the check or the ship, where the winters differ.
fn any_case(seed: Int) -> Case {
  arrived = sim.one_of<Date?>([none, date("2027-09-12")])
  ship = Ship { ..made_up.ship(), arrived }
  check_on =
    ship.awaited_due().plus_days(sim.one_of([-120, -1, 0, 1, 25, 40])) else panic("it fits")
  read_on = check_on.plus_days(-sim.one_of([0, 1, 60])) else panic("it fits")
  var ahead = true_wait(read_on, check_on, ship)
  ahead.demand.heating.error = 0.1
  daily = plain.daily_liters(ahead.demand, ahead.luck(seed, 0))
  level = daily[..sim.one_of([0, ahead.check_day, daily.size, daily.size])].sum() + Sim.below(2)
  capacity = level + sim.one_of([0, 300, 100_000, 100_000])
  settings = Settings {
    tolerance: sim.one_of(tolerances),
    warning_tolerance: sim.one_of(tolerances),
    winters: sim.one_of([1, 16, 17, 40]),
    seed,
    lot: sim.one_of([1, 1, 205, 1000, 100_000]),
  }

  Case { tank: Tank { capacity: i32(capacity), level: i32(level) }, ahead, settings }
}

test "a check's figures are those of plain runs" (seed: Int) {
  Case { tank, ahead, settings } = any_case(seed)
  (count, today) = (settings.winters, ahead.check_day)
  runs = List.filled_by(count, at => plain.daily_liters(ahead.demand, ahead.luck(seed, at)))
  found = figures(tank, ahead, settings)

  first_short_days = runs.filter_map(run => short_days(run, tank).first())
  expect found.risk == Risk { short: first_short_days.size, winters: count }
  may_warn = count * settings.warning_tolerance.units / 10_000
  expect found.warn_below == (runs.map(run => run.sum()).sorted().get(count - 1 - may_warn) else 0)
  expect (found.delivery is not none) == (first_short_days.size > may_warn)

  sent = found.delivery else return
  may_run_short = count * settings.tolerance.units / 10_000
  var loaded = 0
  while loaded < sent.wanted and tank.level + loaded + settings.lot <= tank.capacity {
    loaded += settings.lot
  }

  expect sent.liters == loaded
  expect short_from(today, runs, tank.level, sent.wanted) <= may_run_short
  expect sent.wanted == 0 or short_from(today, runs, tank.level, sent.wanted - 1) > may_run_short
  expect sent.may_be_dry == first_short_days.any(day => day < today)

  // It's as safe on any morning up to its deadline.
  last_day = max(first_short_days.min() else panic("it was warned"), today)
  expect sent.deadline == ahead.read_on.plus_days(last_day)
  for day in [today, (today + last_day) / 2, last_day] {
    short = runs.count(run => not short_days(run, tank, sent.liters, day).is_empty())
    expect sent.risk == Risk { short, winters: count }
  }
}

// How many of the runs are short from this day on, if it brings these liters and they all fit.
fn short_from(day: Int, runs: [List<Int>], level: Liters, liters: Int) -> Int {
  vast = Tank { capacity: fuel.max_liters, level }
  runs.count(run => short_days(run, vast, liters, day).any(short => short >= day))
}

test "a lower tolerance of either kind never delivers less" (seed: Int) {
  Case { tank, ahead, settings } = any_case(seed)
  stricter = Settings {
    ..settings,
    tolerance: min(settings.tolerance, sim.one_of(tolerances)),
    warning_tolerance: min(settings.warning_tolerance, sim.one_of(tolerances)),
  }

  expect (figures(tank, ahead, stricter).delivery?.liters else 0)
    >= (figures(tank, ahead, settings).delivery?.liters else 0)
}

test "until the ship is overdue, the risk is an order's risk before the ship" {
  (start, tank) = (date("2027-07-01"), Tank { capacity: 200_000, level: 9000 })
  settings = Settings { tolerance: 1, warning_tolerance: 10, winters: 100, seed: each(1, -7) }
  meters = winters.simulate(true_outlook(start, made_up.ship()), 100, settings.seed)
  usual = order.decide(tank, List.filled_by(100, at => meters.burn(at)), 1, 1).risk_before_ship
  ahead = true_wait(start, date(each("2027-07-01", "2027-09-10")), made_up.ship())
  expect figures(tank, ahead, settings).risk == usual
  expect 0 < usual.short < 100
}
