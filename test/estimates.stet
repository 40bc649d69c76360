// The proofs of a survey suppose that every estimate is within its error. This checks that of every
// winter and every question, for schools that are as hard on the error as a board's records allow.
import math { tau }
import random
import time { Date }
import /src/climate { Anomalies, Climate, Normal }
import /src/fuel { Tank, max_liters }
import /src/heating { Building, Fit, Heating }
import /src/outlook { Outlook }
import /src/plan { Site }
import /src/quick_plan
import /src/risk { Percent }
import /src/school { Basis }
import /src/settings { Settings }
import /src/ship { Ship }
import /src/survey { Tuning }
import /src/timetable { MonthDay, Session, Weekdays }

fn one_of<T: Copy>(edit rng: random.Rng, choices: [T]) -> T { choices[rng.below(choices.size)] }

// In steady weather a meter rounds the same way day after day, which is the worst case. In a mild
// climate the heating is on and off, and the sums nearly cancel.
fn odd_climate(edit rng: random.Rng) -> Climate {
  mean = one_of(edit rng, [-70.0, -15.0, -15.0, 5.0, 17.0, 21.5])
  (swing, spread) = (one_of(edit rng, [0.0, 18.0]), one_of(edit rng, [0.0, 0.5, 5.0, 12.0]))
  normals =
    List.filled_by(366, at => Normal { mean: mean - swing * (tau * F64(at) / 366.0).cos(), spread })
  year_share = one_of(edit rng, [0.0, 0.1, 0.98])
  anomalies = Anomalies {
    persistence: one_of(edit rng, [0.0, 0.8, 0.98]),
    spell_spread: (1.0 - year_share).sqrt(),
    year_spread: year_share.sqrt() * one_of(edit rng, [1.0, 2.5]),
  }

  Climate { normals, anomalies }
}

fn odd_ship(edit rng: random.Rng) -> Ship {
  due = Date.parse(one_of<Str>(edit rng, ["2027-08-31", "2027-09-01", "2027-12-15", "2028-02-29"]))
  Ship {
    due: due else panic("it's a date"),
    late_percent: one_of<Percent>(edit rng, [0, 0.5, 35, 100]),
    max_days_late: one_of(edit rng, [1, 31, 32, 33, 150, 364]),
  }
}

// Most are large, so that their errors are far more than the liter that a meter hides.
fn odd_site(edit rng: random.Rng, local: Climate, ship: Ship) -> Site {
  term = Session {
    from: MonthDay { month: 8, day: 20 },
    to: MonthDay { month: 6, day: 10 },
    days: Weekdays { first: 0, last: one_of(edit rng, [0, 4, 6]) },
    opens: 0,
    closes: one_of(edit rng, [1, 9, 24]),
  }

  night_celsius = one_of(edit rng, [-30.0, 15.0, 21.0])
  building = Building { day_celsius: 21.0, night_celsius, sessions: [term] }
  size = one_of(edit rng, [0.05, 5.0, 50.0, 100.0, 200.0]) * (1.0 + rng.float())
  is_mild = local.normals.all(normal => normal.mean > 21.0)
  fitted = Heating {
    heat_loss: size * one_of(edit rng, [0.001, 1.0, 1.0, if is_mild { 500.0 } else { 1.0 }]),
    base_load: size * one_of(edit rng, [0.0, 3.0, 30.0]),
    error: one_of(edit rng, [0.001, 0.03, 0.4]),
  }

  level = (size * one_of(edit rng, [0.0, 300.0, 20_000.0])).to_int() else panic("it's finite")
  read_on = ship.due.plus_days(-one_of(edit rng, [0, 1, 31, 75, 366])) else panic("it's in range")
  if not (0 <= time.days_between(read_on, ship.due) <= 366) { panic("it's within a year") }
  Site {
    name: "{size}",
    tank: Tank { capacity: max_liters, level: i32(level) },
    basis: Basis {
      fit: Fit { heating: fitted, days_used: 1000, days_skipped: 0 },
      days_of_weather: 1000,
    },
    ahead: Outlook.new(read_on, ship, building, fitted, local),
  }
}

const winters = 512

fn main() -> u8 {
  var rng = random.new(1), sites = List<Site>()
  for _ in 0..250 {
    (local, ship) = (odd_climate(edit rng), odd_ship(edit rng))
    for _ in 0..one_of(edit rng, [1, 2, 3, 14]) { sites.push(odd_site(edit rng, local, ship)) }
  }

  // Every winter is in the first round, so a strict survey panics if any estimate is too far out.
  settings = Settings { tolerance: 1, warning_tolerance: 10, winters, seed: 1 }
  plans = quick_plan.make_all(sites, settings, Tuning { first_round: winters, is_strict: true })

  var planned = 0
  for at, quick in plans {
    made = quick else continue
    planned += 1
    if made != plan.make(sites[at], settings) {
      Console.print("school {at} has another plan than a full run's: {made}")
      return 1
    }
  }

  // A survey that gave up on them all would show nothing.
  Console.print("a survey planned {planned} of {sites.size} schools")
  u8(2 * planned < sites.size)
}
