// Checks that a survey makes exactly the plans that running every winter does, for more schools and
// winters than a unit test has time for, and on this machine's own vector instructions.
import math { tau }
import parallel
import random
import time { Date }
import /src/climate { Anomalies, Climate, Normal }
import /src/fuel { Tank }
import /src/heating { Building, Fit, Heating }
import /src/outlook { Outlook }
import /src/plan { Site }
import /src/quick_plan
import /src/risk { Percent }
import /src/school { Basis }
import /src/settings { Settings }
import /src/ship { Ship }
import /src/timetable { MonthDay, Session, Weekdays }

fn between(edit rng: random.Rng, low: F64, high: F64) -> F64 { low + (high - low) * rng.float() }

fn any_climate(edit rng: random.Rng) -> Climate {
  (mean, swing) = (between(edit rng, -20.0, 2.0), between(edit rng, 10.0, 22.0))
  normals = List.filled_by(366, at => Normal {
    mean: mean - swing * (tau * F64(at - 30) / 365.25).cos(),
    spread: between(edit rng, 3.0, 6.0),
  })

  anomalies = Anomalies {
    persistence: between(edit rng, 0.3, 0.95),
    spell_spread: 0.95,
    year_spread: between(edit rng, 0.1, 0.5),
  }

  Climate { normals, anomalies }
}

fn any_ship(edit rng: random.Rng) -> Ship {
  chances: List<Percent> = [0, 30, 37.5, 100]
  Ship {
    due: Date.from_day_number(21_030 + rng.below(62)),
    late_percent: chances[rng.below(chances.size)],
    max_days_late: [1, 32, 45, 150][rng.below(4)],
  }
}

fn any_site(edit rng: random.Rng, local: Climate, ship: Ship) -> Site {
  term = Session {
    from: MonthDay { month: 8, day: rng.between(1, 31) },
    to: MonthDay { month: 6, day: 10 },
    days: Weekdays { first: 0, last: rng.between(4, 6) },
    opens: 8,
    closes: rng.between(9, 24),
  }

  building = Building {
    day_celsius: 21.0,
    night_celsius: between(edit rng, 10.0, 21.0),
    sessions: [term],
  }

  heat_loss = between(edit rng, 1.0, 12.0).powi(2)
  fitted = Heating {
    heat_loss,
    base_load: heat_loss * between(edit rng, 0.5, 5.0),
    error: between(edit rng, 0.0, 0.05),
  }

  capacity = (heat_loss * between(edit rng, 8000.0, 20_000.0)).to_int() else panic("it's finite")
  read_on = Date.from_day_number(ship.due.day_number() - rng.below([120, 367][rng.below(2)]))
  Site {
    name: "{heat_loss}",
    tank: Tank { capacity: i32(capacity), level: i32(rng.below(capacity / [1, 4][rng.below(2)])) },
    basis: Basis {
      fit: Fit { heating: fitted, days_used: 1000, days_skipped: 0 },
      days_of_weather: 1000,
    },
    ahead: Outlook.new(read_on, ship, building, fitted, local),
  }
}

fn main() -> u8 {
  var rng = random.new(1), wrong = 0
  boards: List<(Int, Settings)> = [
    (20, Settings { tolerance: 1, warning_tolerance: 10, winters: 20_001, seed: 1 }),
    (3, Settings { tolerance: 0, warning_tolerance: 50, winters: 100_000, seed: -2 }),
    (1, Settings { tolerance: 0.1, warning_tolerance: 10, winters: 1_000_000, seed: 3 }),
    (20, Settings { tolerance: 1, warning_tolerance: 10, winters: 20_001, seed: 4, lot: 205 }),
    (5, Settings { tolerance: 10, warning_tolerance: 10, winters: 50_000, seed: 5, lot: 10_000 }),
  ]
  for (communities, settings) in boards {
    var sites = List<Site>()
    for _ in 0..communities {
      (local, ship) = (any_climate(edit rng), any_ship(edit rng))
      for _ in 0..rng.between(2, 6) { sites.push(any_site(edit rng, local, ship)) }
    }

    plain = parallel.map(sites, site => plan.make(site, settings))
    for at, quick in quick_plan.make_all(sites, settings) {
      // A survey has to plan these schools itself, or the test would show nothing. But if the ship
      // is always late, most winters can tie with an empty tank, and then it rightly gives up.
      may_give_up = sites[at].ahead.ship.late_percent == 100
      if quick == plain[at] or (quick is none and may_give_up) { continue }
      Console.print(
        "school {at} of {sites.size}, with {settings}: {quick.map(made => "{made}") else "no plan"}"
      )
      wrong += 1
    }
  }

  u8(wrong > 0)
}
