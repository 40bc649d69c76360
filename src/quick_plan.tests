import sim
import ./made_up { date }
import ./plan
import ./school { Community, School }
import ./ship { Ship }

const two_years = made_up.weather("2025-07-01", "2027-06-30", seed: 2)
const small = Tuning { first_round: 128, caution: 20.0, is_strict: true }

fn expect_plain_plan(school: School, settings: Settings) {
  site = Site.new(school)
  expect make_all([site], settings, small) == [plan.make(site, settings)]
}

test "a quick plan is the plain one, whatever the tank and the lot" {
  tank = each(
    Tank { capacity: 200_000, level: 40_000 },   // roomy
    Tank { capacity: 110_000, level: 40_000 },   // too small
    Tank { capacity: 200_000, level: 9000 },     // nearly empty
    Tank { capacity: 200_000, level: 190_000 },  // needs nothing
  )
  settings = Settings {
    tolerance: 5,
    warning_tolerance: 10,
    winters: 300,
    seed: 1,
    lot: each(1, 3000),
  }

  expect_plain_plan(made_up.school(two_years, tank), settings)
}

test "a quick plan is the plain one, whatever the dates and the tolerances" (seed: Int) {
  level = sim.one_of([i32(0), 500, 9000, 40_000, 130_000])
  var school = made_up.school(two_years, Tank { capacity: 135_000, level })
  due = date(sim.one_of(["2027-08-31", "2027-09-01", "2027-09-02", "2028-02-29"]))
  school.read_on = due.plus_days(-sim.one_of([0, 1, 31, 75, 366])) else panic("it's in range")
  ship = Ship {
    due,
    late_percent: sim.one_of<Percent>([0, 35, 100]),
    max_days_late: sim.one_of([1, 32, 45, 364]),
  }

  school.community = Frozen.of(Community {
    ship,
    weather: school.community.weather,
    climate: school.community.climate,
  })

  tolerances: List<Percent> = [0, 1, 10, 50, 99.99, 100]
  settings = Settings {
    tolerance: sim.one_of(tolerances),
    warning_tolerance: sim.one_of(tolerances),
    winters: sim.one_of([1, 2, 65, 140]),
    seed,
    lot: sim.one_of([1, 1, 2, 205, 10_000, 100_000]),
  }

  trace((level, school.read_on, ship, settings))
  expect_plain_plan(school, settings)
}

test "a school that burns too much to meter is left out, and the rest keep their places" {
  site = Site.new(made_up.school(two_years, Tank { capacity: 200_000, level: 40_000 }))
  var vast = copy site
  vast.ahead.demand.heating.heat_loss = 2000.0
  settings = Settings { tolerance: 5, warning_tolerance: 10, winters: 20, seed: 1 }
  expect make_all([vast, site], settings) == [none, plan.make(site, settings)]
}

test "a survey that wasn't asked for the rounded order's risk gives no plan" {
  site = Site.new(made_up.school(two_years, Tank { capacity: 200_000, level: 40_000 }))
  settings = Settings { tolerance: 5, warning_tolerance: 10, winters: 20, seed: 1, lot: 3000 }
  inquiry = Inquiry {
    ahead: site.ahead,
    questions: questions_for(site, each<Liters?>(none, 3000), settings),
  }

  found = survey.answer([inquiry], 20, 1, small)[0] else panic("it's an ordinary school")
  expect from_answers(site, inquiry, found.answers, settings) is none
}
