import random
import ./check
import ./climate { Climate }
import ./heating { Heating }
import ./made_up { date }
import ./plain

const few_winters = Settings { tolerance: 5, warning_tolerance: 10, winters: 60, seed: 1 }

test "a plan's risks, books and warning levels are those of plain runs" {
  tank = each(
    Tank { capacity: 200_000, level: 40_000 },  // roomy
    Tank { capacity: 110_000, level: 40_000 },  // too small
    Tank { capacity: 200_000, level: 9000 },    // nearly empty
  )
  school = made_up.school(made_up.weather("2024-07-01", "2027-06-30", seed: 2), tank)
  lot = each(1, 9000)
  made = make(Site.new(school), Settings { ..few_winters, lot })
  ahead = Site.new(school).ahead
  lucks = List.filled_by(60, winter => ahead.luck(1, winter))
  runs = lucks.map(luck => plain.run(ahead, luck, tank, made.order.liters))

  expect made.order.risk_before_ship.short == runs.count(run => run.is_short_before_ship)
  expect made.order.risk_after_ship.short == runs.count(run => run.is_short_after_ship)
  if lot == 1 {
    expect made.order.risk_after_ship.short == 3 or made.order.liters == 110_000 - 40_000
  } else {
    unrounded = Int(make(Site.new(school), few_winters).order.liters)
    expect made.order.liters
      == if tank.capacity == 110_000 { 63_000 } else { unrounded.round_up(lot) }
  }

  books = runs.map(run => run.balance).sorted_by(balance => balance.burned)
  expect made.balances == [(:typical, books[29]), (:hard, books[59]), (:hardest, books[59])]

  daily = lucks.map(luck => plain.daily_liters(ahead.demand, luck))
  expect made.months.size == 14
  for month in made.months {
    today = time.days_between(school.read_on, month.date)
    still_to_burn = List.filled_by(60, at => {
      end = if month.date < made_up.ship().due {
        lucks[at].ship_day
      } else {
        lucks[at].next_ship_day
      }

      daily[at][today..end].sum()
    })

    expect month.warn_below == still_to_burn.sorted()[53]

    // October's typical level supposes that the ship has come, and in some runs it hasn't.
    if month.date != date("2027-10-01") {
      expect month.typical_level == runs.map(run => run.levels[today]).sorted()[29]
    }
  }
}

test "a lower tolerance never orders less" {
  tank = Tank { capacity: 125_000, level: 30_000 }
  school = made_up.school(made_up.weather("2025-07-01", "2027-06-30", seed: 2), tank)
  tolerances: List<Percent> = [100, 99.99, 50, 20, 5, 1.67, 1.66, 0]
  orders = tolerances.map(
    tolerance => make(Site.new(school), Settings { ..few_winters, tolerance }).order.liters
  )
  expect orders.is_sorted()
  expect orders[0] == 0 < orders[1] < orders[2] < orders[3]
  expect orders[7] == tank.free_space()
}

// This uses none of the program's simulation, so it would notice a fit or a model that's too
// hopeful.
test "in new years of the made-up Arctic, an order is as safe as stated, and not much larger" {
  set_time_limit(120s)
  tank = Tank { capacity: 200_000, level: 40_000 }
  school = made_up.school(made_up.weather("1997-07-01", "2027-06-30", seed: 2), tank)
  made = make(Site.new(school), Settings { ..few_winters, tolerance: 10, winters: 1000 })

  var rng = random.new(3), burns = List<F64>()
  for year in 0..500 {
    delay = if rng.chance(0.3) { min(rng.between(1, 40), rng.between(1, 40)) } else { 0 }
    last_day = date("2028-09-09").plus_days(delay) else panic("it's in 2028")
    var burned = 0.0
    for day, outside in made_up.weather("2027-07-01", "{last_day}", seed: 100 + year) {
      burned += made_up.liters_burned(day, outside)
    }

    burns.push(burned)
  }

  // The fit is cautious on purpose, but with 3% less fuel the risk would be above the tolerance.
  supply = F64(tank.level + made.order.liters)
  expect burns.count(burned => burned > supply) <= 50
  expect burns.count(burned => burned > 0.97 * supply) > 50
}

test "readings from the depth of one winter don't hide the risk of a year's hot water" {
  tank = Tank { capacity: 300_000, level: 40_000 }
  days = made_up.weather("1997-07-01", "2027-06-30", seed: 2)
  all_year = School {
    ..made_up.school(days, tank),
    readings: made_up.with_extra_load(made_up.readings(days, 30), 75),
  }

  one_winter = School {
    ..all_year,
    readings: all_year.readings.filter(
      taken => date("2026-12-01") <= taken.date() < date("2027-04-01")
    ),
  }

  // The whole record gives the building's true numbers, so less than this is a risk of over 5%.
  least = make(Site.new(all_year), Settings { ..few_winters, tolerance: 5, winters: 200 })
  made = make(Site.new(one_winter), Settings { ..few_winters, tolerance: 1, winters: 200 })
  expect made.order.liters >= least.order.liters
}

const eight_years = made_up.weather("2019-07-01", "2027-06-30", seed: 2)

// What this burns in a year of normal weather, as a share of what the made-up building does.
fn share_of_true_burn(fitted: Heating, local: Climate) -> F64 {
  var liters = 0.0, true_liters = 0.0
  for day in date("2026-01-01").through(date("2026-12-31")) {
    burned = made_up.liters_burned(day, local.normal(day).mean)
    liters += fitted.base_load + fitted.heat_loss * (burned - 25.0) / 9.0
    true_liters += burned
  }

  liters / true_liters
}

test "whatever a school used to burn, no report's winters miss more than a 5% rise" (seed: Int) {
  var rng = random.new(seed)
  taken = made_up.readings(eight_years, days_apart: rng.between(1, 120))
  changed_on = taken[taken.size - 1].day - rng.between(480, 2500)
  readings = made_up.with_old_thirst(taken, rng.between(40, 130), changed_on)
  tank = Tank { capacity: 200_000, level: 40_000 }
  school = School { ..made_up.school(eight_years, tank), readings }
  checked = check.make(school, school.read_on, Settings { ..few_winters, winters: 1 }).found
    else panic("its reading is fresh")
  for demand in [Site.new(school).ahead.demand, checked.ahead.demand] {
    share = share_of_true_burn(demand.heating, school.community.climate)
    expect share * 1.05 > 0.999  // A reading is only exact to a liter.
  }
}
