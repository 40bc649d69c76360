// Puts one school's plan together: its fit, its order, its warning levels and some sample winters.
import time { Date }
import ./climate { Climate, Weather }
import ./fuel { Balance, Burn, Liters, Tank }
import ./heating { Building, Fit, Reading }
import ./order { Order }
import ./outlook { Outlook, Ship }
import ./risk { Percent, Winters }
import ./winters { Meters }

// The weather is in order of date.
pub data Community { ship: Ship, weather: Weather, climate: Climate }

// `readings` are in order of date, and `tank` is as the last of them found it, on `read_on`.
pub data School {
  name: Text,
  community: Frozen<Community>,
  building: Building,
  readings: List<Reading>,
  tank: Tank,
  read_on: Date,
}

// All that's needed of a school once it's been fitted, so that its records can be dropped.
pub data Site { name: Text, tank: Tank, fit: Fit, ahead: Outlook }

pub spec fn is_site_of(site: Site, school: School) -> Bool {
  site.name == school.name
    and site.tank == school.tank
    and site.ahead.read_on == school.read_on
    and site.ahead.ship == school.community.ship
}

// The ship is due within a year of the latest reading, and not before it.
pub spec fn is_current(school: School) -> Bool {
  0 <= outlook.days_from(school.read_on, school.community.ship.due) <= outlook.max_days_to_ship
}

pub fn Site.new(school: School) -> Site {
  proved require is_current(school)
  claim if succeeds { is_site_of(result, school) }

  place = school.community

  // allow(slow-guard): the order of the readings is checked once for each school.
  fit = heating.fit(school.building, school.readings, place.weather, place.climate)
  ahead = Outlook.new(school.read_on, place.ship, school.building, fit.heating, place.climate)
  Site { name: school.name, tank: school.tank, fit, ahead }
}

pub data Settings { tolerance: Percent, warning_tolerance: Percent, winters: Winters, seed: Int }

// Staff should raise a warning if the tank holds less than `warn_below` at the start of this day.
pub data Month { date: Date, is_before_ship: Bool, warn_below: Liters, typical_level: Liters }

// The winters whose books are shown, each with the share of winters that burn more.
pub table Sample | title: Str | burn_more: Percent {
  typical        | "Typical"  | 50
  hard           | "1 in 100" | 1
  hardest        | "Hardest"  | 0
}

pub data Plan { order: Order, months: List<Month>, balances: List<(Sample, Balance)> }

// A school's simulated winters. No tolerance goes into them, so every tolerance gets the same ones.
data Forecast { meters: Meters, burns: List<Burn> }

fn forecast(site: Site, count: Winters, seed: Int) -> Forecast {
  claim if succeeds { result.burns.size == count }

  meters = winters.simulate(site.ahead, count, seed)
  Forecast { burns: List.filled_by(count, winter => meters.burn(winter)), meters }
}

pub fn make(site: Site, settings: Settings) -> Plan {
  claim if succeeds { site.tank.level + result.order.liters <= site.tank.capacity }

  claim if succeeds {
    result.order == order.decide(
      site.tank,
      forecast(site, settings.winters, settings.seed).burns,
      settings.tolerance,
    )
  }

  Forecast { meters, burns } = forecast(site, settings.winters, settings.seed)
  placed = order.decide(site.tank, burns, settings.tolerance)

  var months = List<Month>()
  for month, start in site.ahead.month_starts {
    is_before_ship = start.day < site.ahead.due_day
    so_far = meters.at_month_starts[month]
    at_relief = if is_before_ship { meters.at_ship[..] } else { meters.at_next_ship[..] }
    delivered: Liters = if is_before_ship { 0 } else { placed.liters }
    months.push(Month {
      date: start.date,
      is_before_ship,
      warn_below: warning_level(so_far, at_relief, settings.warning_tolerance),
      typical_level: typical_level(site.tank, delivered, so_far, meters),
    })
  }

  balances = Sample.all.map(sample => {
    (sample, site.tank.balance(placed.liters, burns[sample.winter(meters)]))
  })

  Plan { order: placed, months, balances }
}

// This covers the simulation too, where order.stet's lemma takes the winters as given.
pub proof fn lower_tolerance_never_plans_less(site: Site, settings: Settings, lower: Percent) {
  require lower <= settings.tolerance

  spec stricter = Settings { ..settings, tolerance: lower }
  spec are_planned = forecast(site, settings.winters, settings.seed) returns _
    and make(site, stricter) succeeds
    and make(site, settings) succeeds
  claim if are_planned {
    make(site, stricter).order.liters >= make(site, settings).order.liters
  }

  if are_planned {
    order.lower_tolerance_never_orders_less(
      site.tank,
      forecast(site, settings.winters, settings.seed).burns,
      lower,
      settings.tolerance,
    )
  }
}

// The lowest level that lasts until the ship, given each winter's meter now and when it comes.
fn warning_level(so_far: [Liters], at_ship: [Liters], tolerance: Percent) -> Liters {
  require 1 <= so_far.size <= risk.max_winters, at_ship.size == so_far.size

  spec tolerated = tolerance.units * so_far.size
  claim winters_run_dry(result, so_far, at_ship) * 10_000 <= tolerated
  claim result == 0 or winters_run_dry(result - 1, so_far, at_ship) * 10_000 > tolerated

  still_to_burn = List.filled_by(so_far.size, winter => Liters(at_ship[winter] - so_far[winter]))
  risk.least_enough(still_to_burn, tolerance)
}

spec fn winters_run_dry(level: Int, so_far: [Liters], at_ship: [Liters]) -> Int {
  require at_ship.size == so_far.size

  range_list(0, so_far.size).count(winter => so_far[winter] + level < at_ship[winter])
}

// The median level, if `delivered` has arrived by now.
fn typical_level(tank: Tank, delivered: Liters, so_far: [Liters], meters: Meters) -> Liters {
  levels = List.filled_by(so_far.size, winter => {
    before_ship = min(so_far[winter], meters.at_ship[winter])
    tank.balance(delivered, Burn { before_ship, after_ship: so_far[winter] - before_ship }).closing
  })

  risk.least_enough(levels, 50)
}

fn Sample.winter(self, meters: Meters) -> Int {
  burned = risk.least_enough(meters.at_next_ship, @burn_more)
  meters.at_next_ship.find(burned) else panic("the least that's enough is what some winter burned")
}
