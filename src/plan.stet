// Puts one school's plan together: its fit, its order, its warning levels and some sample winters.
import time { Date }
import ./fuel { Balance, Burn, Liters, Tank }
import ./order { Order }
import ./outlook { Outlook }
import ./plain_run
import ./risk { Percent }
import ./rules
import ./school { Basis, School, is_current }
import ./settings { Settings }
import ./winters { Meters }

// All that's needed of a school once it's been fitted, so that its records can be dropped.
pub data Site { name: Text, tank: Tank, basis: Basis, ahead: Outlook }

pub spec fn is_site_of(site: Site, school: School) -> Bool {
  site.name == school.name
    and site.tank == school.tank
    and site.basis.days_of_weather == school.community.weather.size
    and site.ahead.read_on == school.read_on
    and site.ahead.ship == school.community.ship
}

// Its winters are those of this school's building and climate, by the fit that the report shows.
pub spec fn simulates(site: Site, school: School) -> Bool {
  site.ahead.demand.is_for(
    school.read_on, school.building, site.basis.fit.heating, school.community.climate,
  )
}

pub fn Site.new(school: School) -> Site {
  proved require is_current(school)
  claim if succeeds { is_site_of(result, school) and simulates(result, school) }
  claim if succeeds { School.fit(school) returned (result.basis) }

  (place, basis) = (school.community, school.fit())
  ahead = Outlook.new(school.read_on, place.ship, school.building, basis.fit.heating, place.climate)
  Site { name: school.name, tank: school.tank, basis, ahead }
}

// Staff should raise a warning if the tank holds less than `warn_below` at the start of this day.
pub data Month { date: Date, is_before_ship: Bool, warn_below: Liters, typical_level: Liters }

// The winters whose books are shown, each with the share of winters that burn more.
pub table Sample | title: Str | burn_more: Percent {
  typical        | "Typical"  | 50
  hard           | "1 in 100" | 1
  hardest        | "Hardest"  | 0
}

pub data Plan { order: Order, months: List<Month>, balances: List<(Sample, Balance)> }

// A school's simulated winters. No tolerance goes into them, so every tolerance gets the same ones.
data Forecast { meters: Meters, burns: List<Burn> }

fn forecast(site: Site, settings: Settings) -> Forecast {
  claim if succeeds {
    result.meters.are_plain(site.ahead, settings.winters, settings.seed)
  }

  claim if succeeds { result.burns == rules.burns(site, settings) }

  meters = winters.simulate(site.ahead, settings.winters, settings.seed)
  Forecast { burns: List.filled_by(settings.winters, winter => meters.burn(winter)), meters }
}

pub fn make(site: Site, settings: Settings) -> Plan {
  claim if succeeds { site.tank.level + result.order.liters <= site.tank.capacity }
  claim if succeeds { rules.is_plan_for(result, site, settings) }

  Forecast { meters, burns } = forecast(site, settings)
  placed = order.decide(site.tank, burns, settings.tolerance, settings.lot)
  months = List.filled_by(site.ahead.month_starts.size, at => {
    month_from(meters, at, placed.liters, site, settings)
  })

  balances = Sample.all.map(sample => (sample, sample.books(meters, placed.liters, site, settings)))
  Plan { order: placed, months, balances }
}

fn month_from(meters: Meters, at: Size, ordered: Liters, site: Site, settings: Settings) -> Month {
  proved require meters.are_plain(site.ahead, settings.winters, settings.seed)
  require at < site.ahead.month_starts.size
  claim rules.is_month_for(result, site.ahead.month_starts[at].date, ordered, site, settings)

  (start, so_far) = (site.ahead.month_starts[at], meters.at_month_starts[at])
  is_before_ship = start.day < site.ahead.due_day
  at_relief = if is_before_ship { meters.at_ship[..] } else { meters.at_next_ship[..] }
  delivered: Liters = if is_before_ship { 0 } else { ordered }
  prove every winter in 0..settings.winters {
    run = plain_run.winter(site.ahead, settings.seed, winter)
    run.by_day(min(start.day, run.luck.ship_day)) == min(so_far[winter], meters.at_ship[winter])
  } by {
    ship_day = site.ahead.luck(settings.seed, winter).ship_day
    plain_run.meter_never_falls(
      plain_run.winter(site.ahead, settings.seed, winter),
      min(start.day, ship_day),
      max(start.day, ship_day),
    )
  }

  prove differences(so_far, at_relief) == rules.left_to_burn(start.date, site, settings)
  prove levels(site.tank, delivered, so_far, meters.at_ship)
    == rules.levels(start.date, ordered, site, settings)
  Month {
    date: start.date,
    is_before_ship,
    warn_below: warning_level(so_far, at_relief, settings.warning_tolerance),
    typical_level: typical_level(site.tank, delivered, so_far, meters.at_ship),
  }
}

// The lowest level that lasts until the ship, given each winter's meter now and when it comes.
fn warning_level(so_far: [Liters], at_ship: [Liters], tolerance: Percent) -> Liters {
  require 1 <= so_far.size <= risk.max_winters, at_ship.size == so_far.size
  claim risk.is_least_enough(result, differences(so_far, at_ship), tolerance)

  still_to_burn = List.filled_by(so_far.size, winter => Liters(at_ship[winter] - so_far[winter]))
  risk.least_enough(still_to_burn, tolerance)
}

spec fn differences(so_far: [Liters], later: [Liters]) -> List<Int> {
  require later.size == so_far.size

  range_list(0, so_far.size).map(winter => Int(later[winter]) - so_far[winter])
}

spec fn levels(tank: Tank, delivered: Liters, so_far: [Liters], at_ship: [Liters]) -> List<Int> {
  require at_ship.size == so_far.size

  range_list(0, so_far.size).map(winter => {
    before_ship = Int(min(so_far[winter], at_ship[winter]))
    max(max(tank.level - before_ship, 0) + delivered - (so_far[winter] - before_ship), 0)
  })
}

// The median level, if `delivered` has arrived by now.
fn typical_level(tank: Tank, delivered: Liters, so_far: [Liters], at_ship: [Liters]) -> Liters {
  require at_ship.size == so_far.size
  claim risk.is_least_enough(result, levels(tank, delivered, so_far, at_ship), 50)

  closing = List.filled_by(so_far.size, winter => {
    before_ship = min(so_far[winter], at_ship[winter])
    tank.balance(delivered, Burn { before_ship, after_ship: so_far[winter] - before_ship }).closing
  })

  risk.least_enough(closing, 50)
}

fn Sample.books(self, meters: Meters, ordered: Liters, site: Site, settings: Settings) -> Balance {
  proved require meters.are_plain(site.ahead, settings.winters, settings.seed)
  claim rules.are_books_for(result, self, ordered, site, settings)

  prove meters.at_next_ship == rules.totals(site, settings)
  burned = risk.least_enough(meters.at_next_ship, @burn_more)
  winter = meters.at_next_ship.find(burned)
    else panic("the least that's enough is what some winter burned")
  site.tank.balance(ordered, meters.burn(winter))
}
