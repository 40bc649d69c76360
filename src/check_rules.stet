// What a school's check has to be, in terms of plain runs of its winters, and what follows from
// that. Nothing here is built.
import time { Date }
import ./calendar { days_from }
import ./check { Check, Finding }
import ./delivery { Delivery, Figures }
import ./demand { Demand, Luck }
import ./fuel { Burn, Liters, Lot, Tank }
import ./outlook { Outlook }
import ./plain_run { Winter }
import ./plan { Plan, Site }
import ./risk { is_least_enough }
import ./rules
import ./school { School }
import ./settings { Settings }
import ./ship { is_after_ships }
import ./wait { Wait }

pub spec fn is_check_of(made: Check, school: School, check_on: Date, settings: Settings) -> Bool {
  opaque

  ship = school.community.ship
  made.name == school.name and made.read_on == school.read_on and match made.found {
    some(found) => is_after_ships(school.read_on, ship)
      and is_finding_of(found, school, check_on)
      and are_figures_for(found.figures, found.tank, found.ahead, settings)
    none => ship.due.year == 0 or not is_after_ships(school.read_on, ship)
  }
}

// Its winters are those of this school's building, climate and ship, by the fit that's shown.
pub spec fn is_finding_of(found: Finding, school: School, check_on: Date) -> Bool {
  (ahead, place) = (found.ahead, school.community)
  found.tank == school.tank
    and found.basis.days_of_weather == place.weather.size
    and ahead.read_on == school.read_on
    and ahead.ship == place.ship
    and ahead.due
      == (if place.ship.arrived is none { place.ship.due } else { place.ship.next_due() })
    and ahead.check_day == days_from(school.read_on, check_on)
    and ahead.demand.is_for(school.read_on, school.building, found.basis.fit.heating, place.climate)
}

pub spec fn are_figures_for(found: Figures, tank: Tank, ahead: Wait, settings: Settings) -> Bool {
  found.risk.short == risk.winters_short(totals(ahead, settings), tank.level)
    and found.risk.winters == settings.winters
    and is_least_enough(found.warn_below, totals(ahead, settings), settings.warning_tolerance)
    and match found.delivery {
      some(sent) => tank.level < found.warn_below and is_delivery_for(sent, tank, ahead, settings)
      none => tank.level >= found.warn_below
    }
}

pub spec fn is_delivery_for(sent: Delivery, tank: Tank, ahead: Wait, settings: Settings) -> Bool {
  is_least_enough(sent.wanted, needs(tank, ahead, settings), settings.tolerance)
    and tank.is_order_for(sent.liters, sent.wanted, settings.lot)
    and sent.risk.short == short_with(sent.liters, ahead.check_day, tank, ahead, settings)
    and sent.risk.winters == settings.winters
    and sent.may_be_dry == not all_last_until(ahead.check_day, tank.level, ahead, settings)
    and is_deadline(days_from(ahead.read_on, sent.deadline), tank.level, ahead, settings)
}

// No tolerance goes into the winters, so every tolerance gets the same ones.
pub spec fn winter(ahead: Wait, seed: Int, number: Int) -> Winter {
  Winter { demand: ahead.demand, luck: ahead.luck(seed, number) }
}

// The liters burned until the start of this day, or until the ship if that's first.
pub spec fn burned_by(day: Int, run: Winter) -> Int { run.by_day(min(day, run.luck.ship_day)) }

pub spec fn totals(ahead: Wait, settings: Settings) -> List<Int> {
  range_list(0, settings.winters).map(at => Int(winter(ahead, settings.seed, at).by_ship()))
}

// What each winter burns from the day of the check on, beyond what's left in the tank that morning.
pub spec fn needs(tank: Tank, ahead: Wait, settings: Settings) -> List<Int> {
  range_list(0, settings.winters).map(at => {
    run = winter(ahead, settings.seed, at)
    by_check = burned_by(ahead.check_day, run)
    max(run.by_ship() - by_check - max(tank.level - by_check, 0), 0)
  })
}

// How many winters run short at any time, if these liters are put in at the start of this day.
pub spec fn short_with(liters: Int, day: Int, tank: Tank, ahead: Wait, settings: Settings) -> Int {
  range_list(0, settings.winters).count(at => {
    run = winter(ahead, settings.seed, at)
    burned_by(day, run) > tank.level or run.by_ship() > tank.level + liters
  })
}

// No winter runs short before the start of this day.
pub spec fn all_last_until(day: Int, level: Int, ahead: Wait, settings: Settings) -> Bool {
  every at in 0..settings.winters { burned_by(day, winter(ahead, settings.seed, at)) <= level }
}

// It's the first day during which any winter runs short, or the day of the check if that's later.
pub spec fn is_deadline(day: Int, level: Int, ahead: Wait, settings: Settings) -> Bool {
  day >= ahead.check_day
    and (day == ahead.check_day or all_last_until(day, level, ahead, settings))
    and not all_last_until(day + 1, level, ahead, settings)
}

pub proof fn meters_never_fall(earlier: Int, later: Int, ahead: Wait, settings: Settings) {
  require earlier <= later
  claim every at in 0..settings.winters {
    run = winter(ahead, settings.seed, at)
    burned_by(earlier, run) <= burned_by(later, run)
  } by {
    run = winter(ahead, settings.seed, at)
    plain_run.meter_never_falls(run, min(earlier, run.luck.ship_day), min(later, run.luck.ship_day))
  }
}

pub proof fn shortages_are_counted(
  burns: [Burn],
  liters: Liters,
  tank: Tank,
  ahead: Wait,
  settings: Settings,
) {
  require liters <= tank.free_space(), burns.size == settings.winters
  require every at, burn in burns {
    run = winter(ahead, settings.seed, at)
    burn.before_ship == burned_by(ahead.check_day, run)
      and burn.before_ship + burn.after_ship == run.by_ship()
  }

  claim burns.count(burn => tank.balance(liters, burn).emergency > 0)
    == short_with(liters, ahead.check_day, tank, ahead, settings)
  claim (burns.count(burn => burn.before_ship > tank.level) == 0)
    == all_last_until(ahead.check_day, tank.level, ahead, settings)
}

pub proof fn a_warning_is_a_shortage(
  level: Liters,
  warn_below: Int,
  ahead: Wait,
  settings: Settings,
) {
  require level < warn_below
  require is_least_enough(warn_below, totals(ahead, settings), settings.warning_tolerance)
  claim not all_last_until(ahead.demand.days.size, level, ahead, settings)
}

// A delivery is whole lots that fit the free space. If it comes by its date, no more winters run
// short than stated.
pub proof fn a_delivery_in_time_is_as_safe_as_stated(
  sent: Delivery,
  tank: Tank,
  ahead: Wait,
  settings: Settings,
  day: Int,
) {
  require is_delivery_for(sent, tank, ahead, settings)
  require day <= days_from(ahead.read_on, sent.deadline)
  claim sent.liters % settings.lot == 0 and tank.level + sent.liters <= tank.capacity
  claim short_with(sent.liters, day, tank, ahead, settings) <= sent.risk.short

  meters_never_fall(day, days_from(ahead.read_on, sent.deadline), ahead, settings)
}

// Either tolerance may be lower, or both.
pub proof fn lower_tolerance_never_delivers_less(
  tank: Tank,
  ahead: Wait,
  strict: Settings,
  strict_found: Figures,
  lax: Settings,
  lax_found: Figures,
) {
  require strict.tolerance <= lax.tolerance, strict.warning_tolerance <= lax.warning_tolerance
  require strict.winters == lax.winters, strict.seed == lax.seed, strict.lot == lax.lot
  require are_figures_for(strict_found, tank, ahead, strict)
  require are_figures_for(lax_found, tank, ahead, lax)
  claim (strict_found.delivery?.liters else 0) >= (lax_found.delivery?.liters else 0)

  prove totals(ahead, strict) == totals(ahead, lax)

  risk.more_fuel_is_never_riskier(
    totals(ahead, lax),
    strict_found.warn_below,
    lax_found.warn_below - 1,
  )
  if strict_found.delivery is some(more) and lax_found.delivery is some(less) {
    risk.more_fuel_is_never_riskier(needs(tank, ahead, lax), more.wanted, less.wanted - 1)
  }
}

// A school is warned just when its risk is above the warning tolerance.
pub proof fn no_warning_is_missed(found: Figures, tank: Tank, ahead: Wait, settings: Settings) {
  require are_figures_for(found, tank, ahead, settings)
  claim (found.delivery is none)
    == (found.risk.short * 10_000 <= settings.warning_tolerance.units * settings.winters)
}

pub proof fn the_lot_changes_no_warning(
  tank: Tank,
  ahead: Wait,
  settings: Settings,
  found: Figures,
  lot: Lot,
  other: Figures,
) {
  spec in_lots = Settings { ..settings, lot }

  require are_figures_for(found, tank, ahead, settings),
    are_figures_for(other, tank, ahead, in_lots)

  claim found.risk == other.risk and found.warn_below == other.warn_below
  claim (found.delivery is none) == (other.delivery is none)

  risk.one_amount_is_least(
    found.warn_below,
    other.warn_below,
    totals(ahead, settings),
    settings.warning_tolerance,
  )
}

// With `arrived` blank and the ship not overdue, a check's risk is an order's risk before the ship.
pub proof fn the_risk_is_an_orders(
  school: School,
  settings: Settings,
  site: Site,
  planned: Plan,
  check_on: Date,
  found: Finding,
) {
  require school.community.ship.arrived is none, days_from(check_on, school.community.ship.due) >= 0
  require plan.is_site_of(site, school), plan.simulates(site, school)
  require rules.is_plan_for(planned, site, settings)
  require is_finding_of(found, school, check_on), identical(found.basis.fit, site.basis.fit)
  require are_figures_for(found.figures, found.tank, found.ahead, settings)
  claim found.figures.risk == planned.order.risk_before_ship

  prove starts_alike(found.ahead.demand, site.ahead.demand)
  prove every at in 0..settings.winters {
    winter(found.ahead, settings.seed, at).by_ship()
      == plain_run.winter(site.ahead, settings.seed, at).by_ship()
  } by {
    luck = site.ahead.luck(settings.seed, at)
    lucks_agree(found.ahead, site.ahead, settings.seed, at)
    mornings_agree(found.ahead.demand, site.ahead.demand, luck, luck.ship_day)
  }

  prove totals(found.ahead, settings)
    == rules.burns(site, settings).map(burn => Int(burn.before_ship))
}

// They're the same but for the days that only the longer one has.
spec fn starts_alike(shorter: Demand, longer: Demand) -> Bool {
  identical(shorter.day_celsius, longer.day_celsius)
    and identical(shorter.night_celsius, longer.night_celsius)
    and identical(shorter.heating, longer.heating)
    and identical(shorter.anomalies, longer.anomalies)
    and shorter.days.size <= longer.days.size
    and every at, day in shorter.days { identical(day, longer.days[at]) }
}

proof fn lucks_agree(checked: Wait, ordered: Outlook, seed: Int, number: Int) {
  require starts_alike(checked.demand, ordered.demand), not checked.is_overdue()
  require checked.ship == ordered.ship, checked.due_day == ordered.due_day

  spec usual = ordered.luck(seed, number)
  claim identical(checked.luck(seed, number), Luck { ..usual, next_ship_day: usual.ship_day })
}

proof fn mornings_agree(shorter: Demand, longer: Demand, luck: Luck, day: Int) {
  require starts_alike(shorter, longer), day <= shorter.days.size
  decreases max(day, 0)
  claim identical(
    plain_run.morning(shorter, Luck { ..luck, next_ship_day: luck.ship_day }, day),
    plain_run.morning(longer, luck, day),
  )

  if day > 0 { mornings_agree(shorter, longer, luck, day - 1) }
}
