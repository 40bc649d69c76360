// What a school's plan has to be, in terms of plain runs of its winters, and what follows from
// that. A full run and a survey are both held to `is_plan_for`. Nothing here is built.
import time { Date }
import ./calendar { days_from }
import ./fuel { Balance, Burn, Liters, Lot }
import ./order { is_tolerated, winters_short }
import ./plain_run
import ./plan { Month, Plan, Sample, Site }
import ./risk { is_least_enough }
import ./settings { Settings }

pub spec fn is_plan_for(made: Plan, site: Site, settings: Settings) -> Bool {
  order.is_decided(made.order, site.tank, burns(site, settings), settings.tolerance, settings.lot)
    and made.months.size == site.ahead.month_starts.size
    and (every at, month in made.months {
      is_month_for(month, site.ahead.month_starts[at].date, made.order.liters, site, settings)
    })
    and made.balances.size == Sample.all.size
    and every at, shown in made.balances {
      shown.0 == Sample.all[at]
        and are_books_for(shown.1, shown.0, made.order.liters, site, settings)
    }
}

// No tolerance goes into the winters, so every tolerance gets the same ones.
pub spec fn burns(site: Site, settings: Settings) -> List<Burn> {
  range_list(0, settings.winters).map(at => plain_run.winter(site.ahead, settings.seed, at).burn())
}

pub spec fn is_month_for(
  month: Month,
  date: Date,
  ordered: Liters,
  site: Site,
  settings: Settings,
) -> Bool {
  month.date == date
    and month.is_before_ship == (days_from(date, site.ahead.ship.due) > 0)
    and is_least_enough(
      month.warn_below,
      left_to_burn(date, site, settings),
      settings.warning_tolerance,
    )
    and is_least_enough(month.typical_level, levels(date, ordered, site, settings), 50)
}

// What each winter burns from the start of this day until the first ship that's due after it comes.
pub spec fn left_to_burn(date: Date, site: Site, settings: Settings) -> List<Int> {
  range_list(0, settings.winters).map(at => {
    run = plain_run.winter(site.ahead, settings.seed, at)
    by_relief = if days_from(date, site.ahead.ship.due) > 0 {
      run.by_ship()
    } else {
      run.by_next_ship()
    }

    Int(by_relief) - run.by_day(days_from(site.ahead.read_on, date))
  })
}

// What's in the tank that morning in each winter, if the order has come once it's due.
pub spec fn levels(date: Date, ordered: Liters, site: Site, settings: Settings) -> List<Int> {
  range_list(0, settings.winters).map(at => {
    run = plain_run.winter(site.ahead, settings.seed, at)
    day = days_from(site.ahead.read_on, date)
    before_ship = Int(run.by_day(min(day, run.luck.ship_day)))
    delivered = if days_from(date, site.ahead.ship.due) > 0 { 0 } else { ordered }
    max(max(site.tank.level - before_ship, 0) + delivered - (run.by_day(day) - before_ship), 0)
  })
}

pub spec fn totals(site: Site, settings: Settings) -> List<Int> {
  range_list(0, settings.winters)
    .map(at => Int(plain_run.winter(site.ahead, settings.seed, at).by_next_ship()))
}

// They're the books of the first winter that burns the sample's amount.
pub spec fn are_books_for(
  books: Balance,
  sample: Sample,
  ordered: Liters,
  site: Site,
  settings: Settings,
) -> Bool {
  ordered <= site.tank.free_space()
    and is_least_enough(books.burned, totals(site, settings), sample.burn_more)
    and totals(site, settings).find(books.burned) is some(at)
    and books == site.tank.balance(ordered, plain_run.winter(site.ahead, settings.seed, at).burn())
}

// The rules leave no choice, so however a plan was made, it's the one that a full run gives.
pub proof fn there_is_one_plan(one: Plan, other: Plan, site: Site, settings: Settings) {
  require is_plan_for(one, site, settings), is_plan_for(other, site, settings)
  claim one == other

  order.there_is_one_order(
    one.order,
    other.order,
    site.tank,
    burns(site, settings),
    settings.tolerance,
    settings.lot,
  )
  prove every at, month in one.months { month == other.months[at] } by {
    risk.one_amount_is_least(
      month.warn_below,
      other.months[at].warn_below,
      left_to_burn(month.date, site, settings),
      settings.warning_tolerance,
    )
    risk.one_amount_is_least(
      month.typical_level,
      other.months[at].typical_level,
      levels(month.date, one.order.liters, site, settings),
      50,
    )
  }

  prove every at, shown in one.balances { shown == other.balances[at] } by {
    risk.one_amount_is_least(
      shown.1.burned,
      other.balances[at].1.burned,
      totals(site, settings),
      shown.0.burn_more,
    )
  }
}

// The warning tolerances may differ too.
pub proof fn lower_tolerance_never_plans_less(
  site: Site,
  strict: Settings,
  strict_plan: Plan,
  lax: Settings,
  lax_plan: Plan,
) {
  require strict.tolerance <= lax.tolerance, strict.winters == lax.winters, strict.seed == lax.seed
  require strict.lot == lax.lot
  require is_plan_for(strict_plan, site, strict), is_plan_for(lax_plan, site, lax)
  claim strict_plan.order.liters >= lax_plan.order.liters

  prove burns(site, strict) == burns(site, lax)

  risk.more_fuel_is_never_riskier(
    order.needs(site.tank, burns(site, lax)),
    strict_plan.order.wanted,
    lax_plan.order.wanted - 1,
  )
}

pub proof fn an_order_is_just_enough(made: Plan, site: Site, settings: Settings) {
  require is_plan_for(made, site, settings)

  spec (tank, liters, lot) = (site.tank, made.order.liters, settings.lot)
  spec all = burns(site, settings)
  claim liters % lot == 0 and tank.level + liters <= tank.capacity

  // It meets the tolerance unless another lot wouldn't fit, and one lot less wouldn't meet it.
  claim is_tolerated(winters_short(tank, all, liters), settings.winters, settings.tolerance)
    or tank.level + liters + lot > tank.capacity
  claim liters == 0
    or not is_tolerated(
      winters_short(tank, all, liters - lot),
      settings.winters,
      settings.tolerance,
    )

  prove winters_short(tank, all, liters) == risk.winters_short(order.needs(tank, all), liters)
  prove winters_short(tank, all, liters - lot)
    == risk.winters_short(order.needs(tank, all), liters - lot)
  risk.more_fuel_is_never_riskier(order.needs(tank, all), liters - lot, made.order.wanted - 1)
  risk.more_fuel_is_never_riskier(order.needs(tank, all), made.order.wanted, liters)
}

// No winter needs an emergency delivery without being counted in a risk.
pub proof fn every_shortage_is_counted(made: Plan, site: Site, settings: Settings) {
  require is_plan_for(made, site, settings)

  spec placed = made.order
  claim placed.risk_before_ship.winters == settings.winters == placed.risk_after_ship.winters
  claim burns(site, settings).count(burn => site.tank.balance(placed.liters, burn).emergency > 0)
    <= placed.risk_before_ship.short + placed.risk_after_ship.short
}

// A tank that's at or above its warning level lasts until the ship, in all but the tolerated share
// of winters, and one that's below it doesn't.
pub proof fn a_warning_is_due_just_below_its_level(
  made: Plan,
  site: Site,
  settings: Settings,
  at: Size,
  level: Liters,
) {
  require is_plan_for(made, site, settings), at < made.months.size

  spec month = made.months[at]
  spec run_dry = left_to_burn(month.date, site, settings).count(liters => liters > level)
  claim is_tolerated(run_dry, settings.winters, settings.warning_tolerance)
    == (level >= month.warn_below)

  risk.more_fuel_is_never_riskier(left_to_burn(month.date, site, settings), month.warn_below, level)
  risk.more_fuel_is_never_riskier(
    left_to_burn(month.date, site, settings),
    level,
    month.warn_below - 1,
  )
}

// Rounding leaves the risk above the tolerance just when the order is less than was wanted, which
// is when the report says that the tank lacks room. Then the lots that were wanted really don't
// fit.
pub proof fn no_shortfall_is_hidden(made: Plan, site: Site, settings: Settings) {
  require is_plan_for(made, site, settings)

  spec placed = made.order
  claim is_tolerated(placed.risk_after_ship.short, settings.winters, settings.tolerance)
    == (placed.liters >= placed.wanted)
  claim if placed.liters < placed.wanted {
    site.tank.level + Int(placed.wanted).round_up(settings.lot) > site.tank.capacity
  }

  spec needs = order.needs(site.tank, burns(site, settings))
  prove placed.risk_after_ship.short == risk.winters_short(needs, placed.liters)
  risk.more_fuel_is_never_riskier(needs, placed.wanted, placed.liters)
  risk.more_fuel_is_never_riskier(needs, placed.liters, placed.wanted - 1)
}

pub proof fn the_lot_changes_no_warning_level(
  site: Site,
  settings: Settings,
  made: Plan,
  lot: Lot,
  other: Plan,
  at: Size,
) {
  spec in_lots = Settings { ..settings, lot }

  require is_plan_for(made, site, settings),
    is_plan_for(other, site, in_lots),
    at < made.months.size

  claim made.months[at].warn_below == other.months[at].warn_below

  spec date = made.months[at].date
  risk.one_amount_is_least(
    made.months[at].warn_below,
    other.months[at].warn_below,
    left_to_burn(date, site, settings),
    settings.warning_tolerance,
  )
}
