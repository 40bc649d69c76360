// Works out a tank check's figures from one school's winters: its risk, its warning level and any
// emergency delivery.
import time { Date }
import ./calendar { days_from }
import ./check_rules
import ./demand { Luck }
import ./fuel { Burn, Liters, Tank }
import ./order
import ./plain_run { Winter }
import ./risk { Risk }
import ./settings { Settings }
import ./wait { Wait }
import ./winters { Stretch }

// Just the schools that are below `warn_below` have a delivery, though it may be of no liters.
pub data Figures { risk: Risk, warn_below: Liters, delivery: Delivery? }

pub data Delivery {
  liters: Liters,
  wanted: Liters,    // the least that meets the tolerance, whatever the lot and the tank's room
  deadline: Date,    // when fuel is needed, even if there are no liters to deliver yet
  risk: Risk,        // with the delivery, including the winters that ran short before the check
  may_be_dry: Bool,  // whether there are any of those
}

pub fn figures(tank: Tank, ahead: Wait, settings: Settings) -> Figures {
  claim if succeeds { check_rules.are_figures_for(result, tank, ahead, settings) }

  lucks = List.filled_by(settings.winters, winter => ahead.luck(settings.seed, winter))
  by_ship = burned_by(ahead.demand.days.size, ahead, lucks)
  warn_below = risk.least_enough(by_ship, settings.warning_tolerance)
  Figures {
    risk: risk.with_liters(tank.level, by_ship),
    warn_below,
    delivery: if tank.level < warn_below {
      proof check_rules.a_warning_is_a_shortage(tank.level, warn_below, ahead, settings)
      decide(tank, ahead, lucks, by_ship, settings)
    } else {
      none
    },
  }
}

spec fn are_lucks_of(lucks: [Luck], ahead: Wait, settings: Settings) -> Bool {
  lucks.size == settings.winters
    and every at, luck in lucks { identical(luck, ahead.luck(settings.seed, at)) }
}

// What each winter burns from the reading until the start of this day, or the ship if that's first.
fn burned_by(day: Size, ahead: Wait, lucks: [Luck]) -> List<Liters> {
  claim if succeeds { result.size == lucks.size }
  claim if succeeds {
    every at, luck in lucks {
      result[at] == Winter { demand: ahead.demand, luck }.by_day(min(day, luck.next_ship_day))
    }
  }

  winters.measure_lucks(ahead.demand, Stretch { start: :day(0), end: :day(day) }, lucks)
    .map(liters => Liters(liters))
}

// A delivery is an order whose ship comes on the day of the check, and it has to last until the
// real one.
fn decide(
  tank: Tank,
  ahead: Wait,
  lucks: [Luck],
  by_ship: [Liters],
  settings: Settings,
) -> Delivery {
  proved require are_lucks_of(lucks, ahead, settings),
    by_ship == check_rules.totals(ahead, settings)
  proved require not check_rules.all_last_until(ahead.demand.days.size, tank.level, ahead, settings)
  claim if succeeds { check_rules.is_delivery_for(result, tank, ahead, settings) }

  by_check = burned_by(ahead.check_day, ahead, lucks)
  burns = List.filled_by(lucks.size, at => {
    Burn { before_ship: by_check[at], after_ship: by_ship[at] - by_check[at] }
  })

  prove every at, burn in burns {
    run = check_rules.winter(ahead, settings.seed, at)
    burn.before_ship == check_rules.burned_by(ahead.check_day, run)
      and burn.before_ship + burn.after_ship == run.by_ship()
  }

  prove order.needs(tank, burns) == check_rules.needs(tank, ahead, settings)
  placed = order.decide(tank, burns, settings.tolerance, settings.lot)
  short = burns.count(burn => tank.balance(placed.liters, burn).emergency > 0)
  proof check_rules.shortages_are_counted(burns, placed.liters, tank, ahead, settings)

  Delivery {
    liters: placed.liters,
    wanted: placed.wanted,
    deadline: deadline(tank.level, ahead, lucks, settings),
    risk: Risk { short, winters: burns.size },
    may_be_dry: placed.risk_before_ship.short > 0,
  }
}

// The first day during which any winter runs short, or the day of the check if that's later. Few
// batches bring the day forward, so most of them are run just once.
fn deadline(level: Liters, ahead: Wait, lucks: [Luck], settings: Settings) -> Date {
  proved require are_lucks_of(lucks, ahead, settings)
  proved require not check_rules.all_last_until(ahead.demand.days.size, level, ahead, settings)
  claim if succeeds {
    check_rules.is_deadline(days_from(ahead.read_on, result), level, ahead, settings)
  }

  var day = ahead.demand.days.size, done = 0
  while done < lucks.size and day > ahead.check_day {
    // Some winter is short by the end of this day, and none that's done is before it starts.
    invariant not check_rules.all_last_until(day + 1, level, ahead, settings)
    invariant every at in 0..done {
      check_rules.burned_by(day, check_rules.winter(ahead, settings.seed, at)) <= level
    }

    batch = lucks[done..].first_items(winters.lanes)
    if burned_by(day, ahead, batch).any(liters => liters > level) {
      proof check_rules.meters_never_fall(day - 1, day, ahead, settings)
      day -= 1
    } else {
      done += batch.size
    }
  }

  ahead.read_on.plus_days(day) else panic("a DueDate leaves room")
}
