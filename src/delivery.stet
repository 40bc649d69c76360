// Works out a tank check's figures from one school's winters: its risk, its warning level and any
// emergency delivery.
import time { Date }
import ./demand { Luck }
import ./fuel { Burn, Liters, Tank }
import ./order
import ./plan { Settings }
import ./risk { Percent, Risk }
import ./wait { Wait }
import ./winters { Stretch }

// Just the schools that are below `warn_below` have a delivery, though it may be of no liters.
pub data Figures { risk: Risk, warn_below: Liters, delivery: Delivery? }

pub data Delivery {
  liters: Liters,
  wanted: Liters,    // what it would be if the tank had room
  deadline: Date?,   // none if there are no liters to deliver
  risk: Risk,        // with the delivery, including the winters that ran short before the check
  may_be_dry: Bool,  // whether there are any of those
}

pub fn figures(tank: Tank, ahead: Wait, settings: Settings) -> Figures {
  lucks = List.filled_by(settings.winters, winter => ahead.luck(settings.seed, winter))
  by_ship = burned_by(ahead.demand.days.size, ahead, lucks)
  warn_below = risk.least_enough(by_ship, settings.warning_tolerance)
  Figures {
    risk: risk.with_liters(tank.level, by_ship),
    warn_below,
    delivery: if tank.level < warn_below {
      decide(tank, ahead, lucks, by_ship, settings.tolerance)
    } else {
      none
    },
  }
}

// What each winter burns from the reading until the start of this day, or the ship if that's first.
fn burned_by(day: Size, ahead: Wait, lucks: [Luck]) -> List<Liters> {
  winters.measure_lucks(ahead.demand, Stretch { start: :day(0), end: :day(day) }, lucks)
    .map(liters => Liters(liters))
}

// A delivery is an order whose ship comes on the day of the check, and it has to last until the
// real one.
fn decide(
  tank: Tank,
  ahead: Wait,
  lucks: [Luck],
  by_ship: [Liters],
  tolerance: Percent,
) -> Delivery {
  by_check = burned_by(ahead.check_day, ahead, lucks)
  burns = List.filled_by(lucks.size, at => {
    Burn { before_ship: by_check[at], after_ship: by_ship[at] - by_check[at] }
  })

  placed = order.decide(tank, burns, tolerance)
  short = burns.count(burn => tank.balance(placed.liters, burn).emergency > 0)
  Delivery {
    liters: placed.liters,
    wanted: placed.wanted,
    deadline: if placed.liters > 0 { deadline(tank.level, ahead, lucks) } else { none },
    risk: Risk { short, winters: burns.size },
    may_be_dry: placed.risk_before_ship.short > 0,
  }
}

// The first day during which any winter runs short, or the day of the check if that's later. Few
// batches bring the day forward, so most of them are run just once.
fn deadline(level: Liters, ahead: Wait, lucks: [Luck]) -> Date {
  var day = ahead.demand.days.size
  for batch in lucks.chunks(winters.lanes) {
    while day > ahead.check_day and burned_by(day, ahead, batch).any(liters => liters > level) {
      day -= 1
    }
  }

  ahead.read_on.plus_days(day) else panic("a DueDate leaves room")
}
