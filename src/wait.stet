// What lies ahead of one school at a tank check, from its latest reading until the ship that it
// awaits. Days are counted from that reading.
import random
import time { Date }
import ./calendar { days_from }
import ./climate { Climate }
import ./demand { Demand, Luck }
import ./heating { Building, Heating }
import ./ship { DaysLate, Ship, days_late_limit, draw_delay_between }

pub type Wait {
  pub demand: Demand,  // with enough days for the latest that the ship can be
  pub readonly read_on: Date,
  pub readonly ship: Ship,
  pub readonly due: Date,     // of the ship that's awaited
  pub readonly due_day: Int,  // below zero if the tank was read after the ship was due
  pub readonly check_day: Size,
  // if the ship is overdue, it may be more than the board said
  pub readonly longest_delay: DaysLate,
} where check_day <= demand.days.size and demand.days.size == due_day + longest_delay
  claim @due_day == days_from(@read_on, @due) and @due_day < i32.max_value() - days_late_limit

  // It's the board's figure, but an overdue ship may take another week, up to 364 days late. The
  // numbers are written out, so that this doesn't follow a slip in the code's.
  claim @longest_delay
    == if @check_day > @due_day {
      max(@ship.max_days_late, min(@check_day - @due_day + 7, 364))
    } else {
      @ship.max_days_late
    }

pub fn Wait.new(
  start: Date,
  check_on: Date,
  ship: Ship,
  building: Building,
  fitted: Heating,
  local: Climate,
) -> Wait {
  claim result.read_on == start and result.ship == ship
  claim result.check_day == days_from(start, check_on)
  claim result.due == if ship.arrived is none { ship.due } else { ship.next_due() }
  claim result.demand.is_for(start, building, fitted, local)

  due = ship.awaited_due()
  check_day = time.days_between(start, check_on)
  due_day = time.days_between(start, due)
  longest_delay = ship.longest_delay(check_day - due_day)
  Wait {
    demand: Demand.new(start, due_day + longest_delay, building, fitted, local),
    read_on: start,
    ship,
    due,
    due_day,
    check_day,
    longest_delay,
  }
}

pub fn Wait.is_overdue(self) -> Bool { @check_day > @due_day }

// It's drawn in the same order as `Outlook.luck`, so that an order and a check see the same
// winters. A check looks no further than the awaited ship, which is both of the luck's ships.
pub fn Wait.luck(self, seed: Int, winter: Int) -> Luck {
  claim never panics
  claim terminates

  claim not (result.heat_loss < 0.0) and not (result.base_load < 0.0)

  // The ship isn't early, or later than is allowed for, and it hasn't come before the check.
  claim 0 <= result.ship_day - @due_day <= @longest_delay
  claim @check_day <= result.ship_day and result.next_ship_day == result.ship_day

  var rng = random.stream(seed, winter)
  drawn = @demand.draw_luck(edit rng)
  delay = if @is_overdue() {
    draw_delay_between(@check_day - @due_day, @longest_delay, edit rng)
  } else {
    @ship.draw_delay(edit rng)
  }

  ship_day = i32(@due_day + delay)
  Luck { ..drawn, ship_day, next_ship_day: ship_day }
}
