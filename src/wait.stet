// What lies ahead of one school at a tank check, from its latest reading until the ship that it
// awaits. Days are counted from that reading.
import random
import time { Date }
import ./calendar { days_from }
import ./climate { Climate }
import ./demand { Demand, Luck }
import ./heating { Building, Heating }
import ./ship { Ship }

pub type Wait {
  pub demand: Demand,  // with enough days for the latest that the ship can be
  pub readonly read_on: Date,
  pub readonly ship: Ship,    // if it's overdue, it may be later than the board said
  pub readonly due: Date,     // of the ship that's awaited
  pub readonly due_day: Int,  // below zero if the tank was read after the ship was due
  pub readonly check_day: Size,
} where check_day <= demand.days.size and demand.days.size == due_day + ship.max_days_late
  claim @due_day == days_from(@read_on, @due) and @due_day < i32.max_value() - 364

  // An overdue ship may take another week, up to 364 days late.
  claim if @check_day > @due_day {
    @due_day + @ship.max_days_late >= min(@check_day + 7, @due_day + 364)
  }

// This is a guess. Without it, a ship would be sure to come on the last day that the board gave it.
const more_days_if_overdue = 7

pub fn Wait.new(
  start: Date,
  check_on: Date,
  listed: Ship,
  building: Building,
  fitted: Heating,
  local: Climate,
) -> Wait {
  claim result.read_on == start and result.allows_for(listed)
  claim result.check_day == days_from(start, check_on)
  claim result.due == if listed.arrived is none { listed.due } else { listed.next_due() }
  claim result.demand.is_for(start, building, fitted, local)

  due = listed.awaited_due()
  check_day = time.days_between(start, check_on)
  due_day = time.days_between(start, due)
  var ship = listed
  if check_day > due_day {
    ship.max_days_late =
      max(listed.max_days_late, min(check_day - due_day + more_days_if_overdue, 364))
  }

  Wait {
    demand: Demand.new(start, due_day + ship.max_days_late, building, fitted, local),
    read_on: start,
    ship,
    due,
    due_day,
    check_day,
  }
}

// Its ship is the one that the board listed, but for the week that's allowed once it's overdue.
pub spec fn Wait.allows_for(self, listed: Ship) -> Bool {
  days_overdue = @check_day - @due_day
  Ship { ..@ship, max_days_late: listed.max_days_late } == listed
    and @ship.max_days_late
      == if days_overdue > 0 {
        max(listed.max_days_late, min(days_overdue + 7, 364))
      } else {
        listed.max_days_late
      }
}

pub fn Wait.is_overdue(self) -> Bool { @check_day > @due_day }

// It's drawn in the same order as `Outlook.luck`, so that an order and a check see the same
// winters. A check looks no further than the awaited ship, which is both of the luck's ships.
pub fn Wait.luck(self, seed: Int, winter: Int) -> Luck {
  claim never panics
  claim terminates

  claim not (result.heat_loss < 0.0) and not (result.base_load < 0.0)

  // The ship isn't early, or later than is allowed for, and it hasn't come before the check.
  claim 0 <= result.ship_day - @due_day <= @ship.max_days_late
  claim @check_day <= result.ship_day and result.next_ship_day == result.ship_day

  var rng = random.stream(seed, winter)
  drawn = @demand.draw_luck(edit rng)
  delay = if @is_overdue() {
    @ship.draw_delay_of_at_least(@check_day - @due_day, edit rng)
  } else {
    @ship.draw_delay(edit rng)
  }

  ship_day = i32(@due_day + delay)
  Luck { ..drawn, ship_day, next_ship_day: ship_day }
}
