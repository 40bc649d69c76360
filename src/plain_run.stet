// What a plain run burns: one winter, one day at a time. Claims measure the lanes and the plans
// against this. It's never built, and mustn't share any code with winters.stet.
import ./demand { Day, Demand, Luck }
import ./fuel { Burn, Ledger, Liters, Tank, day_by_day, max_liters }
import ./outlook { Outlook }

// A winter at the start of a day. The meter keeps its fractions of a liter.
pub spec data Morning { counter: u32, spell: F32, meter: F32 }

pub spec fn morning(demand: Demand, luck: Luck, day: Int) -> Morning {
  if day <= 0 {
    return Morning { counter: luck.counter, spell: luck.spell, meter: 0.0 }
  }

  yesterday = morning(demand, luck, day - 1)
  if day > demand.days.size { return yesterday }
  next_morning(yesterday, demand.days[day - 1], demand, luck)
}

pub spec fn next_morning(now: Morning, today: Day, demand: Demand, luck: Luck) -> Morning {
  counter = now.counter +% 0x9e37_79b9
  spell = F32(demand.anomalies.persistence) * now.spell + demand.shock_scale() * F32(shock(counter))
  outside = today.mean + today.spread * (spell + luck.year_offset)
  Morning { counter, spell, meter: now.meter + burned_on(today, outside, demand, luck) }
}

spec fn burned_on(today: Day, outside: F32, demand: Demand, luck: Luck) -> F32 {
  while_open = today.open_share * above_zero(demand.day_celsius - outside)
  while_set_back = (1.0 - today.open_share) * above_zero(demand.night_celsius - outside)
  luck.base_load + luck.heat_loss * (while_open + while_set_back)
}

spec fn above_zero(degrees: F32) -> F32 {
  if degrees > 0.0 { degrees } else { 0.0 }
}

// The four bytes of the counter's lowbias32 hash, less their mean.
pub spec fn shock(counter: u32) -> i32 {
  first = (counter ^ (counter >> 16)) *% 0x7feb_352d
  second = (first ^ (first >> 15)) *% 0x846c_a68b
  hash = second ^ (second >> 16)
  i32((hash & 0xff) + ((hash >> 8) & 0xff) + ((hash >> 16) & 0xff) + (hash >> 24)) - 510
}

// The whole liters that a meter shows. A winter that's past the most is never planned from.
pub spec fn shown(meter: F32) -> Liters { Liters(meter.to_int(0, max_liters) else max_liters) }

pub spec data Winter { demand: Demand, luck: Luck }

// One of the winters that a seed gives a school.
pub spec fn winter(ahead: Outlook, seed: Int, number: Int) -> Winter {
  Winter { demand: ahead.demand, luck: ahead.luck(seed, number) }
}

// The liters burned from the latest reading until the start of this day.
pub spec fn Winter.by_day(self, day: Int) -> Liters { shown(morning(@demand, @luck, day).meter) }

pub spec fn Winter.by_ship(self) -> Liters { @by_day(@luck.ship_day) }
pub spec fn Winter.by_next_ship(self) -> Liters { @by_day(@luck.next_ship_day) }

// It's what a building burns on each day from `start` until `end`.
pub spec fn Winter.daily_liters(self, start: Int, end: Int) -> List<Liters> {
  decreases end - start

  if end <= start { return [] }
  @daily_liters(start, end - 1) + [max(@by_day(end) - @by_day(end - 1), 0)]
}

pub spec fn Winter.burn(self) -> Burn {
  Burn { before_ship: @by_ship(), after_ship: max(@by_next_ship() - @by_ship(), 0) }
}

proof fn meter_rises(meter: F32, burned: F32) {
  require not (meter < 0.0), not (burned < 0.0)
  claim not (meter + burned < 0.0) and shown(meter + burned) >= shown(meter)

  if meter + burned >= 0.0 { shown_rises(meter, meter + burned) }
}

proof fn shown_rises(lower: F32, higher: F32) {
  require 0.0 <= lower <= higher
  claim shown(lower) <= shown(higher)
}

proof fn no_day_makes_fuel(today: Day, outside: F32, demand: Demand, luck: Luck) {
  require not (luck.heat_loss < 0.0), not (luck.base_load < 0.0)
  claim not (burned_on(today, outside, demand, luck) < 0.0)
}

pub proof fn meter_never_falls(run: Winter, earlier: Int, later: Int) {
  require earlier <= later, not (run.luck.heat_loss < 0.0), not (run.luck.base_load < 0.0)
  decreases max(later, 0)

  claim run.by_day(earlier) <= run.by_day(later)
  claim not (morning(run.demand, run.luck, later).meter < 0.0)

  if later > 0 {
    meter_never_falls(run, min(earlier, later - 1), later - 1)
    if later <= run.demand.days.size {
      today = run.demand.days[later - 1]
      outside = today.mean
        + today.spread * (morning(run.demand, run.luck, later).spell + run.luck.year_offset)
      no_day_makes_fuel(today, outside, run.demand, run.luck)
      meter_rises(
        morning(run.demand, run.luck, later - 1).meter,
        burned_on(today, outside, run.demand, run.luck),
      )
    }
  }
}

proof fn days_add_up(ahead: Outlook, seed: Int, number: Int, start: Int, end: Int) {
  require start <= end
  decreases end - start

  spec run = winter(ahead, seed, number)
  claim run.daily_liters(start, end).sum() == run.by_day(end) - run.by_day(start)

  if start < end {
    days_add_up(ahead, seed, number, start, end - 1)
    meter_never_falls(run, end - 1, end)
  }
}

// A winter's balance is that of a tank from which each day's whole liters are taken in turn.
pub proof fn books_are_kept_daily(
  ahead: Outlook,
  seed: Int,
  number: Int,
  tank: Tank,
  order: Liters,
) {
  require order <= tank.free_space()

  spec run = winter(ahead, seed, number)
  spec opening = Ledger { level: tank.level, emergency: 0 }
  spec at_ship = day_by_day(opening, run.daily_liters(0, run.luck.ship_day))
  spec stocked = Ledger { level: at_ship.level + order, emergency: at_ship.emergency }
  spec closing = day_by_day(stocked, run.daily_liters(run.luck.ship_day, run.luck.next_ship_day))
  claim tank.balance(order, run.burn()).closing == closing.level
  claim tank.balance(order, run.burn()).emergency == closing.emergency
  claim tank.balance(order, run.burn()).burned == run.by_next_ship()

  (ship_day, next_ship_day) = (run.luck.ship_day, run.luck.next_ship_day)
  days_add_up(ahead, seed, number, 0, ship_day)
  days_add_up(ahead, seed, number, ship_day, next_ship_day)
  meter_never_falls(run, ship_day, next_ship_day)
  fuel.balance_matches_daily_books(
    tank,
    order,
    run.burn(),
    run.daily_liters(0, ship_day),
    run.daily_liters(ship_day, next_ship_day),
  )
}
