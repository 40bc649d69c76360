// What a plain run burns: one winter, one day at a time. Claims measure the lanes and the plans
// against this. It's never built, and mustn't share any code with winters.stet.
import ./fuel { Burn, Liters, max_liters }
import ./outlook { Day, Luck, Outlook }

// A winter at the start of a day. The meter keeps its fractions of a liter.
pub spec data Morning { counter: u32, spell: F32, meter: F32 }

pub spec fn morning(ahead: Outlook, luck: Luck, day: Int) -> Morning {
  if day <= 0 {
    return Morning { counter: luck.counter, spell: luck.spell, meter: 0.0 }
  }

  yesterday = morning(ahead, luck, day - 1)
  if day > ahead.days.size { return yesterday }
  next_morning(yesterday, ahead.days[day - 1], ahead, luck)
}

pub spec fn next_morning(now: Morning, today: Day, ahead: Outlook, luck: Luck) -> Morning {
  counter = now.counter +% 0x9e37_79b9
  spell = F32(ahead.anomalies.persistence) * now.spell + ahead.shock_scale() * F32(shock(counter))
  outside = today.mean + today.spread * (spell + luck.year_offset)
  while_open = today.open_share * above_zero(ahead.day_celsius - outside)
  while_set_back = (1.0 - today.open_share) * above_zero(ahead.night_celsius - outside)
  burned = luck.base_load + luck.heat_loss * (while_open + while_set_back)
  Morning { counter, spell, meter: now.meter + burned }
}

spec fn above_zero(degrees: F32) -> F32 {
  if degrees > 0.0 { degrees } else { 0.0 }
}

// The four bytes of the counter's lowbias32 hash, less their mean.
pub spec fn shock(counter: u32) -> i32 {
  first = (counter ^ (counter >> 16)) *% 0x7feb_352d
  second = (first ^ (first >> 15)) *% 0x846c_a68b
  hash = second ^ (second >> 16)
  i32((hash & 0xff) + ((hash >> 8) & 0xff) + ((hash >> 16) & 0xff) + (hash >> 24)) - 510
}

// The whole liters that a meter shows. A winter that's past the most is never planned from.
pub spec fn shown(meter: F32) -> Liters { Liters(meter.to_int(0, max_liters) else max_liters) }

// One of the winters that a seed gives a school.
pub spec data Winter { ahead: Outlook, luck: Luck }

pub spec fn winter(ahead: Outlook, seed: Int, number: Int) -> Winter {
  Winter { ahead, luck: ahead.luck(seed, number) }
}

// The liters burned from the latest reading until the start of this day.
pub spec fn Winter.by_day(self, day: Int) -> Liters { shown(morning(@ahead, @luck, day).meter) }

pub spec fn Winter.by_ship(self) -> Liters { @by_day(@luck.ship_day) }
pub spec fn Winter.by_next_ship(self) -> Liters { @by_day(@luck.next_ship_day) }
