// The plain run: one winter, one day at a time. It's what the lanes are tested against, so it
// mustn't share any code with winters.stet, plain_run.stet or Tank.balance.
import ./demand { Demand, Luck }
import ./fuel { Balance, Tank }
import ./outlook { Outlook }

fn hash(counter: u32) -> u32 {
  var x = counter
  x ^= x >> 16
  x = x *% 0x7feb_352d
  x ^= x >> 15
  x = x *% 0x846c_a68b
  x ^ (x >> 16)
}

// The whole liters burned on each day until next year's ship.
pub fn daily_liters(demand: Demand, luck: Luck) -> List<Int> {
  var liters = List<Int>(), counter = luck.counter, spell = luck.spell, meter = F32(0.0), shown = 0
  for day in demand.days[..luck.next_ship_day] {
    counter = counter +% 0x9e37_79b9
    shock = hash(counter).le_bytes().sum(byte => Int(byte)) - 510
    spell = F32(demand.anomalies.persistence) * spell + demand.shock_scale() * F32(shock)
    outside = day.mean + day.spread * (spell + luck.year_offset)
    while_open = day.open_share * max(demand.day_celsius - outside, 0.0)
    while_set_back = (1.0 - day.open_share) * max(demand.night_celsius - outside, 0.0)
    meter += luck.base_load + luck.heat_loss * (while_open + while_set_back)

    tonight = meter.to_int() else panic("the meter is finite")
    liters.push(tonight - shown)
    shown = tonight
  }

  liters
}

// `levels` has the tank's level at the start of each day, once any ship has unloaded.
pub data Run {
  balance: Balance,
  levels: List<Int>,
  is_short_before_ship: Bool,
  is_short_after_ship: Bool,
}

pub fn run(ahead: Outlook, luck: Luck, tank: Tank, order: Int) -> Run {
  var level = Int(tank.level), levels = List<Int>(), delivered = 0, emergency = 0, burned = 0
  var is_short_before_ship = false, is_short_after_ship = false
  for day, liters in daily_liters(ahead.demand, luck) {
    if day == luck.ship_day {
      level += order
      delivered += order
    }

    if level > tank.capacity { panic("the tank overflowed") }
    levels.push(level)
    if liters > level {
      emergency += liters - level
      level = liters
      if day < luck.ship_day { is_short_before_ship = true } else { is_short_after_ship = true }
    }

    level -= liters
    burned += liters
  }

  balance = Balance {
    opening: tank.level,
    delivered: i32(delivered),
    emergency: i32(emergency),
    burned: i32(burned),
    closing: i32(level),
  }

  Run { balance, levels, is_short_before_ship, is_short_after_ship }
}
