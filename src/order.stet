// Decides a school's order from its simulated winters, and counts the risk that remains.
import ./fuel { Burn, Liters, Lot, Tank }
import ./risk { Percent, Risk, max_winters }

pub data Order {
  liters: Liters,
  wanted: Liters,  // the least that meets the tolerance, whatever the lot and the tank's room
  risk_before_ship: Risk,
  risk_after_ship: Risk,
}

pub spec fn winters_short(tank: Tank, burns: [Burn], liters: Int) -> Int {
  burns.count(burn => tank.need(burn) > liters)
}

pub spec fn is_tolerated(short: Int, winters: Int, tolerance: Percent) -> Bool {
  short * 10_000 <= tolerance.units * winters
}

pub spec fn needs(tank: Tank, burns: [Burn]) -> List<Int> {
  burns.map(burn => Int(tank.need(burn)))
}

// The risks are those of the order that's placed, and not of the one that was wanted.
pub spec fn is_decided(
  placed: Order,
  tank: Tank,
  burns: [Burn],
  tolerance: Percent,
  lot: Lot,
) -> Bool {
  risk.is_least_enough(placed.wanted, needs(tank, burns), tolerance)
    and tank.is_order_for(placed.liters, placed.wanted, lot)
    and placed.risk_before_ship.short == burns.count(burn => burn.before_ship > tank.level)
    and placed.risk_after_ship.short == winters_short(tank, burns, placed.liters)
    and placed.risk_before_ship.winters == burns.size
    and placed.risk_after_ship.winters == burns.size
}

pub proof fn there_is_one_order(
  one: Order,
  other: Order,
  tank: Tank,
  burns: [Burn],
  tolerance: Percent,
  lot: Lot,
) {
  require is_decided(one, tank, burns, tolerance, lot),
    is_decided(other, tank, burns, tolerance, lot)
  claim one == other

  risk.one_amount_is_least(one.wanted, other.wanted, needs(tank, burns), tolerance)
}

pub fn decide(tank: Tank, burns: [Burn], tolerance: Percent, lot: Lot) -> Order {
  require 1 <= burns.size <= max_winters
  claim is_decided(result, tank, burns, tolerance, lot)

  // An order is whole lots, and never exceeds the tank's free space.
  claim result.liters % lot == 0 and tank.level + result.liters <= tank.capacity

  // It meets the tolerance unless another lot wouldn't fit, and one lot less wouldn't meet it.
  claim is_tolerated(winters_short(tank, burns, result.liters), burns.size, tolerance)
    or tank.level + result.liters + lot > tank.capacity
  claim result.liters == 0
    or not is_tolerated(winters_short(tank, burns, result.liters - lot), burns.size, tolerance)

  // No winter needs an emergency delivery without being counted.
  claim burns.count(burn => tank.balance(result.liters, burn).emergency > 0)
    <= result.risk_before_ship.short + result.risk_after_ship.short

  needed = burns.map(burn => tank.need(burn))
  wanted = risk.least_enough(needed, tolerance)
  liters = tank.order_for(wanted, lot)
  Order {
    liters,
    wanted,
    risk_before_ship: risk.with_liters(tank.level, burns.map(burn => burn.before_ship)),
    risk_after_ship: risk.with_liters(liters, needed),
  }
}
