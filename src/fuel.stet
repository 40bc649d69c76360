// Fuel in whole liters: a tank, and what goes in and out of it over a winter.

// The simulation meters fuel in F32 lanes, which tell whole liters apart up to 2^24. A large school
// burns a few hundred thousand in a year.
pub const max_liters = 16_000_000

pub type Liters = i32 where 0 <= it <= max_liters

// A supplier sells only whole lots of this many liters.
pub type Lot = Int where 1 <= it <= 100_000

pub data Tank { capacity: Liters, level: Liters } where level <= capacity

pub fn Tank.free_space(self) -> Liters {
  claim @level + result == @capacity

  @capacity - @level
}

// The most that fits in whole lots.
pub fn Tank.room_in_lots(self, lot: Lot) -> Liters {
  claim result % lot == 0 and @level + result <= @capacity < @level + result + lot

  Liters(@free_space() / lot * lot)
}

// Rounds up to whole lots, unless the last of them wouldn't fit.
pub fn Tank.order_for(self, wanted: Liters, lot: Lot) -> Liters {
  claim @is_order_for(result, wanted, lot)

  Liters(min(Int(wanted).round_up(lot), @room_in_lots(lot)))
}

// It's whole lots that fit. They're enough unless another wouldn't fit, and one fewer wouldn't be.
pub spec fn Tank.is_order_for(self, liters: Int, wanted: Int, lot: Lot) -> Bool {
  liters % lot == 0
    and @level + liters <= @capacity
    and (liters >= wanted or @level + liters + lot > @capacity)
    and liters - lot < wanted
}

// What a building burns before this year's ship comes, and after. It doesn't depend on the order,
// since a school that runs short is kept warm with emergency fuel.
pub data Burn { before_ship: Liters, after_ship: Liters }
  where before_ship + after_ship <= max_liters

pub data Balance {
  opening: Liters,
  delivered: Liters,
  emergency: Liters,
  burned: Liters,
  closing: Liters,
}

fn Tank.left_at_ship(self, burn: Burn) -> Liters { max(@level - burn.before_ship, 0) }

// The smallest order that needs no emergency fuel once it has arrived. It may not fit the tank.
pub fn Tank.need(self, burn: Burn) -> Liters { max(burn.after_ship - @left_at_ship(burn), 0) }

pub fn Tank.balance(self, order: Liters, burn: Burn) -> Balance {
  require order <= @free_space()

  // No fuel appears or goes missing.
  claim result.opening + result.delivered + result.emergency == result.burned + result.closing
  claim result.opening == @level and result.delivered == order
  claim result.burned == burn.before_ship + burn.after_ship
  claim result.closing <= @capacity

  // These are the only two ways to run short, and a plan states the risk of each.
  claim (result.emergency > 0) == (burn.before_ship > @level or @need(burn) > order)

  stocked = @left_at_ship(burn) + order
  Balance {
    opening: @level,
    delivered: order,
    emergency: max(burn.before_ship - @level, 0) + max(burn.after_ship - stocked, 0),
    burned: burn.before_ship + burn.after_ship,
    closing: max(stocked - burn.after_ship, 0),
  }
}

pub spec data Ledger { level: Int, emergency: Int }

// The plain way to keep the books: take each day's fuel from the tank, and fly in what's missing.
pub spec fn day_by_day(start: Ledger, days: [Liters]) -> Ledger {
  today = days.last() else return start
  morning = day_by_day(start, days[..days.size - 1])
  if today <= morning.level {
    Ledger { level: morning.level - today, emergency: morning.emergency }
  } else {
    Ledger { level: 0, emergency: morning.emergency + today - morning.level }
  }
}

proof fn only_the_total_matters(start: Ledger, days: [Liters]) {
  require start.level >= 0

  claim day_by_day(start, days).level == max(start.level - days.sum(), 0)
  claim day_by_day(start, days).emergency == start.emergency + max(days.sum() - start.level, 0)

  if days.size > 0 { only_the_total_matters(start, days[..days.size - 1]) }
}

// A balance that's worked out from two totals is the one that daily books would give.
pub proof fn balance_matches_daily_books(
  tank: Tank,
  order: Liters,
  burn: Burn,
  days_before: [Liters],
  days_after: [Liters],
) {
  require order <= tank.free_space()
  require burn.before_ship == days_before.sum(), burn.after_ship == days_after.sum()

  spec opening = Ledger { level: tank.level, emergency: 0 }
  spec at_ship = day_by_day(opening, days_before)
  spec stocked = Ledger { level: at_ship.level + order, emergency: at_ship.emergency }
  spec closing = day_by_day(stocked, days_after)

  claim tank.balance(order, burn).closing == closing.level
  claim tank.balance(order, burn).emergency == closing.emergency

  // Nothing spills, whenever the ship comes.
  claim stocked.level <= tank.capacity

  only_the_total_matters(opening, days_before)
  only_the_total_matters(stocked, days_after)
}
