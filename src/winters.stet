// Runs a school's winters side by side, one in each SIMD lane. The lanes only meter what's burned,
// which is the same whatever the order, so one run can answer for every order and tolerance.
//
// They're proved to burn what plain_run.stet says. Floats round by the order of their operations,
// so a change to the arithmetic here has to be made there, and in plain.tests.
import ./demand { Demand, Luck, mean_of_four_bytes }
import ./fuel { Burn, Liters, max_liters }
import ./outlook { Outlook }
import ./plain_run { Winter, morning }
import ./risk { Winters }

pub const lanes = 16

// A winter's counter moves on by this much each day.
pub const counter_step = 0x9e37_79b9

// The liters burned from the school's latest reading until each event. Every list has one item for
// each winter.
pub data Meters {
  at_ship: List<Liters>,
  at_next_ship: List<Liters>,
  at_month_starts: List<List<Liters>>,
}

pub fn Meters.burn(self, winter: Int) -> Burn {
  Burn { before_ship: @at_ship[winter], after_ship: @at_next_ship[winter] - @at_ship[winter] }
}

// A winter burned more than `max_liters`.
pub data TooMuchFuel {}

// They're the meters of a plain run of each of the first `count` winters.
pub spec fn Meters.are_plain(self, ahead: Outlook, count: Int, seed: Int) -> Bool {
  @at_ship.size == count
    and @at_next_ship.size == count
    and @at_month_starts.size == ahead.month_starts.size
    and (every at, liters in @at_ship { liters == plain_run.winter(ahead, seed, at).by_ship() })
    and (every at, liters in @at_next_ship {
      liters == plain_run.winter(ahead, seed, at).by_next_ship()
    })
    and every month, start in ahead.month_starts {
      are_plain_by_day(@at_month_starts[month], start.day, ahead, count, seed)
    }
}

pub spec fn are_plain_by_day(
  meters: [Liters],
  day: Int,
  ahead: Outlook,
  count: Int,
  seed: Int,
) -> Bool {
  meters.size == count
    and every at, liters in meters { liters == plain_run.winter(ahead, seed, at).by_day(day) }
}

pub fn simulate(ahead: Outlook, count: Winters, seed: Int) -> Meters {
  claim if succeeds { result.are_plain(ahead, count, seed) }

  var meters = Meters {
    at_ship: [],
    at_next_ship: [],
    at_month_starts: ahead.month_starts.map(_ => List<Liters>()),
  }

  var first = 0
  while first < count {
    invariant 0 <= first <= count and meters.are_plain(ahead, first, seed)

    used = min(lanes, count - first)
    lucks = List.filled_by(used, k => ahead.luck(seed, first + k))
    var batch = Batch.new(lucks, ahead.demand)
    for month, start in ahead.month_starts {
      invariant identical(batch.lucks, lucks) and batch.is_plain(ahead.demand)
      invariant meters.at_month_starts.size == ahead.month_starts.size
      invariant every at, other in ahead.month_starts {
        done = if at < month { first + used } else { first }
        are_plain_by_day(meters.at_month_starts[at], other.day, ahead, done, seed)
      }

      batch.run_until(start.day, ahead.demand)
      read_meters(batch.meter[..used], edit meters.at_month_starts[month])
    }

    batch.run_until(last_of(batch.next_ship_day), ahead.demand)
    read_meters(batch.meter_at_ship[..used], edit meters.at_ship)
    read_meters(batch.meter[..used], edit meters.at_next_ship)
    first += used
  }

  meters
}

// A part of each winter. It ends on a day that's no later than next year's ship is due, or when a
// ship comes, and never before it starts.
pub data Stretch { start: Start, end: End }

pub type Start =
  | day(Size)
  | order_in_use(level: Liters)  // once the ship has come, and the tank's own fuel has been burned

pub type End = day(Size) | ship | next_ship

// What a plain run burns in it. If it ends before the order is in use, that's below zero by what
// the tank still has of its own.
pub spec fn Stretch.liters(self, winter: Winter) -> Int {
  last_day: Int = match @end {
    :day(day) => min(day, winter.luck.next_ship_day)
    :ship => winter.luck.ship_day
    :next_ship => winter.luck.next_ship_day
  }

  winter.by_day(last_day) - match @start {
    :day(day) => winter.by_day(min(day, winter.luck.next_ship_day))
    :order_in_use(level) => max(level, winter.by_day(min(last_day, winter.luck.ship_day)))
  }
}

// The liters that each of these winters burns in one stretch.
pub fn measure(ahead: Outlook, stretch: Stretch, numbers: [u32], seed: Int) -> List<i32> {
  claim if succeeds { result.size == numbers.size }
  claim if succeeds {
    every at, number in numbers {
      result[at] == stretch.liters(plain_run.winter(ahead, seed, number))
    }
  }

  measure_lucks(ahead.demand, stretch, numbers.map(number => ahead.luck(seed, number)))
}

// The same, for winters whose luck has been drawn.
pub fn measure_lucks(demand: Demand, stretch: Stretch, lucks: [Luck]) -> List<i32> {
  claim if succeeds { result.size == lucks.size }
  claim if succeeds {
    every at, luck in lucks { result[at] == stretch.liters(Winter { demand, luck }) }
  }

  var burned = List<i32>()
  while burned.size < lucks.size {
    burned.append(measure_batch(demand, stretch, lucks[burned.size..].first_items(lanes)))
  }

  burned
}

fn measure_batch(demand: Demand, stretch: Stretch, lucks: [Luck]) -> List<i32> {
  require lucks.size <= lanes
  claim if succeeds { result.size == lucks.size }
  claim if succeeds {
    every at, luck in lucks { result[at] == stretch.liters(Winter { demand, luck }) }
  }

  var burned = List<i32>()
  var batch = Batch.new(lucks, demand)
  if stretch.start is :day(day) { batch.run_until(day, demand) }
  at_start = copy batch.meter
  match stretch.end {
    :day(day) => batch.run_until(day, demand)
    :ship => batch.run_until(last_of(batch.ship_day), demand)
    :next_ship => batch.run_until(last_of(batch.next_ship_day), demand)
  }

  for k in 0..lucks.size {
    invariant burned.size == k
    invariant every at, liters in burned {
      liters == stretch.liters(Winter { demand, luck: lucks[at] })
    }

    before = match stretch.start {
      :day(_) => read_meter(at_start[k])
      :order_in_use(level) => max(level, read_meter(batch.meter_at_ship[k]))
    }

    after = if stretch.end is :ship { batch.meter_at_ship[k] } else { batch.meter[k] }
    burned.push(read_meter(after) - before)
  }

  burned
}

fn last_of(days: [i32; lanes]) -> Size { days.max() else panic("a batch has lanes") }

// Each array holds one field of Luck, or one meter, for every lane. A lane with no winter keeps its
// zeros, and burns nothing.
data Batch {
  today: Size = 0,
  counter: [u32; lanes] = [0; lanes],
  spell: [F32; lanes] = [0.0; lanes],
  year_offset: [F32; lanes] = [0.0; lanes],
  heat_loss: [F32; lanes] = [0.0; lanes],
  base_load: [F32; lanes] = [0.0; lanes],
  ship_day: [i32; lanes] = [0; lanes],
  next_ship_day: [i32; lanes] = [0; lanes],
  meter: [F32; lanes] = [0.0; lanes],
  meter_at_ship: [F32; lanes] = [0.0; lanes],
  lucks: ProofOnly<List<Luck>> = proof_only([]),  // one for each lane that has a winter
}

// The lane holds this winter as a plain run has it today, with each meter stopped by its ship.
spec fn Batch.has_winter(self, k: Int, luck: Luck, demand: Demand) -> Bool {
  0 <= k < lanes
    and @has_luck(k, luck)
    and is_lane(@counter[k], @spell[k], @meter[k], @meter_at_ship[k], demand, luck, @today)
}

spec fn Batch.has_luck(self, k: Int, luck: Luck) -> Bool {
  0 <= k < lanes
    and identical(@year_offset[k], luck.year_offset)
    and identical(@heat_loss[k], luck.heat_loss)
    and identical(@base_load[k], luck.base_load)
    and @ship_day[k] == luck.ship_day
    and @next_ship_day[k] == luck.next_ship_day
}

spec fn is_lane(
  counter: u32,
  spell: F32,
  meter: F32,
  meter_at_ship: F32,
  demand: Demand,
  luck: Luck,
  today: Int,
) -> Bool {
  counter == morning(demand, luck, today).counter
    and identical(spell, morning(demand, luck, today).spell)
    and identical(meter, morning(demand, luck, min(today, luck.next_ship_day)).meter)
    and identical(meter_at_ship, morning(demand, luck, min(today, luck.ship_day)).meter)
}

spec fn Batch.is_plain(self, demand: Demand) -> Bool {
  @lucks.size <= lanes and every k, luck in @lucks { @has_winter(k, luck, demand) }
}

fn Batch.new(lucks: [Luck], demand: Demand) -> Batch {
  require lucks.size <= lanes
  claim result.today == 0 and identical(result.lucks, lucks) and result.is_plain(demand)

  var batch = Batch {}
  for k, luck in lucks {
    // The lanes so far hold their winters as they are on the morning of the reading.
    invariant batch.today == 0 and identical(batch.lucks, lucks[..k]) and batch.is_plain(demand)

    batch.lucks = proof_only(batch.lucks + [luck])
    batch.counter[k] = luck.counter
    batch.spell[k] = luck.spell
    batch.year_offset[k] = luck.year_offset
    batch.heat_loss[k] = luck.heat_loss
    batch.base_load[k] = luck.base_load
    batch.ship_day[k] = luck.ship_day
    batch.next_ship_day[k] = luck.next_ship_day
  }

  batch
}

// The hot loop. A lane whose next ship has come keeps running with its meter stopped.
simd fn Batch.run_until(edit self, end: Size, demand: Demand) {
  require @today <= end <= demand.days.size
  proved require @is_plain(demand)
  claim @today == end and identical(@lucks, old @lucks) and @is_plain(demand)
  claim never allocates

  (persistence, shock_scale) = (F32(demand.anomalies.persistence), demand.shock_scale())
  (day_celsius, night_celsius) = (demand.day_celsius, demand.night_celsius)

  // Local rows stay in registers.
  var counter = @counter, spell = @spell, meter = @meter, meter_at_ship = @meter_at_ship
  for at in @today..end {
    // Each morning, each lane is where a plain run of its winter would be.
    invariant every lane, luck in @lucks {
      is_lane(counter[lane], spell[lane], meter[lane], meter_at_ship[lane], demand, luck, at)
    }

    (today, day) = (i32(at), demand.days[at])
    closed_share = 1.0 - day.open_share
    for k in 0..lanes {
      invariant every lane, luck in @lucks {
        reached = if lane < k { at + 1 } else { at }
        is_lane(counter[lane], spell[lane], meter[lane], meter_at_ship[lane], demand, luck, reached)
      }

      counter[k] = counter[k] +% counter_step
      spell[k] = persistence * spell[k] + shock_scale * F32(shock(counter[k]))
      outside = day.mean + day.spread * (spell[k] + @year_offset[k])
      degree_days = day.open_share * degrees_below(day_celsius, outside)
        + closed_share * degrees_below(night_celsius, outside)
      tonight = meter[k] + (@base_load[k] + @heat_loss[k] * degree_days)
      meter[k] = if today < @next_ship_day[k] { tonight } else { meter[k] }
      meter_at_ship[k] = if today < @ship_day[k] { tonight } else { meter_at_ship[k] }
    }
  }

  (@counter, @spell, @meter, @meter_at_ship) = (counter, spell, meter, meter_at_ship)
  @today = end
}

// Scrambles the counter with the lowbias32 hash, and adds up the four bytes.
pub inline fn shock(counter: u32) -> i32 {
  claim result == plain_run.shock(counter)

  var bits = (counter ^ (counter >> 16)) *% 0x7feb_352d
  bits = (bits ^ (bits >> 15)) *% 0x846c_a68b
  bits ^= bits >> 16
  sum = (bits & 0xff) + ((bits >> 8) & 0xff) + ((bits >> 16) & 0xff) + (bits >> 24)
  i32(sum) - mean_of_four_bytes
}

inline fn degrees_below(inside: F32, outside: F32) -> F32 {
  gap = inside - outside
  if gap > 0.0 { gap } else { 0.0 }
}

// A meter shows whole liters and keeps the fraction, so no fuel is lost to rounding day after day.
fn read_meter(meter: F32) -> Liters { i32(meter.to_int(0, max_liters) else fail TooMuchFuel {}) }

fn read_meters(row: [F32], edit readings: List<Liters>) {
  claim if succeeds {
    readings == old readings + row.map(meter => plain_run.shown(meter))
  }

  for meter in row { readings.push(read_meter(meter)) }
}
