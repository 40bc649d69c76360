// Runs a school's winters side by side, one in each SIMD lane. The lanes only meter what's burned,
// which is the same whatever the order, so one run can answer for every order and tolerance.
//
// plain.tests runs the same winters one at a time. Floats round by the order of their operations,
// so a change to the arithmetic here has to be made there too.
import ./fuel { Burn, Liters, max_liters }
import ./outlook { Luck, Outlook, mean_of_four_bytes }
import ./risk { Winters }

const lanes = 16

// A winter's counter moves on by this much each day.
pub const counter_step = 0x9e37_79b9

// The liters burned from the school's latest reading until each event. Every list has one item for
// each winter.
pub data Meters {
  at_ship: List<Liters>,
  at_next_ship: List<Liters>,
  at_month_starts: List<List<Liters>>,
}

pub fn Meters.burn(self, winter: Int) -> Burn {
  Burn { before_ship: @at_ship[winter], after_ship: @at_next_ship[winter] - @at_ship[winter] }
}

// A winter burned more than `max_liters`.
pub data TooMuchFuel {}

pub fn simulate(ahead: Outlook, count: Winters, seed: Int) -> Meters {
  var meters = Meters {
    at_ship: [],
    at_next_ship: [],
    at_month_starts: ahead.month_starts.map(_ => List<Liters>()),
  }

  for first in 0..count by lanes {
    used = min(lanes, count - first)
    var batch = Batch.new(used, k => ahead.luck(seed, first + k))
    for month, start in ahead.month_starts {
      batch.run_until(start.day, ahead)
      read_meters(batch.meter[..used], edit meters.at_month_starts[month])
    }

    batch.run_until(last_of(batch.next_ship_day), ahead)
    read_meters(batch.meter_at_ship[..used], edit meters.at_ship)
    read_meters(batch.meter[..used], edit meters.at_next_ship)
  }

  meters
}

// A part of each winter. It ends on a day that's no later than next year's ship is due, or when a
// ship comes, and never before it starts.
pub data Stretch { start: Start, end: End }

pub type Start =
  | day(Size)
  | order_in_use(level: Liters)  // once the ship has come, and the tank's own fuel has been burned

pub type End = day(Size) | ship | next_ship

// The liters that each of these winters burns in one stretch. If that ends before the order is in
// use, they're below zero by what the tank still has of its own.
pub fn measure(ahead: Outlook, stretch: Stretch, numbers: [u32], seed: Int) -> List<i32> {
  var burned = List<i32>()
  for some_numbers in numbers.chunks(lanes) {
    var batch = Batch.new(some_numbers.size, k => ahead.luck(seed, some_numbers[k]))
    if stretch.start is :day(day) { batch.run_until(day, ahead) }
    at_start = copy batch.meter
    match stretch.end {
      :day(day) => batch.run_until(day, ahead)
      :ship => batch.run_until(last_of(batch.ship_day), ahead)
      :next_ship => batch.run_until(last_of(batch.next_ship_day), ahead)
    }

    for k in 0..some_numbers.size {
      before = match stretch.start {
        :day(_) => read_meter(at_start[k])
        :order_in_use(level) => max(level, read_meter(batch.meter_at_ship[k]))
      }

      after = if stretch.end is :ship { batch.meter_at_ship[k] } else { batch.meter[k] }
      burned.push(read_meter(after) - before)
    }
  }

  burned
}

fn last_of(days: [i32; lanes]) -> Size { days.max() else panic("a batch has lanes") }

// Each array holds one field of Luck, or one meter, for every lane. A lane with no winter keeps its
// zeros, and burns nothing.
data Batch {
  today: Size = 0,
  counter: [u32; lanes] = [0; lanes],
  spell: [F32; lanes] = [0.0; lanes],
  year_offset: [F32; lanes] = [0.0; lanes],
  heat_loss: [F32; lanes] = [0.0; lanes],
  base_load: [F32; lanes] = [0.0; lanes],
  ship_day: [i32; lanes] = [0; lanes],
  next_ship_day: [i32; lanes] = [0; lanes],
  meter: [F32; lanes] = [0.0; lanes],
  meter_at_ship: [F32; lanes] = [0.0; lanes],
}

fn Batch.new(used: Int, luck_in_lane: fn(Int) -> Luck) -> Batch {
  var batch = Batch {}
  for k in 0..used {
    luck = luck_in_lane(k)
    batch.counter[k] = luck.counter
    batch.spell[k] = luck.spell
    batch.year_offset[k] = luck.year_offset
    batch.heat_loss[k] = luck.heat_loss
    batch.base_load[k] = luck.base_load
    batch.ship_day[k] = luck.ship_day
    batch.next_ship_day[k] = luck.next_ship_day
  }

  batch
}

// The hot loop. A lane whose next ship has come keeps running with its meter stopped.
simd fn Batch.run_until(edit self, end: Size, ahead: Outlook) {
  require @today <= end <= ahead.days.size
  claim never allocates

  (persistence, shock_scale) = (F32(ahead.anomalies.persistence), ahead.shock_scale())
  (day_celsius, night_celsius) = (ahead.day_celsius, ahead.night_celsius)

  // Local rows stay in registers.
  var counter = @counter, spell = @spell, meter = @meter, meter_at_ship = @meter_at_ship
  for at in @today..end {
    (today, day) = (i32(at), ahead.days[at])
    closed_share = 1.0 - day.open_share
    for k in 0..lanes {
      counter[k] = counter[k] +% counter_step
      spell[k] = persistence * spell[k] + shock_scale * F32(shock(counter[k]))
      outside = day.mean + day.spread * (spell[k] + @year_offset[k])
      degree_days = day.open_share * degrees_below(day_celsius, outside)
        + closed_share * degrees_below(night_celsius, outside)
      tonight = meter[k] + (@base_load[k] + @heat_loss[k] * degree_days)
      meter[k] = if today < @next_ship_day[k] { tonight } else { meter[k] }
      meter_at_ship[k] = if today < @ship_day[k] { tonight } else { meter_at_ship[k] }
    }
  }

  (@counter, @spell, @meter, @meter_at_ship) = (counter, spell, meter, meter_at_ship)
  @today = end
}

// Scrambles the counter with the lowbias32 hash, and adds up the four bytes.
pub inline fn shock(counter: u32) -> i32 {
  var bits = (counter ^ (counter >> 16)) *% 0x7feb_352d
  bits = (bits ^ (bits >> 15)) *% 0x846c_a68b
  bits ^= bits >> 16
  sum = (bits & 0xff) + ((bits >> 8) & 0xff) + ((bits >> 16) & 0xff) + (bits >> 24)
  i32(sum) - mean_of_four_bytes
}

inline fn degrees_below(inside: F32, outside: F32) -> F32 {
  gap = inside - outside
  if gap > 0.0 { gap } else { 0.0 }
}

// A meter shows whole liters and keeps the fraction, so no fuel is lost to rounding day after day.
fn read_meter(meter: F32) -> Liters { i32(meter.to_int(0, max_liters) else fail TooMuchFuel {}) }

fn read_meters(row: [F32], edit readings: List<Liters>) {
  for meter in row { readings.push(read_meter(meter)) }
}
