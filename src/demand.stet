// All that settles how much one school burns from its latest reading on, whichever ship it awaits,
// and the luck that makes each simulated winter different. Days are counted from that reading.
import random
import time { Date }
import ./climate { Anomalies, Climate }
import ./heating { Building, Heating }

pub data Day { mean: F32, spread: F32, open_share: F32 } where 0.0 <= open_share <= 1.0

pub data Demand {
  days: List<Day>,
  day_celsius: F32,
  night_celsius: F32,
  heating: Heating,
  anomalies: Anomalies,
}

pub spec fn date_after(start: Date, days: Int) -> Date {
  time.date_of_epoch_day(time.epoch_day(start) + days)
}

fn day_on(date: Date, building: Building, local: Climate) -> Day {
  normal = local.normal(date)
  open_share = F32(building.open_share(date))
  Day { mean: F32(normal.mean), spread: F32(normal.spread), open_share }
}

// It has this building's thermostat and fit, and this climate's spells. Each day has the weather
// and the timetable of its own date.
pub spec fn Demand.is_for(
  self,
  start: Date,
  building: Building,
  fitted: Heating,
  local: Climate,
) -> Bool {
  identical(@day_celsius, F32(building.day_celsius))
    and identical(@night_celsius, F32(building.night_celsius))
    and identical(@heating, fitted)
    and identical(@anomalies, local.anomalies)
    and every day, today in @days {
      identical(today, day_on(date_after(start, day), building, local))
    }
}

pub fn Demand.new(
  start: Date,
  days: Size,
  building: Building,
  fitted: Heating,
  local: Climate,
) -> Demand {
  claim result.days.size == days and result.is_for(start, building, fitted, local)

  Demand {
    days: List.filled_by(days, day => {
      day_on(start.plus_days(day) else panic("a DueDate leaves room"), building, local)
    }),
    day_celsius: F32(building.day_celsius),
    night_celsius: F32(building.night_celsius),
    heating: fitted,
    anomalies: local.anomalies,
  }
}

// A day's shock to the spell is the sum of four random bytes, which is close to a bell curve.
pub const mean_of_four_bytes = 510
const variance_of_four_bytes = 4.0 * (256.0 * 256.0 - 1.0) / 12.0

// The size of shock that makes up for a spell's fading, so that its spread stays the same.
pub fn Demand.shock_scale(self) -> F32 {
  faded = 1.0 - @anomalies.persistence.powi(2)
  F32(@anomalies.spell_spread * (faded / variance_of_four_bytes).sqrt())
}

// All that's drawn once for a winter. A ship unloads at the start of its day.
pub data Luck {
  counter: u32,  // where this winter's daily shocks start
  spell: F32,
  year_offset: F32,
  heat_loss: F32,
  base_load: F32,
  ship_day: i32 = 0,
  next_ship_day: i32 = 0,
} where 0 <= ship_day <= next_ship_day

// Draws a winter's weather and thirst, and leaves its ships to the caller.
pub inline fn Demand.draw_luck(self, edit rng: random.Rng) -> Luck {
  claim not (result.heat_loss < 0.0) and not (result.base_load < 0.0)

  (spell, year) = rng.normal32_pair()
  (misfit, _) = rng.normal32_pair()

  // The building may burn more or less than its fit says, but it can't make fuel.
  thirst = max(1.0 + F32(@heating.error) * misfit, 0.0)
  proof scaling_keeps_sign(@heating.heat_loss, 1.0 + F32(@heating.error) * misfit)
  Luck {
    counter: u32(rng.next() >> 32),
    spell: F32(@anomalies.spell_spread) * spell,
    year_offset: F32(@anomalies.year_spread) * year,
    heat_loss: F32(@heating.heat_loss) * thirst,
    base_load: F32(@heating.base_load) * thirst,
  }
}

proof fn scaling_keeps_sign(amount: F64, factor: F32) {
  require not (amount < 0.0)
  claim not (F32(amount) * max(factor, 0.0) < 0.0)
}
