// What lies ahead of one school, from its latest reading until next year's ship, and the luck that
// makes each simulated winter different. Days are counted from that reading.
import random
import time { Date }
import ./climate { Anomalies, Climate }
import ./heating { Building, Heating }
import ./risk { Percent }

// However late this year's ship is, it comes before next year's.
pub type DaysLate = Int where 0 <= it <= 364

// The calendar has to have room for next year's ship to be late.
pub type DueDate = Date where it.year <= 9997, "must be before the year 9998"

// Next year's ship is due on the same date, and is as likely to be late.
pub data Ship { due: DueDate, late_percent: Percent, max_days_late: DaysLate }

pub fn Ship.next_due(self) -> Date { @due.plus_months(12) else panic("a DueDate leaves room") }

// A short delay is likelier than a long one.
fn Ship.draw_delay(self, edit rng: random.Rng) -> DaysLate {
  if @max_days_late == 0 or rng.below(10_000) >= @late_percent.units { return 0 }
  1 + min(rng.below(@max_days_late), rng.below(@max_days_late))
}

pub data Day { mean: F32, spread: F32, open_share: F32 }

pub data MonthStart { date: Date, day: Size }

pub data Outlook {
  days: List<Day>,                 // enough for the latest that next year's ship can be
  month_starts: List<MonthStart>,  // those after the reading, and before next year's ship is due
  ship: Ship,
  due_day: Size,
  next_due_day: Size,
  day_celsius: F32,
  night_celsius: F32,
  heating: Heating,
  anomalies: Anomalies,
}

pub fn Outlook.new(
  start: Date,
  ship: Ship,
  building: Building,
  fitted: Heating,
  local: Climate,
) -> Outlook {
  require start <= ship.due

  next_due_day = time.days_between(start, ship.next_due())
  var days = List<Day>(), month_starts = List<MonthStart>()
  for day in 0..next_due_day + ship.max_days_late {
    date = start.plus_days(day) else panic("a DueDate leaves room")
    normal = local.normal(date)
    open_share = F32(building.open_share(date))
    days.push(Day { mean: F32(normal.mean), spread: F32(normal.spread), open_share })
    if date.day == 1 and 0 < day < next_due_day { month_starts.push(MonthStart { date, day }) }
  }

  Outlook {
    days,
    month_starts,
    ship,
    due_day: time.days_between(start, ship.due),
    next_due_day,
    day_celsius: F32(building.day_celsius),
    night_celsius: F32(building.night_celsius),
    heating: fitted,
    anomalies: local.anomalies,
  }
}

// A day's shock to the spell is the sum of four random bytes, which is close to a bell curve.
pub const mean_of_four_bytes = 510
const variance_of_four_bytes = 4.0 * (256.0 * 256.0 - 1.0) / 12.0

// The size of shock that makes up for a spell's fading, so that its spread stays the same.
pub fn Outlook.shock_scale(self) -> F32 {
  faded = 1.0 - @anomalies.persistence.powi(2)
  F32(@anomalies.spell_spread * (faded / variance_of_four_bytes).sqrt())
}

// All that's drawn once for a winter. A ship unloads at the start of its day.
pub data Luck {
  counter: u32,  // where this winter's daily shocks start
  spell: F32,
  year_offset: F32,
  heat_loss: F32,
  base_load: F32,
  ship_day: i32,
  next_ship_day: i32,
}

// A winter's luck depends only on the seed and its number, and not on which lane runs it.
pub fn Outlook.luck(self, seed: Int, winter: Int) -> Luck {
  var rng = random.stream(seed, winter)
  (spell, year) = rng.normal32_pair()
  (misfit, _) = rng.normal32_pair()

  // The building may burn more or less than its fit says, but it can't make fuel.
  thirst = max(1.0 + F32(@heating.error) * misfit, 0.0)
  Luck {
    counter: u32(rng.next() >> 32),
    spell: F32(@anomalies.spell_spread) * spell,
    year_offset: F32(@anomalies.year_spread) * year,
    heat_loss: F32(@heating.heat_loss) * thirst,
    base_load: F32(@heating.base_load) * thirst,
    ship_day: i32(@due_day + @ship.draw_delay(edit rng)),
    next_ship_day: i32(@next_due_day + @ship.draw_delay(edit rng)),
  }
}
