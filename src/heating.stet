// Fits a building's heat loss to its past fuel readings, by least squares:
//
//     liters a day = base load + heat loss * degree-days
import time { Date }
import ./calendar { Years }
import ./climate { Celsius, Climate, Daily }
import ./fuel { Liters }
import ./timetable { Session }

// The thermostat is at `day_celsius` during the sessions, and is set back at all other times.
pub data Building { day_celsius: Celsius, night_celsius: Celsius, sessions: List<Session> }

// The tank's level at the start of a day, and the fuel that was put in since the reading before.
// It has the day's number, since a Date is six times the size.
pub data Reading { day: i32, level: Liters, delivered: Liters }

pub fn Reading.on(date: Date, level: Liters, delivered: Liters) -> Reading {
  Reading { day: i32(date.day_number()), level, delivered }
}

pub fn Reading.date(self) -> Date { Date.from_day_number(@day) }

pub data Heating {
  heat_loss: F64,  // liters for each degree-day
  base_load: F64,  // liters a day in any weather, as for hot water
  error: F64,      // the standard error of a year's burn, as a share of it
} where not (heat_loss < 0.0 or base_load < 0.0)

fn Heating.daily_liters(self, daily_cold: F64) -> F64 { @base_load + @heat_loss * daily_cold }

pub data Fit {
  heating: Heating,
  days_used: Int,
  days_skipped: Int,          // they lie between readings, but had too little weather to be used
  recent_from: Date? = none,  // the first reading that's used, if the older ones burned too little
}

pub table Unfit    | message: Str {
  too_few_readings | "it needs four readings at least four weeks apart, with the weather between them"
  no_heating       | "its readings show no fuel burned in cold weather"
}

// Readings that are closer than this are pooled, or the gauge's error would drown what was burned.
const min_period_days = 28

// Two periods settle the two unknowns, and it takes a third to see the error.
const min_periods = 3

// Between two readings, normal weather may stand in for this share of the days.
const max_percent_missing = 10

// The base load can only be told from heat loss if the periods differ by about this many degrees.
const min_seasonal_spread = 3.0

// A school's recent readings are the fewest of its latest that can be fitted from this many days.
const min_recent_days = 365

// They're used alone if they burn 5% more. Rounding mustn't hide a rise of exactly that.
const min_rise = 1.05 - 1e-9

pub fn Building.open_share(self, date: Date) -> F64 {
  F64(timetable.open_hours(@sessions, date)) / 24.0
}

fn Building.degree_days(self, date: Date, outside: F64) -> F64 {
  @degree_days_if_open(@open_share(date), outside)
}

inline fn Building.degree_days_if_open(self, share: F64, outside: F64) -> F64 {
  share * degrees_below(@day_celsius, outside)
    + (1.0 - share) * degrees_below(@night_celsius, outside)
}

inline fn degrees_below(inside: F64, outside: F64) -> F64 {
  gap = inside - outside
  if gap > 0.0 { gap } else { 0.0 }
}

// This can be a little below zero, since a gauge isn't exact.
pub fn burned_between(earlier: Reading, later: Reading) -> Int {
  earlier.level + later.delivered - later.level
}

data Period { days: Int = 0, degree_days: F64 = 0.0, liters: Int = 0 }

fn Period.add(edit self, other: Period) {
  @days += other.days
  @degree_days += other.degree_days
  @liters += other.liters
}

fn Period.daily_cold(self) -> F64 { @degree_days / F64(@days) }
fn Period.daily_liters(self) -> F64 { F64(@liters) / F64(@days) }

inline fn lacks_weather(days: Int, days_known: Int) -> Bool {
  (days - days_known) * 100 > days * max_percent_missing
}

// The periods that are long enough, the days that are left over after them, and the days skipped.
data Periods { periods: List<Period>, pool: Period, days_skipped: Int }

simd fn periods_of(
  building: Building,
  readings: [Reading],
  weather: [Daily],
  local: Climate,
) -> Periods {
  hours = timetable.Table.new(building.sessions)
  var periods = List<Period>(), pool = Period {}, days_skipped = 0, years = Years.new(), next = 0
  for at in 1..readings.size {
    (earlier, later) = (readings[at - 1], readings[at])
    (start, end) = (Int(earlier.day), Int(later.day))
    days = end - start

    // Its weather runs from `next` for `known` days.
    if at == 1 { next = weather.partition_point(daily => daily.day < start) }
    known = weather[next..].first_items(days).count(daily => daily.day < end)
    if lacks_weather(days, known) {
      days_skipped += days
      next += known
      continue
    }

    var degree_days = 0.0, weekday = calendar.weekday(start)
    for day in start..end {
      var outside = 0.0
      if weather.get(next) is some(daily) and daily.day == day {
        outside = daily.celsius
        next += 1
      } else {
        outside = local.normals[years.day_of_year(day)].mean
      }

      open_share = F64(hours.open_hours(years.day_of_leap_year(day), weekday)) / 24.0
      degree_days += building.degree_days_if_open(open_share, outside)
      weekday = if weekday == 6 { 0 } else { weekday + 1 }
    }

    pool.add(Period { days, degree_days, liters: burned_between(earlier, later) })
    if pool.days >= min_period_days { periods.push(replace(edit pool, Period {})) }
  }

  Periods { periods, pool, days_skipped }
}

// The fit that both reports go by. It's that of all the readings, unless the school burns more than
// it used to.
pub fn current_fit(
  building: Building,
  readings: [Reading],
  weather: [Daily],
  local: Climate,
) -> Fit {
  // Either no reading is left out, or just those before the date that's given.
  claim if succeeds {
    match result.recent_from {
      none => fit(building, readings, weather, local) returns whole and identical(result, whole)
      some(day) => any first in 0..readings.size {
        readings[first].date() == day
          and fit(building, readings[first..], weather, local) returns recent
          and identical(result, Fit { ..recent, recent_from: day })
      }
    }
  }

  // allow(slow-guard): the order of the readings is checked once for each school.
  whole = fit(building, readings, weather, local)
  (first, recent) = fit_recent(building, readings, weather, local) else return whole
  cold = normal_daily_cold(building, local)
  if recent.heating.daily_liters(cold) >= min_rise * whole.heating.daily_liters(cold) {
    Fit { ..recent, recent_from: readings[first].date() }
  } else {
    whole
  }
}

// Returns where the recent readings start, and their fit.
fn fit_recent(
  building: Building,
  readings: [Reading],
  weather: [Daily],
  local: Climate,
) -> (Size, Fit)? {
  claim if result is some((first, recent)) {
    first < readings.size
      and fit(building, readings[first..], weather, local) returns own
      and identical(recent, own)
  }

  // Trying a fit from every reading would be slow after years with no weather, or with a stuck
  // gauge. So it's only tried once there are enough days, and some fuel was burned in them.
  var days_used = 0, has_burned = false
  for first in reverse 0..readings.size - 1 {
    (earlier, later) = (readings[first], readings[first + 1])
    days = Int(later.day) - earlier.day
    known = weather.partition_point(daily => daily.day < later.day)
      - weather.partition_point(daily => daily.day < earlier.day)
    if lacks_weather(days, known) { continue }
    days_used += days
    has_burned = has_burned or burned_between(earlier, later) > 0
    if days_used < min_recent_days or not has_burned { continue }

    // allow(slow-guard): checking the order of the readings takes less than fitting them.
    recent = fit(building, readings[first..], weather, local) catch Unfit(_) { continue }
    return (first, recent)
  }

  none
}

// The weather has to be in order too.
fn fit(building: Building, readings: [Reading], weather: [Daily], local: Climate) -> Fit {
  require every at in 1..readings.size { readings[at - 1].day < readings[at].day }

  found = periods_of(building, readings, weather, local)
  (pool, days_skipped) = (found.pool, found.days_skipped)
  var periods = take found.periods
  if periods.size < min_periods { fail Unfit.too_few_readings }
  periods[periods.size - 1].add(pool)

  normal_cold = normal_daily_cold(building, local)
  heating = fit_with_base_load(periods, normal_cold)
    else fit_heat_loss_alone(periods, normal_cold)
    else fail Unfit.no_heating
  Fit { heating, days_used: periods.sum(period => period.days), days_skipped }
}

// The degree-days of an average day, in a year of normal weather. Any year's calendar will do.
fn normal_daily_cold(building: Building, local: Climate) -> F64 {
  var total = 0.0
  for number in 0..365 {
    day = Date.from_day_number(number)
    total += building.degree_days(day, local.normal(day).mean)
  }

  total / 365.0
}

// A long period says more than a short one, so each counts once for each of its days.
fn sum_over_days(periods: [Period], value: fn(Period) -> F64) -> F64 {
  var total = 0.0
  for period in periods { total += F64(period.days) * value(period) }
  total
}

fn squared_misses(periods: [Period], heat_loss: F64, base_load: F64) -> F64 {
  sum_over_days(periods, p => (p.daily_liters() - base_load - heat_loss * p.daily_cold()).powi(2))
}

// The line that best fits the periods, whether or not a real building could give it.
data Line {
  heat_loss: F64,
  base_load: F64,
  noise: F64,  // the variance of a day's burn about it
  days: F64,
  mean_cold: F64,
  squares: F64,  // of each day's distance from `mean_cold`
}

// Returns none if the periods are all just as cold.
fn best_line(periods: [Period]) -> Line? {
  days = sum_over_days(periods, _ => 1.0)
  mean_cold = sum_over_days(periods, p => p.daily_cold()) / days
  mean_liters = sum_over_days(periods, p => p.daily_liters()) / days
  squares = sum_over_days(periods, p => (p.daily_cold() - mean_cold).powi(2))
  if squares <= 0.0 { return none }

  heat_loss = sum_over_days(periods, p => (p.daily_cold() - mean_cold) * p.daily_liters()) / squares
  base_load = mean_liters - heat_loss * mean_cold
  noise = squared_misses(periods, heat_loss, base_load) / F64(periods.size - 2)
  Line { heat_loss, base_load, noise, days, mean_cold, squares }
}

// Returns none if the periods are too alike, or if no real building would give their line.
fn fit_with_base_load(periods: [Period], normal_cold: F64) -> Heating? {
  Line { heat_loss, base_load, noise, days, mean_cold, squares } = try best_line(periods)
  if (squares / days).sqrt() < min_seasonal_spread { return none }

  normal_liters = base_load + heat_loss * normal_cold
  if heat_loss <= 0.0 or base_load < 0.0 or normal_liters <= 0.0 { return none }

  // A new year has noise of its own, and the line's height and slope are both uncertain.
  variance = noise * (1.0 / 365.0 + 1.0 / days + (normal_cold - mean_cold).powi(2) / squares)
  Heating { heat_loss, base_load, error: variance.sqrt() / normal_liters }
}

// Puts all of the fuel down to the cold.
fn fit_heat_loss_alone(periods: [Period], normal_cold: F64) -> Heating? {
  squares = sum_over_days(periods, p => p.daily_cold().powi(2))
  products = sum_over_days(periods, p => p.daily_cold() * p.daily_liters())
  if squares <= 0.0 or products <= 0.0 or normal_cold <= 0.0 { return none }

  // The best line through zero can add up to less fuel than the school really burned.
  total_ratio =
    sum_over_days(periods, p => p.daily_liters()) / sum_over_days(periods, p => p.daily_cold())
  heat_loss = max(products / squares, total_ratio)
  noise = squared_misses(periods, heat_loss, 0.0) / F64(periods.size - 1)

  // That the line goes through zero is a guess. It costs little in weather like the readings', but
  // a winter's readings say nothing of the hot water that's still needed in summer.
  mean_cold = sum_over_days(periods, p => p.daily_cold()) / sum_over_days(periods, _ => 1.0)
  unseen = unseen_liters(periods, heat_loss, normal_cold - mean_cold)
  variance = noise * (1.0 / 365.0 + normal_cold.powi(2) / squares) + unseen.powi(2)
  Heating { heat_loss, base_load: 0.0, error: variance.sqrt() / (heat_loss * normal_cold) }
}

// How much more than `heat_loss` says a day may burn, if it's this many degrees colder than the
// periods were. It's one standard error, from the slope that they suggest and the doubt in that.
fn unseen_liters(periods: [Period], heat_loss: F64, colder: F64) -> F64 {
  // Periods that are nearly alike suggest any slope at all, so it's taken to be out by no more than
  // all of itself. A milder day then saves nothing.
  most = heat_loss * colder.abs()
  line = best_line(periods) else return most
  suggested = max((line.heat_loss - heat_loss) * colder, 0.0)
  doubt = (line.noise / line.squares).sqrt() * colder
  min(suggested.hypot(doubt), most)
}
