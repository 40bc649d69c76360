// Learns a community's seasons from its daily weather, and how long the cold lingers there.
import time { Date }
import ./calendar { DayOfYear, Years, days_in_leap_year }

// A little beyond the world's records, so that a code for "missing" such as -99 is refused.
pub type Celsius = F64 where -90.0 <= it <= 60.0

// One day's mean temperature, by the day's number.
pub data Daily { celsius: Celsius, day: i32 }

pub fn Daily.on(date: Date, celsius: Celsius) -> Daily {
  Daily { celsius, day: i32(date.day_number()) }
}

// Days may be missing, but none comes twice.
pub type Weather = List<Daily>

pub fn is_in_order(weather: [Daily]) -> Bool {
  every at in 1..weather.size { weather[at - 1].day < weather[at].day }
}

pub fn in_order(take weather: Weather) -> Weather {
  var sorted = weather
  if not is_in_order(sorted) { sorted.sort_by_int(daily => daily.day) }
  sorted
}

// The mean and the standard deviation of the temperature at one time of year.
pub data Normal { mean: F64, spread: F64 }

// A day's anomaly is its distance from normal, counted in spreads. It's the sum of a spell, which
// fades over days, and an offset that makes the whole year colder or milder.
pub data Anomalies {
  persistence: F64,  // the share of a spell that's left the next day
  spell_spread: F64,
  year_spread: F64,
}

pub data Climate { normals: List<Normal>, anomalies: Anomalies } where normals.size == days_in_year

pub type TooLittleWeather = near(month: time.Month) | scattered

TooLittleWeather is Shown {
  fn text(self) -> Text {
    match self {
      :near(month) =>
        "it needs two years of daily weather, and has less around {time.month_names[month - 1]}"
      :scattered => "it needs daily weather, and has only scattered days"
    }
  }
}

const days_in_year = days_in_leap_year

// A normal is taken from the days this near to its own, in every year.
const half_window = 15

// Two years fill a window with 62 days. This allows for gaps, but not for a single year.
const min_window_days = 50

// Days this far apart are alike because of their year, and not because of a spell.
const min_year_lag = 15
const max_year_lag = 120

// A spell has to fade, or it would be a year's offset.
const max_persistence = 0.98

pub fn Climate.normal(self, date: Date) -> Normal { @normals[slot(date)] }

// The days may be in any order, which decides how their sums are rounded.
pub fn fit(weather: [Daily]) -> Climate {
  normals = fit_normals(weather)
  series = if is_in_order(weather) {
    Series.new(weather, normals)
  } else {
    Series.new(in_order(weather), normals)
  }

  Climate { anomalies: fit_anomalies(series), normals }
}

fn slot(date: Date) -> Int { date.day_of_year() - 1 }

// Day 730 is the first of 1972, a leap year.
fn month_of_slot(at: Int) -> time.Month { Date.from_day_number(730 + at).month }

fn fit_normals(weather: [Daily]) -> List<Normal> {
  var years = Years.new(), on_day = [0; days_in_year]
  for daily in weather { on_day[years.day_of_year(daily.day)] += 1 }
  counts = List.filled_by(days_in_year, at => {
    var count = 0
    for offset in -half_window..=half_window {
      count += on_day[(at + offset).floor_mod(days_in_year)]
    }

    count
  })

  if counts.find_min_by(count => count) is some(at) and counts[at] < min_window_days {
    fail TooLittleWeather.near(month_of_slot(at))
  }

  means = seasonal_means(weather, counts, (_, celsius) => celsius)
  variances = seasonal_means(weather, counts, (at, celsius) => (celsius - means[at]).powi(2))
  List.filled_by(days_in_year, at => Normal { mean: means[at], spread: variances[at].sqrt() })
}

// For each day of the year, the mean of `value` over its window.
fn seasonal_means(weather: [Daily], counts: [Int], value: fn(DayOfYear, F64) -> F64) -> List<F64> {
  var years = Years.new(), sums = [0.0; days_in_year]
  for daily in weather {
    center = years.day_of_year(daily.day)
    amount = value(center, daily.celsius)
    if half_window <= center < days_in_year - half_window {
      for at in 0..=2 * half_window { sums[center - half_window + at] += amount }
    } else {
      for offset in -half_window..=half_window {
        sums[(center + offset).floor_mod(days_in_year)] += amount
      }
    }
  }

  List.filled_by(days_in_year, at => sums[at] / F64(counts[at]))
}

// Winters run from July to June. This is the first day of the one after this day's.
fn next_winter(day: time.DayNumber) -> Int {
  date = Date.from_day_number(day)
  july = Date.of(date.year + Int(date.month >= 7), 7, 1) else return Int.max_value()
  july.day_number()
}

// The days in order, and each one's anomaly.
data Series { days: List<i32>, sizes: List<F64> }

fn Series.new(weather: [Daily], normals: [Normal]) -> Series {
  var years = Years.new()
  sizes = weather.map(daily => {
    normal = normals[years.day_of_year(daily.day)]
    if normal.spread > 0.0 { (daily.celsius - normal.mean) / normal.spread } else { 0.0 }
  })

  Series { days: weather.map(daily => daily.day), sizes }
}

fn fit_anomalies(series: Series) -> Anomalies {
  next_day = correlation(series, 1, 1) else fail TooLittleWeather.scattered
  months_apart =
    correlation(series, min_year_lag, max_year_lag) else fail TooLittleWeather.scattered

  // By chance, an estimate can fall outside the range of what it estimates.
  year_share = months_apart.clamp(0.0, max_persistence)
  persistence = ((next_day - year_share) / (1.0 - year_share)).clamp(0.0, max_persistence)

  years = max(F64(series.days.size) / 365.25, 2.0)
  Anomalies {
    persistence,
    spell_spread: (1.0 - year_share).sqrt(),
    year_spread: cautious_year_spread(year_share, persistence, years),
  }
}

// A few years on record may happen to be alike, so this adds one standard error to the share of the
// variance that was seen between them. The normals also lean toward those years, so a new year
// strays further than they did. Both allowances fade as the record grows.
fn cautious_year_spread(year_share: F64, persistence: F64, years: F64) -> F64 {
  variance_of_yearly_mean = year_share + (1.0 + persistence) / (1.0 - persistence) / 365.25
  standard_error = variance_of_yearly_mean * (2.0 / (years - 1.0)).sqrt()
  ((year_share + standard_error) * (years + 1.0) / (years - 1.0)).sqrt()
}

// How alike two days of one winter are, if they're from `min_lag` to `max_lag` days apart. Returns
// none if there's no such pair.
fn correlation(series: Series, min_lag: Int, max_lag: Int) -> F64? {
  Series { days, sizes } = series
  var sum = 0.0, pairs = 0, first = 0, end = 0, winter_end = Int.min_value()
  for at, day in days {
    // This day pairs with those from `first` up to `end`.
    if day >= winter_end { winter_end = next_winter(day) }
    while end < days.size and days[end] <= day + max_lag and days[end] < winter_end { end += 1 }
    while first < end and days[first] < day + min_lag { first += 1 }
    for later in sizes[first..end] { sum += sizes[at] * later }
    pairs += end - first
  }

  if pairs == 0 { none } else { sum / F64(pairs) }
}
