// Learns a community's seasons from its daily weather, and how long the cold lingers there.
import time { Date }

// A little beyond the world's records, so that a code for "missing" such as -99 is refused.
pub type Celsius = F64 where -90.0 <= it <= 60.0

// Each day's mean temperature. Days may be missing.
pub type Weather = Map<Date, Celsius>

// The mean and the standard deviation of the temperature at one time of year.
pub data Normal { mean: F64, spread: F64 }

// A day's anomaly is its distance from normal, counted in spreads. It's the sum of a spell, which
// fades over days, and an offset that makes the whole year colder or milder.
pub data Anomalies {
  persistence: F64,  // the share of a spell that's left the next day
  spell_spread: F64,
  year_spread: F64,
}

pub data Climate { normals: List<Normal>, anomalies: Anomalies } where normals.size == days_in_year

pub type TooLittleWeather = near(month: time.Month) | scattered

TooLittleWeather is Shown {
  fn text(self) -> Text {
    match self {
      :near(month) =>
        "it needs two years of daily weather, and has less around {time.month_names[month - 1]}"
      :scattered => "it needs daily weather, and has only scattered days"
    }
  }
}

const days_in_year = 366

// A normal is taken from the days this near to its own, in every year.
const half_window = 15

// Two years fill a window with 62 days. This allows for gaps, but not for a single year.
const min_window_days = 50

// Days this far apart are alike because of their year, and not because of a spell.
const min_year_lag = 15
const max_year_lag = 120

// A spell has to fade, or it would be a year's offset.
const max_persistence = 0.98

pub fn Climate.normal(self, date: Date) -> Normal { @normals[slot(date)] }

pub fn fit(weather: Weather) -> Climate {
  normals = fit_normals(weather)
  Climate { anomalies: fit_anomalies(weather, normals), normals }
}

fn slot(date: Date) -> Int { date.day_of_year() - 1 }

// Day 730 is the first of 1972, a leap year.
fn month_of_slot(at: Int) -> time.Month { Date.from_day_number(730 + at).month }

fn fit_normals(weather: Weather) -> List<Normal> {
  means = seasonal_means(weather, (_, celsius) => celsius)
  variances = seasonal_means(weather, (date, celsius) => (celsius - means[slot(date)]).powi(2))
  List.filled_by(days_in_year, at => Normal { mean: means[at], spread: variances[at].sqrt() })
}

// For each day of the year, the mean of `value` over its window.
fn seasonal_means(weather: Weather, value: fn(Date, F64) -> F64) -> List<F64> {
  var sums = [0.0; days_in_year], counts = [0; days_in_year]
  for date, celsius in weather {
    (center, amount) = (slot(date), value(date, celsius))
    for offset in -half_window..=half_window {
      at = (center + offset).floor_mod(days_in_year)
      sums[at] += amount
      counts[at] += 1
    }
  }

  if counts.find_min_by(count => count) is some(at) and counts[at] < min_window_days {
    fail TooLittleWeather.near(month_of_slot(at))
  }

  List.filled_by(days_in_year, at => sums[at] / F64(counts[at]))
}

// Winters run from July to June, and are numbered by the year that they start in.
fn winter_of(date: Date) -> Int {
  if date.month >= 7 { date.year } else { date.year - 1 }
}

data Anomaly { day: Int, winter: Int, size: F64 }

fn fit_anomalies(weather: Weather, normals: [Normal]) -> Anomalies {
  var series = weather.map((date, celsius) => {
    normal = normals[slot(date)]
    size = if normal.spread > 0.0 { (celsius - normal.mean) / normal.spread } else { 0.0 }
    Anomaly { day: date.day_number(), winter: winter_of(date), size }
  })

  series.sort_by_int(anomaly => anomaly.day)

  next_day = correlation(series, 1, 1) else fail TooLittleWeather.scattered
  months_apart =
    correlation(series, min_year_lag, max_year_lag) else fail TooLittleWeather.scattered

  // By chance, an estimate can fall outside the range of what it estimates.
  year_share = months_apart.clamp(0.0, max_persistence)
  persistence = ((next_day - year_share) / (1.0 - year_share)).clamp(0.0, max_persistence)

  years = max(F64(weather.size) / 365.25, 2.0)
  Anomalies {
    persistence,
    spell_spread: (1.0 - year_share).sqrt(),
    year_spread: cautious_year_spread(year_share, persistence, years),
  }
}

// A few years on record may happen to be alike, so this adds one standard error to the share of the
// variance that was seen between them. The normals also lean toward those years, so a new year
// strays further than they did. Both allowances fade as the record grows.
fn cautious_year_spread(year_share: F64, persistence: F64, years: F64) -> F64 {
  variance_of_yearly_mean = year_share + (1.0 + persistence) / (1.0 - persistence) / 365.25
  standard_error = variance_of_yearly_mean * (2.0 / (years - 1.0)).sqrt()
  ((year_share + standard_error) * (years + 1.0) / (years - 1.0)).sqrt()
}

// How alike two days of one winter are, if they're from `min_lag` to `max_lag` days apart. Returns
// none if there's no such pair.
fn correlation(series: [Anomaly], min_lag: Int, max_lag: Int) -> F64? {
  var sum = 0.0, pairs = 0
  for at, earlier in series {
    for later in series[at + 1..] {
      lag = later.day - earlier.day
      if lag > max_lag or later.winter != earlier.winter { break }
      if lag < min_lag { continue }
      sum += earlier.size * later.size
      pairs += 1
    }
  }

  if pairs == 0 { none } else { sum / F64(pairs) }
}
