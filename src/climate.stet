// Learns a community's seasons from its daily weather, and how long the cold lingers there.
import time { Date }
import ./calendar { DayOfYear, Years, days_in_leap_year }

// A little beyond the world's records, so that a code for "missing" such as -99 is refused.
pub type Celsius = F64 where -90.0 <= it <= 60.0

// One day's mean temperature, by the day's number.
pub data Daily { celsius: Celsius, day: i32 }

pub fn Daily.on(date: Date, celsius: Celsius) -> Daily {
  Daily { celsius, day: i32(date.day_number()) }
}

// Days may be missing, but none comes twice.
pub type Weather = List<Daily>

pub fn is_in_order(weather: [Daily]) -> Bool {
  every at in 1..weather.size { weather[at - 1].day < weather[at].day }
}

pub fn in_order(take weather: Weather) -> Weather {
  var sorted = weather
  if not is_in_order(sorted) { sorted.sort_by_int(daily => daily.day) }
  sorted
}

// The mean and the standard deviation of the temperature at one time of year.
pub data Normal { mean: F64, spread: F64 }

// A day's anomaly is its distance from normal, counted in spreads. It's the sum of a spell, which
// fades over days, and an offset that makes the whole year colder or milder.
pub data Anomalies {
  persistence: F64,  // the share of a spell that's left the next day
  spell_spread: F64,
  year_spread: F64,
}

pub data Climate { normals: List<Normal>, anomalies: Anomalies } where normals.size == days_in_year

pub type TooLittleWeather = near(month: time.Month) | scattered

TooLittleWeather is Shown {
  fn text(self) -> Text {
    match self {
      :near(month) =>
        "it needs two years of daily weather, and has less around {time.month_names[month - 1]}"
      :scattered => "it needs daily weather, and has only scattered days"
    }
  }
}

const days_in_year = days_in_leap_year

// A normal is taken from the days this near to its own, in every year.
const half_window = 15

// Two years fill a window with 62 days. This allows for gaps, but not for a single year.
const min_window_days = 50

// Days this far apart are alike because of their year, and not because of a spell.
const min_year_lag = 15
const max_year_lag = 120

// A spell has to fade, or it would be a year's offset.
const max_persistence = 0.98

pub fn Climate.normal(self, date: Date) -> Normal { @normals[slot(date)] }

// The part of a fit that can fail. `finish` does the rest.
pub type Study {
  normals: List<Normal>,
  series: Series,
  pairs_next_day: Int,
  pairs_months_apart: Int,
}

// The days may be in any order, which decides how their sums are rounded.
pub fn Study.new(weather: [Daily]) -> Study {
  normals = fit_normals(weather)
  series = if is_in_order(weather) {
    Series.new(weather, normals)
  } else {
    Series.new(in_order(weather), normals)
  }

  pairs_next_day = series.count_pairs(1, 1)
  pairs_months_apart = series.count_pairs(min_year_lag, max_year_lag)
  if pairs_next_day == 0 or pairs_months_apart == 0 { fail TooLittleWeather.scattered }
  Study { normals, series, pairs_next_day, pairs_months_apart }
}

// Most of a fit is one long sum, in which each addition waits for the last. So this many
// communities take no longer than one.
pub const fitted_together = 4

pub fn finish(studies: [Study]) -> List<Climate> {
  require studies.size <= fitted_together

  next_day = sum_of_pairs(studies, 1, 1)
  months_apart = sum_of_pairs(studies, min_year_lag, max_year_lag)
  List.filled_by(studies.size, at => {
    study = studies[at]
    anomalies = fit_anomalies(
      next_day[at] / F64(study.pairs_next_day),
      months_apart[at] / F64(study.pairs_months_apart),
      study.series.days.size,
    )

    Climate { normals: study.normals, anomalies }
  })
}

fn slot(date: Date) -> Int { date.day_of_year() - 1 }

// Day 730 is the first of 1972, a leap year.
fn month_of_slot(at: Int) -> time.Month { Date.from_day_number(730 + at).month }

fn fit_normals(weather: [Daily]) -> List<Normal> {
  var years = Years.new(), on_day = [0; days_in_year]
  for daily in weather { on_day[years.day_of_year(daily.day)] += 1 }
  counts = List.filled_by(days_in_year, at => {
    var count = 0
    for offset in -half_window..=half_window {
      count += on_day[(at + offset).floor_mod(days_in_year)]
    }

    count
  })

  if counts.find_min_by(count => count) is some(at) and counts[at] < min_window_days {
    fail TooLittleWeather.near(month_of_slot(at))
  }

  means = seasonal_means(weather, counts, (_, celsius) => celsius)
  variances = seasonal_means(weather, counts, (at, celsius) => (celsius - means[at]).powi(2))
  List.filled_by(days_in_year, at => Normal { mean: means[at], spread: variances[at].sqrt() })
}

// For each day of the year, the mean of `value` over its window.
simd fn seasonal_means(
  weather: [Daily],
  counts: [Int],
  value: fn(DayOfYear, F64) -> F64,
) -> List<F64> {
  var years = Years.new(), sums = [0.0; days_in_year]
  for daily in weather {
    center = years.day_of_year(daily.day)
    amount = value(center, daily.celsius)
    if half_window <= center < days_in_year - half_window {
      for at in 0..=2 * half_window { sums[center - half_window + at] += amount }
    } else {
      for edit sum in sums[(center - half_window).floor_mod(days_in_year)..] { sum += amount }
      for edit sum in sums[..(center + half_window) % days_in_year + 1] { sum += amount }
    }
  }

  List.filled_by(days_in_year, at => sums[at] / F64(counts[at]))
}

// Winters run from July to June. This is the first day of the one after this day's.
fn next_winter(day: time.DayNumber) -> Int {
  date = Date.from_day_number(day)
  july = Date.of(date.year + Int(date.month >= 7), 7, 1) else return Int.max_value()
  july.day_number()
}

// The days in order, each one's anomaly, and where each winter's days end.
data Series { days: List<i32>, sizes: List<F64>, winter_ends: List<Size> }

fn Series.new(weather: [Daily], normals: [Normal]) -> Series {
  var years = Years.new()
  sizes = weather.map(daily => {
    normal = normals[years.day_of_year(daily.day)]
    if normal.spread > 0.0 { (daily.celsius - normal.mean) / normal.spread } else { 0.0 }
  })

  days = weather.map(daily => daily.day)
  var winter_ends = List<Size>(), start = 0
  while days.get(start) is some(first) {
    end = next_winter(first)
    start = days.partition_point(day => day < end)
    winter_ends.push(start)
  }

  Series { days, sizes, winter_ends }
}

// The positions of the days of one of its winters, which has none if the record ends before it.
fn Series.winter(self, number: Size) -> (Size, Size) {
  end = @winter_ends.get(number) else return (0, 0)
  (@winter_ends.get(number - 1) else 0, end)
}

// It's given how alike two days of one winter are, if they're a day apart, and if they're months
// apart.
fn fit_anomalies(next_day: F64, months_apart: F64, days: Size) -> Anomalies {
  // By chance, an estimate can fall outside the range of what it estimates.
  year_share = months_apart.clamp(0.0, max_persistence)
  persistence = ((next_day - year_share) / (1.0 - year_share)).clamp(0.0, max_persistence)

  years = max(F64(days) / 365.25, 2.0)
  Anomalies {
    persistence,
    spell_spread: (1.0 - year_share).sqrt(),
    year_spread: cautious_year_spread(year_share, persistence, years),
  }
}

// A few years on record may happen to be alike, so this adds one standard error to the share of the
// variance that was seen between them. The normals also lean toward those years, so a new year
// strays further than they did. Both allowances fade as the record grows.
fn cautious_year_spread(year_share: F64, persistence: F64, years: F64) -> F64 {
  variance_of_yearly_mean = year_share + (1.0 + persistence) / (1.0 - persistence) / 365.25
  standard_error = variance_of_yearly_mean * (2.0 / (years - 1.0)).sqrt()
  ((year_share + standard_error) * (years + 1.0) / (years - 1.0)).sqrt()
}

// A pair is two days of one winter that are from `min_lag` to `max_lag` days apart.
fn Series.count_pairs(self, min_lag: Int, max_lag: Int) -> Int {
  var pairs = 0
  for number in 0..@winter_ends.size {
    (start, end) = @winter(number)
    days = @days[start..end]
    var too_near = 0, near_enough = 0
    for day in days {
      while too_near < days.size and days[too_near] < day + min_lag { too_near += 1 }
      while near_enough < days.size and days[near_enough] <= day + max_lag { near_enough += 1 }
      pairs += near_enough - too_near
    }
  }

  pairs
}

// Adds up the products of each pair's anomalies, with one study in each lane. A missing day has an
// anomaly of zero, which leaves a sum exactly as it was.
simd fn sum_of_pairs(studies: [Study], min_lag: Size, max_lag: Size) -> [F64; fitted_together] {
  var sums = [0.0; fitted_together]
  for number in 0..(studies.map(study => study.series.winter_ends.size).max() else 0) {
    var winter = [[0.0; fitted_together]; days_in_year]
    for lane, study in studies {
      Series { days, sizes, .. } = study.series
      (start, end) = study.series.winter(number)
      for at in start..end { winter[days[at] - days[start]][lane] = sizes[at] }
    }

    for at in 0..days_in_year - min_lag {
      earlier = winter[at]
      for later in winter[at + min_lag..min(at + max_lag + 1, days_in_year)] {
        for lane in 0..fitted_together { sums[lane] += earlier[lane] * later[lane] }
      }
    }
  }

  sums
}
