import random
import ./made_up { Days, date }

fn fit_to(days: Days) -> Climate { made_up.climate_of(made_up.record(days)) }

test "the fit finds the seasons, the spells and the difference between years" {
  climate = fit_to(made_up.weather("1997-07-01", "2027-06-30", seed: 1))
  for day in [date("2028-01-30"), date("2028-04-30"), date("2028-07-30"), date("2028-12-31")] {
    expect (climate.normal(day).mean - made_up.normal_celsius(day)).abs() < 1.5
    expect (climate.normal(day).spread - 5.2).abs() < 0.8
  }

  expect (climate.anomalies.persistence - 0.8).abs() < 0.03
  expect (climate.anomalies.year_spread - 1.5 / 5.2).abs() < 0.1
}

test "spells alone aren't taken for a difference between years" {
  weather = made_up.weather("1997-07-01", "2027-06-30", seed: 1, year_spread: 0.0)
  expect fit_to(weather).anomalies.year_spread < 0.15
}

test "weather that never changes has no spread" {
  days = date("2025-01-01").through(date("2026-12-31"))
  climate = fit_to(Map.of(days, day => (day, Celsius(-20.0))))
  expect climate.normals.all(normal => normal == Normal { mean: -20.0, spread: 0.0 })
  expect climate.anomalies.persistence == 0.0 and climate.anomalies.spell_spread == 1.0
  expect climate.anomalies.year_spread.to_fixed(3) == "0.108"  // the allowance for a short record
}

test "one year can't show how winters differ" {
  expect fit_to(made_up.weather("2026-01-01", "2026-12-31", seed: 1)) fails :near(_)
}

test "a month that's missing from every year is named" {
  var weather = made_up.weather("2022-01-01", "2026-12-31", seed: 1)
  weather.retain((day, _) => day.month != 3)
  expect fit_to(weather) fails :near(3)
}

test "every other day can't show how long a spell lasts" {
  var weather = made_up.weather("2022-01-01", "2026-12-31", seed: 1)
  weather.retain((day, _) => day.day_number() % 2 == 0)
  expect fit_to(weather) fails :scattered
}

test "a few years that happen to be alike don't rule out a cold one" {
  weather = made_up.weather("2022-07-01", "2027-06-30", seed: each(1, 8))
  expect fit_to(weather).anomalies.year_spread > 0.1
}

// The plain fit, which goes by dates. The real one has to round each sum as this does.
fn plain_normals(weather: Days) -> List<Normal> {
  means = plain_means(weather, (_, celsius) => celsius)
  variances = plain_means(weather, (date, celsius) => (celsius - means[slot(date)]).powi(2))
  List.filled_by(days_in_year, at => Normal { mean: means[at], spread: variances[at].sqrt() })
}

fn plain_means(weather: Days, value: fn(Date, F64) -> F64) -> List<F64> {
  var sums = [0.0; days_in_year], counts = [0; days_in_year]
  for date, celsius in weather {
    (center, amount) = (slot(date), value(date, celsius))
    for offset in -half_window..=half_window {
      at = (center + offset).floor_mod(days_in_year)
      sums[at] += amount
      counts[at] += 1
    }
  }

  if counts.find_min_by(count => count) is some(at) and counts[at] < min_window_days {
    fail TooLittleWeather.near(month_of_slot(at))
  }

  List.filled_by(days_in_year, at => sums[at] / F64(counts[at]))
}

fn winter_of(date: Date) -> Int {
  if date.month >= 7 { date.year } else { date.year - 1 }
}

data Anomaly { day: Int, winter: Int, size: F64 }

fn plain_series(weather: Days, normals: [Normal]) -> List<Anomaly> {
  var series = weather.map((date, celsius) => {
    normal = normals[slot(date)]
    size = if normal.spread > 0.0 { (celsius - normal.mean) / normal.spread } else { 0.0 }
    Anomaly { day: date.day_number(), winter: winter_of(date), size }
  })

  series.sort_by_int(anomaly => anomaly.day)
  series
}

fn plain_correlation(series: [Anomaly], min_lag: Int, max_lag: Int) -> F64? {
  var sum = 0.0, pairs = 0
  for at, earlier in series {
    for later in series[at + 1..] {
      lag = later.day - earlier.day
      if lag > max_lag or later.winter != earlier.winter { break }
      if lag < min_lag { continue }
      sum += earlier.size * later.size
      pairs += 1
    }
  }

  if pairs == 0 { none } else { sum / F64(pairs) }
}

fn patchy_weather(edit rng: random.Rng) -> Days {
  first_year = rng.choice([0, 1898, 2022, 9995]) else panic("it has choices")
  last_year = first_year + rng.between(3, 4)
  var entries = made_up.weather(
    "{first_year.zero_pad(4)}-01-01",
    "{last_year.zero_pad(4)}-12-31",
    rng.below(99),
  ).map((day, celsius) => (day, celsius))
  gap = rng.below(1200)
  entries.remove_range(gap, gap + rng.below(200))
  entries.retain(_ => rng.chance(0.9))
  if rng.chance(0.5) { rng.shuffle(edit entries) }
  Map.of_pairs(entries)
}

test "the fits are the plain one's to the last bit, with gaps and in any order" (seed: Int) {
  var rng = random.new(seed)
  records = List.filled_by(rng.between(1, fitted_together), _ => patchy_weather(edit rng))
  expected = records.map(days => {
    normals = plain_normals(days)
    series = plain_series(days, normals)
    next_day = plain_correlation(series, 1, 1) else panic("it has pairs")
    months_apart = plain_correlation(series, min_year_lag, max_year_lag) else panic("it has pairs")
    Climate { normals, anomalies: fit_anomalies(next_day, months_apart, days.size) }
  })

  expect finish(records.map(days => Study.new(made_up.record(days)))) == expected
}
