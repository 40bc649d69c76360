import ./made_up { date }

test "the fit finds the seasons, the spells and the difference between years" {
  climate = fit(made_up.weather("1997-07-01", "2027-06-30", seed: 1))
  for day in [date("2028-01-30"), date("2028-04-30"), date("2028-07-30"), date("2028-12-31")] {
    expect (climate.normal(day).mean - made_up.normal_celsius(day)).abs() < 1.5
    expect (climate.normal(day).spread - 5.2).abs() < 0.8
  }

  expect (climate.anomalies.persistence - 0.8).abs() < 0.03
  expect (climate.anomalies.year_spread - 1.5 / 5.2).abs() < 0.1
}

test "spells alone aren't taken for a difference between years" {
  weather = made_up.weather("1997-07-01", "2027-06-30", seed: 1, year_spread: 0.0)
  expect fit(weather).anomalies.year_spread < 0.15
}

test "weather that never changes has no spread" {
  days = date("2025-01-01").through(date("2026-12-31"))
  climate = fit(Map.of(days, day => (day, Celsius(-20.0))))
  expect climate.normals.all(normal => normal == Normal { mean: -20.0, spread: 0.0 })
  expect climate.anomalies.persistence == 0.0 and climate.anomalies.spell_spread == 1.0
  expect climate.anomalies.year_spread.to_fixed(3) == "0.108"  // the allowance for a short record
}

test "one year can't show how winters differ" {
  expect fit(made_up.weather("2026-01-01", "2026-12-31", seed: 1)) fails :near(_)
}

test "a month that's missing from every year is named" {
  var weather = made_up.weather("2022-01-01", "2026-12-31", seed: 1)
  weather.retain((day, _) => day.month != 3)
  expect fit(weather) fails :near(3)
}

test "every other day can't show how long a spell lasts" {
  var weather = made_up.weather("2022-01-01", "2026-12-31", seed: 1)
  weather.retain((day, _) => day.day_number() % 2 == 0)
  expect fit(weather) fails :scattered
}

test "a few years that happen to be alike don't rule out a cold one" {
  weather = made_up.weather("2022-07-01", "2027-06-30", seed: each(1, 8))
  expect fit(weather).anomalies.year_spread > 0.1
}
