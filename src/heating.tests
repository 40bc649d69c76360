import ./made_up { date }

fn four_years() -> Weather { made_up.weather("2023-07-01", "2027-06-30", seed: 2) }

fn fit_to(readings: [Reading], weather: Weather) -> Fit {
  fit(made_up.building(), readings, weather, climate.fit(weather))
}

test "exact readings give the building's true numbers" {
  weather = four_years()
  found = fit_to(made_up.readings(weather, days_apart: each(1, 7, 30, 91)), weather).heating
  expect (found.heat_loss - 9.0).abs() < 0.01
  expect (found.base_load - 25.0).abs() < 0.1
  expect found.error < 0.001
}

test "a poor gauge shows as an error, which daily readings don't inflate" {
  weather = four_years()
  found = fit_to(made_up.readings(weather, each(1, 30), gauge_spread: 400.0), weather).heating
  expect (found.heat_loss - 9.0).abs() < 0.3
  expect 0.01 < found.error < 0.03
}

test "yearly readings put all of the fuel down to the cold" {
  weather = four_years()
  found = fit_to(made_up.readings(weather, days_apart: 365), weather).heating
  expect found.base_load == 0.0
  expect 9.5 < found.heat_loss < 10.2
}

test "a short gap in the weather is bridged, and a long one is skipped" {
  var weather = four_years()
  readings = made_up.readings(weather, days_apart: 30)
  weather.retain((day, _) => not (date("2023-07-02") <= day <= date("2023-07-04")))
  expect fit_to(readings, weather) is Fit { days_used: 1440, days_skipped: 0, .. }

  weather.retain((day, _) => day != date("2023-07-05"))
  expect fit_to(readings, weather) is Fit { days_used: 1410, days_skipped: 30, .. }
}

test "it takes four readings, four weeks apart" {
  weather = four_years()
  readings = made_up.readings(weather, days_apart: 28)
  expect fit_to(readings[..4], weather).days_used == 84
  expect fit_to(readings[..each(0, 1, 3)], weather) fails :too_few_readings
}

test "a stuck gauge doesn't make a building that needs no fuel" {
  weather = four_years()
  stuck =
    made_up.readings(weather, 30).map(reading => Reading { ..reading, level: 500, delivered: 0 })
  expect fit_to(stuck, weather) fails :no_heating
}

test "a school that burns most in summer isn't fitted to burn less than it did" {
  weather = four_years()
  readings = made_up.readings(weather, 30).map(reading => {
    Reading {
      ..reading,
      level: 500,
      delivered: if reading.date.month is 6..=8 { 3100 } else { 3000 },
    }
  })

  found = fit_to(readings, weather).heating
  var fitted = 0.0
  for day, outside in weather {
    if day >= readings[readings.size - 1].date { break }
    fitted += found.base_load + found.heat_loss * made_up.building().degree_days(day, outside)
  }

  expect (fitted - F64(readings[1..].sum(reading => Int(reading.delivered)))).abs() < 1.0
}
