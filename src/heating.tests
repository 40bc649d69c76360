import random
import ./made_up { Days, date }

fn four_years() -> Days { made_up.weather("2023-07-01", "2027-06-30", seed: 2) }

fn fit_to(readings: [Reading], weather: Days) -> Fit {
  record = made_up.record(weather)
  fit(made_up.building(), readings, record, made_up.climate_of(record))
}

test "exact readings give the building's true numbers" {
  weather = four_years()
  found = fit_to(made_up.readings(weather, days_apart: each(1, 7, 30, 91)), weather).heating
  expect (found.heat_loss - 9.0).abs() < 0.01
  expect (found.base_load - 25.0).abs() < 0.1
  expect found.error < 0.001
}

test "a poor gauge shows as an error, which daily readings don't inflate" {
  weather = four_years()
  found = fit_to(made_up.readings(weather, each(1, 30), gauge_spread: 400.0), weather).heating
  expect (found.heat_loss - 9.0).abs() < 0.3
  expect 0.01 < found.error < 0.03
}

test "yearly readings put all of the fuel down to the cold" {
  weather = four_years()
  found = fit_to(made_up.readings(weather, days_apart: 365), weather).heating
  expect found.base_load == 0.0
  expect 9.5 < found.heat_loss < 10.2
}

test "a short gap in the weather is bridged, and a long one is skipped" {
  var weather = four_years()
  readings = made_up.readings(weather, days_apart: 30)
  weather.retain((day, _) => not (date("2023-07-02") <= day <= date("2023-07-04")))
  expect fit_to(readings, weather) is Fit { days_used: 1440, days_skipped: 0, .. }

  weather.retain((day, _) => day != date("2023-07-05"))
  expect fit_to(readings, weather) is Fit { days_used: 1410, days_skipped: 30, .. }
}

test "it takes four readings, four weeks apart" {
  weather = four_years()
  readings = made_up.readings(weather, days_apart: 28)
  expect fit_to(readings[..4], weather).days_used == 84
  expect fit_to(readings[..each(0, 1, 3)], weather) fails :too_few_readings
}

test "a stuck gauge doesn't make a building that needs no fuel" {
  weather = four_years()
  stuck =
    made_up.readings(weather, 30).map(reading => Reading { ..reading, level: 500, delivered: 0 })
  expect fit_to(stuck, weather) fails :no_heating
}

test "a school that burns most in summer isn't fitted to burn less than it did" {
  weather = four_years()
  readings = made_up.readings(weather, 30).map(reading => {
    Reading {
      ..reading,
      level: 500,
      delivered: if reading.date().month is 6..=8 { 3100 } else { 3000 },
    }
  })

  found = fit_to(readings, weather).heating
  var fitted = 0.0
  for day, outside in weather {
    if day >= readings[readings.size - 1].date() { break }
    fitted += found.base_load + found.heat_loss * made_up.building().degree_days(day, outside)
  }

  expect (fitted - F64(readings[1..].sum(reading => Int(reading.delivered)))).abs() < 1.0
}

const on_record = four_years()
const its_weather = made_up.record(on_record)
const its_climate = made_up.climate_of(its_weather)
const its_normal_cold = normal_daily_cold(made_up.building(), its_climate)

// How much more a normal year really burns than a fit says, and the fit's error, both as shares.
fn shortfall_and_error(readings: [Reading], extra_load: Int) -> (F64, F64) {
  loaded = made_up.with_extra_load(readings, extra_load)
  found = fit(made_up.building(), loaded, its_weather, its_climate).heating
  fitted = found.base_load + found.heat_loss * its_normal_cold
  ((25.0 + F64(extra_load) + 9.0 * its_normal_cold) / fitted - 1.0, found.error)
}

test "whatever seasons exact readings cover, what a fit leaves out shows as its error" (seed: Int) {
  var rng = random.new(seed)
  all = made_up.readings(on_record, days_apart: rng.between(28, 45))
  (count, extra_load) = (rng.between(4, 8), rng.below(300))
  for first in 0..=all.size - count {
    (shortfall, error) = shortfall_and_error(all[first..first + count], extra_load)
    expect shortfall < error + 0.005  // A reading is only exact to a liter.

    // An error that was always huge would waste fuel.
    expect error < shortfall.abs() + 0.05
  }
}

test "with a poor gauge, a fit to the cold months is seldom several errors too low" {
  var fits = 0, too_low = 0
  for days_apart in 28..=40 {
    all = made_up.readings(on_record, days_apart, gauge_spread: 400.0)
    for first in 0..=all.size - 5 {
      if all[first].date().month < 11 { continue }
      for extra_load in [0, 50, 100] {
        (shortfall, error) = shortfall_and_error(all[first..first + 5], extra_load)
        fits += 1
        too_low += Int(shortfall > 2.92 * error)
      }
    }
  }

  // Chance alone does that to one fit in 20, by Student's t for a line through four periods.
  expect too_low * 20 <= fits
}

fn month_of(daily_cold: F64, daily_liters: Int) -> Period {
  Period { days: 30, degree_days: 30.0 * daily_cold, liters: 30 * daily_liters }
}

// These errors were worked out by hand. The line is 100 liters, plus 10 for each degree.
test "a line is less sure the further a normal year is from its readings" {
  (normal_cold, error) = each((40.0, 0.0316), (20.0, 0.1269))
  periods = [month_of(30.0, 410), month_of(40.0, 480), month_of(50.0, 610)]
  found = fit_with_base_load(periods, normal_cold) else panic("it's a real building's line")
  expect (found.error - error).abs() < 0.0001
}

test "months that are equally cold may have burned nothing but base load, and no more" {
  periods = [month_of(45.0, 448), month_of(45.0, 452), month_of(each(45.0, 45.001), 450)]
  found = fit_heat_loss_alone(periods, 30.0) else panic("they burned fuel")
  expect (found.heat_loss * 30.0 * (1.0 + found.error) - 450.0).abs() < 0.1
}

// The plain way, which looks up each date.
fn plain_periods(
  building: Building,
  readings: [Reading],
  weather: Days,
  local: Climate,
) -> Periods {
  var periods = List<Period>(), pool = Period {}, days_skipped = 0
  for at in 1..readings.size {
    (earlier, later) = (readings[at - 1], readings[at])
    dates = earlier.date().through(later.date())
    days = dates[..dates.size - 1]
    if days.count(day => not weather.has(day)) * 100 > days.size * max_percent_missing {
      days_skipped += days.size
      continue
    }

    var degree_days = 0.0
    for day in days {
      (open, outside) = (building.open_share(day), weather.get(day) else local.normal(day).mean)
      degree_days += open * max(building.day_celsius - outside, 0.0)
        + (1.0 - open) * max(building.night_celsius - outside, 0.0)
    }

    pool.add(Period { days: days.size, degree_days, liters: burned_between(earlier, later) })
    if pool.days >= min_period_days { periods.push(replace(edit pool, Period {})) }
  }

  Periods { periods, pool, days_skipped }
}

test "the periods are the plain ones to the last bit, whatever is missing" (seed: Int) {
  var rng = random.new(seed), weather = four_years()
  taken = made_up.readings(weather, days_apart: rng.between(1, 100))
  readings = taken[rng.below(3)..]
  local = made_up.climate_of(made_up.record(weather))
  (first, last) = (19_500 + rng.below(200), 21_050 - rng.below(200))
  weather.retain((day, _) => first <= day.day_number() <= last and rng.chance(0.93))
  building = Building { ..made_up.building(), night_celsius: F64(rng.between(-10, 15)) }
  expect periods_of(building, readings, made_up.record(weather), local)
    == plain_periods(building, readings, weather, local)
}

// The plain way, which tries the latest readings in every number.
fn plain_recent(readings: [Reading], weather: [Daily]) -> (Size, Fit)? {
  for first in reverse 0..readings.size {
    found = fit(made_up.building(), readings[first..], weather, its_climate) catch _ { continue }
    if found.days_used >= 365 { return (first, found) }
  }

  none
}

// Any stretch of its weather may be missing, and its gauge may have stuck.
fn any_records(seed: Int) -> (List<Reading>, List<Daily>) {
  var rng = random.new(seed)
  (changed_on, stuck_on) = (rng.between(19_500, 21_000), rng.between(20_000, 22_500))
  taken = made_up.readings(on_record, days_apart: rng.between(5, 200), gauge_spread: 100.0)
  readings = made_up.with_old_thirst(taken, rng.between(50, 110), changed_on).map(reading => {
    if reading.day > stuck_on { Reading { ..reading, delivered: 0 } } else { reading }
  })

  (gap, gap_days) = (rng.between(19_500, 21_500), rng.below(600))
  (
    readings,
    its_weather.filter(daily => not (gap <= daily.day < gap + gap_days) and rng.chance(0.95)),
  )
}

test "recent readings are the fewest that can be fitted from 365 days" (seed: Int) {
  (readings, weather) = any_records(seed)
  expect fit_recent(made_up.building(), readings, weather, its_climate)
    == plain_recent(readings, weather)
}

test "a thirstier school has the fit that its recent readings alone would get" (seed: Int) {
  (readings, weather) = any_records(seed)
  found = current_fit(made_up.building(), readings, weather, its_climate) catch _ { return }
  since = found.recent_from else return
  recent = readings.filter(reading => reading.date() >= since)
  expect current_fit(made_up.building(), recent, weather, its_climate)
    == Fit { ..found, recent_from: none }
}

// It's -20 outside, and each reading is `days_apart` after the one before.
fn fit_of_burns(days_apart: Int, burns: [Int]) -> Fit {
  readings = List.filled_by(burns.size + 1, at => Reading {
    day: i32(20_000 + days_apart * at),
    level: 500,
    delivered: i32(if at == 0 { 0 } else { burns[at - 1] }),
  })

  weather = List.filled_by(2000, at => Daily.on(Date.from_day_number(20_000 + at), -20.0))
  current_fit(
    Building { ..made_up.building(), night_celsius: 21.0 },
    readings,
    weather,
    its_climate,
  )
}

test "a rise of exactly 5% over 365 days counts, and a liter less doesn't" {
  unit = each(60..90)
  before = List.filled(5, 95 * unit)
  expect fit_of_burns(73, before + List.filled(5, 105 * unit)).recent_from
    == Date.from_day_number(20_365)
  expect fit_of_burns(73, before + List.filled(4, 105 * unit) + [105 * unit - 1])
    is Fit { recent_from: none, days_used: 730, .. }
}

test "364 days aren't enough to be recent readings" {
  expect fit_of_burns(91, List.filled(8, 5000) + List.filled(4, 9000)).days_used == 455
  expect fit_of_burns(91, [1000, 9000, 9000, 9000]) is Fit { recent_from: none, days_used: 364, .. }
}
