import ./made_up { date }

test "each risk above the tolerance gets an alert" {
  (within, above) = (Risk { short: 15, winters: 1000 }, Risk { short: 16, winters: 1000 })
  safe = Order { liters: 500, wanted: 500, risk_before_ship: within, risk_after_ship: within }
  tank = Tank { capacity: 600, level: 100 }
  settings = Settings { tolerance: 1.5, warning_tolerance: 10, winters: 1000, seed: 1 }
  expect alerts(safe, tank, settings).is_empty()
  expect alerts(Order { ..safe, risk_before_ship: above }, tank, settings)
    == ["the tank may run dry before the ship comes, whatever is ordered"]
  expect alerts(Order { ..safe, wanted: 2000, risk_after_ship: above }, tank, settings)
    == ["a 1.5% risk takes 1,500 L more than the free space"]
}

test "a warning level that a school is unlikely to keep is pointed out" {
  (warn_below, ending) =
    each((i32(50), "this ship"), (51, "a warning"), (100, "a warning"), (101, "too low"))
  month = Month { date: date("2027-08-01"), is_before_ship: true, warn_below, typical_level: 50 }
  expect warning_levels([month], 100).ends_with("{ending}\n")
}

test "the report says when there are too few winters for a tolerance" {
  enough = Settings { tolerance: 1, warning_tolerance: 10, winters: 1000, seed: 1 }
  expect not summary([], [], enough).contains("too few")
  expect summary([], [], Settings { ..enough, winters: 999 }).contains("too few")
  expect summary([], [], Settings { ..enough, warning_tolerance: 0 }).contains("too few")
}
