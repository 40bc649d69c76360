import ./heating { Heating }

test "a fit is poor from the error that's printed as 10.0%" {
  (error, shown, is_cautioned) = each(
    (0.0, "0.0", false),
    (0.0994999, "9.9", false),
    (0.0995001, "10.0", true),
    (0.1, "10.0", true),
    (1.5, "150.0", true),
    (F64.infinity(), "Infinity", true),
  )
  fitted = Heating { heat_loss: 9.0, base_load: 0.0, error }
  fit = Fit { heating: fitted, days_used: 365, days_skipped: 0 }
  expect error_percent(fit) == shown
  expect cautions(Basis { fit, days_of_weather: 3650 })
    == if is_cautioned { [:poor_fit] } else { [] }
}
