// Says why a school's figures may be rougher than they look, in either report.
import time { Date }
import ./heating { Fit }
import ./school { Basis }

pub type Caution = little_weather | few_readings | poor_fit | thirstier(Date)

pub fn Caution.message(self) -> Text {
  match self {
    :little_weather =>
      "under 10 years of weather, so the true risk may be well above the stated one"
    :few_readings => "under a year of readings, so the true risk may be well above the stated one"
    :poor_fit => "the fit is poor, so check the readings before ordering"
    :thirstier(since) => "it burns more than it used to, so readings before {since} aren't used"
  }
}

const enough_days_of_weather = 3650
const enough_days_of_readings = 365
const poor_error_percent = 10.0

pub fn cautions(basis: Basis) -> List<Caution> {
  Basis { fit, days_of_weather } = basis
  var found = List<Caution>()
  if days_of_weather < enough_days_of_weather { found.push(:little_weather) }
  if fit.days_used < enough_days_of_readings { found.push(:few_readings) }
  if is_poor(fit) { found.push(:poor_fit) }
  if fit.recent_from is some(since) { found.push(:thirstier(since)) }
  found
}

// It goes by the error as it's printed, so that 9.96% counts as 10.0%.
fn is_poor(fit: Fit) -> Bool {
  not (error_percent(fit).to_float() is some(shown) and shown < poor_error_percent)
}

pub fn error_percent(fit: Fit) -> Text { (100.0 * fit.heating.error).to_fixed(1) }
