import ./draws { block_size }
import ./heating
import ./made_up { date, true_outlook }
import ./risk { Percent }
import ./ship { DaysLate, Ship }
import ./winters

// Returns the largest error that any of the courses allows.
fn expect_estimates_within_errors(outlooks: [Outlook], warm: F32, seed: Int) -> F64 {
  var town = Town.new(outlooks[0]), largest = 0.0
  for ahead in outlooks {
    laid_out = Course.new(ahead, warm) else panic("it's ordinary")
    town.add(ahead, laid_out, laid_out.marks)
  }

  count = 40
  drawn = Draws.new(seed, List.filled_by(count, at => u32(at)))
  days = outlooks.map(ahead => ahead.demand.days.size).max() else 0
  var shocks = List.filled(days, [F32(0.0); block_size])
  var recent = [[F32(0.0); block_size]; max_leg_days]
  var meters = List.filled(outlooks.size * town.meters_each, [F32(0.0); block_size])
  drawn.fill_shocks(edit shocks)
  town.estimate(drawn, shocks, edit recent, edit meters)

  for school, ahead in outlooks {
    (laid_out, own) = (town.courses[school], meters[school * town.meters_each..])
    errors = laid_out.errors(F64(own[laid_out.at_next_ship].max() else 0.0))
    largest = max(largest, errors.max() else 0.0)
    truth = winters.simulate(ahead, count, seed)
    var marks = [
      (laid_out.at_ship, truth.at_ship),
      (laid_out.at_next_ship, truth.at_next_ship),
    ].map(pair => pair)
    for month, start in ahead.month_starts {
      marks.push((laid_out.at_day(start.day), truth.at_month_starts[month]))
    }

    // A meter only shows whole liters.
    for (mark, shown) in marks {
      for at, liters in shown {
        expect F64(liters) - errors[mark] <= F64(own[mark][at]) < F64(liters + 1) + errors[mark]
      }
    }
  }

  largest
}

test "an ordinary school's estimates are within a few liters, with or without the shortcuts" {
  outlooks =
    ["2027-06-17", "2027-08-01", "2027-09-10"].map(day => true_outlook(date(day), made_up.ship()))
  warm = each(course.rare_anomaly(outlooks[0]), 2.9, -20.0)
  expect expect_estimates_within_errors(outlooks, warm, 1) < 5.0
}

type Tenths = Int where 0 <= it <= 9

// The schools are large, so that their errors are far more than the liter that a meter hides.
test "any school's estimates are within its errors" (
  seed: Int,
  days_to_ship: u8,
  late_percent: Percent,
  max_days_late: DaysLate,
  persistence: Tenths,
  error: Tenths,
  spread: Tenths,
  night_celsius: i8,
) {
  start = date("2027-07-01")
  due = start.plus_days(days_to_ship) else panic("it's within a year")
  var ahead = true_outlook(start, Ship { due, late_percent, max_days_late })
  ahead.demand.anomalies.persistence = 0.98 * F64(persistence) / 9.0
  ahead.demand.heating = heating.Heating {
    heat_loss: 80.0,
    base_load: 700.0,
    error: F64(error) / 30.0,
  }

  ahead.demand.night_celsius = F32(night_celsius) / 4.0
  for edit day in ahead.demand.days { day.spread = F32(spread) }
  _ = expect_estimates_within_errors([ahead], course.rare_anomaly(ahead), seed)
}

test "a school whose estimates could overflow has no course" {
  var ahead = true_outlook(date("2027-07-01"), made_up.ship())
  ahead.demand.heating.heat_loss = each(1e30, 1e300, F64.nan())
  expect Course.new(ahead, 4.0) is none
}
