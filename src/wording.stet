// The words and rows that both reports print.
import time { Date }
import ./caution { error_percent }
import ./fuel { Liters, Lot, Tank }
import ./heating { Fit }
import ./risk { Percent, Risk }
import ./settings { Settings }

pub fn liters(amount: Liters) -> Text { Int(amount).with_commas() }

pub fn percent(share: Percent) -> Text { "{share.text().without_trailing_zeros()}%" }

// No number of simulated winters can show that a risk is zero.
pub fn stated(found: Risk) -> Text {
  if found.short == 0 { "none seen" } else { "{found.percent()}%" }
}

pub fn in_lots(lot: Lot) -> Text {
  if lot > 1 { ", in lots of {lot.with_commas()} L" } else { "" }
}

pub fn winters_simulated(settings: Settings) -> Text {
  "Winters simulated for each school: {settings.winters.with_commas()} (seed {settings.seed})\n"
    + too_few_winters(settings)
}

// A risk that rests on fewer short winters than this is mostly chance.
const min_short_winters = 10

fn too_few_winters(settings: Settings) -> Str {
  smallest = min(settings.tolerance, settings.warning_tolerance)
  if settings.winters * smallest.units >= min_short_winters * 10_000 { return "" }
  "That's too few to measure so small a risk, so the true risk may be well above it.\n"
}

// The liters that are wanted may fit, and yet not the whole lots that they come in.
pub fn lack_of_room(wanted: Liters, tank: Tank, settings: Settings) -> Text {
  more = Int(wanted).round_up(settings.lot) - tank.free_space()
  "a {percent(settings.tolerance)} risk takes {more.with_commas()} L more than the free space"
}

pub fn building_rows(tank: Tank, read_on: Date, fit: Fit) -> List<List<Text>> {
  skipped = if fit.days_skipped > 0 { " ({fit.days_skipped} more lack weather)" } else { "" }
  (heat_loss, base_load) = (fit.heating.heat_loss.to_fixed(2), fit.heating.base_load.to_fixed(0))
  [
    ["Tank", "{liters(tank.level)} of {liters(tank.capacity)} L on {read_on}"],
    ["Heat loss", "{heat_loss} L a degree-day, plus {base_load} L a day"],
    ["Fit", "{error_percent(fit)}% error, from {fit.days_used} days of readings{skipped}"],
  ]
}
