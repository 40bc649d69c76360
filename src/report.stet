// Writes the plans for people to read: every order first, and then a page for each school.
import parallel
import time { Date }
import unicode
import ./fuel { Liters, Lot, Tank }
import ./heating { Fit }
import ./order { Order }
import ./plan { Month, Plan, Site }
import ./risk { Percent, Risk }
import ./settings { Settings }

pub fn write(sites: [Site], plans: [Plan], settings: Settings) -> Text {
  require plans.size == sites.size

  var text = summary(sites, plans, settings)
  for one in parallel.filled_by(sites.size, at => page(sites[at], plans[at], settings)) {
    text.add("\n\n{one}")
  }

  text
}

fn summary(sites: [Site], plans: [Plan], settings: Settings) -> Text {
  var rows: List<List<Text>> = [["School", "Order", "Free space", "Risk before ship", "Risk after"]]
  for at, site in sites {
    placed = plans[at].order
    var row: List<Text> = [
      site.name,
      liters(placed.liters),
      liters(site.tank.free_space()),
      stated(placed.risk_before_ship),
      stated(placed.risk_after_ship),
    ]
    var flags = List<Str>()
    if not alerts(placed, site.tank, settings).is_empty() { flags.push("AT RISK") }
    if not cautions(site.fit, site.days_of_weather).is_empty() { flags.push("CAUTION") }
    if not flags.is_empty() { row.push(flags.join(", ")) }
    rows.push(row)
  }

  rows.push(["Total", plans.sum(made => Int(made.order.liters)).with_commas()])
  "Fuel orders in liters, tolerating a {percent(settings.tolerance)} risk of running short"
    + "{in_lots(settings.lot)}\n{winters_simulated(settings)}\n"
    + unicode.format_table(rows, [:left, :right, :right, :right, :right])
}

pub fn in_lots(lot: Lot) -> Text {
  if lot > 1 { ", in lots of {lot.with_commas()} L" } else { "" }
}

pub fn winters_simulated(settings: Settings) -> Text {
  "Winters simulated for each school: {settings.winters.with_commas()} (seed {settings.seed})\n"
    + too_few_winters(settings)
}

// A risk that rests on fewer short winters than this is mostly chance.
const min_short_winters = 10

fn too_few_winters(settings: Settings) -> Str {
  smallest = min(settings.tolerance, settings.warning_tolerance)
  if settings.winters * smallest.units >= min_short_winters * 10_000 { return "" }
  "That's too few to measure so small a risk, so the true risk may be well above it.\n"
}

// Says why each risk that's above the tolerance couldn't be brought within it.
fn alerts(placed: Order, tank: Tank, settings: Settings) -> List<Text> {
  var lines = List<Text>()
  if placed.risk_before_ship.percent() > settings.tolerance {
    lines.push("the tank may run dry before the ship comes, whatever is ordered")
  }

  if placed.wanted > placed.liters { lines.push(lack_of_room(placed.wanted, tank, settings)) }

  lines
}

// The liters that are wanted may fit, and yet not the whole lots that they come in.
pub fn lack_of_room(wanted: Liters, tank: Tank, settings: Settings) -> Text {
  more = Int(wanted).round_up(settings.lot) - tank.free_space()
  "a {percent(settings.tolerance)} risk takes {more.with_commas()} L more than the free space"
}

pub type Caution = little_weather | few_readings | poor_fit | thirstier(Date)

pub fn Caution.message(self) -> Text {
  match self {
    :little_weather =>
      "under 10 years of weather, so the true risk may be well above the stated one"
    :few_readings => "under a year of readings, so the true risk may be well above the stated one"
    :poor_fit => "the fit is poor, so check the readings before ordering"
    :thirstier(since) => "it burns more than it used to, so readings before {since} aren't used"
  }
}

const enough_days_of_weather = 3650
const enough_days_of_readings = 365
const poor_error_percent = 10.0

// Says why a school's figures may be rougher than they look.
pub fn cautions(fit: Fit, days_of_weather: Size) -> List<Caution> {
  var found = List<Caution>()
  if days_of_weather < enough_days_of_weather { found.push(:little_weather) }
  if fit.days_used < enough_days_of_readings { found.push(:few_readings) }
  if is_poor(fit) { found.push(:poor_fit) }
  if fit.recent_from is some(since) { found.push(:thirstier(since)) }
  found
}

// It goes by the error as it's printed, so that 9.96% counts as 10.0%.
fn is_poor(fit: Fit) -> Bool {
  not (error_percent(fit).to_float() is some(shown) and shown < poor_error_percent)
}

fn error_percent(fit: Fit) -> Text { (100.0 * fit.heating.error).to_fixed(1) }

fn page(site: Site, made: Plan, settings: Settings) -> Text {
  "{facts(site, made, settings)}\n{balances(made)}\n"
    + "Raise a warning below these levels, where the risk passes {percent(settings.warning_tolerance)}.\n"
    + warning_levels(made.months, site.tank.capacity)
}

fn facts(site: Site, made: Plan, settings: Settings) -> Text {
  (fit, placed) = (site.fit, made.order)
  var rows: List<List<Text>> = [
    ["School", site.name],
    ["Order", "{liters(placed.liters)} L, on the ship that's due {site.ahead.ship.due}"],
  ]
  rows.append(building_rows(site.tank, site.ahead.read_on, fit))
  rows.push([
    "Risk",
    "{stated(placed.risk_before_ship)} before the ship, {stated(placed.risk_after_ship)} after",
  ])
  for alert in alerts(placed, site.tank, settings) { rows.push(["AT RISK", alert]) }
  for caution in cautions(fit, site.days_of_weather) { rows.push(["CAUTION", caution.message()]) }
  unicode.format_table(rows, [])
}

pub fn building_rows(tank: Tank, read_on: Date, fit: Fit) -> List<List<Text>> {
  skipped = if fit.days_skipped > 0 { " ({fit.days_skipped} more lack weather)" } else { "" }
  (heat_loss, base_load) = (fit.heating.heat_loss.to_fixed(2), fit.heating.base_load.to_fixed(0))
  [
    ["Tank", "{liters(tank.level)} of {liters(tank.capacity)} L on {read_on}"],
    ["Heat loss", "{heat_loss} L a degree-day, plus {base_load} L a day"],
    ["Fit", "{error_percent(fit)}% error, from {fit.days_used} days of readings{skipped}"],
  ]
}

fn balances(made: Plan) -> Text {
  var rows: List<List<Text>> = [
    ["Winter", "In tank", "+ Order", "+ Emergency", "- Burned", "= Left"],
  ]
  for (sample, books) in made.balances {
    amounts = [books.opening, books.delivered, books.emergency, books.burned, books.closing]
    var row: List<Text> = [sample.title]
    for amount in amounts { row.push(liters(amount)) }
    rows.push(row)
  }

  unicode.format_table(rows, [:left, :right, :right, :right, :right, :right])
}

fn warning_levels(months: [Month], capacity: Liters) -> Text {
  var rows: List<List<Text>> = [["Date", "Warn below", "Typical", "To last until"]]
  for month in months {
    until = if month.is_before_ship { "this ship" } else { "the next ship" }
    var row: List<Text> = [
      "{month.date}",
      liters(month.warn_below),
      liters(month.typical_level),
      until,
    ]
    if month.warn_below > capacity {
      row.push("even a full tank is too low")
    } else if month.warn_below > month.typical_level {
      row.push("expect a warning")
    }

    rows.push(row)
  }

  unicode.format_table(rows, [:left, :right, :right])
}

pub fn liters(amount: Liters) -> Text { Int(amount).with_commas() }

pub fn percent(share: Percent) -> Text { "{share.text().without_trailing_zeros()}%" }

// No number of simulated winters can show that a risk is zero.
pub fn stated(found: Risk) -> Text {
  if found.short == 0 { "none seen" } else { "{found.percent()}%" }
}
