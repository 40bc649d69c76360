// Writes the plans for people to read: every order first, and then a page for each school.
import parallel
import unicode
import ./caution { cautions }
import ./fuel { Liters, Tank }
import ./order { Order }
import ./plan { Month, Plan, Site }
import ./risk { Risk }
import ./settings { Settings }
import ./wording {
  building_rows, in_lots, lack_of_room, liters, percent, stated, winters_simulated,
}

pub fn write(sites: [Site], plans: [Plan], settings: Settings) -> Text {
  require plans.size == sites.size

  var text = summary(sites, plans, settings)
  for one in parallel.filled_by(sites.size, at => page(sites[at], plans[at], settings)) {
    text.add("\n\n{one}")
  }

  text
}

fn summary(sites: [Site], plans: [Plan], settings: Settings) -> Text {
  var rows: List<List<Text>> = [["School", "Order", "Free space", "Risk before ship", "Risk after"]]
  for at, site in sites {
    placed = plans[at].order
    var row: List<Text> = [
      site.name,
      liters(placed.liters),
      liters(site.tank.free_space()),
      stated(placed.risk_before_ship),
      stated(placed.risk_after_ship),
    ]
    var flags = List<Str>()
    if not alerts(placed, site.tank, settings).is_empty() { flags.push("AT RISK") }
    if not cautions(site.basis).is_empty() { flags.push("CAUTION") }
    if not flags.is_empty() { row.push(flags.join(", ")) }
    rows.push(row)
  }

  rows.push(["Total", plans.sum(made => Int(made.order.liters)).with_commas()])
  "Fuel orders in liters, tolerating a {percent(settings.tolerance)} risk of running short"
    + "{in_lots(settings.lot)}\n{winters_simulated(settings)}\n"
    + unicode.format_table(rows, [:left, :right, :right, :right, :right])
}

// Says why each risk that's above the tolerance couldn't be brought within it.
fn alerts(placed: Order, tank: Tank, settings: Settings) -> List<Text> {
  var lines = List<Text>()
  if placed.risk_before_ship.percent() > settings.tolerance {
    lines.push("the tank may run dry before the ship comes, whatever is ordered")
  }

  if placed.wanted > placed.liters { lines.push(lack_of_room(placed.wanted, tank, settings)) }

  lines
}

fn page(site: Site, made: Plan, settings: Settings) -> Text {
  "{facts(site, made, settings)}\n{balances(made)}\n"
    + "Raise a warning below these levels, where the risk passes {percent(settings.warning_tolerance)}.\n"
    + warning_levels(made.months, site.tank.capacity)
}

fn facts(site: Site, made: Plan, settings: Settings) -> Text {
  placed = made.order
  var rows: List<List<Text>> = [
    ["School", site.name],
    ["Order", "{liters(placed.liters)} L, on the ship that's due {site.ahead.ship.due}"],
  ]
  rows.append(building_rows(site.tank, site.ahead.read_on, site.basis.fit))
  rows.push([
    "Risk",
    "{stated(placed.risk_before_ship)} before the ship, {stated(placed.risk_after_ship)} after",
  ])
  for alert in alerts(placed, site.tank, settings) { rows.push(["AT RISK", alert]) }
  for caution in cautions(site.basis) { rows.push(["CAUTION", caution.message()]) }
  unicode.format_table(rows, [])
}

fn balances(made: Plan) -> Text {
  var rows: List<List<Text>> = [
    ["Winter", "In tank", "+ Order", "+ Emergency", "- Burned", "= Left"],
  ]
  for (sample, books) in made.balances {
    amounts = [books.opening, books.delivered, books.emergency, books.burned, books.closing]
    var row: List<Text> = [sample.title]
    for amount in amounts { row.push(liters(amount)) }
    rows.push(row)
  }

  unicode.format_table(rows, [:left, :right, :right, :right, :right, :right])
}

fn warning_levels(months: [Month], capacity: Liters) -> Text {
  var rows: List<List<Text>> = [["Date", "Warn below", "Typical", "To last until"]]
  for month in months {
    until = if month.is_before_ship { "this ship" } else { "the next ship" }
    var row: List<Text> = [
      "{month.date}",
      liters(month.warn_below),
      liters(month.typical_level),
      until,
    ]
    if month.warn_below > capacity {
      row.push("even a full tank is too low")
    } else if month.warn_below > month.typical_level {
      row.push("expect a warning")
    }

    rows.push(row)
  }

  unicode.format_table(rows, [:left, :right, :right])
}
