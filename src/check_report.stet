// Writes a tank check for people to read: every school first, and then a page for each.
import time { Date }
import unicode
import ./caution { cautions }
import ./check { Check, Finding }
import ./delivery { Figures }
import ./fuel { Tank }
import ./settings { Settings }
import ./wording {
  building_rows, in_lots, lack_of_room, liters, percent, stated, winters_simulated,
}

pub fn write(checks: [Check], check_on: Date, settings: Settings) -> Text {
  // The sort is stable, so schools that are as urgent keep their order.
  by_urgency = checks.sorted_by(one => {
    deadline = one.found?.figures.delivery?.deadline
    (deadline is none, deadline else check_on)
  })

  var text = summary(by_urgency, check_on, settings)
  for one in by_urgency {
    if one.found is some(found) { text.add("\n\n{page(one.name, found, settings)}") }
  }

  text
}

fn summary(checks: [Check], check_on: Date, settings: Settings) -> Text {
  var rows: List<List<Text>> = [["School", "Read on", "Level", "Risk", "Deliver", "By"]]
  for one in checks { rows.push(row(one, settings)) }
  total = checks.sum(one => Int(one.found?.figures.delivery?.liters else 0))
  rows.push(["Total", "", "", "", total.with_commas()])
  "Tank check on {check_on}, warning above a {percent(settings.warning_tolerance)} risk "
    + "and delivering for {percent(settings.tolerance)}{in_lots(settings.lot)}\n"
    + "{winters_simulated(settings)}\n"
    + unicode.format_table(rows, [:left, :left, :right, :right, :right])
}

fn row(one: Check, settings: Settings) -> List<Text> {
  found = one.found else return [one.name, "{one.read_on}", "", "", "", "", "READ THE TANK"]
  sent = found.figures.delivery
  [
    one.name,
    "{one.read_on}",
    liters(found.tank.level),
    stated(found.figures.risk),
    liters(sent?.liters else 0),
    if sent?.deadline is some(day) { "{day}" } else { "" },
    flags(found, settings).join(", "),
  ]
}

fn flags(found: Finding, settings: Settings) -> List<Str> {
  var raised = List<Str>()
  if found.figures.delivery is not none { raised.push("WARN") }
  if not alerts(found.figures, found.tank, settings).is_empty() { raised.push("AT RISK") }
  if found.ahead.is_overdue() { raised.push("OVERDUE") }
  if not cautions(found.basis).is_empty() { raised.push("CAUTION") }
  raised
}

// Says why a warned school's delivery leaves its risk above the tolerance, if it does.
fn alerts(figures: Figures, tank: Tank, settings: Settings) -> List<Text> {
  var lines = List<Text>()
  sent = figures.delivery else return lines
  if sent.risk.percent() <= settings.tolerance { return lines }
  if sent.may_be_dry { lines.push("the tank may be dry already") }
  if sent.wanted > sent.liters { lines.push(lack_of_room(sent.wanted, tank, settings)) }

  lines
}

fn page(name: Str, found: Finding, settings: Settings) -> Text {
  Finding { tank, basis, ahead, figures } = found
  overdue = if ahead.is_overdue() { ", overdue" } else { "" }
  var rows: List<List<Text>> = [["School", name], ["Ship", "due {ahead.due}{overdue}"]]
  rows.append(building_rows(tank, ahead.read_on, basis.fit))
  rows.push(["Warn below", "{liters(figures.warn_below)} L"])
  rows.push(["Risk", risks(figures)])
  for alert in alerts(figures, tank, settings) { rows.push(["AT RISK", alert]) }
  for caution in cautions(basis) { rows.push(["CAUTION", caution.message()]) }
  unicode.format_table(rows, [])
}

fn risks(figures: Figures) -> Text {
  as_it_is = "{stated(figures.risk)} as it is"
  sent = figures.delivery else return as_it_is
  if sent.liters == 0 { return "{as_it_is}, with fuel needed by {sent.deadline}" }
  "{as_it_is}, {stated(sent.risk)} with {liters(sent.liters)} L by {sent.deadline}"
}
