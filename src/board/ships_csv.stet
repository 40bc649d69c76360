// Reads ships.csv, which says when each community's ship is due, and whether it has come.
import csv
import time { Date }
import ../risk { Percent }
import ../ship { DaysLate, DueDate, Ship }
import ./schools_csv { Listed }
import ./sheets { Mistake, Name, Rows, Sheet }

data ShipRow { community: Name, due: DueDate, late_percent: Percent, max_days_late: DaysLate }

data ArrivalRow { arrived: Date? }

ShipRow is csv.Csv

ArrivalRow is csv.Csv

// `arrived` is only read for a check. Orders ignore it, even if it isn't a date.
pub fn read(text: Str, listed: Listed, check_on: Date?) -> Map<Text, Ship> {
  var rows = Rows.new(:ships, text)
  if check_on is not none { refuse_doubtful_headings(rows.headings()) }

  with_schools = Set.of(listed.map((_, entry) => entry.row.community))
  var ships = Map<Text, Ship>(), check_mistakes = List<Mistake>()
  while rows.next() {
    ShipRow { community, due, late_percent, max_days_late } = rows.decode<ShipRow>()
    line = rows.line()
    if ships.has(community) {
      fail Sheet.ships.mistake(line, "{community} is listed twice")
    }

    if late_percent > 0 and max_days_late == 0 {
      fail Sheet.ships.mistake(line, "max_days_late is 0, but late_percent isn't")
    }

    var ship = Ship { due, late_percent, max_days_late }
    if check_on is some(day) {
      {
        ship.arrived = rows.decode<ArrivalRow>(optional_columns: ["arrived"]).arrived
        refuse_doubtful_arrival(line, ship, day)
        if with_schools.has(community) { refuse_if_too_overdue(line, ship, day) }
      } catch mistake {
        check_mistakes.push(mistake)
      }
    }

    ships[community] = ship
  }

  // A mistake that would stop the orders too is named first, whatever its line.
  if check_mistakes.first() is some(mistake) { fail mistake }
  ships
}

// What `trim_cells` removes from around a heading.
const padding = ascii_set(" \t")

// The column may be left out, so a slip in its heading would read as though no ship had come.
fn refuse_doubtful_headings(headings: [Text]) {
  if headings.size > 4 and not headings.any(heading => heading.trim_chars(padding) == "arrived") {
    fail Sheet.ships.mistake(
      1,
      "there are more than four columns and none is arrived, so add or correct that heading",
    )
  }
}

// A later arrival is more likely that of the ship a year on, unless the board allows for it.
const max_likely_days_late = 180

fn refuse_doubtful_arrival(line: Int, ship: Ship, check_on: Date) {
  arrived = ship.arrived else return
  if arrived > check_on {
    fail Sheet.ships.mistake(line, "arrived is after the check's date, {check_on}")
  }

  if ship.last_years_possible_until(arrived) is some(last_day) {
    fail Sheet.ships.mistake(
      line,
      "arrived may be the day of last year's ship, which could have come as late as {last_day}",
    )
  }

  days_late = time.days_between(ship.due, arrived)
  if days_late > max(max_likely_days_late, ship.max_days_late) {
    fail Sheet.ships.mistake(
      line,
      "arrived is {days_late} days after due, so due may be last year's",
    )
  }
}

// No winter can be simulated for a ship that's later than any can be.
fn refuse_if_too_overdue(line: Int, ship: Ship, check_on: Date) {
  due = ship.awaited_due()
  if time.days_between(due, check_on) > ship.max_days_late {
    fail Sheet.ships.mistake(
      line,
      "the ship that was due {due} is more than max_days_late overdue on {check_on}",
    )
  }
}
