// Checks one school's tank between ships.
import time { Date }
import ./check_rules
import ./delivery { Figures }
import ./fuel { Tank }
import ./school { Basis, School }
import ./settings { Settings }
import ./ship { Ship, is_after_ships }
import ./wait { Wait }

// Nothing is found if the tank has to be read again.
pub data Check { name: Text, read_on: Date, found: Finding? }

pub data Finding { tank: Tank, basis: Basis, ahead: Wait, figures: Figures }

pub fn make(school: School, check_on: Date, settings: Settings) -> Check {
  claim if succeeds { check_rules.is_check_of(result, school, check_on, settings) }
  claim if succeeds and result.found is some(own) { School.fit(school) returned (own.basis) }

  (place, read_on, tank) = (school.community, school.read_on, school.tank)

  // Readings that can't be fitted are a mistake, however old they are.
  basis = school.fit()
  if is_stale(read_on, place.ship) { return Check { name: school.name, read_on, found: none } }

  ahead = Wait.new(read_on, check_on, place.ship, school.building, basis.fit.heating, place.climate)
  figures = delivery.figures(tank, ahead, settings)
  found = Finding { tank, basis, ahead, figures }
  Check { name: school.name, read_on, found }
}

// A ship may have filled the tank since a reading on this day.
fn is_stale(read_on: Date, ship: Ship) -> Bool {
  claim result or is_after_ships(read_on, ship)

  // No other reading is set aside.
  claim if result and ship.due.year > 0 { not is_after_ships(read_on, ship) }

  (ship.arrived is some(arrived) and read_on <= arrived)
    or (ship.last_year_at_latest() is some(last_day) and read_on <= last_day)
}
