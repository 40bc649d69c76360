// Checks each school's tank between ships.
import parallel
import time { Date }
import ./check_rules
import ./delivery { Figures }
import ./fuel { Tank }
import ./school { Basis, School, burns_too_much }
import ./settings { Settings }
import ./wait { Wait }
import ./winters { TooMuchFuel }

// Nothing is found if the tank has to be read again.
pub data Check { name: Text, read_on: Date, found: Finding? }

pub data Finding { tank: Tank, basis: Basis, ahead: Wait, figures: Figures }

pub fn make(school: School, check_on: Date, settings: Settings) -> Check {
  claim if succeeds { check_rules.is_check_of(result, school, check_on, settings) }
  claim if succeeds and result.found is some(own) { School.fit(school) returned (own.basis) }

  (place, read_on, tank) = (school.community, school.read_on, school.tank)

  // Readings that can't be fitted are a mistake, however old they are.
  basis = school.fit()
  if place.ship.may_have_come_since(read_on) {
    return Check { name: school.name, read_on, found: none }
  }

  ahead = Wait.new(read_on, check_on, place.ship, school.building, basis.fit.heating, place.climate)
  figures = delivery.figures(tank, ahead, settings) catch TooMuchFuel(_) {
    fail burns_too_much(school.name)
  }

  found = Finding { tank, basis, ahead, figures }
  Check { name: school.name, read_on, found }
}

// Fails for the first school that can't be checked.
pub fn make_all(schools: [School], check_on: Date, settings: Settings) -> List<Check> {
  claim if succeeds { result.size == schools.size }
  claim if succeeds {
    every at, made in result {
      check_rules.is_check_of(made, schools[at], check_on, settings)
    }
  }

  parallel.map(schools, school => make(school, check_on, settings))
}
