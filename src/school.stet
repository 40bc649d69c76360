// One school's records, which both reports start from.
import time { Date }
import ./climate { Climate, Weather }
import ./fuel { Tank }
import ./heating { Building, Reading }
import ./ship { Ship, is_between_ships }

// The weather is in order of date.
pub data Community { ship: Ship, weather: Weather, climate: Climate }

// `readings` are in order of date, and `tank` is as the last of them found it, on `read_on`.
pub data School {
  name: Text,
  community: Frozen<Community>,
  building: Building,
  readings: List<Reading>,
  tank: Tank,
  read_on: Date,
}

pub spec fn is_current(school: School) -> Bool {
  is_between_ships(school.read_on, school.community.ship)
}
