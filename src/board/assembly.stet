// Puts each school together from its rows in all five files.
import parallel
import time { Date }
import ../climate { Daily }
import ../fuel { Tank }
import ../heating { Building, Reading }
import ../pieces { ByName }
import ../school { Community, School, is_current }
import ../ship { Ship }
import ../timetable { Session }
import ./communities { fit_communities }
import ./history
import ./schools_csv { Listed, Listing }
import ./sheets { Sheet }

// The tank that limits a school's order has the size that it's listed with, and the level and the
// date of that school's latest reading.
spec fn is_as_recorded(school: School, listing: Listing, readings: ByName<Reading>) -> Bool {
  last_day = time.epoch_day(school.read_on)
  school.name == listing.key
    and school.tank.capacity == listing.value.row.tank_liters
    and readings.get(listing.key) is some(own)
    and own.all(reading => reading.day <= last_day)
    and own.any(reading => reading.day == last_day and reading.level == school.tank.level)
}

// Its building and its community are the ones that its own rows give.
spec fn has_own_records(
  school: School,
  listing: Listing,
  timetables: ByName<Session>,
  communities: Map<Text, Frozen<Community>>,
) -> Bool {
  row = listing.value.row
  identical(school.building.day_celsius, row.day_c)
    and identical(school.building.night_celsius, row.night_c)
    and timetables.get(listing.key) == school.building.sessions
    and communities.get(row.community) is some(own)
    and identical(school.community, own)
}

pub fn put_together(
  listed: Listed,
  timetables: ByName<Session>,
  readings: ByName<Reading>,
  ships: Map<Text, Ship>,
  take weather: ByName<Daily>,
  check_on: Date?,
) -> List<School> {
  claim if succeeds { result.size == listed.size }
  claim if succeeds and check_on is none { result.all(school => is_current(school)) }

  claim if succeeds {
    every at, school in result { is_as_recorded(school, listed.entry_list()[at], readings) }
  }

  claim if succeeds {
    last fit_communities returned fitted and every at, school in result {
      has_own_records(school, listed.entry_list()[at], timetables, fitted)
    }
  }

  communities = fit_communities(listed, ships, weather)
  parallel.map(listed.entry_list(), listing => {
    school_from(listing, timetables, readings, communities, check_on)
  })
}

fn school_from(
  listing: Listing,
  timetables: ByName<Session>,
  readings: ByName<Reading>,
  communities: Map<Text, Frozen<Community>>,
  check_on: Date?,
) -> School {
  claim if succeeds { is_as_recorded(result, listing, readings) }
  claim if succeeds and check_on is none { is_current(result) }
  claim if succeeds { has_own_records(result, listing, timetables, communities) }

  MapEntry { key: name, value: entry } = listing
  row = entry.row
  sessions = timetables.get(name)
    else fail Sheet.schools.mistake(entry.line, "{name} isn't in timetables.csv")
  unsorted =
    readings.get(name) else fail Sheet.schools.mistake(entry.line, "{name} isn't in readings.csv")
  community = communities.get(row.community) else panic("each school's community was read")
  by_date = unsorted.sorted_by(reading => reading.day)
  latest = by_date[by_date.size - 1]
  history.refuse_flaws(name, by_date, row.tank_liters, community.ship, check_on)
  School {
    name,
    community,
    building: Building { day_celsius: row.day_c, night_celsius: row.night_c, sessions },
    readings: by_date,
    tank: Tank { capacity: row.tank_liters, level: latest.level },
    read_on: latest.date(),
  }
}
