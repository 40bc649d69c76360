// Reads the board's five CSV files, and checks them against each other.
import parallel
import time { Date }
import ./board/readings_csv
import ./board/schools_csv { Listed, Listing }
import ./board/sheets { Mistake, Numbered, Sheet }
import ./board/ships_csv
import ./board/timetables_csv
import ./board/weather_csv
import ./climate { Daily }
import ./fuel { Tank }
import ./heating { Building, Reading }
import ./outlook { Ship }
import ./pieces { ByName }
import ./plan { Community, School }
import ./timetable { Session }

// The text of each file.
pub data Files { schools: Text, timetables: Text, readings: Text, weather: Text, ships: Text }

spec fn are_as_read(listed: Listed, timetables: ByName<Session>, ships: Map<Text, Ship>) -> Bool {
  last schools_csv.read returned school_rows
    and identical(listed, school_rows)
    and last timetables_csv.read returned session_rows
    and identical(timetables, session_rows)
    and last ships_csv.read returned ship_rows
    and identical(ships, ship_rows)
}

// None has been dropped or changed, so `put_together`'s claims still hold of them.
pub spec fn are_as_put_together(schools: List<School>) -> Bool {
  last put_together returned made and identical(schools, made)
}

// Returns the schools in the order of schools.csv, or fails with the first mistake. They're read
// for a tank check if it's given the day of one, and otherwise for orders.
pub fn read(files: Files, check_on: Date? = none) -> List<School> {
  claim if succeeds and check_on is none { result.all(school => plan.is_current(school)) }

  // The schools are put together from the rows just as they were read, and aren't changed after.
  claim before put_together(listed, timetables, readings, ships, _, _) {
    are_as_read(listed, timetables, ships)
      and last readings_csv.read returned rows
      and identical(readings, rows)
  }

  claim if succeeds { are_as_put_together(result) }

  listed = schools_csv.read(files.schools)
  timetables = timetables_csv.read(files.timetables, listed)
  readings = readings_csv.read(files.readings, listed)
  ships = ships_csv.read(files.ships, listed, check_on)
  put_together(listed, timetables, readings, ships, weather_csv.read(files.weather), check_on)
}

// The same, if the two long files have been read in pieces. Those lose their line numbers, so it
// only returns none for a mistake, and `read` has to say what that is.
pub fn read_with_pieces(
  schools: Str,
  timetables: Str,
  ships: Str,
  readings: ByName<Numbered<Reading>>,
  take weather: ByName<Daily>,
  check_on: Date? = none,
) -> List<School>? {
  claim if result is some(found) and check_on is none {
    found.all(school => plan.is_current(school))
  }

  claim before put_together(listed, all_sessions, all_readings, all_ships, _, _) {
    are_as_read(listed, all_sessions, all_ships) and identical(all_readings, readings)
  }

  claim if result is some(found) { are_as_put_together(found) }

  listed = schools_csv.read(schools) catch _ { return none }
  if readings.any((school, _) => not listed.has(school)) { return none }
  if weather_csv.has_a_day_twice(weather) { return none }
  put_together(
    listed,
    timetables_csv.read(timetables, listed),
    readings,
    ships_csv.read(ships, listed, check_on),
    weather,
    check_on,
  ) catch _ {
    none
  }
}

// The tank that limits a school's order has the size that it's listed with, and the level and the
// date of that school's latest reading.
spec fn is_as_recorded(
  school: School,
  listing: Listing,
  readings: ByName<Numbered<Reading>>,
) -> Bool {
  last_day = time.epoch_day(school.read_on)
  school.name == listing.key
    and school.tank.capacity == listing.value.row.tank_liters
    and readings.get(listing.key) is some(own)
    and own.all(reading => reading.row.day <= last_day)
    and own.any(reading => reading.row.day == last_day and reading.row.level == school.tank.level)
}

// Its building and its community are the ones that its own rows give.
spec fn has_own_records(
  school: School,
  listing: Listing,
  timetables: ByName<Session>,
  communities: Map<Text, Frozen<Community>>,
) -> Bool {
  row = listing.value.row
  identical(school.building.day_celsius, row.day_c)
    and identical(school.building.night_celsius, row.night_c)
    and timetables.get(listing.key) == school.building.sessions
    and communities.get(row.community) is some(own)
    and identical(school.community, own)
}

fn put_together(
  listed: Listed,
  timetables: ByName<Session>,
  readings: ByName<Numbered<Reading>>,
  ships: Map<Text, Ship>,
  take weather: ByName<Daily>,
  check_on: Date?,
) -> List<School> {
  claim if succeeds { result.size == listed.size }
  claim if succeeds and check_on is none { result.all(school => plan.is_current(school)) }

  claim if succeeds {
    every at, school in result { is_as_recorded(school, listed.entry_list()[at], readings) }
  }

  claim if succeeds {
    last fit_communities returned fitted and every at, school in result {
      has_own_records(school, listed.entry_list()[at], timetables, fitted)
    }
  }

  communities = fit_communities(listed, ships, weather)
  parallel.map(listed.entry_list(), listing => {
    school_from(listing, timetables, readings, communities, check_on)
  })
}

fn school_from(
  listing: Listing,
  timetables: ByName<Session>,
  readings: ByName<Numbered<Reading>>,
  communities: Map<Text, Frozen<Community>>,
  check_on: Date?,
) -> School {
  claim if succeeds { is_as_recorded(result, listing, readings) }
  claim if succeeds and check_on is none { plan.is_current(result) }
  claim if succeeds { has_own_records(result, listing, timetables, communities) }

  MapEntry { key: name, value: entry } = listing
  row = entry.row
  sessions = timetables.get(name)
    else fail Sheet.schools.mistake(entry.line, "{name} isn't in timetables.csv")
  unsorted =
    readings.get(name) else fail Sheet.schools.mistake(entry.line, "{name} isn't in readings.csv")
  community = communities.get(row.community) else panic("each school's community was read")
  history = unsorted.sorted_by(reading => reading.row.day)
  latest = history[history.size - 1]
  readings_csv.refuse_impossible_history(history, row.tank_liters)
  match check_on {
    none => readings_csv.refuse_unless_between_ships(latest, community.ship)
    some(day) => if latest.row.date() > day {
      fail Sheet.readings.mistake(
        latest.line,
        "the latest reading is after the check's date, {day}",
      )
    }
  }

  School {
    name,
    community,
    building: Building { day_celsius: row.day_c, night_celsius: row.night_c, sessions },
    readings: history.map(reading => reading.row),
    tank: Tank { capacity: row.tank_liters, level: latest.row.level },
    read_on: latest.row.date(),
  }
}

// Only those that have a school are kept.
fn fit_communities(
  listed: Listed,
  ships: Map<Text, Ship>,
  take all_weather: ByName<Daily>,
) -> Map<Text, Frozen<Community>> {
  var records = all_weather, first_lines = Map<Text, Int>()
  for _, entry in listed {
    _ = first_lines.get_or_insert(entry.row.community, entry.line)
  }

  places = first_lines.entry_list()
  fitted = parallel
    .map(places.chunks(climate.fitted_together).list(), some_places => {
      climate.finish(some_places.map(place => {
        MapEntry { key: name, value: line } = place
        if not ships.has(name) {
          fail Sheet.schools.mistake(line, "{name} isn't in ships.csv")
        }

        weather = records.get(name)
          else fail Sheet.schools.mistake(line, "{name} has no temperatures in weather.csv")
        climate.Study.new(weather) catch e {
          fail Mistake { sheet: :weather, message: "{name}: {e}" }
        }
      }))
    })
    .flatten()

  var used = places.map(place => records.swap_remove(place.key) else panic("it was fitted"))
  used.parallel_each((_, edit weather) => { weather = climate.in_order(replace(edit weather, [])) })

  var communities = Map<Text, Frozen<Community>>()
  for at, weather in take used {
    (name, local) = (places[at].key, fitted[at])
    ship = ships.get(name) else panic("it was looked for")
    communities[name] = Frozen.of(Community { ship, weather, climate: local })
  }

  communities
}
