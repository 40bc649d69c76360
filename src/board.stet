// Turns the board's five CSV files into its schools. Each file's own rules are in board/.
import time { Date }
import ./board/assembly { put_together }
import ./board/history { Flaw }
import ./board/readings_csv
import ./board/schools_csv { Listed }
import ./board/ships_csv
import ./board/timetables_csv
import ./board/weather_csv
import ./climate { Daily }
import ./heating { Reading }
import ./pieces { ByName }
import ./school { School, is_current }
import ./ship { Ship }
import ./timetable { Session }

// The text of each file.
pub data Files { schools: Text, timetables: Text, readings: Text, weather: Text, ships: Text }

spec fn are_as_read(listed: Listed, timetables: ByName<Session>, ships: Map<Text, Ship>) -> Bool {
  last schools_csv.read returned school_rows
    and identical(listed, school_rows)
    and last timetables_csv.read returned session_rows
    and identical(timetables, session_rows)
    and last ships_csv.read returned ship_rows
    and identical(ships, ship_rows)
}

// None has been dropped or changed, so `put_together`'s claims still hold of them.
pub spec fn are_as_put_together(schools: List<School>) -> Bool {
  last put_together returned made and identical(schools, made)
}

// Returns the schools in the order of schools.csv, or fails with the first mistake. They're read
// for a tank check if it's given the day of one, and otherwise for orders.
pub fn read(files: Files, check_on: Date? = none) -> List<School> {
  claim if succeeds and check_on is none { result.all(school => is_current(school)) }

  // The schools are put together from the rows just as they were read, and aren't changed after.
  claim before put_together(listed, timetables, readings, ships, _, _) {
    are_as_read(listed, timetables, ships)
      and last readings_csv.read returned rows
      and identical(readings, rows.readings)
  }

  claim if succeeds { are_as_put_together(result) }

  listed = schools_csv.read(files.schools)
  timetables = timetables_csv.read(files.timetables, listed)
  whole = readings_csv.read(files.readings, listed)
  ships = ships_csv.read(files.ships, listed, check_on)
  weather = weather_csv.read(files.weather)
  put_together(listed, timetables, whole.readings, ships, weather, check_on) catch Flaw(flaw) {
    fail whole.mistake(flaw)
  }
}

// The same, if the two long files have been read in pieces. Those lose their line numbers, so it
// only returns none for a mistake, and `read` has to say what that is.
pub fn read_with_pieces(
  schools: Str,
  timetables: Str,
  ships: Str,
  readings: ByName<Reading>,
  take weather: ByName<Daily>,
  check_on: Date? = none,
) -> List<School>? {
  claim if result is some(found) and check_on is none { found.all(school => is_current(school)) }

  claim before put_together(listed, all_sessions, all_readings, all_ships, _, _) {
    are_as_read(listed, all_sessions, all_ships) and identical(all_readings, readings)
  }

  claim if result is some(found) { are_as_put_together(found) }

  listed = schools_csv.read(schools) catch _ { return none }
  if readings.any((school, _) => not listed.has(school)) { return none }
  if weather_csv.has_a_day_twice(weather) { return none }
  put_together(
    listed,
    timetables_csv.read(timetables, listed),
    readings,
    ships_csv.read(ships, listed, check_on),
    weather,
    check_on,
  ) catch _ {
    none
  }
}
