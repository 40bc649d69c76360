// Reads the board's five CSV files, and checks them against each other.
import csv
import parallel
import time { Date }
import ./board/schools_csv { Listed, Listing }
import ./board/sheets { Mistake, Name, Numbered, Sheet, each_row, piece_text, rows_of }
import ./board/timetables_csv
import ./board/weather_csv
import ./climate { Daily }
import ./fuel { Liters, Tank }
import ./heating { Building, Reading }
import ./outlook { DaysLate, DueDate, Ship }
import ./pieces { ByName }
import ./plan { Community, School }
import ./risk { Percent }
import ./simple_csv
import ./timetable { Session }

// The text of each file.
pub data Files { schools: Text, timetables: Text, readings: Text, weather: Text, ships: Text }

// A level may seem to rise by this share of the tank, from a poor gauge or fuel that has warmed up.
const gauge_error_percent = 2

data ReadingRow { school: Name, date: Date, level_liters: Liters, delivered_liters: Liters? }
data ShipRow { community: Name, due: DueDate, late_percent: Percent, max_days_late: DaysLate }
data ArrivalRow { community: Name, arrived: Date? }  // also in ships.csv

ReadingRow is csv.Csv
ShipRow is csv.Csv
ArrivalRow is csv.Csv

fn ReadingRow.reading(self) -> Reading {
  Reading.on(@date, @level_liters, @delivered_liters else 0)
}

spec fn are_as_read(listed: Listed, timetables: ByName<Session>, ships: Map<Text, Ship>) -> Bool {
  last schools_csv.read returned school_rows
    and identical(listed, school_rows)
    and last timetables_csv.read returned session_rows
    and identical(timetables, session_rows)
    and last read_ships returned ship_rows
    and identical(ships, ship_rows)
}

// None has been dropped or changed, so `put_together`'s claims still hold of them.
pub spec fn are_as_put_together(schools: List<School>) -> Bool {
  last put_together returned made and identical(schools, made)
}

// Returns the schools in the order of schools.csv, or fails with the first mistake. They're read
// for a tank check if it's given the day of one, and otherwise for orders.
pub fn read(files: Files, check_on: Date? = none) -> List<School> {
  claim if succeeds and check_on is none { result.all(school => plan.is_current(school)) }

  // The schools are put together from the rows just as they were read, and aren't changed after.
  claim before put_together(listed, timetables, readings, ships, _, _) {
    are_as_read(listed, timetables, ships)
      and last read_readings returned rows
      and identical(readings, rows)
  }

  claim if succeeds { are_as_put_together(result) }

  listed = schools_csv.read(files.schools)
  timetables = timetables_csv.read(files.timetables, listed)
  readings = read_readings(files.readings, listed)
  ships = read_ships(files.ships, listed, check_on)
  put_together(listed, timetables, readings, ships, weather_csv.read(files.weather), check_on)
}

// The same, if the two long files have been read in pieces. Those lose their line numbers, so it
// only returns none for a mistake, and `read` has to say what that is.
pub fn read_with_pieces(
  schools: Str,
  timetables: Str,
  ships: Str,
  readings: ByName<Numbered<Reading>>,
  take weather: ByName<Daily>,
  check_on: Date? = none,
) -> List<School>? {
  claim if result is some(found) and check_on is none {
    found.all(school => plan.is_current(school))
  }

  claim before put_together(listed, all_sessions, all_readings, all_ships, _, _) {
    are_as_read(listed, all_sessions, all_ships) and identical(all_readings, readings)
  }

  claim if result is some(found) { are_as_put_together(found) }

  listed = schools_csv.read(schools) catch _ { return none }
  if readings.any((school, _) => not listed.has(school)) { return none }
  if weather_csv.has_a_day_twice(weather) { return none }
  put_together(
    listed,
    timetables_csv.read(timetables, listed),
    readings,
    read_ships(ships, listed, check_on),
    weather,
    check_on,
  ) catch _ {
    none
  }
}

pub fn readings_in_piece(header: [u8], lines: [u8]) -> ByName<Numbered<Reading>>? {
  simple_readings(header, lines) else any_readings(header, lines)
}

fn simple_readings(header: [u8], lines: [u8]) -> ByName<Numbered<Reading>>? {
  columns = ["date", "level_liters", "delivered_liters"]
  simple_csv.read<Numbered<Reading>, 3>(header, lines, "school", columns, cells => {
    date = Date.parse(cells[0]) else return :unusual
    level = simple_liters(cells[1]) else return :unusual
    delivered: Liters = if cells[2].is_empty() {
      0
    } else {
      simple_liters(cells[2]) else return :unusual
    }

    :row(Numbered { line: 0, row: Reading.on(date, level, delivered) })
  })
}

fn simple_liters(cell: [u8]) -> Liters? { Liters.of(try cell.parse_digits(10)) }

fn any_readings(header: [u8], lines: [u8]) -> ByName<Numbered<Reading>>? {
  var readings = ByName<Numbered<Reading>>()
  each_row<ReadingRow>(:readings, try piece_text(header, lines), (_, row) => {
    readings.get_or_insert(row.school, []).push(Numbered { line: 0, row: row.reading() })
  }) catch _ {
    return none
  }

  readings
}

// The tank that limits a school's order has the size that it's listed with, and the level and the
// date of that school's latest reading.
spec fn is_as_recorded(
  school: School,
  listing: Listing,
  readings: ByName<Numbered<Reading>>,
) -> Bool {
  last_day = time.epoch_day(school.read_on)
  school.name == listing.key
    and school.tank.capacity == listing.value.row.tank_liters
    and readings.get(listing.key) is some(own)
    and own.all(reading => reading.row.day <= last_day)
    and own.any(reading => reading.row.day == last_day and reading.row.level == school.tank.level)
}

// Its building and its community are the ones that its own rows give.
spec fn has_own_records(
  school: School,
  listing: Listing,
  timetables: ByName<Session>,
  communities: Map<Text, Frozen<Community>>,
) -> Bool {
  row = listing.value.row
  identical(school.building.day_celsius, row.day_c)
    and identical(school.building.night_celsius, row.night_c)
    and timetables.get(listing.key) == school.building.sessions
    and communities.get(row.community) is some(own)
    and identical(school.community, own)
}

fn put_together(
  listed: Listed,
  timetables: ByName<Session>,
  readings: ByName<Numbered<Reading>>,
  ships: Map<Text, Ship>,
  take weather: ByName<Daily>,
  check_on: Date?,
) -> List<School> {
  claim if succeeds { result.size == listed.size }
  claim if succeeds and check_on is none { result.all(school => plan.is_current(school)) }

  claim if succeeds {
    every at, school in result { is_as_recorded(school, listed.entry_list()[at], readings) }
  }

  claim if succeeds {
    last fit_communities returned fitted and every at, school in result {
      has_own_records(school, listed.entry_list()[at], timetables, fitted)
    }
  }

  communities = fit_communities(listed, ships, weather)
  parallel.map(listed.entry_list(), listing => {
    school_from(listing, timetables, readings, communities, check_on)
  })
}

fn school_from(
  listing: Listing,
  timetables: ByName<Session>,
  readings: ByName<Numbered<Reading>>,
  communities: Map<Text, Frozen<Community>>,
  check_on: Date?,
) -> School {
  claim if succeeds { is_as_recorded(result, listing, readings) }
  claim if succeeds and check_on is none { plan.is_current(result) }
  claim if succeeds { has_own_records(result, listing, timetables, communities) }

  MapEntry { key: name, value: entry } = listing
  row = entry.row
  sessions = timetables.get(name)
    else fail Sheet.schools.mistake(entry.line, "{name} isn't in timetables.csv")
  unsorted =
    readings.get(name) else fail Sheet.schools.mistake(entry.line, "{name} isn't in readings.csv")
  community = communities.get(row.community) else panic("each school's community was read")
  history = unsorted.sorted_by(reading => reading.row.day)
  latest = history[history.size - 1]
  check_history(history, row.tank_liters)
  match check_on {
    none => check_latest(latest, community.ship)
    some(day) => if latest.row.date() > day {
      fail Sheet.readings.mistake(
        latest.line,
        "the latest reading is after the check's date, {day}",
      )
    }
  }

  School {
    name,
    community,
    building: Building { day_celsius: row.day_c, night_celsius: row.night_c, sessions },
    readings: history.map(reading => reading.row),
    tank: Tank { capacity: row.tank_liters, level: latest.row.level },
    read_on: latest.row.date(),
  }
}

fn read_readings(text: Str, listed: Listed) -> ByName<Numbered<Reading>> {
  sheet = Sheet.readings
  var readings = ByName<Numbered<Reading>>()
  each_row<ReadingRow>(sheet, text, (line, row) => {
    if not listed.has(row.school) {
      fail sheet.mistake(line, "{row.school} isn't in schools.csv")
    }

    readings.get_or_insert(row.school, []).push(Numbered { line, row: row.reading() })
  })

  readings
}

fn check_history(history: [Numbered<Reading>], capacity: Liters) {
  sheet = Sheet.readings
  for at, reading in history {
    Numbered { line, row } = reading
    if row.level > capacity {
      fail sheet.mistake(line, "the tank only holds {capacity} liters")
    }

    before = history.get(at - 1) else continue
    if before.row.day == row.day {
      fail sheet.mistake(line, "line {before.line} has the same school and date")
    }

    rise = -heating.burned_between(before.row, row)
    if rise * 100 > Int(capacity) * gauge_error_percent {
      fail sheet.mistake(
        line,
        "no delivery explains a rise of {rise} liters since line {before.line}",
      )
    }
  }
}

// The free space is taken from the latest reading, so no ship may come between it and this one. The
// files don't say when last year's came, so it's taken to have been as late as a ship can be.
fn check_latest(latest: Numbered<Reading>, ship: Ship) {
  claim if succeeds { plan.is_between_ships(latest.row.date(), ship) }

  // No other reading is refused.
  claim if fails and ship.due.year > 0 { not plan.is_between_ships(latest.row.date(), ship) }

  sheet = Sheet.readings
  read_on = latest.row.date()
  if time.days_between(read_on, ship.due) < 0 {
    fail sheet.mistake(latest.line, "the latest reading is after the ship's date, {ship.due}")
  }

  if ship.last_year_at_latest() is some(last_day) and time.days_between(last_day, read_on) <= 0 {
    fail sheet.mistake(
      latest.line,
      "the latest reading may be from before last year's ship, "
        + "which could have come as late as {last_day}",
    )
  }
}

// Only those that have a school are kept.
fn fit_communities(
  listed: Listed,
  ships: Map<Text, Ship>,
  take all_weather: ByName<Daily>,
) -> Map<Text, Frozen<Community>> {
  var records = all_weather, first_lines = Map<Text, Int>()
  for _, entry in listed {
    _ = first_lines.get_or_insert(entry.row.community, entry.line)
  }

  places = first_lines.entry_list()
  fitted = parallel
    .map(places.chunks(climate.fitted_together).list(), some_places => {
      climate.finish(some_places.map(place => {
        MapEntry { key: name, value: line } = place
        if not ships.has(name) {
          fail Sheet.schools.mistake(line, "{name} isn't in ships.csv")
        }

        weather = records.get(name)
          else fail Sheet.schools.mistake(line, "{name} has no temperatures in weather.csv")
        climate.Study.new(weather) catch e {
          fail Mistake { sheet: :weather, message: "{name}: {e}" }
        }
      }))
    })
    .flatten()

  var used = places.map(place => records.swap_remove(place.key) else panic("it was fitted"))
  used.parallel_each((_, edit weather) => { weather = climate.in_order(replace(edit weather, [])) })

  var communities = Map<Text, Frozen<Community>>()
  for at, weather in take used {
    (name, local) = (places[at].key, fitted[at])
    ship = ships.get(name) else panic("it was looked for")
    communities[name] = Frozen.of(Community { ship, weather, climate: local })
  }

  communities
}

fn read_ships(text: Str, listed: Listed, check_on: Date?) -> Map<Text, Ship> {
  if check_on is not none { check_arrived_heading(rows_of(:ships, text).names) }
  var ships = Map<Text, Ship>()
  each_row<ShipRow>(:ships, text, (line, row) => {
    ShipRow { community, due, late_percent, max_days_late } = row
    if ships.has(community) {
      fail Sheet.ships.mistake(line, "{community} is listed twice")
    }

    if late_percent > 0 and max_days_late == 0 {
      fail Sheet.ships.mistake(line, "max_days_late is 0, but late_percent isn't")
    }

    ships[community] = Ship { due, late_percent, max_days_late }
  })

  // Orders ignore `arrived`, even if it isn't a date.
  day = check_on else return ships
  with_schools = Set.of(listed.map((_, entry) => entry.row.community))
  each_row<ArrivalRow>(:ships, text, (line, row) => {
    edit ship = ships.get(row.community) else panic("its row was read")
    ship.arrived = row.arrived
    check_arrival(line, ship, day)
    if with_schools.has(row.community) { check_awaited(line, ship, day) }
  })

  ships
}

// What `trim_cells` removes from around a heading.
const padding = ascii_set(" \t")

// The column may be left out, so a slip in its heading would read as though no ship had come.
fn check_arrived_heading(headings: [Text]) {
  if headings.size > 4 and not headings.any(heading => heading.trim_chars(padding) == "arrived") {
    fail Sheet.ships.mistake(
      1,
      "there are more than four columns and none is arrived, so add or correct that heading",
    )
  }
}

// A later arrival is more likely that of the ship a year on, unless the board allows for it.
const max_likely_days_late = 180

fn check_arrival(line: Int, ship: Ship, check_on: Date) {
  arrived = ship.arrived else return
  if arrived > check_on {
    fail Sheet.ships.mistake(line, "arrived is after the check's date, {check_on}")
  }

  if ship.last_year_at_latest() is some(last_day) and arrived <= last_day {
    fail Sheet.ships.mistake(
      line,
      "arrived may be the day of last year's ship, which could have come as late as {last_day}",
    )
  }

  days_late = time.days_between(ship.due, arrived)
  if days_late > max(max_likely_days_late, ship.max_days_late) {
    fail Sheet.ships.mistake(
      line,
      "arrived is {days_late} days after due, so due may be last year's",
    )
  }
}

// No winter can be simulated for a ship that's later than any can be.
fn check_awaited(line: Int, ship: Ship, check_on: Date) {
  due = ship.awaited_due()
  if time.days_between(due, check_on) > ship.max_days_late {
    fail Sheet.ships.mistake(
      line,
      "the ship that was due {due} is more than max_days_late overdue on {check_on}",
    )
  }
}
