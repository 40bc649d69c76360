// Reads the board's five CSV files, and checks them against each other.
import csv
import parallel
import time { Date }
import ./climate { Celsius, Daily, Weather }
import ./fuel { Liters, Tank }
import ./heating { Building, Reading }
import ./outlook { DaysLate, DueDate, Ship }
import ./plan { Community, School }
import ./risk { Percent }
import ./timetable { Hours, MonthDay, Session, Weekdays }

pub type Sheet = schools | timetables | readings | weather | ships

// The text of each file.
pub data Files { schools: Text, timetables: Text, readings: Text, weather: Text, ships: Text }

pub data Mistake { sheet: Sheet, message: Text }

pub Mistake is Shown {
  fn text(self) -> Text { "{@sheet.name}.csv: {@message}" }
}

fn Sheet.mistake(self, line: Int, message: Str) -> Mistake {
  Mistake { sheet: self, message: "line {line}: {message}" }
}

// A level may seem to rise by this share of the tank, from a poor gauge or fuel that has warmed up.
const gauge_error_percent = 2

type Name = Text where not it.is_empty(), "can't be blank"

data SchoolRow {
  school: Name,
  community: Name,
  tank_liters: Liters,
  day_c: Celsius,
  night_c: Celsius,
}

data SessionRow {
  school: Name,
  from: MonthDay,
  to: MonthDay,
  days: Weekdays,
  opens: Hours,
  closes: Hours,
}

data ReadingRow { school: Name, date: Date, level_liters: Liters, delivered_liters: Liters? }
data WeatherRow { community: Name, date: Date, mean_c: Celsius? }
data ShipRow { community: Name, due: DueDate, late_percent: Percent, max_days_late: DaysLate }

SchoolRow is csv.Csv
SessionRow is csv.Csv
ReadingRow is csv.Csv
WeatherRow is csv.Csv
ShipRow is csv.Csv

// Something from a file, with its line number for messages.
data Numbered<T> { line: Int, row: T }

type Listed = Map<Text, Numbered<SchoolRow>>

// Returns the schools in the order of schools.csv, or fails with the first mistake.
pub fn read(files: Files) -> List<School> {
  listed = read_schools(files.schools)
  timetables = read_timetables(files.timetables, listed)
  readings = read_readings(files.readings, listed)
  communities = read_communities(files, listed)

  listed.map((name, entry) => {
    row = entry.row
    sessions = timetables.get(name)
      else fail Sheet.schools.mistake(entry.line, "{name} isn't in timetables.csv")
    history =
      readings.get(name) else fail Sheet.schools.mistake(entry.line, "{name} isn't in readings.csv")
    community = communities.get(row.community) else panic("each school's community was read")
    latest = history[history.size - 1]
    check_history(history, row.tank_liters)
    check_latest(latest, community.ship)
    School {
      name,
      community,
      building: Building { day_celsius: row.day_c, night_celsius: row.night_c, sessions },
      readings: history.map(reading => reading.row),
      tank: Tank { capacity: row.tank_liters, level: latest.row.level },
      read_on: latest.row.date,
    }
  })
}

fn each_row<T: csv.Csv + Owned>(sheet: Sheet, text: Str, handle: fn(Int, T) fails Mistake) {
  var rows = csv.named_reader(text, ',') catch e { fail Mistake { sheet, message: "{e}" } }
  while (rows.next() catch e { fail Mistake { sheet, message: "{e}" } }) {
    row = rows.decode<T>(csv.RecordOptions { trim_cells: true }) catch e {
      fail sheet.mistake(e.line, "{e.column}: {e.message}")
    }

    handle(rows.line, row)
  }
}

fn read_schools(text: Str) -> Listed {
  sheet = Sheet.schools
  var listed: Listed = Map()
  each_row<SchoolRow>(sheet, text, (line, row) => {
    if listed.has(row.school) { fail sheet.mistake(line, "{row.school} is listed twice") }
    if row.night_c > row.day_c { fail sheet.mistake(line, "night_c is above day_c") }
    listed[row.school] = Numbered { line, row }
  })

  if listed.is_empty() { fail Mistake { sheet, message: "it lists no schools" } }
  listed
}

fn read_timetables(text: Str, listed: Listed) -> Map<Text, List<Session>> {
  sheet = Sheet.timetables
  var timetables = Map<Text, List<Session>>()
  each_row<SessionRow>(sheet, text, (line, row) => {
    SessionRow { school, from, to, days, opens, closes } = row
    if not listed.has(school) { fail sheet.mistake(line, "{school} isn't in schools.csv") }
    if closes <= opens {
      fail sheet.mistake(line, "closes isn't after opens, on a 24-hour clock")
    }

    timetables.get_or_insert(school, []).push(Session { from, to, days, opens, closes })
  })

  timetables
}

// Returns each school's readings in order of date.
fn read_readings(text: Str, listed: Listed) -> Map<Text, List<Numbered<Reading>>> {
  sheet = Sheet.readings
  var readings = Map<Text, List<Numbered<Reading>>>()
  each_row<ReadingRow>(sheet, text, (line, row) => {
    if not listed.has(row.school) {
      fail sheet.mistake(line, "{row.school} isn't in schools.csv")
    }

    reading = Reading {
      date: row.date,
      level: row.level_liters,
      delivered: row.delivered_liters else 0,
    }

    readings.get_or_insert(row.school, []).push(Numbered { line, row: reading })
  })

  for _, edit history in readings { history.sort_by(reading => reading.row.date) }
  readings
}

fn check_history(history: [Numbered<Reading>], capacity: Liters) {
  sheet = Sheet.readings
  for at, reading in history {
    Numbered { line, row } = reading
    if row.level > capacity {
      fail sheet.mistake(line, "the tank only holds {capacity} liters")
    }

    before = history.get(at - 1) else continue
    if before.row.date == row.date {
      fail sheet.mistake(line, "line {before.line} has the same school and date")
    }

    rise = -heating.burned_between(before.row, row)
    if rise * 100 > Int(capacity) * gauge_error_percent {
      fail sheet.mistake(
        line,
        "no delivery explains a rise of {rise} liters since line {before.line}",
      )
    }
  }
}

// The free space is taken from the latest reading, so no ship may come between it and this one.
fn check_latest(latest: Numbered<Reading>, ship: Ship) {
  days_to_ship = time.days_between(latest.row.date, ship.due)
  if 0 <= days_to_ship <= 366 { return }
  when = if days_to_ship < 0 { "after" } else { "over a year before" }
  fail Sheet.readings.mistake(
    latest.line,
    "the latest reading is {when} the ship's date, {ship.due}",
  )
}

// Only those that have a school are kept.
fn read_communities(files: Files, listed: Listed) -> Map<Text, Frozen<Community>> {
  ships = read_ships(files.ships)
  var records = read_weather(files.weather), first_lines = Map<Text, Int>()
  for _, entry in listed {
    _ = first_lines.get_or_insert(entry.row.community, entry.line)
  }

  places = first_lines.entry_list()
  fitted = parallel.map(places, place => {
    MapEntry { key: name, value: line } = place
    ship = ships.get(name) else fail Sheet.schools.mistake(line, "{name} isn't in ships.csv")
    weather = records.get(name)
      else fail Sheet.schools.mistake(line, "{name} has no temperatures in weather.csv")
    local = climate.fit(weather) catch e {
      fail Mistake { sheet: :weather, message: "{name}: {e}" }
    }

    (ship, local)
  })

  var communities = Map<Text, Frozen<Community>>()
  for at, (ship, local) in take fitted {
    name = places[at].key
    weather = climate.in_order(records.swap_remove(name) else panic("it was fitted"))
    communities[name] = Frozen.of(Community { ship, weather, climate: local })
  }

  communities
}

fn read_ships(text: Str) -> Map<Text, Ship> {
  var ships = Map<Text, Ship>()
  each_row<ShipRow>(:ships, text, (line, row) => {
    ShipRow { community, due, late_percent, max_days_late } = row
    if ships.has(community) {
      fail Sheet.ships.mistake(line, "{community} is listed twice")
    }

    if late_percent > 0 and max_days_late == 0 {
      fail Sheet.ships.mistake(line, "max_days_late is 0, but late_percent isn't")
    }

    ships[community] = Ship { due, late_percent, max_days_late }
  })

  ships
}

fn read_weather(text: Str) -> Map<Text, Weather> {
  var records = Map<Text, Weather>(), seen = Map<Text, Set<Date>>()
  each_row<WeatherRow>(:weather, text, (line, row) => {
    celsius = row.mean_c else return
    edit days = seen.get_or_insert(row.community, Set())
    if days.has(row.date) {
      fail Sheet.weather.mistake(line, "{row.community} has {row.date} twice")
    }

    days.add(row.date)
    records.get_or_insert(row.community, []).push(Daily.on(row.date, celsius))
  })

  records
}
