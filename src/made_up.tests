// A made-up Arctic whose true numbers are known, for tests to see whether a fit finds them.
import math { tau }
import random
import time { Date }
import ./board
import ./climate { Anomalies, Celsius, Climate, Daily, Normal, Weather }
import ./fuel { Tank }
import ./heating { Building, Heating, Reading }
import ./outlook { Outlook }
import ./school { Community, School }
import ./ship { Ship }
import ./timetable { Hours, MonthDay, Session, Weekdays }
import ./wait { Wait }

pub fn date(text: Str) -> Date { Date.parse(text) else panic("a test's date is valid") }

pub fn normal_celsius(day: Date) -> F64 {
  -12.0 - 18.0 * (tau * F64(day.day_of_year() - 30) / 365.25).cos()
}

pub type Days = Map<Date, Celsius>

pub fn record(days: Days) -> Weather { days.map((day, celsius) => Daily.on(day, celsius)) }

pub fn climate_of(weather: Weather) -> Climate { climate.finish([climate.Study.new(weather)])[0] }

// Spells have a spread of 5 degrees, and keep 0.8 of themselves from day to day. Each year from
// July has its own offset, with a spread of `year_spread` degrees.
pub fn weather(first: Str, last: Str, seed: Int, year_spread: F64 = 1.5) -> Days {
  var rng = random.new(seed), days: Days = Map()
  var spell = 5.0 * rng.normal(), offset = year_spread * rng.normal()
  for day in date(first).through(date(last)) {
    if day.month == 7 and day.day == 1 { offset = year_spread * rng.normal() }
    spell = 0.8 * spell + 3.0 * rng.normal()
    days[day] = normal_celsius(day) + offset + spell
  }

  days
}

pub fn session(from: Str, to: Str, days: Str, opens: Hours, closes: Hours) -> Session {
  Session {
    from: MonthDay.read(from) else panic("a test's day is valid"),
    to: MonthDay.read(to) else panic("a test's day is valid"),
    days: Weekdays.read(days) else panic("a test's weekdays are valid"),
    opens,
    closes,
  }
}

pub fn building() -> Building {
  sessions: List<Session> = [session("09-01", "05-31", "mon-fri", 8, 17)]
  Building { day_celsius: 21.0, night_celsius: 15.0, sessions }
}

// What that building really burns in a day: 9 liters a degree-day, and 25 for hot water.
pub fn liters_burned(day: Date, outside: F64) -> F64 {
  is_school_day = day.weekday() <= 5 and day.month is not 6..=8
  warm_hours = if is_school_day { 9.0 } else { 0.0 }
  degree_hours =
    warm_hours * max(21.0 - outside, 0.0) + (24.0 - warm_hours) * max(15.0 - outside, 0.0)
  25.0 + 9.0 * degree_hours / 24.0
}

// Its readings, from a gauge whose errors have this spread. The tank is filled each September.
pub fn readings(days: Days, days_apart: Int, gauge_spread: F64 = 0.0) -> List<Reading> {
  var rng = random.new(7), taken = List<Reading>()
  var level = 150_000.0, delivered = 0, days_passed = 0
  for day, outside in days {
    if day.month == 9 and day.day == 1 {
      room = (150_000.0 - level).to_int() else panic("the level is finite")
      delivered += room
      level += F64(room)
    }

    if days_passed % days_apart == 0 {
      shown = (level + gauge_spread * rng.normal()).to_int() else panic("the level is finite")
      taken.push(Reading.on(day, i32(shown), i32(replace(edit delivered, 0))))
    }

    level -= liters_burned(day, outside)
    days_passed += 1
  }

  taken
}

// The same readings, if it had burned this many more liters each day, and had them made up.
pub fn with_extra_load(taken: [Reading], daily_liters: Int) -> List<Reading> {
  List.filled_by(taken.size, at => {
    days = taken[at].day - taken[max(at - 1, 0)].day
    Reading { ..taken[at], delivered: i32(taken[at].delivered + daily_liters * days) }
  })
}

// The same readings, if it had burned only this percentage as much until `changed_on`.
pub fn with_old_thirst(taken: [Reading], percent: Int, changed_on: Int) -> List<Reading> {
  List.filled_by(taken.size, at => {
    burned = if at == 0 { 0 } else { heating.burned_between(taken[at - 1], taken[at]) }
    scaled = if taken[at].day <= changed_on { burned * percent / 100 } else { burned }
    Reading { ..taken[at], level: 40_000, delivered: i32(scaled) }
  })
}

pub fn ship() -> Ship {
  Ship { due: date("2027-09-10"), late_percent: 30, max_days_late: 40 }
}

fn true_climate() -> Climate {
  Climate {
    normals: List.filled_by(366, at => Normal {
      mean: normal_celsius(Date.from_day_number(at)),
      spread: 5.0,
    }),
    anomalies: Anomalies { persistence: 0.8, spell_spread: 1.0, year_spread: 0.3 },
  }
}

const true_heating = Heating { heat_loss: 9.0, base_load: 25.0, error: 0.0 }

// The outlook that a perfect fit would give.
pub fn true_outlook(start: Date, supply: Ship) -> Outlook {
  Outlook.new(start, supply, building(), true_heating, true_climate())
}

pub fn true_wait(start: Date, check_on: Date, supply: Ship) -> Wait {
  Wait.new(start, check_on, supply, building(), true_heating, true_climate())
}

// A school with this weather on record, which has to end on 30 June 2027, and readings to match.
pub fn school(days: Days, tank: Tank) -> School {
  School {
    name: "Aurora",
    community: Frozen.of(Community {
      ship: ship(),
      weather: record(days),
      climate: climate_of(record(days)),
    }),
    building: building(),
    readings: readings(days, 30, gauge_spread: 100.0),
    tank,
    read_on: date("2027-07-01"),
  }
}

// A board with one school, and two years of records.
pub fn files() -> board.Files {
  days = weather("2025-07-01", "2027-06-30", seed: 2)
  weather_rows = days.map((day, celsius) => "Cape,{day},{celsius.to_fixed(1)}\n")
  reading_rows =
    readings(days, 60).map(taken => "Aurora,{taken.date()},{taken.level},{taken.delivered}\n")
  board.Files {
    schools: "school,community,tank_liters,day_c,night_c\nAurora,Cape,200000,21,15\n",
    timetables: "school,from,to,days,opens,closes\nAurora,09-01,05-31,mon-fri,8,17\n",
    readings: "school,date,level_liters,delivered_liters\n" + reading_rows.join(""),
    weather: "community,date,mean_c\n" + weather_rows.join(""),
    ships: "community,due,late_percent,max_days_late\nCape,2027-09-10,30,40\n",
  }
}
