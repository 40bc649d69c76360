// Schools whose figures can be worked out by hand. It's always -20 outside and 20 inside, so each
// burns 100 liters a day, unless a test says otherwise.
import time { Date }
import server/scenarios { write_file }
import ../made_up { date }

pub data Steady {
  name: Str,
  read_on: Str,
  level: Int,  // at its latest reading
  tank: Int = 80_000,
  community: Str = "Cape",
  periods: List<Period> = days_apart([122, 122, 122]),  // between its readings, oldest first
}

pub data Period { days: Int, liters: Int }

pub fn days_apart(gaps: [Int]) -> List<Period> {
  gaps.map(days => Period { days, liters: 100 * days })
}

// In place of 100 liters a day, it burned each of these amounts in turn.
pub fn burning(amounts: [Int], days: Int = 122) -> List<Period> {
  amounts.map(liters => Period { days, liters })
}

// Rows of ships.csv. The ship is always on time, though it's allowed 35 days.
pub const without_arrived = "Cape,2027-08-25,0,35"
pub const awaited_in_august = "Cape,2027-08-25,0,35,"
pub const arrived_in_august = "Cape,2027-08-25,0,35,2027-08-27"

// With `awaited_in_august`, it takes 39,000 L in all to last until next year's ship.
pub fn in_august(name: Str, level: Int, tank: Int = 80_000) -> Steady {
  Steady { name, read_on: "2027-08-01", level, tank }
}

// With `arrived_in_august`, it takes 22,300 L to last until next year's ship.
pub fn in_january(name: Str, level: Int, tank: Int = 80_000) -> Steady {
  Steady { name, read_on: "2028-01-15", level, tank }
}

// Writes all five files. Each community's weather ends the day before its latest reading, and
// ships.csv has an arrived column if its rows have a fifth cell.
pub fn write_steady(schools: [Steady], ships: Str, days_of_weather: Int = 800) {
  var listed = "school,community,tank_liters,day_c,night_c\n"
  var timetables = "school,from,to,days,opens,closes\n"
  var readings = "school,date,level_liters,delivered_liters\n"
  var weather = "community,date,mean_c\n", last_days = Map<Text, Int>()
  for school in schools {
    listed.add("{school.name},{school.community},{school.tank},20,20\n")
    timetables.add("{school.name},08-20,06-10,mon-fri,8,17\n")
    readings.add(school.readings())
    edit last_day = last_days.get_or_insert(school.community, 0)
    last_day = max(last_day, date(school.read_on).day_number())
  }

  for community, last_day in last_days {
    for day in last_day - days_of_weather..last_day {
      weather.add("{community},{Date.from_day_number(day)},-20\n")
    }
  }

  arrived = if ships.cut('\n').0.count(",") == 4 { ",arrived" } else { "" }
  write_file("board/schools.csv", listed)
  write_file("board/timetables.csv", timetables)
  write_file("board/readings.csv", readings)
  write_file("board/weather.csv", weather)
  write_file("board/ships.csv", "community,due,late_percent,max_days_late{arrived}\n{ships}\n")
}

// Its rows of readings.csv, worked out from the latest back. In every other period the level falls
// by what's burned, as far as the tank allows, and deliveries make up the rest.
fn Steady.readings(self) -> Text {
  var rows = List<Text>(), day = date(@read_on).day_number(), level = @level
  for back, period in @periods.reversed() {
    fall = if back % 2 == 0 { min(period.liters, @tank - level) } else { 0 }
    delivered = if fall == period.liters { "" } else { "{period.liters - fall}" }
    rows.push("{@name},{Date.from_day_number(day)},{level},{delivered}\n")
    day -= period.days
    level += fall
  }

  rows.push("{@name},{Date.from_day_number(day)},{level},\n")
  rows.reversed().join("")
}
