import ./board/samples { mistake_in, sample, with_row }
import ./board/sheets { Sheet }
import ./fuel { Tank }
import ./made_up { date }

test "a school is put together from all five files" {
  [school] = read(sample) else panic("there's one school")
  expect school.name == "Aurora" and school.building == made_up.building()
  expect school.community.ship == made_up.ship() and school.community.weather.size == 730
  expect school.readings.size == 13 and school.read_on == date("2027-06-21")
  expect school.tank == Tank { capacity: 200_000, level: school.readings[12].level }
}

test "the tank is as the latest reading found it, wherever that is in the file" {
  readings = sample.readings.replace(
    "delivered_liters\n",
    "delivered_liters\r\n Aurora, 2027-09-10, 123,\r\n",
  )
  school = read(Files { ..sample, readings })[0]
  expect (school.read_on, school.tank.level) == (date("2027-09-10"), 123)
}

test "a row that can't be right is refused, by its file and line" {
  (sheet, row, message) = each(
    (Sheet.schools, "Aurora,Cape,9,21,15", "line 3: Aurora is listed twice"),
    (:schools, "Birch,Cape,9,15,21", "line 3: night_c is above day_c"),
    (:schools, "Birch,Cove,9,21,15", "line 3: Cove isn't in ships.csv"),
    (:schools, "Birch,Cape,9,21,15", "line 3: Birch isn't in timetables.csv"),
    (:timetables, "Arora,01-01,01-02,sat,8,9", "line 3: Arora isn't in schools.csv"),
    (
      :timetables,
      "Aurora,01-01,01-02,sat,8,4",
      "line 3: closes isn't after opens, on a 24-hour clock",
    ),
    (:readings, "Arora,2027-07-01,5,", "line 15: Arora isn't in schools.csv"),
    (:readings, "Aurora,2027-06-21,5,", "line 15: line 14 has the same school and date"),
    (:readings, "Aurora,2027-07-01,200001,200000", "line 15: the tank only holds 200000 liters"),
    (
      :readings,
      "Aurora,2027-09-11,5,",
      "line 15: the latest reading is after the ship's date, 2027-09-10",
    ),
    (:weather, "Cape,2027-06-30,4", "line 732: Cape has 2027-06-30 twice"),
    (:ships, "Cape,2027-09-10,0,0", "line 3: Cape is listed twice"),
    (:ships, "Cove,2027-09-10,5,0", "line 3: max_days_late is 0, but late_percent isn't"),
  )
  expect mistake_in(with_row(sheet, row)) == "{sheet.name}.csv: {message}"
}

test "a cell that's out of range is refused, by its column" {
  (sheet, row, column) = each(
    (Sheet.schools, "Birch,Cape,-1,21,15", "tank_liters"),
    (:schools, ",Cape,9,21,15", "school"),
    (:timetables, "Aurora,01-01,01-02,sat,8,25", "closes"),
    (:readings, "Aurora,2027-07-01,5.5,", "level_liters"),
    (:weather, "Cape,2027-07-01,-99", "mean_c"),
    (:weather, "Cape,2027-07-01,NaN", "mean_c"),
    (:ships, "Cove,9999-09-10,5,9", "due"),
    (:ships, "Cove,2027-09-10,101,9", "late_percent"),
  )
  check_on = each<Date?>(none, date("2027-07-01"))
  expect mistake_in(with_row(sheet, row), check_on).contains(": {column}: ")
}

test "records that are missing or stale are refused" {
  expect mistake_in(Files { ..sample, schools: "" }) == "schools.csv: it lists no schools"
  expect mistake_in(Files { ..sample, readings: "" })
    == "schools.csv: line 2: Aurora isn't in readings.csv"
  expect mistake_in(Files { ..sample, weather: "" })
    == "schools.csv: line 2: Cape has no temperatures in weather.csv"
  expect mistake_in(Files {
    ..sample,
    weather: sample.weather.replace("Cape,2026-03", "Cove,2026-03"),
  }) == "weather.csv: Cape: it needs two years of daily weather, and has less around March"

  expect mistake_in(Files { ..sample, ships: sample.ships.replace("2027", "2028") })
    == "readings.csv: line 14: the latest reading may be from before last year's ship, "
      + "which could have come as late as 2027-10-20"
}
