import sim
import ./board/readings_csv { any_readings, refuse_unless_between_ships, simple_readings }
import ./board/sheets { Mistake, Sheet }
import ./board/weather_csv { any_weather, simple_weather }
import ./fuel { Tank }
import ./made_up { date }
import ./risk { Percent }

const sample = made_up.files()

fn with_sheet(sheet: Sheet, change: fn(Str) -> Text) -> Files { changed(sample, sheet, change) }

fn changed(files: Files, sheet: Sheet, change: fn(Str) -> Text) -> Files {
  match sheet {
    :schools => Files { ..files, schools: change(files.schools) }
    :timetables => Files { ..files, timetables: change(files.timetables) }
    :readings => Files { ..files, readings: change(files.readings) }
    :weather => Files { ..files, weather: change(files.weather) }
    :ships => Files { ..files, ships: change(files.ships) }
  }
}

fn with_row(sheet: Sheet, row: Str) -> Files { with_sheet(sheet, text => text + row) }

fn in_pieces(files: Files, check_on: Date? = none) -> List<School>? {
  (readings_header, readings) = after_header(files.readings)
  (weather_header, weather) = after_header(files.weather)
  read_with_pieces(
    files.schools,
    files.timetables,
    files.ships,
    try readings_csv.read_piece(readings_header, readings),
    try weather_csv.read_piece(weather_header, weather),
    check_on,
  )
}

fn after_header(text: [u8]) -> ([u8], [u8]) {
  end = min(text.find_or_end('\n') + 1, text.size)
  (text[..end], text[end..])
}

// It also checks that reading in pieces gives the same schools, or gives up.
fn mistake_in(files: Files, check_on: Date? = none) -> Text {
  schools = read(files, check_on) catch e {
    expect in_pieces(files, check_on) is none
    return "{e}"
  }

  expect in_pieces(files, check_on) == schools
  "none"
}

test "a school is put together from all five files" {
  [school] = read(sample) else panic("there's one school")
  expect school.name == "Aurora" and school.building == made_up.building()
  expect school.community.ship == made_up.ship() and school.community.weather.size == 730
  expect school.readings.size == 13 and school.read_on == date("2027-06-21")
  expect school.tank == Tank { capacity: 200_000, level: school.readings[12].level }
}

test "the tank is as the latest reading found it, wherever that is in the file" {
  readings = sample.readings.replace(
    "delivered_liters\n",
    "delivered_liters\r\n Aurora, 2027-09-10, 123,\r\n",
  )
  school = read(Files { ..sample, readings })[0]
  expect (school.read_on, school.tank.level) == (date("2027-09-10"), 123)
}

test "blank temperatures and other communities' weather are passed over" {
  files = with_row(:weather, "Cape,2027-07-01,\nElsewhere,2027-07-02,4\n")
  expect read(files)[0].community.weather.size == 730
}

test "a level may rise by a gauge's error, and no more" {
  expect mistake_in(with_row(:readings, "Aurora,2025-06-30,146000,")) == "none"
  expect mistake_in(with_row(:readings, "Aurora,2025-06-30,145999,"))
    == "readings.csv: line 2: no delivery explains a rise of 4001 liters since line 15"
}

test "a row that can't be right is refused, by its file and line" {
  (sheet, row, message) = each(
    (Sheet.schools, "Aurora,Cape,9,21,15", "line 3: Aurora is listed twice"),
    (:schools, "Birch,Cape,9,15,21", "line 3: night_c is above day_c"),
    (:schools, "Birch,Cove,9,21,15", "line 3: Cove isn't in ships.csv"),
    (:schools, "Birch,Cape,9,21,15", "line 3: Birch isn't in timetables.csv"),
    (:timetables, "Arora,01-01,01-02,sat,8,9", "line 3: Arora isn't in schools.csv"),
    (
      :timetables,
      "Aurora,01-01,01-02,sat,8,4",
      "line 3: closes isn't after opens, on a 24-hour clock",
    ),
    (:readings, "Arora,2027-07-01,5,", "line 15: Arora isn't in schools.csv"),
    (:readings, "Aurora,2027-06-21,5,", "line 15: line 14 has the same school and date"),
    (:readings, "Aurora,2027-07-01,200001,200000", "line 15: the tank only holds 200000 liters"),
    (
      :readings,
      "Aurora,2027-09-11,5,",
      "line 15: the latest reading is after the ship's date, 2027-09-10",
    ),
    (:weather, "Cape,2027-06-30,4", "line 732: Cape has 2027-06-30 twice"),
    (:ships, "Cape,2027-09-10,0,0", "line 3: Cape is listed twice"),
    (:ships, "Cove,2027-09-10,5,0", "line 3: max_days_late is 0, but late_percent isn't"),
  )
  expect mistake_in(with_row(sheet, row)) == "{sheet.name}.csv: {message}"
}

test "a cell that's out of range is refused, by its column" {
  (sheet, row, column) = each(
    (Sheet.schools, "Birch,Cape,-1,21,15", "tank_liters"),
    (:schools, ",Cape,9,21,15", "school"),
    (:timetables, "Aurora,01-01,01-02,sat,8,25", "closes"),
    (:readings, "Aurora,2027-07-01,5.5,", "level_liters"),
    (:weather, "Cape,2027-07-01,-99", "mean_c"),
    (:weather, "Cape,2027-07-01,NaN", "mean_c"),
    (:ships, "Cove,9999-09-10,5,9", "due"),
    (:ships, "Cove,2027-09-10,101,9", "late_percent"),
  )
  check_on = each<Date?>(none, date("2027-07-01"))
  expect mistake_in(with_row(sheet, row), check_on).contains(": {column}: ")
}

test "records that are missing or stale are refused" {
  expect mistake_in(Files { ..sample, schools: "" }) == "schools.csv: it lists no schools"
  expect mistake_in(Files { ..sample, readings: "" })
    == "schools.csv: line 2: Aurora isn't in readings.csv"
  expect mistake_in(Files { ..sample, weather: "" })
    == "schools.csv: line 2: Cape has no temperatures in weather.csv"
  expect mistake_in(Files {
    ..sample,
    weather: sample.weather.replace("Cape,2026-03", "Cove,2026-03"),
  }) == "weather.csv: Cape: it needs two years of daily weather, and has less around March"

  expect mistake_in(Files { ..sample, ships: sample.ships.replace("2027", "2028") })
    == "readings.csv: line 14: the latest reading may be from before last year's ship, "
      + "which could have come as late as 2027-10-20"
}

test "a latest reading has to be after the last day that last year's ship could have come" {
  (due, max_days_late, last_day) = each(
    ("2027-08-25", 35, "2026-09-29"),
    ("2027-08-25", 0, "2026-08-25"),
    ("2027-08-25", 364, "2027-08-24"),
    ("2028-02-28", 0, "2027-02-28"),
    ("2028-02-29", 0, "2027-02-28"),
    ("2028-02-29", 1, "2027-03-01"),
    ("2028-03-01", 0, "2027-03-01"),
    ("2029-02-28", 1, "2028-02-29"),
    ("2029-03-01", 0, "2028-03-01"),
    ("9997-12-31", 1, "9997-01-01"),
    ("0000-02-28", 310, "0000-01-04"),
    ("0000-02-29", 310, "0000-01-04"),
    ("0000-12-31", 1, "0000-01-01"),
  )
  ship = Ship { due: date(due), late_percent: each<Percent>(0, 30), max_days_late }
  expect refuse_unless_between_ships(reading_on(date(last_day)), ship) fails Mistake {
    sheet: :readings,
    message: "line 7: the latest reading may be from before last year's ship, "
      + "which could have come as late as {last_day}",
  }

  refuse_unless_between_ships(
    reading_on(date(last_day).plus_days(1) else panic("it's in range")),
    ship,
  )
}

test "no reading is from before a ship that came before the calendar starts" {
  ship = Ship { due: date("0000-12-31"), late_percent: 0, max_days_late: 0 }
  refuse_unless_between_ships(reading_on(date("0000-01-01")), ship)
}

fn reading_on(day: Date) -> Numbered<Reading> { Numbered { line: 7, row: Reading.on(day, 0, 0) } }

test "ordinary files take the simple way, with any order of columns and either line ending" {
  end = each("\n", "\r\n")
  (header, lines) = (
    "\u{feff}mean_c,note,date,community{end}",
    "-0.5,,2027-01-01,Cap é{end},x,2027-01-02,Cove" + each("", end),
  )
  expect simple_weather(header, lines) == any_weather(header, lines)
    and any_weather(header, lines) is not none
  (top, readings) = after_header(sample.readings.replace("\n", end))
  expect simple_readings(top, readings) == any_readings(top, readings)
    and any_readings(top, readings) is not none
}

// Mostly sound lines, in which a byte may be changed, added or dropped.
fn nearly_sound(choices: [Str]) -> List<u8> {
  end = sim.one_of(["\n", "\r\n"])
  var text = concat([choices[0], end])
  for _ in 0..Sim.below(4) { text.extend("{sim.one_of(choices[1..])}{end}") }
  for _ in 0..Sim.below(3) {
    (at, byte) =
      (Sim.below(text.size), sim.one_of(concat(["\",,\n\r \t.-+e09x", [0, 11, 12, 0xc3]])))
    match Sim.below(3) {
      0 => text[at] = byte
      1 => text.insert(at, byte)
      else => _ = text.remove(at)
    }
  }

  text
}

test "whatever the simple way accepts, the library reads the same" (_run: u16) {
  for _ in 0..30 {
    weather = nearly_sound([
      "community,date,mean_c,note",
      "Cape,2028-02-29,-12.5,",
      "Cape,0000-01-01,60,ok",
      "Cove,9999-12-31,,",
      "é,2027-03-01,-0.0,",
      "Cove,2027-03-02,1.500,",
      "Cove,2027-03-03,-8.30000000000001,",
      "Cove,2027-03-04,17.299999999999997,",
    ])
    (header, lines) = after_header(weather)
    if simple_weather(header, lines) is some(found) { expect any_weather(header, lines) == found }

    readings = nearly_sound([
      "date,level_liters,delivered_liters,school",
      "2027-01-01,5,,Aurora",
      "2027-01-31,16000000,007,Sila Bay",
    ])
    (top, rest) = after_header(readings)
    if simple_readings(top, rest) is some(found) { expect any_readings(top, rest) == found }
  }
}

test "a file that ends in half of a line ending is refused" {
  expect mistake_in(with_row(:weather, "Cape,2027-07-01,4\r"))
    == "weather.csv: a CR isn't followed by an LF, on line 732 (a line has to end in LF or CRLF)"
}

fn empty_cells(header: Str) -> List<Text> {
  List.filled_by(header.count(",") + 1, _ => sim.one_of<Text>(["", "", " ", "   ", `""`, `" "`]))
}

// A file's lines, with some empty rows anywhere after the header, and maybe a column that's unused.
fn with_empty_rows(text: Str) -> List<Text> {
  unused = sim.one_of(["", ",", ",note"])
  var lines = text.lines().map(line => line + unused)
  for _ in 0..=Sim.below(4) {
    at = sim.one_of([1, 1 + Sim.below(lines.size), lines.size])
    lines.insert(at, empty_cells(lines[0]).join(","))
  }

  lines
}

test "empty rows change no school, in any file and however it's read" (sheet: Sheet, _run: u8) {
  end = sim.one_of(["\n", "\r\n"])
  files = with_sheet(sheet, text => with_empty_rows(text).join(end) + sim.one_of([end, ""]))
  usual = read(sample)
  expect read(files) == usual and in_pieces(files) == usual
}

test "among empty rows, one that's partly filled or of another width is refused by its line" (
  sheet: Sheet,
  _run: u8,
) {
  var line = 0
  files = with_sheet(sheet, text => {
    var lines = with_empty_rows(text), cells = empty_cells(lines[0])
    match Sim.below(3) {
      0 => cells.push("")
      1 => _ = cells.pop()
      else => cells[Sim.below(cells.size)] = sim.one_of<Text>(["x", " 0", "\t"])
    }

    line = 2 + Sim.below(lines.size)
    lines.insert(line - 1, cells.join(","))
    lines.join("\n") + "\n"
  })

  mistake = mistake_in(files)
  expect mistake.starts_with("{sheet.name}.csv: line {line}: ")
    or mistake
      == "{sheet.name}.csv: a row has a different number of cells than the header, on line {line}"
}

// Aurora is at Cape, and Cove has no school. Both ships are due 2027-09-10, and may be 40 days
// late.
fn with_arrivals(cape: Str, cove: Str = "") -> Files {
  ships = "community,due,late_percent,max_days_late,arrived\n"
    + "Cape,2027-09-10,30,40,{cape}\n,,,,\nCove,2027-09-10,30,40,{cove}\n"
  Files { ..sample, ships }
}

test "orders ignore arrived, whatever it holds" {
  expect read(with_arrivals(each("", "soon", "2027-09-01", "1999-01-01", "2028-09-01")))
    == read(sample)
}

test "a check reads arrived, which may be blank or absent" {
  today = date("2027-09-20")
  expect read(each(sample, with_arrivals(""), with_arrivals("  ")), today) == read(sample)
  expect read(with_arrivals(" 2027-09-12", "2027-09-13"), today)[0].community.ship
    == Ship { ..made_up.ship(), arrived: date("2027-09-12") }
}

test "a check refuses an arrival that can't be this year's, with or without a school" {
  (arrived, message) = each(
    (
      "2026-10-20",
      "arrived may be the day of last year's ship, which could have come as late as 2026-10-20",
    ),
    (
      "2001-01-01",
      "arrived may be the day of last year's ship, which could have come as late as 2026-10-20",
    ),
    ("2027-09-21", "arrived is after the check's date, 2027-09-20"),
    ("soon", "arrived: "),
    ("2027-02-30", "arrived: "),
  )
  today = date("2027-09-20")
  expect mistake_in(with_arrivals(arrived), today).starts_with("ships.csv: line 2: {message}")
  expect mistake_in(with_arrivals("", arrived), today).starts_with("ships.csv: line 4: {message}")
  expect mistake_in(with_arrivals("2026-10-21", "2027-09-20"), today) == "none"
}

test "a check refuses a ship that's later than any can be, if a school awaits it" {
  (arrived, due, last_day, too_late) = each(
    ("", "2027-09-10", "2027-10-20", "2027-10-21"),
    ("2027-09-12", "2028-09-10", "2028-10-20", "2028-10-21"),
  )
  expect mistake_in(with_arrivals(arrived), date(last_day)) == "none"
  expect mistake_in(with_arrivals(arrived), date(too_late))
    == "ships.csv: line 2: the ship that was due {due} is more than max_days_late overdue on {too_late}"
}

test "a check takes any latest reading up to its own date" {
  late = with_row(:readings, "Aurora,2027-09-11,5,")
  expect mistake_in(late, date("2027-09-11")) == "none"
  expect mistake_in(late, date("2027-09-10"))
    == "readings.csv: line 15: the latest reading is after the check's date, 2027-09-10"

  stale = Files { ..sample, ships: sample.ships.replace("2027", "2028") }
  expect mistake_in(stale, date("2028-01-15")) == "none"
}

fn with_slip(heading: Str) -> Text {
  at = sim.one_of([0, Sim.below(heading.size), heading.size - 1])
  stray = sim.one_of([" ", "\t", "\n", "\u{c}", "\u{a0}", "_", "s"])
  slipped = match Sim.below(6) {
    0 => ""
    1 => "{heading[..at]}{heading[at + 1..]}"
    2 => "{heading[..at]}{heading[at..=at].upper_ascii()}{heading[at + 1..]}"
    3 => "{heading[..at]}{stray}{heading[at..]}"
    else => "{heading}{stray}"
  }

  "\"{slipped}\""
}

test "a slip in any heading of any file is refused by a check, or changes nothing" (_run: u8) {
  (sound, today) = (with_arrivals("2027-09-12"), date("2027-09-20"))
  files = changed(sound, each(Sheet.all), text => {
    (header, some(rows)) = text.cut('\n') else panic("it has a header")
    var headings = header.split(',').map(heading => "{heading}")
    at = sim.one_of([Sim.below(headings.size), headings.size - 1])
    headings[at] = with_slip(headings[at])
    "{headings.join(",")}\n{rows}"
  })

  if mistake_in(files, today) == "none" { expect read(files, today) == read(sound, today) }
}

test "a check needs arrived among any further columns, wherever it is, and orders don't" {
  (headings, cells, is_refused) = each(
    ("notes", "barge", true),
    ("", "", true),
    ("Arrived,notes", "2027-09-12,barge", true),
    ("notes,arrived", "barge,", false),
    ("Arrived, arrived\t", "soon,", false),
  )
  ships = each(
    "community,due,late_percent,max_days_late,{headings}\nCape,2027-09-10,30,40,{cells}\n",
    "\u{feff}{headings},community,due,late_percent,max_days_late\r\n{cells},Cape,2027-09-10,30,40",
  )
  files = Files { ..sample, ships }
  expect read(files) == read(sample)
  expect mistake_in(files, date("2027-09-20"))
    .starts_with(if is_refused { "ships.csv: line 1: " } else { "none" })
}

// The ship may have come five months early, or later than the board said it could.
test "a check takes this year's due with an arrival, and no earlier year's" (_run: u16) {
  due = date("2027-12-01").plus_days(Sim.below(1500)) else panic("it's in range")
  max_days_late = sim.one_of([0, 35, Sim.below(200)])
  delay = sim.one_of([-150, 0, max_days_late, 180, Sim.below(330) - 150])
  arrived = due.plus_days(delay) else panic("it's in range")
  today = arrived.plus_days(Sim.below(100)) else panic("it's in range")
  years_old = each(0, 1, 2)
  written = due.plus_months(-12 * years_old) else panic("it's in range")
  ships = "community,due,late_percent,max_days_late,arrived\n"
    + "Cape,{written},0,{max_days_late},{arrived}\n"
  mistake = mistake_in(Files { ..sample, ships }, today)
  expect mistake.starts_with(if years_old == 0 { "none" } else { "ships.csv: line 2: " })
}

test "an arrival may be 180 days late, or max_days_late, with or without a school" {
  (max_days_late, last_day, too_late, days) = each(
    (0, "2028-03-08", "2028-03-09", 181),
    (180, "2028-03-08", "2028-03-09", 181),
    (181, "2028-03-09", "2028-03-10", 182),
    (364, "2028-09-08", "2028-09-09", 365),
  )
  (community, other) = each(("Cape", "Cove"), ("Cove", "Cape"))
  ships = "community,due,late_percent,max_days_late,arrived\n{other},2028-09-10,0,0,\n"
    + "{community},2027-09-10,0,{max_days_late},"
  today = date("2028-09-09")
  expect mistake_in(Files { ..sample, ships: ships + last_day }, today) == "none"
  expect mistake_in(Files { ..sample, ships: ships + too_late }, today)
    == "ships.csv: line 3: arrived is {days} days after due, so due may be last year's"
}

test "a check names any other mistake in ships.csv before the first in arrived" {
  (rows, message) = each(
    ("Cove,2027-09-10,5,0,\n", "line 3: max_days_late is 0, but late_percent isn't"),
    ("Cove,2027-09-10\n", "a row has a different number of cells than the header, on line 3"),
    ("Cove,2027-09-10,0,0,never\n", "line 2: arrived"),
  )
  ships = "community,due,late_percent,max_days_late,arrived\n"
    + "Cape,2027-09-10,30,40,{each("soon", "2027-09-21")}\n{rows}"
  expect mistake_in(Files { ..sample, ships }, date("2027-09-20"))
    .starts_with("ships.csv: {message}")
}
