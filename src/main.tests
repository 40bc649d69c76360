// These tests run the real main on a simulated machine.
import time { Date }
import server/scenarios { CommandResult, read_file, run_command, start_command, write_file }
import ./heating
import ./made_up { date }

const sample = made_up.files()

fn with_board(scene: fn()) {
  scenarios.run(
    main,
    autostart: false,
    files: [
      ("board/schools.csv", sample.schools),
      ("board/timetables.csv", sample.timetables),
      ("board/readings.csv", sample.readings),
      ("board/weather.csv", sample.weather),
      ("board/ships.csv", sample.ships),
    ],
    scene,
  )
}

const reports = embed "../test/expected/"

// What a run gives if it prints this file of test/expected.
fn printing(name: Str) -> CommandResult {
  found =
    reports.first_where(((file, _)) => file == "{name}.txt") else panic("there's no {name}.txt")
  CommandResult { stdout: found.1.utf8_lossy() }
}

fn expect_output(options: Str, name: Str) {
  expect run_command("board --winters 1000 {options}") == printing(name)
}

test "--help says what the folder holds" with scenarios {
  with_board(() => { expect run_command("--help").stdout.contains("ships.csv") })
}

test "prints the orders, the books and the warning levels" with scenarios {
  with_board(() => {
    expect run_command("board --winters 100 --risk 10 --warn-risk 20") == printing("one_school")
  })
}

test "a seed repeats its winters, and another seed doesn't" with scenarios {
  with_board(() => {
    first = run_command("board --winters 5 --seed -7")
    expect run_command("board --winters 5 --seed -7") == first
    expect run_command("board --winters 5 --seed 8").stdout.replace("seed 8", "seed -7")
      != first.stdout
  })
}

fn expect_refusal(arguments: Str, exit_code: u8, message: Str) {
  expect run_command(arguments) == CommandResult { exit_code, stderr: "fuel-order: {message}\n" }
}

test "records that can't be planned from exit with 1, and print no orders" with scenarios {
  header = "school,date,level_liters,delivered_liters\n"
  with_board(() => {
    write_file("board/readings.csv", header + "Aurora,2027-07-01,-5,\n")
    expect_refusal("board", 1, "readings.csv: line 2: level_liters: must be 0 to 16000000")

    write_file("board/readings.csv", header + "Aurora,2027-07-01,5,\n")
    expect_refusal("board", 1, "Aurora: {heating.Unfit.too_few_readings.message}")

    vast = [1, 2, 3, 4].map(month => "Aurora,2027-0{month}-01,5,16000000\n")
    write_file("board/readings.csv", header + vast.join(""))
    expect_refusal("board", 1, "Aurora: by its readings, it could burn over 16,000,000 liters")
  })
}

test "the first school that can't be planned is named, whatever the reason" with scenarios {
  (first, second) = each(("Vast", "Unread"), ("Unread", "Vast"))
  with_board(() => {
    rows = [first, second].map(name => "{name},Cape,200000,21,15\n")
    write_file("board/schools.csv", sample.schools + rows.join(""))
    write_file(
      "board/timetables.csv",
      sample.timetables + "Vast,01-01,01-02,sat,8,9\nUnread,01-01,01-02,sat,8,9\n",
    )
    vast = [1, 2, 3, 4].map(month => "Vast,2027-0{month}-01,5,16000000\n")
    write_file("board/readings.csv", sample.readings + vast.join("") + "Unread,2027-07-01,5,\n")
    expect run_command("board --winters 1000").stderr.starts_with("fuel-order: {first}: ")
  })
}

test "a missing file or a wrong option exits with 2" with scenarios {
  with_board(() => {
    expect_refusal("nowhere", 2, `"nowhere/schools.csv": no such file or folder`)
    expect run_command(
      each(
        "",
        "board --risk 101",
        "board --risk 0.001",
        "board --winters 0",
        "board --check 2027-02-30",
        "board --check",
      )
    ).exit_code == 2
  })
}

test "output that's lost exits with 3" with scenarios {
  with_board(() => {
    process = start_command("board --winters 1")
    process.close_output()
    expect process.wait_for_exit(1m) == 3
  })
}

test "a file that can't be read in pieces is read whole" with scenarios {
  with_board(() => {
    write_file("board/weather.csv", "\n" + sample.weather)
    expect run_command("board --winters 100 --risk 10 --warn-risk 20") == printing("one_school")
  })
}

// Each number has its own community, weather, ship, thermostat and timetable.
fn write_board(numbers: [Int]) {
  sheets = [
    ("schools", sample.schools),
    ("timetables", sample.timetables),
    ("readings", sample.readings),
    ("weather", sample.weather),
    ("ships", sample.ships),
  ]
  for (name, text) in sheets {
    (header, some(rows)) = text.cut('\n') else panic("it has a header")
    own_rows = numbers.map(n => {
      rows
        .replace("Aurora", "School {n}")
        .replace("Cape", "Cape {n}")
        .replace(",-30.", ",-3{n}.")
        .replace(",30,40", ",3{n},4{n}")
        .replace(",21,15", ",21,1{n}")
        .replace("fri,8,", "fri,{n},")
    })

    write_file("board/{name}.csv", "{header}\n" + own_rows.join(""))
  }
}

fn pages_for(numbers: [Int]) -> List<Text> {
  write_board(numbers)
  printed = run_command("board --winters 16").stdout
  printed.split_text("\n\n\n").list()[1..].map(page => "{page.trim_end()}")
}

// There are more communities than are fitted together.
test "a school's page is the one that it would get alone" with scenarios {
  numbers = [3, 0, 5, 1, 4, 2]
  with_board(() => {
    together = pages_for(numbers)
    expect together.size == numbers.size
    for at, number in numbers { expect pages_for([number]) == [together[at]] }
  })
}

// Tern is kept at 20 degrees, where it's -20 on each of the `days` before its latest reading.
fn write_tern(tank: Int, ship: Str, days: Int, readings: [(Str, Int)]) {
  read_on = date(readings[readings.size - 1].0).day_number()
  weather = List.filled_by(days, at => "Cape,{Date.from_day_number(read_on - days + at)},-20\n")
  levels = readings.map(((day, level)) => "Tern,{day},{level},\n")
  write_rows(:schools, "Tern,Cape,{tank},20,20\n")
  write_rows(:timetables, "Tern,08-20,06-10,mon-fri,8,17\n")
  write_rows(:readings, levels.join(""))
  write_rows(:weather, weather.join(""))
  write_rows(:ships, "Cape,{ship}\n")
}

fn read_back(sheet: Sheet) -> Text { read_file("board/{sheet.name}.csv") else panic("it's there") }

// The file keeps its header.
fn write_rows(sheet: Sheet, rows: Str) {
  write_file("board/{sheet.name}.csv", "{read_back(sheet).cut('\n').0}\n{rows}")
}

test "a reading that may be from before last year's ship is refused" with scenarios {
  (ship, days) = each(
    ("2027-08-25,30,35", ["2026-07-01", "2026-07-31", "2026-08-30", "2026-09-29"]),
    ("2028-02-29,0,0", ["2026-11-30", "2026-12-30", "2027-01-29", "2027-02-28"]),
  )
  with_board(() => {
    write_tern(50_000, ship, 731, List.filled_by(4, at => (days[at], 17_000 - 3000 * at)))
    expect_refusal(
      "board --winters 1000",
      1,
      "readings.csv: line 5: the latest reading may be from before last year's ship, "
        + "which could have come as late as {days[3]}",
    )
  })
}

const steady_year = [
  ("2026-06-30", 46_600),
  ("2026-10-30", 34_400),
  ("2027-03-01", 22_200),
  ("2027-07-01", 10_000),
]

test "a spreadsheet's empty rows change no plan" with scenarios {
  with_board(() => {
    write_tern(50_000, "2027-08-25,0,35", 731, steady_year)
    usual = run_command("board --winters 1000")
    for sheet in Sheet.all {
      (header, some(rows)) = read_back(sheet).cut('\n') else panic("it has a header")
      empty = ",".repeat(header.count(","))
      write_rows(sheet, "{empty}\n{rows}{empty.replace(",", " ,")}\n{empty}\n")
    }

    expect usual == printing("empty_rows")
    expect run_command("board --winters 1000") == usual
  })
}

test "an empty row counts as a line, and a partly filled one is a mistake" with scenarios {
  with_board(() => {
    write_tern(50_000, "2027-08-25,0,35", 731, steady_year)
    write_file("board/readings.csv", read_back(:readings) + ",,,\n,,9000,\n")
    expect_refusal("board --winters 1000", 1, "readings.csv: line 7: school: can't be blank")
  })
}

test "records that are just long enough, and just late enough, get no caution" with scenarios {
  readings = [
    ("2025-09-30", 76_500),
    ("2026-01-30", 64_300),
    ("2026-06-01", 52_100),
    ("2026-09-30", 40_000),
  ]
  with_board(() => {
    write_tern(80_000, "2027-08-25,0,35", 3650, readings)
    expect_output("", "sound_records")
  })
}

test "a day less of weather and of readings gets a caution for each" with scenarios {
  readings = [
    ("2026-07-02", 38_400),
    ("2026-11-01", 26_200),
    ("2027-03-02", 14_100),
    ("2027-07-01", 2000),
  ]
  day_without_weather = each("Cape,2024-10-04,\n", "", "Cove,2024-10-04,-20\n", ",,\n")
  with_board(() => {
    write_tern(50_000, "2027-08-25,0,35", 3650, readings)
    weather = read_back(:weather).replace("Cape,2024-10-04,-20\n", day_without_weather)
    write_file("board/weather.csv", weather)
    expect_output("", "thin_records")
  })
}

test "rough readings get a caution" with scenarios {
  readings = [
    ("2026-06-30", 46_600),
    ("2026-10-30", 34_400),
    ("2027-03-01", 16_400),
    ("2027-07-01", 10_000),
  ]
  with_board(() => {
    write_tern(80_000, "2027-08-25,0,35", 731, readings)
    expect_output("", "poor_fit")
  })
}

// There's a school for each mix of the three cautions and an empty tank, by the bits of its number.
fn write_every_mix() {
  read_on = date("2027-07-01").day_number()
  var schools = "", timetables = "", readings = "", weather = ""
  for (community, days) in [("Long", 3650), ("Short", 3649)] {
    for ago in 1..=days {
      weather.add("{community},{Date.from_day_number(read_on - ago)},-20\n")
    }
  }

  for n in 0..16 {
    schools.add("S{n},{if has_bit(n, 0) { "Short" } else { "Long" }},900000,20,20\n")
    timetables.add("S{n},08-20,06-10,mon-fri,8,17\n")

    // The days after the first of these readings lack weather, so they don't count.
    for ago in [9000, if has_bit(n, 1) { 364 } else { 365 }, 240, 120, 0] {
      misread = if has_bit(n, 2) and ago == 120 { 6000 } else { 0 }
      level = 100 * min(ago, 400) + misread + if has_bit(n, 3) { 0 } else { 50_000 }
      readings.add("S{n},{Date.from_day_number(read_on - ago)},{level},\n")
    }
  }

  write_rows(:schools, schools)
  write_rows(:timetables, timetables)
  write_rows(:readings, readings)
  write_rows(:weather, weather)
  write_rows(:ships, "Long,2027-08-25,0,0\nShort,2027-08-25,0,0\n")
}

fn has_bit(number: Int, bit: Int) -> Bool { ((number >> bit) & 1) == 1 }

test "each school has just its own cautions, and the opening table agrees" with scenarios {
  in_order = [
    (3, "AT RISK    the tank may run dry before the ship comes, whatever is ordered"),
    (0, "CAUTION    under 10 years of weather, so the true risk may be well above the stated one"),
    (1, "CAUTION    under a year of readings, so the true risk may be well above the stated one"),
    (2, "CAUTION    the fit is poor, so check the readings before ordering"),
  ]
  with_board(() => {
    write_every_mix()
    parts = run_command("board --winters 1").stdout.split_text("\n\n\n").list()
    for n in 0..16 {
      own = in_order.filter(((bit, _)) => has_bit(n, bit)).map(((_, line)) => line)
      expect parts[1 + n].cut_text("\n\n").0.lines()[6..] == own

      row = parts[0].lines().first_where(line => line.starts_with("S{n} ")) else panic("it's there")
      expect row.contains("AT RISK") == has_bit(n, 3)
      expect row.ends_with("CAUTION") == (n % 8 > 0)
    }
  })
}

// A school that's kept at 20 degrees and burns 100 liters a day. It was read every 122 days.
data Steady {
  name: Str,
  read_on: Str,
  levels: [Int; 4],
  tank: Int = 80_000,
  community: Str = "Cape",
}

// It's -20 on each of the `days` before a community's latest reading.
fn write_steady(schools: [Steady], ships: Str, days: Int = 800) {
  var listed = "", timetables = "", readings = "", weather = "", last_days = Map<Text, Int>()
  for school in schools {
    Steady { name, read_on, levels, tank, community } = school
    last_day = date(read_on).day_number()
    last_days[community] = max(last_day, last_days.get(community) else 0)
    listed.add("{name},{community},{tank},20,20\n")
    timetables.add("{name},08-20,06-10,mon-fri,8,17\n")
    for at, level in levels {
      delivered = if at == 0 { 0 } else { level - levels[at - 1] + 12_200 }
      readings.add("{name},{Date.from_day_number(last_day - 122 * (3 - at))},{level},{delivered}\n")
    }
  }

  for community, last_day in last_days {
    for day in last_day - days..last_day {
      weather.add("{community},{Date.from_day_number(day)},-20\n")
    }
  }

  write_rows(:schools, listed)
  write_rows(:timetables, timetables)
  write_rows(:readings, readings)
  write_rows(:weather, weather)
  write_file("board/ships.csv", "community,due,late_percent,max_days_late,arrived\n{ships}\n")
}

fn tern_in_january() -> Steady {
  Steady { name: "Tern", read_on: "2028-01-15", levels: [44_400, 32_200, 32_200, 20_000] }
}

fn auk_in_august() -> Steady {
  Steady { name: "Auk", read_on: "2027-08-28", levels: [41_600, 29_400, 17_200, 5000] }
}

const arrived_in_august = "Cape,2027-08-25,0,35,2027-08-27"

test "a check sizes a delivery that lasts until next year's ship" with scenarios {
  with_board(() => {
    write_steady([tern_in_january()], arrived_in_august, 3650)

    // A blank line has the file read whole.
    write_file("board/weather.csv", each("", "\n") + read_back(:weather))
    expect_output("--check 2028-01-15", "check_one_school")
  })
}

test "a check lists warned schools first, by their dates, and the rest in their order"
    with scenarios {
  schools = [
    Steady { name: "Auk", read_on: "2028-01-15", levels: [46_700, 34_500, 34_500, 22_300] },
    Steady { name: "Gull", read_on: "2027-08-27", levels: [45_600, 33_400, 21_200, 9000] },
    Steady { name: "Loon", read_on: "2028-01-15", levels: [46_699, 34_499, 34_499, 22_299] },
    Steady { name: "Skua", read_on: "2027-08-28", levels: [64_400, 52_200, 40_000, 40_000] },
    Steady { name: "Tern", read_on: "2028-01-15", levels: [15_000; 4], tank: 20_000 },
    Steady { name: "Eider", read_on: "2028-01-01", levels: [40_800, 28_600, 28_600, 16_400] },
    Steady { name: "Brant", read_on: "2028-01-15", levels: [20_000; 4], tank: 20_000 },
  ]
  with_board(() => {
    write_steady(schools, arrived_in_august)
    expect_output("--check 2028-01-15", "check_by_urgency")
  })
}

test "a check waits for an overdue ship, and says when a tank may be dry" with scenarios {
  schools = [
    auk_in_august(),
    Steady { name: "Tern", read_on: "2027-08-26", levels: [36_750, 24_550, 12_350, 150] },
    Steady {
      name: "Loon",
      read_on: "2027-08-23",
      levels: [54_400, 42_200, 30_000, 30_000],
      community: "Bay",
    },
  ]
  with_board(() => {
    write_steady(schools, "Cape,2027-08-25,0,5,\nBay,2027-08-25,0,5,2027-08-22")
    expect_output("--check 2027-08-28 --warn-risk 20", "check_overdue")
  })
}

test "a check needs no arrived column, and asks for a stale tank to be read" with scenarios {
  schools = [
    Steady { name: "Gull", read_on: "2026-08-26", levels: [72_200, 72_200, 72_200, 60_000] },
    Steady { name: "Tern", read_on: "2027-07-01", levels: [40_600, 28_400, 16_200, 4000] },
  ]
  with_board(() => {
    write_steady(schools, "")
    write_file(
      "board/ships.csv",
      "community,due,late_percent,max_days_late\nCape,2027-08-25,100,1\n",
    )
    expect_output("--check 2027-07-10 --risk 5", "check_before_ship")
  })
}

test "a check's mistakes exit with 1, and name their file and line" with scenarios {
  with_board(() => {
    write_steady([auk_in_august()], "Cape,2027-08-25,0,5,")
    expect_refusal(
      "board --check 2027-08-31 --winters 1000",
      1,
      "ships.csv: line 2: the ship that was due 2027-08-25 is more than max_days_late overdue on 2027-08-31",
    )

    write_steady([tern_in_january()], arrived_in_august)
    expect_refusal(
      "board --check 2028-01-14 --winters 1000",
      1,
      "readings.csv: line 5: the latest reading is after the check's date, 2028-01-14",
    )

    unfilled = Steady { ..tern_in_january(), levels: [56_600, 44_400, 32_200, 20_000] }
    write_steady([unfilled], "Cape,2027-08-25,0,35,2026-09-29")
    expect_refusal(
      "board --check 2028-01-15 --winters 1000",
      1,
      "ships.csv: line 2: arrived may be the day of last year's ship, "
        + "which could have come as late as 2026-09-29",
    )
  })
}

test "orders are printed whatever arrived holds" with scenarios {
  tern = Steady { name: "Tern", read_on: "2027-08-01", levels: [46_600, 34_400, 22_200, 10_000] }
  with_board(() => {
    write_steady([tern], "Cape,2027-08-25,0,35,soon")
    expect_output("", "arrived_ignored")
  })
}

test "readings that can't be planned from stop a check too, even stale ones" with scenarios {
  with_board(() => {
    write_rows(:readings, "Aurora,{each("2027-07-01", "2026-07-01")},5,\n")
    expect_refusal(
      "board --check 2027-07-01",
      1,
      "Aurora: {heating.Unfit.too_few_readings.message}",
    )

    write_rows(
      :readings,
      [1, 2, 3, 4].map(month => "Aurora,2027-0{month}-01,5,16000000\n").join(""),
    )
    expect_refusal(
      "board --check 2027-07-01 --winters 1",
      1,
      "Aurora: by its readings, it could burn over 16,000,000 liters",
    )
  })
}

test "a check of nothing but stale tanks has no pages, and says if it has too few winters"
    with scenarios {
  gull = Steady { name: "Gull", read_on: "2026-09-29", levels: [20_000; 4] }
  with_board(() => {
    write_steady([gull], "Cape,2027-08-25,0,35,")
    expect run_command("board --check 2027-08-28 --winters 999 --seed 2").stdout.lines() == [
      "Tank check on 2027-08-28, warning above a 10% risk and delivering for 1%",
      "Winters simulated for each school: 999 (seed 2)",
      "That's too few to measure so small a risk, so the true risk may be well above it.",
      "",
      "School  Read on     Level  Risk  Deliver  By",
      "Gull    2026-09-29                            READ THE TANK",
      "Total                                  0",
    ]
  })
}

const awaited_in_august = "Cape,2027-08-25,0,35,"

// It wants 39,000 L less its level, to last until next year's ship.
fn before_the_ship(name: Str, level: Int) -> Steady {
  levels = [level + 36_600, level + 24_400, level + 12_200, level]
  Steady { name, read_on: "2027-08-01", levels }
}

test "orders are rounded up to whole lots, and the total is of those" with scenarios {
  levels = [("Tern", 10_400), ("Auk", 10_000), ("Loon", 9999), ("Skua", 40_000)]
  with_board(() => {
    write_steady(levels.map(((name, level)) => before_the_ship(name, level)), awaited_in_august)
    expect_output("--lot 1000", "lots_by_ship")
  })
}

test "the books and the typical levels are those of the rounded order" with scenarios {
  gull = Steady { ..before_the_ship("Gull", 12_100), read_on: "2027-07-15" }
  with_board(() => {
    write_steady([gull], awaited_in_august, 3650)
    expect_output("--lot 205", "lots_of_drums")
  })
}

test "a lot of one liter changes nothing" with scenarios {
  with_board(() => {
    write_steady([before_the_ship("Tern", 10_400)], awaited_in_august)
    expect_output(each("--lot 1", ""), "lots_of_one")
  })
}

test "deliveries are rounded up to whole lots, and the same schools are warned" with scenarios {
  schools = [
    Steady { name: "Auk", read_on: "2028-01-15", levels: [46_700, 34_500, 34_500, 22_300] },
    Steady { name: "Loon", read_on: "2028-01-15", levels: [46_699, 34_499, 34_499, 22_299] },
    tern_in_january(),
    Steady { name: "Eider", read_on: "2028-01-15", levels: [44_650, 32_450, 32_450, 20_250] },
    Steady { name: "Gull", read_on: "2027-08-27", levels: [45_600, 33_400, 21_200, 9000] },
  ]
  with_board(() => {
    write_steady(schools, arrived_in_august)
    expect_output("--check 2028-01-15 --lot 205", "check_in_drums")
  })
}

test "a check's risk with its delivery is that of the rounded amount" with scenarios {
  with_board(() => {
    write_steady([tern_in_january()], "Cape,2027-08-25,30,1,2027-08-27")
    expect_output("--check 2028-01-15 --risk 50 --lot 1000", "check_in_lots")
  })
}

test "a lot that isn't a whole number from 1 to 100,000 is a wrong option" with scenarios {
  with_board(() => {
    refused = run_command("board --lot {each("0", "100001", "-1", "1.5", "1,000", "drum", "")}")
    expect refused.exit_code == 2 and refused.stdout == "" and refused.stderr.contains("--lot")
  })
}

// Each tank has room for the 28,600 L that are wanted.
test "an order leaves off a lot that wouldn't fit, and says what that risks" with scenarios {
  schools = [
    Steady { name: "Tern", read_on: "2027-08-01", levels: [10_400; 4], tank: 39_399 },
    Steady { name: "Auk", read_on: "2027-08-01", levels: [10_400; 4], tank: 39_400 },
  ]
  with_board(() => {
    write_steady(schools, awaited_in_august)
    lines = run_command("board --winters 1000 --lot 1000").stdout.lines().map(line => "{line}")
    expect lines[3..7] == [
      "School   Order  Free space  Risk before ship  Risk after",
      "Tern    28,000      28,999         none seen     100.00%  AT RISK, CAUTION",
      "Auk     29,000      29,000         none seen   none seen  CAUTION",
      "Total   57,000",
    ]
    expect lines.filter(line => line.starts_with("AT RISK"))
      == ["AT RISK    a 1% risk takes 1 L more than the free space"]
    expect lines.has("Typical    10,400   28,000          600    39,000       0")
  })
}

// Each tank has room for the 2,300 L that are wanted.
test "a delivery leaves off a lot that wouldn't fit, even its only one" with scenarios {
  schools = [
    Steady { name: "Tern", read_on: "2028-01-15", levels: [20_000; 4], tank: 22_400 },
    Steady { name: "Auk", read_on: "2028-01-15", levels: [20_000; 4], tank: 22_999 },
  ]
  with_board(() => {
    write_steady(schools, arrived_in_august)
    printed = run_command("board --winters 1000 --check 2028-01-15 --lot 1000").stdout
    expect printed.lines()[4..7] == [
      "Tern    2028-01-15  20,000  100.00%    2,000  2028-08-02  WARN, AT RISK, CAUTION",
      "Auk     2028-01-15  20,000  100.00%    2,000  2028-08-02  WARN, AT RISK, CAUTION",
      "Total                                  4,000",
    ]
    expect printed.contains(
      "Risk        100.00% as it is, 100.00% with 2,000 L by 2028-08-02\n"
        + "AT RISK     a 1% risk takes 600 L more than the free space\n"
    )

    one_lot = run_command("board --winters 1000 --check 2028-01-15 --lot 2500").stdout
    expect one_lot.lines()[4..7] == [
      "Tern    2028-01-15  20,000  100.00%        0  2028-08-02  WARN, AT RISK, CAUTION",
      "Auk     2028-01-15  20,000  100.00%    2,500  2028-08-02  WARN, CAUTION",
      "Total                                  2,500",
    ]
    expect one_lot.contains(
      "Risk        100.00% as it is, with fuel needed by 2028-08-02\n"
        + "AT RISK     a 1% risk takes 100 L more than the free space\n"
    )
  })
}

// Its rows in readings.csv, if it burned each of these amounts in turn, and had them made up.
fn rows_of_burns(school: Steady, days_apart: Int, burns: [Int]) -> Text {
  first_day = date(school.read_on).day_number() - days_apart * burns.size
  rows = List.filled_by(burns.size + 1, at => {
    day = Date.from_day_number(first_day + days_apart * at)
    "{school.name},{day},{school.levels[3]},{if at == 0 { 0 } else { burns[at - 1] }}\n"
  })

  rows.join("")
}

// Each now burns 12,200 L between readings. That's just over 5% above Skua's mean, and just under
// 5% above Gull's.
test "a school that has grown thirstier is ordered for by its recent readings" with scenarios {
  used_to_burn = [("Tern", 9760), ("Skua", 11_407), ("Gull", 11_468), ("Loon", 14_640)]
  schools =
    used_to_burn.map(((name, _)) => Steady { name, read_on: "2027-08-01", levels: [10_000; 4] })
  rows = List.filled_by(schools.size, at => {
    rows_of_burns(schools[at], 122, List.filled(9, used_to_burn[at].1) + List.filled(3, 12_200))
  })

  with_board(() => {
    write_steady(schools, awaited_in_august, 3650)
    write_rows(:readings, rows.join(""))
    expect_output("", "thirstier")
  })
}

test "a check goes by recent readings too, and yearly ones take three years" with scenarios {
  tern = Steady { name: "Tern", read_on: "2028-01-15", levels: [20_000; 4] }
  with_board(() => {
    write_steady([tern], arrived_in_august, 2200)
    write_rows(:readings, rows_of_burns(tern, 365, List.filled(3, 25_550) + List.filled(3, 36_500)))
    expect_output("--check 2028-01-15", "check_thirstier")
  })
}

test "a thirstier school's report is that of its recent readings, but for a caution"
    with scenarios {
  tern = Steady { name: "Tern", read_on: "2027-08-01", levels: [2000; 4] }
  command = "board --winters 1000 {each("", "--check 2027-08-10")}"
  rough_year = [12_200, 18_000, 6400]
  with_board(() => {
    write_steady([tern], awaited_in_august, 1500)
    write_rows(:readings, rows_of_burns(tern, 122, rough_year))
    alone = run_command(command).stdout.lines().map(line => "{line}")
    write_rows(:readings, rows_of_burns(tern, 122, List.filled(9, 9760) + rough_year))
    lines = run_command(command).stdout.lines().map(line => "{line}")
    at = lines.find_last_where(line => line.starts_with("CAUTION")) else panic("it has some")
    expect lines[at].ends_with(
      " it burns more than it used to, so readings before 2026-07-31 aren't used"
    )
    expect lines[at - 1].ends_with(" the fit is poor, so check the readings before ordering")
    expect lines[..at] + lines[at + 1..] == alone

    write_file("board/readings.csv", read_back(:readings) + "Tern,2020-01-01,80001,\n")
    expect_refusal(command, 1, "readings.csv: line 15: the tank only holds 80000 liters")
  })
}

// Auk's reading would be stale if last year's ship were given the extra week too.
test "an empty tank is warned of on the last day that the board gave its ship" with scenarios {
  schools = [
    Steady { name: "Auk", read_on: "2026-08-31", levels: [76_600, 64_400, 52_200, 40_000] },
    Steady { name: "Tern", read_on: "2027-08-30", levels: [36_600, 24_400, 12_200, 0] },
  ]
  with_board(() => {
    write_steady(schools, "Cape,2027-08-25,0,5,")
    expect_output("--check 2027-08-30", "check_empty_tank")
  })
}

test "a slip in the arrived heading stops a check, and no order" with scenarios {
  tern = Steady { name: "Tern", read_on: "2027-09-15", levels: [44_400, 32_200, 20_000, 20_000] }
  heading = each("Arrived", "arived")
  with_board(() => {
    write_steady([tern], arrived_in_august)
    expect run_command("board --winters 1000 --check 2027-09-20").stdout
      .contains("100.00% as it is")
    write_file("board/ships.csv", read_back(:ships).replace("arrived", heading))
    expect_refusal(
      "board --winters 1000 --check 2027-09-20",
      1,
      "ships.csv: line 1: there are more than four columns and none is arrived, "
        + "so add or correct that heading",
    )

    write_steady([before_the_ship("Tern", 10_400)], awaited_in_august)
    write_file("board/ships.csv", read_back(:ships).replace("arrived", heading))
    expect_output("", "lots_of_one")
  })
}

test "a check takes a ship that came 180 days late, and doubts the due of a later one"
    with scenarios {
  tern = Steady { name: "Tern", read_on: "2028-03-01", levels: [34_400, 22_200, 10_000, 10_000] }
  with_board(() => {
    write_steady([tern], "Cape,2027-08-25,0,35,2028-02-21")
    expect_output("--check 2028-03-01", "check_late_arrival")

    write_steady([tern], "Cape,2027-08-25,0,35,2028-02-22")
    expect_refusal(
      "board --winters 1000 --check 2028-03-01",
      1,
      "ships.csv: line 2: arrived is 181 days after due, so due may be last year's",
    )
  })
}

test "a warned school with no room for a lot has a date, and is listed by it" with scenarios {
  schools = [
    Steady { name: "Auk", read_on: "2028-01-15", levels: [46_700, 34_500, 34_500, 22_300] },
    Steady { ..tern_in_january(), name: "Loon" },
    Steady { name: "Brant", read_on: "2028-01-15", levels: [20_000; 4], tank: 20_900 },
    Steady { name: "Tern", read_on: "2028-01-15", levels: [15_000; 4], tank: 15_900 },
  ]
  with_board(() => {
    write_steady(schools, arrived_in_august)
    expect_output("--check 2028-01-15 --lot 1000", "check_no_room")
  })
}

test "a warned school whose risk is tolerated has a date too" with scenarios {
  with_board(() => {
    write_steady([tern_in_january()], arrived_in_august, 3650)
    lines = run_command("board --winters 1000 --check 2028-01-15 --risk 100").stdout
      .lines()
      .map(line => "{line}")
    expect lines.has("Tern    2028-01-15  20,000  100.00%        0  2028-08-02  WARN")
    expect lines.has("Risk        100.00% as it is, with fuel needed by 2028-08-02")
  })
}

// It burns 3 L a degree-day. Friday's two sessions overlap, and four days of September lack
// weather.
test "a fit allows for setbacks and overlapping sessions, and counts the days it skips"
    with scenarios {
  tern = Steady { name: "Tern", read_on: "2027-08-01", levels: [10_000; 4] }
  burns = [2907, 2880, 2988, 3060, 3078, 3110, 3109, 3101, 3110, 3110, 3060, 3078, 2943, 2880]
  gap = [5, 6, 7, 8].map(day => "Cape,2026-09-0{day},-20\n").join("")
  with_board(() => {
    write_steady([tern], awaited_in_august, 1200)
    write_rows(:schools, "Tern,Cape,80000,20,12\n")
    write_rows(:timetables, "Tern,08-20,06-10,mon-fri,8,17\nTern,11-01,03-31,fri-sat,15,20\n")
    write_rows(:readings, rows_of_burns(tern, 30, burns))
    write_file("board/weather.csv", read_back(:weather).replace(gap, ""))
    expect_output("", "setback_and_gap")
  })
}

test "a tank that's too small has its warning levels pointed out" with scenarios {
  levels = [22_200, 22_200, 22_200, 10_000]
  with_board(() => {
    write_steady(
      [Steady { name: "Tern", read_on: "2027-08-01", levels, tank: 30_500 }],
      awaited_in_august,
    )
    expect run_command("board --winters 999 --seed 2 --lot 2000") == printing("small_tank")
  })
}

test "on its due day a ship isn't overdue, so an empty tank may not be warned" with scenarios {
  with_board(() => {
    write_steady(
      [Steady { ..before_the_ship("Tern", 0), read_on: "2027-08-25" }],
      awaited_in_august,
    )
    expect_output("--check 2027-08-25", "check_on_due_day")
  })
}

test "a warned school with nothing to deliver is still listed first" with scenarios {
  auk = Steady { name: "Auk", read_on: "2028-01-15", levels: [46_700, 34_500, 34_500, 22_300] }
  with_board(() => {
    write_steady([auk, tern_in_january()], arrived_in_august)
    expect_output("--check 2028-01-15 --risk 100", "check_tolerated")
  })
}

test "a rise of over 2% of the tank needs a delivery" with scenarios {
  with_board(() => {
    write_steady([before_the_ship("Tern", 10_000)], awaited_in_august)
    write_file("board/readings.csv", read_back(:readings) + "Tern,2027-08-02,11601,\n")
    expect_refusal(
      "board",
      1,
      "readings.csv: line 6: no delivery explains a rise of 1601 liters since line 5",
    )
  })
}

test "a folder that lacks one file exits with 2, and names it" with scenarios {
  with_board(() => {
    for sheet in Sheet.all.filter(sheet => sheet != :weather) {
      write_file("partial/{sheet.name}.csv", read_back(sheet))
    }

    expect_refusal("partial", 2, `"partial/weather.csv": no such file or folder`)
  })
}
