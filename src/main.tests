// These tests run the real main on a simulated machine.
import server/scenarios { CommandResult, read_file, run_command, start_command, write_file }
import ./heating
import ./made_up { date }
import ./scenes/steady {
  Period, Steady, arrived_in_august, awaited_in_august, burning, days_apart, in_august, in_january,
  without_arrived, write_steady,
}

const sample = made_up.files()

fn with_board(scene: fn()) {
  scenarios.run(
    main,
    autostart: false,
    files: [
      ("board/schools.csv", sample.schools),
      ("board/timetables.csv", sample.timetables),
      ("board/readings.csv", sample.readings),
      ("board/weather.csv", sample.weather),
      ("board/ships.csv", sample.ships),
    ],
    scene,
  )
}

const reports = embed "../test/expected/"

// What a run gives if it prints this file of test/expected.
fn printing(name: Str) -> CommandResult {
  found =
    reports.first_where(((file, _)) => file == "{name}.txt") else panic("there's no {name}.txt")
  CommandResult { stdout: found.1.utf8_lossy() }
}

fn expect_output(options: Str, name: Str) {
  expect run_command("board --winters 1000 {options}") == printing(name)
}

fn expect_refusal(arguments: Str, exit_code: u8, message: Str) {
  expect run_command(arguments) == CommandResult { exit_code, stderr: "fuel-order: {message}\n" }
}

fn read_back(sheet: Sheet) -> Text { read_file("board/{sheet.name}.csv") else panic("it's there") }

fn replace_in(sheet: Sheet, was: Str, now: Str) {
  write_file("board/{sheet.name}.csv", read_back(sheet).replace(was, now))
}

fn add_rows(sheet: Sheet, rows: Str) {
  write_file("board/{sheet.name}.csv", read_back(sheet) + rows)
}

// The file keeps its header.
fn write_rows(sheet: Sheet, rows: Str) {
  write_file("board/{sheet.name}.csv", "{read_back(sheet).cut('\n').0}\n{rows}")
}

test "--help says what the folder holds" with scenarios {
  with_board(() => { expect run_command("--help").stdout.contains("ships.csv") })
}

test "prints the orders, the books and the warning levels" with scenarios {
  with_board(() => {
    expect run_command("board --winters 100 --risk 10 --warn-risk 20") == printing("one_school")
  })
}

test "a seed repeats its winters, and another seed doesn't" with scenarios {
  with_board(() => {
    first = run_command("board --winters 5 --seed -7")
    expect run_command("board --winters 5 --seed -7") == first
    expect run_command("board --winters 5 --seed 8").stdout.replace("seed 8", "seed -7")
      != first.stdout
  })
}

test "records that can't be planned from exit with 1, and print no orders" with scenarios {
  header = "school,date,level_liters,delivered_liters\n"
  with_board(() => {
    write_file("board/readings.csv", header + "Aurora,2027-07-01,-5,\n")
    expect_refusal("board", 1, "readings.csv: line 2: level_liters: must be 0 to 16000000")

    write_file("board/readings.csv", header + "Aurora,2027-07-01,5,\n")
    expect_refusal("board", 1, "Aurora: {heating.Unfit.too_few_readings.message}")

    vast = [1, 2, 3, 4].map(month => "Aurora,2027-0{month}-01,5,16000000\n")
    write_file("board/readings.csv", header + vast.join(""))
    expect_refusal("board", 1, "Aurora: by its readings, it could burn over 16,000,000 liters")
  })
}

test "the first school that can't be planned is named, whatever the reason" with scenarios {
  (first, second) = each(("Vast", "Unread"), ("Unread", "Vast"))
  with_board(() => {
    rows = [first, second].map(name => "{name},Cape,200000,21,15\n")
    write_file("board/schools.csv", sample.schools + rows.join(""))
    write_file(
      "board/timetables.csv",
      sample.timetables + "Vast,01-01,01-02,sat,8,9\nUnread,01-01,01-02,sat,8,9\n",
    )
    vast = [1, 2, 3, 4].map(month => "Vast,2027-0{month}-01,5,16000000\n")
    write_file("board/readings.csv", sample.readings + vast.join("") + "Unread,2027-07-01,5,\n")
    expect run_command("board --winters 1000").stderr.starts_with("fuel-order: {first}: ")
  })
}

test "a missing file or a wrong option exits with 2" with scenarios {
  with_board(() => {
    expect_refusal("nowhere", 2, `"nowhere/schools.csv": no such file or folder`)
    expect run_command(
      each(
        "",
        "board --risk 101",
        "board --risk 0.001",
        "board --winters 0",
        "board --check 2027-02-30",
        "board --check",
      )
    ).exit_code == 2
  })
}

test "output that's lost exits with 3" with scenarios {
  with_board(() => {
    process = start_command("board --winters 1")
    process.close_output()
    expect process.wait_for_exit(1m) == 3
  })
}

test "a file that can't be read in pieces is read whole" with scenarios {
  with_board(() => {
    write_file("board/weather.csv", "\n" + sample.weather)
    expect run_command("board --winters 100 --risk 10 --warn-risk 20") == printing("one_school")
  })
}

// Each number has its own community, weather, ship, thermostat and timetable.
fn write_board(numbers: [Int]) {
  sheets = [
    ("schools", sample.schools),
    ("timetables", sample.timetables),
    ("readings", sample.readings),
    ("weather", sample.weather),
    ("ships", sample.ships),
  ]
  for (name, text) in sheets {
    (header, some(rows)) = text.cut('\n') else panic("it has a header")
    own_rows = numbers.map(n => {
      rows
        .replace("Aurora", "School {n}")
        .replace("Cape", "Cape {n}")
        .replace(",-30.", ",-3{n}.")
        .replace(",30,40", ",3{n},4{n}")
        .replace(",21,15", ",21,1{n}")
        .replace("fri,8,", "fri,{n},")
    })

    write_file("board/{name}.csv", "{header}\n" + own_rows.join(""))
  }
}

fn pages_for(numbers: [Int]) -> List<Text> {
  write_board(numbers)
  printed = run_command("board --winters 16").stdout
  printed.split_text("\n\n\n").list()[1..].map(page => "{page.trim_end()}")
}

// There are more communities than are fitted together.
test "a school's page is the one that it would get alone" with scenarios {
  numbers = [3, 0, 5, 1, 4, 2]
  with_board(() => {
    together = pages_for(numbers)
    expect together.size == numbers.size
    for at, number in numbers { expect pages_for([number]) == [together[at]] }
  })
}

test "a reading that may be from before last year's ship is refused" with scenarios {
  (ship, read_on) = each(("2027-08-25,30,35", "2026-09-29"), ("2028-02-29,0,0", "2027-02-28"))
  tern = Steady { name: "Tern", read_on, level: 8000, periods: days_apart([30, 30, 30]) }
  with_board(() => {
    write_steady([tern], "Cape,{ship}", 731)
    expect_refusal(
      "board --winters 1000",
      1,
      "readings.csv: line 5: the latest reading may be from before last year's ship, "
        + "which could have come as late as {read_on}",
    )
  })
}

fn tern_in_july() -> Steady {
  Steady { name: "Tern", read_on: "2027-07-01", level: 10_000, tank: 50_000 }
}

test "a spreadsheet's empty rows change no plan" with scenarios {
  with_board(() => {
    write_steady([tern_in_july()], without_arrived, 731)
    usual = run_command("board --winters 1000")
    for sheet in Sheet.all {
      (header, some(rows)) = read_back(sheet).cut('\n') else panic("it has a header")
      empty = ",".repeat(header.count(","))
      write_rows(sheet, "{empty}\n{rows}{empty.replace(",", " ,")}\n{empty}\n")
    }

    expect usual == printing("empty_rows")
    expect run_command("board --winters 1000") == usual
  })
}

test "an empty row counts as a line, and a partly filled one is a mistake" with scenarios {
  with_board(() => {
    write_steady([tern_in_july()], without_arrived, 731)
    add_rows(:readings, ",,,\n,,9000,\n")
    expect_refusal("board --winters 1000", 1, "readings.csv: line 7: school: can't be blank")
  })
}

test "records that are just long enough, and just late enough, get no caution" with scenarios {
  periods = days_apart([122, 122, 121])
  with_board(() => {
    tern = Steady { name: "Tern", read_on: "2026-09-30", level: 40_000, periods }
    write_steady([tern], without_arrived, 3650)
    expect_output("", "sound_records")
  })
}

test "a day less of weather and of readings gets a caution for each" with scenarios {
  periods = days_apart([122, 121, 121])
  tern = Steady { name: "Tern", read_on: "2027-07-01", level: 2000, tank: 50_000, periods }
  day_without_weather = each("Cape,2024-10-04,\n", "", "Cove,2024-10-04,-20\n", ",,\n")
  with_board(() => {
    write_steady([tern], without_arrived, 3650)
    replace_in(:weather, "Cape,2024-10-04,-20\n", day_without_weather)
    expect_output("", "thin_records")
  })
}

test "rough readings get a caution" with scenarios {
  periods = burning([12_200, 18_000, 6400])
  with_board(() => {
    tern = Steady { name: "Tern", read_on: "2027-07-01", level: 10_000, periods }
    write_steady([tern], without_arrived, 731)
    expect_output("", "poor_fit")
  })
}

// The bits of its number give it little weather, few readings, a poor fit and an empty tank.
fn school_with_mix(name: Str, n: Int) -> Steady {
  first_days = if has_bit(n, 1) { 124 } else { 125 }
  misread = if has_bit(n, 2) { 6000 } else { 0 }
  Steady {
    name,
    read_on: "2027-07-01",
    level: if has_bit(n, 3) { 0 } else { 50_000 },
    tank: 900_000,
    community: if has_bit(n, 0) { "Short" } else { "Long" },
    periods: [
      Period { days: 8760 - first_days, liters: 3500 },  // It lacks weather, so it doesn't count.
      Period { days: first_days, liters: 100 * first_days },
      Period { days: 120, liters: 12_000 - misread },
      Period { days: 120, liters: 12_000 + misread },
    ],
  }
}

fn has_bit(number: Int, bit: Int) -> Bool { ((number >> bit) & 1) == 1 }

test "each school has just its own cautions, and the opening table agrees" with scenarios {
  in_order = [
    (3, "AT RISK    the tank may run dry before the ship comes, whatever is ordered"),
    (0, "CAUTION    under 10 years of weather, so the true risk may be well above the stated one"),
    (1, "CAUTION    under a year of readings, so the true risk may be well above the stated one"),
    (2, "CAUTION    the fit is poor, so check the readings before ordering"),
  ]
  with_board(() => {
    names = List.filled_by(16, n => "S{n}")
    schools = List.filled_by(16, n => school_with_mix(names[n], n))
    write_steady(schools, "Long,2027-08-25,0,0\nShort,2027-08-25,0,0", 3650)
    replace_in(:weather, "Short,2017-07-03,-20\n", "")
    parts = run_command("board --winters 1").stdout.split_text("\n\n\n").list()
    for n in 0..16 {
      own = in_order.filter(((bit, _)) => has_bit(n, bit)).map(((_, line)) => line)
      expect parts[1 + n].cut_text("\n\n").0.lines()[6..] == own

      row = parts[0].lines().first_where(line => line.starts_with("S{n} ")) else panic("it's there")
      expect row.contains("AT RISK") == has_bit(n, 3)
      expect row.ends_with("CAUTION") == (n % 8 > 0)
    }
  })
}

test "a check sizes a delivery that lasts until next year's ship" with scenarios {
  with_board(() => {
    write_steady([in_january("Tern", 20_000)], arrived_in_august, 3650)

    // A blank line has the file read whole.
    write_file("board/weather.csv", each("", "\n") + read_back(:weather))
    expect_output("--check 2028-01-15", "check_one_school")
  })
}

test "a check lists warned schools first, by their dates, and the rest in their order"
    with scenarios {
  schools = [
    in_january("Auk", 22_300),
    Steady { name: "Gull", read_on: "2027-08-27", level: 9000 },
    in_january("Loon", 22_299),
    Steady { name: "Skua", read_on: "2027-08-28", level: 40_000 },
    in_january("Tern", 15_000, tank: 20_000),
    Steady { name: "Eider", read_on: "2028-01-01", level: 16_400 },
    in_january("Brant", 20_000, tank: 20_000),
  ]
  with_board(() => {
    write_steady(schools, arrived_in_august)
    expect_output("--check 2028-01-15", "check_by_urgency")
  })
}

test "a check waits for an overdue ship, and says when a tank may be dry" with scenarios {
  schools = [
    Steady { name: "Auk", read_on: "2027-08-28", level: 5000 },
    Steady { name: "Tern", read_on: "2027-08-26", level: 150 },
    Steady { name: "Loon", read_on: "2027-08-23", level: 30_000, community: "Bay" },
  ]
  with_board(() => {
    write_steady(schools, "Cape,2027-08-25,0,5,\nBay,2027-08-25,0,5,2027-08-22")
    expect_output("--check 2027-08-28 --warn-risk 20", "check_overdue")
  })
}

test "a check needs no arrived column, and asks for a stale tank to be read" with scenarios {
  schools = [
    Steady { name: "Gull", read_on: "2026-08-26", level: 60_000 },
    Steady { name: "Tern", read_on: "2027-07-01", level: 4000 },
  ]
  with_board(() => {
    write_steady(schools, "Cape,2027-08-25,100,1")
    expect_output("--check 2027-07-10 --risk 5", "check_before_ship")
  })
}

test "a check's mistakes exit with 1, and name their file and line" with scenarios {
  with_board(() => {
    write_steady(
      [Steady { name: "Auk", read_on: "2027-08-28", level: 5000 }],
      "Cape,2027-08-25,0,5,",
    )
    expect_refusal(
      "board --check 2027-08-31 --winters 1000",
      1,
      "ships.csv: line 2: the ship that was due 2027-08-25 is more than max_days_late overdue on 2027-08-31",
    )

    write_steady([in_january("Tern", 20_000)], arrived_in_august)
    expect_refusal(
      "board --check 2028-01-14 --winters 1000",
      1,
      "readings.csv: line 5: the latest reading is after the check's date, 2028-01-14",
    )

    write_steady([in_january("Tern", 20_000)], "Cape,2027-08-25,0,35,2026-09-29")
    expect_refusal(
      "board --check 2028-01-15 --winters 1000",
      1,
      "ships.csv: line 2: arrived may be the day of last year's ship, "
        + "which could have come as late as 2026-09-29",
    )
  })
}

test "orders are printed whatever arrived holds" with scenarios {
  tern = in_august("Tern", 10_000)
  with_board(() => {
    write_steady([tern], "Cape,2027-08-25,0,35,soon")
    expect_output("", "arrived_ignored")
  })
}

test "readings that can't be planned from stop a check too, even stale ones" with scenarios {
  with_board(() => {
    write_rows(:readings, "Aurora,{each("2027-07-01", "2026-07-01")},5,\n")
    expect_refusal(
      "board --check 2027-07-01",
      1,
      "Aurora: {heating.Unfit.too_few_readings.message}",
    )

    write_rows(
      :readings,
      [1, 2, 3, 4].map(month => "Aurora,2027-0{month}-01,5,16000000\n").join(""),
    )
    expect_refusal(
      "board --check 2027-07-01 --winters 1",
      1,
      "Aurora: by its readings, it could burn over 16,000,000 liters",
    )
  })
}

test "a check of nothing but stale tanks has no pages, and says if it has too few winters"
    with scenarios {
  gull = Steady { name: "Gull", read_on: "2026-09-29", level: 20_000 }
  with_board(() => {
    write_steady([gull], "Cape,2027-08-25,0,35,")
    expect run_command("board --check 2027-08-28 --winters 999 --seed 2").stdout.lines() == [
      "Tank check on 2027-08-28, warning above a 10% risk and delivering for 1%",
      "Winters simulated for each school: 999 (seed 2)",
      "That's too few to measure so small a risk, so the true risk may be well above it.",
      "",
      "School  Read on     Level  Risk  Deliver  By",
      "Gull    2026-09-29                            READ THE TANK",
      "Total                                  0",
    ]
  })
}

test "orders are rounded up to whole lots, and the total is of those" with scenarios {
  levels = [("Tern", 10_400), ("Auk", 10_000), ("Loon", 9999), ("Skua", 40_000)]
  with_board(() => {
    write_steady(levels.map(((name, level)) => in_august(name, level)), awaited_in_august)
    expect_output("--lot 1000", "lots_by_ship")
  })
}

test "the books and the typical levels are those of the rounded order" with scenarios {
  gull = Steady { name: "Gull", read_on: "2027-07-15", level: 12_100 }
  with_board(() => {
    write_steady([gull], awaited_in_august, 3650)
    expect_output("--lot 205", "lots_of_drums")
  })
}

test "a lot of one liter changes nothing" with scenarios {
  with_board(() => {
    write_steady([in_august("Tern", 10_400)], awaited_in_august)
    expect_output(each("--lot 1", ""), "lots_of_one")
  })
}

test "deliveries are rounded up to whole lots, and the same schools are warned" with scenarios {
  schools = [
    in_january("Auk", 22_300),
    in_january("Loon", 22_299),
    in_january("Tern", 20_000),
    in_january("Eider", 20_250),
    Steady { name: "Gull", read_on: "2027-08-27", level: 9000 },
  ]
  with_board(() => {
    write_steady(schools, arrived_in_august)
    expect_output("--check 2028-01-15 --lot 205", "check_in_drums")
  })
}

test "a check's risk with its delivery is that of the rounded amount" with scenarios {
  with_board(() => {
    write_steady([in_january("Tern", 20_000)], "Cape,2027-08-25,30,1,2027-08-27")
    expect_output("--check 2028-01-15 --risk 50 --lot 1000", "check_in_lots")
  })
}

test "a lot that isn't a whole number from 1 to 100,000 is a wrong option" with scenarios {
  with_board(() => {
    refused = run_command("board --lot {each("0", "100001", "-1", "1.5", "1,000", "drum", "")}")
    expect refused.exit_code == 2 and refused.stdout == "" and refused.stderr.contains("--lot")
  })
}

// Each tank has room for the 28,600 L that are wanted.
test "an order leaves off a lot that wouldn't fit, and says what that risks" with scenarios {
  schools = [in_august("Tern", 10_400, tank: 39_399), in_august("Auk", 10_400, tank: 39_400)]
  with_board(() => {
    write_steady(schools, awaited_in_august)
    lines = run_command("board --winters 1000 --lot 1000").stdout.lines().map(line => "{line}")
    expect lines[3..7] == [
      "School   Order  Free space  Risk before ship  Risk after",
      "Tern    28,000      28,999         none seen     100.00%  AT RISK, CAUTION",
      "Auk     29,000      29,000         none seen   none seen  CAUTION",
      "Total   57,000",
    ]
    expect lines.filter(line => line.starts_with("AT RISK"))
      == ["AT RISK    a 1% risk takes 1 L more than the free space"]
    expect lines.has("Typical    10,400   28,000          600    39,000       0")
  })
}

// Each tank has room for the 2,300 L that are wanted.
test "a delivery leaves off a lot that wouldn't fit, even its only one" with scenarios {
  schools = [in_january("Tern", 20_000, tank: 22_400), in_january("Auk", 20_000, tank: 22_999)]
  with_board(() => {
    write_steady(schools, arrived_in_august)
    printed = run_command("board --winters 1000 --check 2028-01-15 --lot 1000").stdout
    expect printed.lines()[4..7] == [
      "Tern    2028-01-15  20,000  100.00%    2,000  2028-08-02  WARN, AT RISK, CAUTION",
      "Auk     2028-01-15  20,000  100.00%    2,000  2028-08-02  WARN, AT RISK, CAUTION",
      "Total                                  4,000",
    ]
    expect printed.contains(
      "Risk        100.00% as it is, 100.00% with 2,000 L by 2028-08-02\n"
        + "AT RISK     a 1% risk takes 600 L more than the free space\n"
    )

    one_lot = run_command("board --winters 1000 --check 2028-01-15 --lot 2500").stdout
    expect one_lot.lines()[4..7] == [
      "Tern    2028-01-15  20,000  100.00%        0  2028-08-02  WARN, AT RISK, CAUTION",
      "Auk     2028-01-15  20,000  100.00%    2,500  2028-08-02  WARN, CAUTION",
      "Total                                  2,500",
    ]
    expect one_lot.contains(
      "Risk        100.00% as it is, with fuel needed by 2028-08-02\n"
        + "AT RISK     a 1% risk takes 100 L more than the free space\n"
    )
  })
}

// Each now burns 12,200 L between readings. That's just over 5% above Skua's mean, and just under
// 5% above Gull's.
test "a school that has grown thirstier is ordered for by its recent readings" with scenarios {
  used_to_burn = [("Tern", 9760), ("Skua", 11_407), ("Gull", 11_468), ("Loon", 14_640)]
  schools = used_to_burn.map(((name, liters)) => {
    Steady {
      ..in_august(name, 10_000),
      periods: burning(List.filled(9, liters) + List.filled(3, 12_200)),
    }
  })

  with_board(() => {
    write_steady(schools, awaited_in_august, 3650)
    expect_output("", "thirstier")
  })
}

test "a check goes by recent readings too, and yearly ones take three years" with scenarios {
  periods = burning(List.filled(3, 25_550) + List.filled(3, 36_500), days: 365)
  with_board(() => {
    write_steady([Steady { ..in_january("Tern", 20_000), periods }], arrived_in_august, 2200)
    expect_output("--check 2028-01-15", "check_thirstier")
  })
}

test "a thirstier school's report is that of its recent readings, but for a caution"
    with scenarios {
  tern = in_august("Tern", 2000)
  command = "board --winters 1000 {each("", "--check 2027-08-10")}"
  (thrifty_years, rough_year) = (burning(List.filled(9, 9760)), burning([12_200, 18_000, 6400]))
  with_board(() => {
    write_steady([Steady { ..tern, periods: rough_year }], awaited_in_august, 1500)
    alone = run_command(command).stdout.lines().map(line => "{line}")
    write_steady([Steady { ..tern, periods: thrifty_years + rough_year }], awaited_in_august, 1500)
    lines = run_command(command).stdout.lines().map(line => "{line}")
    at = lines.find_last_where(line => line.starts_with("CAUTION")) else panic("it has some")
    expect lines[at].ends_with(
      " it burns more than it used to, so readings before 2026-07-31 aren't used"
    )
    expect lines[at - 1].ends_with(" the fit is poor, so check the readings before ordering")
    expect lines[..at] + lines[at + 1..] == alone

    add_rows(:readings, "Tern,2020-01-01,80001,\n")
    expect_refusal(command, 1, "readings.csv: line 15: the tank only holds 80000 liters")
  })
}

// Auk's reading would be stale if last year's ship were given the extra week too.
test "an empty tank is warned of on the last day that the board gave its ship" with scenarios {
  schools = [
    Steady { name: "Auk", read_on: "2026-08-31", level: 40_000 },
    Steady { name: "Tern", read_on: "2027-08-30", level: 0 },
  ]
  with_board(() => {
    write_steady(schools, "Cape,2027-08-25,0,5,")
    expect_output("--check 2027-08-30", "check_empty_tank")
  })
}

test "a slip in the arrived heading stops a check, and no order" with scenarios {
  tern = Steady { name: "Tern", read_on: "2027-09-15", level: 20_000 }
  heading = each("Arrived", "arived")
  with_board(() => {
    write_steady([tern], arrived_in_august)
    expect run_command("board --winters 1000 --check 2027-09-20").stdout
      .contains("100.00% as it is")
    replace_in(:ships, "arrived", heading)
    expect_refusal(
      "board --winters 1000 --check 2027-09-20",
      1,
      "ships.csv: line 1: there are more than four columns and none is arrived, "
        + "so add or correct that heading",
    )

    write_steady([in_august("Tern", 10_400)], awaited_in_august)
    replace_in(:ships, "arrived", heading)
    expect_output("", "lots_of_one")
  })
}

test "a check takes a ship that came 180 days late, and doubts the due of a later one"
    with scenarios {
  tern = Steady { name: "Tern", read_on: "2028-03-01", level: 10_000 }
  with_board(() => {
    write_steady([tern], "Cape,2027-08-25,0,35,2028-02-21")
    expect_output("--check 2028-03-01", "check_late_arrival")

    write_steady([tern], "Cape,2027-08-25,0,35,2028-02-22")
    expect_refusal(
      "board --winters 1000 --check 2028-03-01",
      1,
      "ships.csv: line 2: arrived is 181 days after due, so due may be last year's",
    )
  })
}

test "a warned school with no room for a lot has a date, and is listed by it" with scenarios {
  schools = [
    in_january("Auk", 22_300),
    in_january("Loon", 20_000),
    in_january("Brant", 20_000, tank: 20_900),
    in_january("Tern", 15_000, tank: 15_900),
  ]
  with_board(() => {
    write_steady(schools, arrived_in_august)
    expect_output("--check 2028-01-15 --lot 1000", "check_no_room")
  })
}

test "a warned school whose risk is tolerated has a date too" with scenarios {
  with_board(() => {
    write_steady([in_january("Tern", 20_000)], arrived_in_august, 3650)
    lines = run_command("board --winters 1000 --check 2028-01-15 --risk 100").stdout
      .lines()
      .map(line => "{line}")
    expect lines.has("Tern    2028-01-15  20,000  100.00%        0  2028-08-02  WARN")
    expect lines.has("Risk        100.00% as it is, with fuel needed by 2028-08-02")
  })
}

// It burns 3 L a degree-day. Friday's two sessions overlap, and four days of September lack
// weather.
test "a fit allows for setbacks and overlapping sessions, and counts the days it skips"
    with scenarios {
  tern = in_august("Tern", 10_000)
  burns = [2907, 2880, 2988, 3060, 3078, 3110, 3109, 3101, 3110, 3110, 3060, 3078, 2943, 2880]
  gap = [5, 6, 7, 8].map(day => "Cape,2026-09-0{day},-20\n").join("")
  with_board(() => {
    write_steady([Steady { ..tern, periods: burning(burns, days: 30) }], without_arrived, 1200)
    write_rows(:schools, "Tern,Cape,80000,20,12\n")
    write_rows(:timetables, "Tern,08-20,06-10,mon-fri,8,17\nTern,11-01,03-31,fri-sat,15,20\n")
    replace_in(:weather, gap, "")
    expect_output("", "setback_and_gap")
  })
}

test "a tank that's too small has its warning levels pointed out" with scenarios {
  with_board(() => {
    write_steady([in_august("Tern", 10_000, tank: 30_500)], awaited_in_august)
    expect run_command("board --winters 999 --seed 2 --lot 2000") == printing("small_tank")
  })
}

test "on its due day a ship isn't overdue, so an empty tank may not be warned" with scenarios {
  with_board(() => {
    write_steady([Steady { name: "Tern", read_on: "2027-08-25", level: 0 }], awaited_in_august)
    expect_output("--check 2027-08-25", "check_on_due_day")
  })
}

test "a warned school with nothing to deliver is still listed first" with scenarios {
  auk = in_january("Auk", 22_300)
  with_board(() => {
    write_steady([auk, in_january("Tern", 20_000)], arrived_in_august)
    expect_output("--check 2028-01-15 --risk 100", "check_tolerated")
  })
}

test "a rise of over 2% of the tank needs a delivery" with scenarios {
  with_board(() => {
    write_steady([in_august("Tern", 10_000)], awaited_in_august)
    add_rows(:readings, "Tern,2027-08-02,11601,\n")
    expect_refusal(
      "board",
      1,
      "readings.csv: line 6: no delivery explains a rise of 1601 liters since line 5",
    )
  })
}

test "a folder that lacks one file exits with 2, and names it" with scenarios {
  with_board(() => {
    for sheet in Sheet.all.filter(sheet => sheet != :weather) {
      write_file("partial/{sheet.name}.csv", read_back(sheet))
    }

    expect_refusal("partial", 2, `"partial/weather.csv": no such file or folder`)
  })
}
