// These tests run the real main on a simulated machine.
import time { Date }
import server/scenarios { CommandResult, read_file, run_command, start_command, write_file }
import ./heating
import ./made_up { date }

const sample = made_up.files()

fn with_board(scene: fn()) {
  scenarios.run(
    main,
    autostart: false,
    files: [
      ("board/schools.csv", sample.schools),
      ("board/timetables.csv", sample.timetables),
      ("board/readings.csv", sample.readings),
      ("board/weather.csv", sample.weather),
      ("board/ships.csv", sample.ships),
    ],
    scene,
  )
}

test "--help says what the folder holds" with scenarios {
  with_board(() => { expect run_command("--help").stdout.contains("ships.csv") })
}

const expected_report: [u8] = embed "../test/one_school.txt"

test "prints the orders, the books and the warning levels" with scenarios {
  with_board(() => {
    expect run_command("board --winters 100 --risk 10 --warn-risk 20")
      == CommandResult { stdout: expected_report.utf8_lossy() }
  })
}

test "a seed repeats its winters, and another seed doesn't" with scenarios {
  with_board(() => {
    first = run_command("board --winters 5 --seed -7")
    expect run_command("board --winters 5 --seed -7") == first
    expect run_command("board --winters 5 --seed 8").stdout.replace("seed 8", "seed -7")
      != first.stdout
  })
}

fn expect_refusal(arguments: Str, exit_code: u8, message: Str) {
  expect run_command(arguments) == CommandResult { exit_code, stderr: "fuel-order: {message}\n" }
}

test "records that can't be planned from exit with 1, and print no orders" with scenarios {
  header = "school,date,level_liters,delivered_liters\n"
  with_board(() => {
    write_file("board/readings.csv", header + "Aurora,2027-07-01,-5,\n")
    expect_refusal("board", 1, "readings.csv: line 2: level_liters: must be 0 to 16000000")

    write_file("board/readings.csv", header + "Aurora,2027-07-01,5,\n")
    expect_refusal("board", 1, "Aurora: {heating.Unfit.too_few_readings.message}")

    vast = [1, 2, 3, 4].map(month => "Aurora,2027-0{month}-01,5,16000000\n")
    write_file("board/readings.csv", header + vast.join(""))
    expect_refusal("board", 1, "Aurora: by its readings, it could burn over 16,000,000 liters")
  })
}

test "the first school that can't be planned is named, whatever the reason" with scenarios {
  (first, second) = each(("Vast", "Unread"), ("Unread", "Vast"))
  with_board(() => {
    rows = [first, second].map(name => "{name},Cape,200000,21,15\n")
    write_file("board/schools.csv", sample.schools + rows.join(""))
    write_file(
      "board/timetables.csv",
      sample.timetables + "Vast,01-01,01-02,sat,8,9\nUnread,01-01,01-02,sat,8,9\n",
    )
    vast = [1, 2, 3, 4].map(month => "Vast,2027-0{month}-01,5,16000000\n")
    write_file("board/readings.csv", sample.readings + vast.join("") + "Unread,2027-07-01,5,\n")
    expect run_command("board --winters 1000").stderr.starts_with("fuel-order: {first}: ")
  })
}

test "a missing file or a wrong option exits with 2" with scenarios {
  with_board(() => {
    expect_refusal("nowhere", 2, `"nowhere/schools.csv": no such file or folder`)
    expect run_command(
      each("", "board --risk 101", "board --risk 0.001", "board --winters 0")
    ).exit_code == 2
  })
}

test "output that's lost exits with 3" with scenarios {
  with_board(() => {
    process = start_command("board --winters 1")
    process.close_output()
    expect process.wait_for_exit(1m) == 3
  })
}

test "a file that can't be read in pieces is read whole" with scenarios {
  with_board(() => {
    write_file("board/weather.csv", "\n" + sample.weather)
    expect run_command("board --winters 100 --risk 10 --warn-risk 20")
      == CommandResult { stdout: expected_report.utf8_lossy() }
  })
}

// Each number has its own community, weather, ship, thermostat and timetable.
fn write_board(numbers: [Int]) {
  sheets = [
    ("schools", sample.schools),
    ("timetables", sample.timetables),
    ("readings", sample.readings),
    ("weather", sample.weather),
    ("ships", sample.ships),
  ]
  for (name, text) in sheets {
    (header, some(rows)) = text.cut('\n') else panic("it has a header")
    own_rows = numbers.map(n => {
      rows
        .replace("Aurora", "School {n}")
        .replace("Cape", "Cape {n}")
        .replace(",-30.", ",-3{n}.")
        .replace(",30,40", ",3{n},4{n}")
        .replace(",21,15", ",21,1{n}")
        .replace("fri,8,", "fri,{n},")
    })

    write_file("board/{name}.csv", "{header}\n" + own_rows.join(""))
  }
}

fn pages_for(numbers: [Int]) -> List<Text> {
  write_board(numbers)
  printed = run_command("board --winters 16").stdout
  printed.split_text("\n\n\n").list()[1..].map(page => "{page.trim_end()}")
}

// There are more communities than are fitted together.
test "a school's page is the one that it would get alone" with scenarios {
  numbers = [3, 0, 5, 1, 4, 2]
  with_board(() => {
    together = pages_for(numbers)
    expect together.size == numbers.size
    for at, number in numbers { expect pages_for([number]) == [together[at]] }
  })
}

// Tern is kept at 20 degrees, where it's -20 on each of the `days` before its latest reading.
fn write_tern(tank: Int, ship: Str, days: Int, readings: [(Str, Int)]) {
  read_on = date(readings[readings.size - 1].0).day_number()
  weather = List.filled_by(days, at => "Cape,{Date.from_day_number(read_on - days + at)},-20\n")
  levels = readings.map(((day, level)) => "Tern,{day},{level},\n")
  write_rows(:schools, "Tern,Cape,{tank},20,20\n")
  write_rows(:timetables, "Tern,08-20,06-10,mon-fri,8,17\n")
  write_rows(:readings, levels.join(""))
  write_rows(:weather, weather.join(""))
  write_rows(:ships, "Cape,{ship}\n")
}

fn read_back(sheet: Sheet) -> Text { read_file("board/{sheet.name}.csv") else panic("it's there") }

// The file keeps its header.
fn write_rows(sheet: Sheet, rows: Str) {
  write_file("board/{sheet.name}.csv", "{read_back(sheet).cut('\n').0}\n{rows}")
}

test "a reading that may be from before last year's ship is refused" with scenarios {
  (ship, days) = each(
    ("2027-08-25,30,35", ["2026-07-01", "2026-07-31", "2026-08-30", "2026-09-29"]),
    ("2028-02-29,0,0", ["2026-11-30", "2026-12-30", "2027-01-29", "2027-02-28"]),
  )
  with_board(() => {
    write_tern(50_000, ship, 731, List.filled_by(4, at => (days[at], 17_000 - 3000 * at)))
    expect_refusal(
      "board --winters 1000",
      1,
      "readings.csv: line 5: the latest reading may be from before last year's ship, "
        + "which could have come as late as {days[3]}",
    )
  })
}

const steady_year = [
  ("2026-06-30", 46_600),
  ("2026-10-30", 34_400),
  ("2027-03-01", 22_200),
  ("2027-07-01", 10_000),
]

test "a spreadsheet's empty rows change no plan" with scenarios {
  with_board(() => {
    write_tern(50_000, "2027-08-25,0,35", 731, steady_year)
    usual = run_command("board --winters 1000")
    for sheet in Sheet.all {
      (header, some(rows)) = read_back(sheet).cut('\n') else panic("it has a header")
      empty = ",".repeat(header.count(","))
      write_rows(sheet, "{empty}\n{rows}{empty.replace(",", " ,")}\n{empty}\n")
    }

    expect usual.exit_code == 0
    expect run_command("board --winters 1000") == usual
  })
}

test "an empty row counts as a line, and a partly filled one is a mistake" with scenarios {
  with_board(() => {
    write_tern(50_000, "2027-08-25,0,35", 731, steady_year)
    write_file("board/readings.csv", read_back(:readings) + ",,,\n,,9000,\n")
    expect_refusal("board --winters 1000", 1, "readings.csv: line 7: school: can't be blank")
  })
}
