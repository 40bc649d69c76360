import ../board { Files }
import ../made_up { date }
import ../risk { Percent }
import ./samples { after_header, mistake_in, nearly_sound, sample, with_row }
import ./sheets { Mistake }

test "a level may rise by a gauge's error, and no more" {
  expect mistake_in(with_row(:readings, "Aurora,2025-06-30,146000,")) == "none"
  expect mistake_in(with_row(:readings, "Aurora,2025-06-30,145999,"))
    == "readings.csv: line 2: no delivery explains a rise of 4001 liters since line 15"
}

test "a latest reading has to be after the last day that last year's ship could have come" {
  (due, max_days_late, last_day) = each(
    ("2027-08-25", 35, "2026-09-29"),
    ("2027-08-25", 0, "2026-08-25"),
    ("2027-08-25", 364, "2027-08-24"),
    ("2028-02-28", 0, "2027-02-28"),
    ("2028-02-29", 0, "2027-02-28"),
    ("2028-02-29", 1, "2027-03-01"),
    ("2028-03-01", 0, "2027-03-01"),
    ("2029-02-28", 1, "2028-02-29"),
    ("2029-03-01", 0, "2028-03-01"),
    ("9997-12-31", 1, "9997-01-01"),
    ("0000-02-28", 310, "0000-01-04"),
    ("0000-02-29", 310, "0000-01-04"),
    ("0000-12-31", 1, "0000-01-01"),
  )
  ship = Ship { due: date(due), late_percent: each<Percent>(0, 30), max_days_late }
  expect refuse_unless_between_ships(reading_on(date(last_day)), ship) fails Mistake {
    sheet: :readings,
    message: "line 7: the latest reading may be from before last year's ship, "
      + "which could have come as late as {last_day}",
  }

  refuse_unless_between_ships(
    reading_on(date(last_day).plus_days(1) else panic("it's in range")),
    ship,
  )
}

test "no reading is from before a ship that came before the calendar starts" {
  ship = Ship { due: date("0000-12-31"), late_percent: 0, max_days_late: 0 }
  refuse_unless_between_ships(reading_on(date("0000-01-01")), ship)
}

fn reading_on(day: Date) -> Numbered<Reading> { Numbered { line: 7, row: Reading.on(day, 0, 0) } }

test "a check takes any latest reading up to its own date" {
  late = with_row(:readings, "Aurora,2027-09-11,5,")
  expect mistake_in(late, date("2027-09-11")) == "none"
  expect mistake_in(late, date("2027-09-10"))
    == "readings.csv: line 15: the latest reading is after the check's date, 2027-09-10"

  stale = Files { ..sample, ships: sample.ships.replace("2027", "2028") }
  expect mistake_in(stale, date("2028-01-15")) == "none"
}

test "ordinary readings take the simple way, with either line ending" {
  (header, lines) = after_header(sample.readings.replace("\n", each("\n", "\r\n")))
  expect simple_readings(header, lines) == any_readings(header, lines)
    and any_readings(header, lines) is not none
}

test "whatever readings the simple way accepts, the library reads the same" (_run: u16) {
  for _ in 0..30 {
    readings = nearly_sound([
      "date,level_liters,delivered_liters,school",
      "2027-01-01,5,,Aurora",
      "2027-01-31,16000000,007,Sila Bay",
    ])
    (header, lines) = after_header(readings)
    if simple_readings(header, lines) is some(found) { expect any_readings(header, lines) == found }
  }
}
