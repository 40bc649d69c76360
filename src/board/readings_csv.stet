// Reads readings.csv, which has each school's tank levels and deliveries. It's long, so it's
// usually read in pieces.
import csv
import time { Date }
import ../fuel { Liters }
import ../heating { Reading }
import ../outlook { Ship }
import ../pieces { ByName }
import ../plan
import ../simple_csv
import ./schools_csv { Listed }
import ./sheets { Name, Numbered, Sheet, each_row, piece_text }

data ReadingRow { school: Name, date: Date, level_liters: Liters, delivered_liters: Liters? }

ReadingRow is csv.Csv

fn ReadingRow.reading(self) -> Reading {
  Reading.on(@date, @level_liters, @delivered_liters else 0)
}

pub fn read(text: Str, listed: Listed) -> ByName<Numbered<Reading>> {
  sheet = Sheet.readings
  var readings = ByName<Numbered<Reading>>()
  each_row<ReadingRow>(sheet, text, (line, row) => {
    if not listed.has(row.school) {
      fail sheet.mistake(line, "{row.school} isn't in schools.csv")
    }

    readings.get_or_insert(row.school, []).push(Numbered { line, row: row.reading() })
  })

  readings
}

pub fn read_piece(header: [u8], lines: [u8]) -> ByName<Numbered<Reading>>? {
  simple_readings(header, lines) else any_readings(header, lines)
}

fn simple_readings(header: [u8], lines: [u8]) -> ByName<Numbered<Reading>>? {
  columns = ["date", "level_liters", "delivered_liters"]
  simple_csv.read<Numbered<Reading>, 3>(header, lines, "school", columns, cells => {
    date = Date.parse(cells[0]) else return :unusual
    level = simple_liters(cells[1]) else return :unusual
    delivered: Liters = if cells[2].is_empty() {
      0
    } else {
      simple_liters(cells[2]) else return :unusual
    }

    :row(Numbered { line: 0, row: Reading.on(date, level, delivered) })
  })
}

fn simple_liters(cell: [u8]) -> Liters? { Liters.of(try cell.parse_digits(10)) }

fn any_readings(header: [u8], lines: [u8]) -> ByName<Numbered<Reading>>? {
  var readings = ByName<Numbered<Reading>>()
  each_row<ReadingRow>(:readings, try piece_text(header, lines), (_, row) => {
    readings.get_or_insert(row.school, []).push(Numbered { line: 0, row: row.reading() })
  }) catch _ {
    return none
  }

  readings
}

// A level may seem to rise by this share of the tank, from a poor gauge or fuel that has warmed up.
const gauge_error_percent = 2

pub fn refuse_impossible_history(history: [Numbered<Reading>], capacity: Liters) {
  sheet = Sheet.readings
  for at, reading in history {
    Numbered { line, row } = reading
    if row.level > capacity {
      fail sheet.mistake(line, "the tank only holds {capacity} liters")
    }

    before = history.get(at - 1) else continue
    if before.row.day == row.day {
      fail sheet.mistake(line, "line {before.line} has the same school and date")
    }

    rise = -heating.burned_between(before.row, row)
    if rise * 100 > Int(capacity) * gauge_error_percent {
      fail sheet.mistake(
        line,
        "no delivery explains a rise of {rise} liters since line {before.line}",
      )
    }
  }
}

// The free space is taken from the latest reading, so no ship may come between it and this one. The
// files don't say when last year's came, so it's taken to have been as late as a ship can be.
pub fn refuse_unless_between_ships(latest: Numbered<Reading>, ship: Ship) {
  claim if succeeds { plan.is_between_ships(latest.row.date(), ship) }

  // No other reading is refused.
  claim if fails and ship.due.year > 0 { not plan.is_between_ships(latest.row.date(), ship) }

  sheet = Sheet.readings
  read_on = latest.row.date()
  if time.days_between(read_on, ship.due) < 0 {
    fail sheet.mistake(latest.line, "the latest reading is after the ship's date, {ship.due}")
  }

  if ship.last_year_at_latest() is some(last_day) and time.days_between(last_day, read_on) <= 0 {
    fail sheet.mistake(
      latest.line,
      "the latest reading may be from before last year's ship, "
        + "which could have come as late as {last_day}",
    )
  }
}
