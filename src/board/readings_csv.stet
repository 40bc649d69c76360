// Reads readings.csv, which has each school's tank levels and deliveries. It's long, so it's
// usually read in pieces.
import csv
import time { Date }
import ../fuel { Liters }
import ../heating { Reading }
import ../pieces { ByName }
import ../simple_csv
import ./history { Flaw }
import ./schools_csv { Listed }
import ./sheets { Mistake, Name, Sheet, each_row, piece_text }

data ReadingRow { school: Name, date: Date, level_liters: Liters, delivered_liters: Liters? }

ReadingRow is csv.Csv

fn ReadingRow.reading(self) -> Reading {
  Reading.on(@date, @level_liters, @delivered_liters else 0)
}

// Item by item, each school's readings and the lines that they're on.
pub data Whole { readings: ByName<Reading>, lines: ByName<Int> }

pub fn read(text: Str, listed: Listed) -> Whole {
  sheet = Sheet.readings
  var whole = Whole { readings: Map(), lines: Map() }
  each_row<ReadingRow>(sheet, text, (line, row) => {
    if not listed.has(row.school) {
      fail sheet.mistake(line, "{row.school} isn't in schools.csv")
    }

    whole.readings.get_or_insert(row.school, []).push(row.reading())
    whole.lines.get_or_insert(row.school, []).push(line)
  })

  whole
}

pub fn read_piece(header: [u8], lines: [u8]) -> ByName<Reading>? {
  simple_readings(header, lines) else any_readings(header, lines)
}

fn simple_readings(header: [u8], lines: [u8]) -> ByName<Reading>? {
  columns = ["date", "level_liters", "delivered_liters"]
  simple_csv.read<Reading, 3>(header, lines, "school", columns, cells => {
    date = Date.parse(cells[0]) else return :unusual
    level = simple_liters(cells[1]) else return :unusual
    delivered: Liters = if cells[2].is_empty() {
      0
    } else {
      simple_liters(cells[2]) else return :unusual
    }

    :row(Reading.on(date, level, delivered))
  })
}

fn simple_liters(cell: [u8]) -> Liters? { Liters.of(try cell.parse_digits(10)) }

fn any_readings(header: [u8], lines: [u8]) -> ByName<Reading>? {
  var readings = ByName<Reading>()
  each_row<ReadingRow>(:readings, try piece_text(header, lines), (_, row) => {
    readings.get_or_insert(row.school, []).push(row.reading())
  }) catch _ {
    return none
  }

  readings
}

// Says what's wrong, and on which line.
pub fn Whole.mistake(self, flaw: Flaw) -> Mistake {
  readings = @readings.get(flaw.school) else panic("its readings had the flaw")
  lines = @lines.get(flaw.school) else panic("each reading has a line")

  // A history is sorted in just this way.
  by_date =
    List.filled_by(lines.size, at => at).sorted_by(at => readings[at].day).map(at => lines[at])
  message = match flaw.problem {
    :overfull(capacity) => "the tank only holds {capacity} liters"
    :same_day => "line {by_date[flaw.at - 1]} has the same school and date"
    :unexplained_rise(liters) =>
      "no delivery explains a rise of {liters} liters since line {by_date[flaw.at - 1]}"
    :after_due(due) => "the latest reading is after the ship's date, {due}"
    :after_check(day) => "the latest reading is after the check's date, {day}"
    :before_last_ship(last_day) => "the latest reading may be from before last year's ship, "
      + "which could have come as late as {last_day}"
  }

  Sheet.readings.mistake(by_date[flaw.at], message)
}
