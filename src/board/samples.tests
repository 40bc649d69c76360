// A sound board, and ways to spoil it, for the tests of reading its files.
import sim
import time { Date }
import ../board { Files }
import ../made_up
import ../school { School }
import ./readings_csv
import ./sheets { Sheet }
import ./weather_csv

pub const sample = made_up.files()

pub fn with_sheet(sheet: Sheet, change: fn(Str) -> Text) -> Files { changed(sample, sheet, change) }

pub fn changed(files: Files, sheet: Sheet, change: fn(Str) -> Text) -> Files {
  match sheet {
    :schools => Files { ..files, schools: change(files.schools) }
    :timetables => Files { ..files, timetables: change(files.timetables) }
    :readings => Files { ..files, readings: change(files.readings) }
    :weather => Files { ..files, weather: change(files.weather) }
    :ships => Files { ..files, ships: change(files.ships) }
  }
}

pub fn with_row(sheet: Sheet, row: Str) -> Files { with_sheet(sheet, text => text + row) }

pub fn in_pieces(files: Files, check_on: Date? = none) -> List<School>? {
  (readings_header, readings) = after_header(files.readings)
  (weather_header, weather) = after_header(files.weather)
  board.read_with_pieces(
    files.schools,
    files.timetables,
    files.ships,
    try readings_csv.read_piece(readings_header, readings),
    try weather_csv.read_piece(weather_header, weather),
    check_on,
  )
}

pub fn after_header(text: [u8]) -> ([u8], [u8]) {
  end = min(text.find_or_end('\n') + 1, text.size)
  (text[..end], text[end..])
}

// It also checks that reading in pieces gives the same schools, or gives up.
pub fn mistake_in(files: Files, check_on: Date? = none) -> Text {
  schools = board.read(files, check_on) catch e {
    expect in_pieces(files, check_on) is none
    return "{e}"
  }

  expect in_pieces(files, check_on) == schools
  "none"
}

// Aurora is at Cape, and Cove has no school. Both ships are due 2027-09-10, and may be 40 days
// late.
pub fn with_arrivals(cape: Str, cove: Str = "") -> Files {
  ships = "community,due,late_percent,max_days_late,arrived\n"
    + "Cape,2027-09-10,30,40,{cape}\n,,,,\nCove,2027-09-10,30,40,{cove}\n"
  Files { ..sample, ships }
}

// Mostly sound lines, in which a byte may be changed, added or dropped.
pub fn nearly_sound(choices: [Str]) -> List<u8> {
  end = sim.one_of(["\n", "\r\n"])
  var text = concat([choices[0], end])
  for _ in 0..Sim.below(4) { text.extend("{sim.one_of(choices[1..])}{end}") }
  for _ in 0..Sim.below(3) {
    (at, byte) =
      (Sim.below(text.size), sim.one_of(concat(["\",,\n\r \t.-+e09x", [0, 11, 12, 0xc3]])))
    match Sim.below(3) {
      0 => text[at] = byte
      1 => text.insert(at, byte)
      else => _ = text.remove(at)
    }
  }

  text
}
