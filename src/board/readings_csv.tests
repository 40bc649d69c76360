import ./samples { after_header, mistake_in, nearly_sound, sample, with_row }

test "ordinary readings take the simple way, with either line ending" {
  (header, lines) = after_header(sample.readings.replace("\n", each("\n", "\r\n")))
  expect simple_readings(header, lines) == any_readings(header, lines)
    and any_readings(header, lines) is not none
}

test "whatever readings the simple way accepts, the library reads the same" (_run: u16) {
  for _ in 0..30 {
    readings = nearly_sound([
      "date,level_liters,delivered_liters,school",
      "2027-01-01,5,,Aurora",
      "2027-01-31,16000000,007,Sila Bay",
    ])
    (header, lines) = after_header(readings)
    if simple_readings(header, lines) is some(found) { expect any_readings(header, lines) == found }
  }
}

test "a flaw is named by its own lines, whatever the order of the rows" {
  (rows, message) = each(
    ("Aurora,2020-01-01,5,\nAurora,2020-01-01,5,", "line 16: line 15 has the same school and date"),
    (
      "Aurora,2020-01-01,5,\nAurora,2020-01-01,200001,",
      "line 16: the tank only holds 200000 liters",
    ),
    (
      "Aurora,2020-01-01,200001,\nAurora,2020-01-01,5,",
      "line 15: the tank only holds 200000 liters",
    ),
    (
      "Aurora,2027-09-11,5,\nAurora,2027-08-01,5,",
      "line 15: the latest reading is after the ship's date, 2027-09-10",
    ),
  )
  expect mistake_in(with_row(:readings, rows)) == "readings.csv: {message}"
}
