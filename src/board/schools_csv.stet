// Reads schools.csv, which lists the schools that the other files may name.
import csv
import ../climate { Celsius }
import ../fuel { Liters }
import ./sheets { Mistake, Name, Sheet, each_row }

pub data SchoolRow {
  school: Name,
  community: Name,
  tank_liters: Liters,
  day_c: Celsius,
  night_c: Celsius,
}

SchoolRow is csv.Csv

// A school's row, with its line number for messages.
pub data Numbered { line: Int, row: SchoolRow }

pub type Listed = Map<Text, Numbered>
pub type Listing = MapEntry<Text, Numbered>

pub fn read(text: Str) -> Listed {
  sheet = Sheet.schools
  var listed: Listed = Map()
  each_row<SchoolRow>(sheet, text, (line, row) => {
    if listed.has(row.school) { fail sheet.mistake(line, "{row.school} is listed twice") }
    if row.night_c > row.day_c { fail sheet.mistake(line, "night_c is above day_c") }
    listed[row.school] = Numbered { line, row }
  })

  if listed.is_empty() { fail Mistake { sheet, message: "it lists no schools" } }
  listed
}
