// What the board's five files have in common: how a row is read, and how a mistake is reported.
import csv

pub type Sheet = schools | timetables | readings | weather | ships

pub data Mistake { sheet: Sheet, message: Text }

pub Mistake is Shown {
  fn text(self) -> Text { "{@sheet.name}.csv: {@message}" }
}

pub fn Sheet.mistake(self, line: Int, message: Str) -> Mistake {
  Mistake { sheet: self, message: "line {line}: {message}" }
}

pub type Name = Text where not it.is_empty(), "can't be blank"

// Goes through a file's rows after its header, and skips the empty ones.
pub type Rows { sheet: Sheet, reader: csv.Reader }

pub fn Rows.new(sheet: Sheet, text: Str) -> Rows {
  Rows {
    sheet,
    reader: csv.named_reader(text, ',') catch e { fail Mistake { sheet, message: "{e}" } },
  }
}

pub fn Rows.headings(self) -> [Text] { @reader.names }

pub fn Rows.line(self) -> Int { @reader.line }

// Moves to the next row, or returns false at the end of the file.
pub fn Rows.next(edit self) -> Bool {
  while (@reader.next() catch e { fail Mistake { sheet: @sheet, message: "{e}" } }) {
    if not is_empty_row(@reader.row) { return true }
  }

  false
}

pub fn Rows.decode<T: csv.Csv + Owned>(self, optional_columns: [Str] = []) -> T {
  options = csv.RecordOptions { trim_cells: true, allow_missing: optional_columns }
  @reader.decode<T>(options) catch e { fail @sheet.mistake(e.line, "{e.column}: {e.message}") }
}

pub fn each_row<T: csv.Csv + Owned>(sheet: Sheet, text: Str, handle: fn(Int, T) fails Mistake) {
  var rows = Rows.new(sheet, text)
  while rows.next() { handle(rows.line(), rows.decode<T>()) }
}

// A spreadsheet saves one as `,,,`. The reader has already refused any row of the wrong width.
fn is_empty_row(cells: [Text]) -> Bool { cells.all(cell => cell.bytes.all(byte => byte == ' ')) }

// Returns none unless the file's first line is all of its header.
pub fn piece_text(header: [u8], lines: [u8]) -> Text? {
  top = csv.named_reader(try header.utf8(), ',') catch _ { return none }
  if top.names.is_empty() { return none }
  concat([header, lines]).into_text()
}
