import sim
import ../board
import ../made_up { date }
import ./samples { changed, in_pieces, mistake_in, sample, with_arrivals, with_row, with_sheet }

test "a file that ends in half of a line ending is refused" {
  expect mistake_in(with_row(:weather, "Cape,2027-07-01,4\r"))
    == "weather.csv: a CR isn't followed by an LF, on line 732 (a line has to end in LF or CRLF)"
}

fn empty_cells(header: Str) -> List<Text> {
  List.filled_by(header.count(",") + 1, _ => sim.one_of<Text>(["", "", " ", "   ", `""`, `" "`]))
}

// A file's lines, with some empty rows anywhere after the header, and maybe a column that's unused.
fn with_empty_rows(text: Str) -> List<Text> {
  unused = sim.one_of(["", ",", ",note"])
  var lines = text.lines().map(line => line + unused)
  for _ in 0..=Sim.below(4) {
    at = sim.one_of([1, 1 + Sim.below(lines.size), lines.size])
    lines.insert(at, empty_cells(lines[0]).join(","))
  }

  lines
}

test "empty rows change no school, in any file and however it's read" (sheet: Sheet, _run: u8) {
  end = sim.one_of(["\n", "\r\n"])
  files = with_sheet(sheet, text => with_empty_rows(text).join(end) + sim.one_of([end, ""]))
  usual = board.read(sample)
  expect board.read(files) == usual and in_pieces(files) == usual
}

test "among empty rows, one that's partly filled or of another width is refused by its line" (
  sheet: Sheet,
  _run: u8,
) {
  var line = 0
  files = with_sheet(sheet, text => {
    var lines = with_empty_rows(text), cells = empty_cells(lines[0])
    match Sim.below(3) {
      0 => cells.push("")
      1 => _ = cells.pop()
      else => cells[Sim.below(cells.size)] = sim.one_of<Text>(["x", " 0", "\t"])
    }

    line = 2 + Sim.below(lines.size)
    lines.insert(line - 1, cells.join(","))
    lines.join("\n") + "\n"
  })

  mistake = mistake_in(files)
  expect mistake.starts_with("{sheet.name}.csv: line {line}: ")
    or mistake
      == "{sheet.name}.csv: a row has a different number of cells than the header, on line {line}"
}

fn with_slip(heading: Str) -> Text {
  at = sim.one_of([0, Sim.below(heading.size), heading.size - 1])
  stray = sim.one_of([" ", "\t", "\n", "\u{c}", "\u{a0}", "_", "s"])
  slipped = match Sim.below(6) {
    0 => ""
    1 => "{heading[..at]}{heading[at + 1..]}"
    2 => "{heading[..at]}{heading[at..=at].upper_ascii()}{heading[at + 1..]}"
    3 => "{heading[..at]}{stray}{heading[at..]}"
    else => "{heading}{stray}"
  }

  "\"{slipped}\""
}

test "a slip in any heading of any file is refused by a check, or changes nothing" (_run: u8) {
  (sound, today) = (with_arrivals("2027-09-12"), date("2027-09-20"))
  files = changed(sound, each(Sheet.all), text => {
    (header, some(rows)) = text.cut('\n') else panic("it has a header")
    var headings = header.split(',').map(heading => "{heading}")
    at = sim.one_of([Sim.below(headings.size), headings.size - 1])
    headings[at] = with_slip(headings[at])
    "{headings.join(",")}\n{rows}"
  })

  if mistake_in(files, today) == "none" {
    expect board.read(files, today) == board.read(sound, today)
  }
}
