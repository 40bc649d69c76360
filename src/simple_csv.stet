// Reads the CSV that most programs write, many times as fast as the library: no quotes, no blank
// lines, and no spaces around the cells that are used. It gives up on anything else.
import masks
import ./pieces { ByName }

// What's made of one line.
pub type Parsed<T> = row(T) | nothing | unusual

// Files the rows under their first named column. `parse` gets the cells of the others.
pub simd fn read<T: Plain, n>(
  header: [u8],
  lines: [u8],
  name_column: Str,
  other_columns: [Str; n],
  parse: fn([[u8]; n]) -> Parsed<T>,
) -> ByName<T>? {
  titles = try titles_in(header)
  name_at = try titles.find(name_column)
  var places = [0; n]
  for at in 0..n { places[at] = try titles.find(other_columns[at]) }

  Breaks { ends, line_feeds, returns } = try find_breaks(lines)
  width = titles.size
  if ends.size - 1 != line_feeds * width { return none }

  var rows = ByName<T>(), run = List<T>(), run_name = lines[..0], returns_seen = 0
  for line in 0..line_feeds {
    // It has as many line feeds as lines, so if each ends in one, the other breaks are all commas.
    breaks = ends[line * width..(line + 1) * width + 1]
    if lines.get(breaks[width]) == ',' { return none }
    has_return = breaks[width] < lines.size and lines.get(breaks[width] - 1) == '\r'
    returns_seen += Int(has_return)

    name = cell(lines, breaks, name_at, has_return)
    if name != run_name or line == 0 {
      file_run(edit rows, run_name, edit run)
      if not is_bare(name) { return none }
      run_name = name
    }

    var cells = [name; n]
    for at in 0..n { cells[at] = cell(lines, breaks, places[at], has_return) }
    match parse(cells) {
      :row(row) => run.push(row)
      :nothing => {}
      :unusual => return none
    }
  }

  file_run(edit rows, run_name, edit run)
  if returns_seen == returns { rows } else { none }
}

inline fn cell(lines: [u8], breaks: [i32], column: Int, has_return: Bool) -> [u8] {
  from lines

  lines[breaks[column] + 1..breaks[column + 1] - Int(has_return & (column + 2 == breaks.size))]
}

fn file_run<T: Plain>(edit rows: ByName<T>, name: [u8], edit run: List<T>) {
  if run.is_empty() { return }
  rows.get_or_insert(name.utf8() else panic("it was cut from UTF-8 at ASCII"), []).extend(run)
  run.clear()
}

fn is_bare(cell: [u8]) -> Bool { not cell.is_empty() and cell.trim().size == cell.size }

fn titles_in(header: [u8]) -> List<Str>? {
  line = try (try header.utf8()).trim_prefix("\u{feff}").strip_suffix("\n")
  titles = (line.strip_suffix("\r") else line).split(',').list()
  are_simple = titles.all(title => is_bare(title) and not title.has('"') and not title.has('\r'))
  if are_simple and Set.of(titles).size == titles.size { titles } else { none }
}

// `ends` has -1, and then the position of each comma and line feed. The last line is given one if
// it has none.
data Breaks { ends: List<i32>, line_feeds: Int, returns: Int }

const block = 64

inline fn find_breaks(lines: [u8]) -> Breaks? {
  if lines.size > i32.max_value() or lines.has('"') or lines.utf8() is none { return none }
  var ends: List<i32> = [-1], line_feeds = 0, returns = 0
  ends.reserve(lines.size / 6)
  for start in 0..lines.size by block {
    var bytes = [u8(0); block]
    if start + block <= lines.size {
      bytes.copy_from(lines[start..start + block])
    } else {
      bytes[..lines.size - start].copy_from(lines[start..])
    }

    feeds = masks.bitmask_x64(k => bytes[k] == '\n')
    line_feeds += feeds.count_ones()
    returns += masks.bitmask_x64(k => bytes[k] == '\r').count_ones()
    var breaks = feeds | masks.bitmask_x64(k => bytes[k] == ',')
    while breaks != 0 {
      ends.push(i32(start + masks.first_set_bit(breaks)))
      breaks = masks.clear_first_set_bit(breaks)
    }
  }

  if lines.last() is some(last) and last != '\n' {
    ends.push(i32(lines.size))
    line_feeds += 1
  }

  Breaks { ends, line_feeds, returns }
}

// An F64 holds every whole number of this many digits.
const max_exact_digits = 15

const powers_of_ten = List.filled_by(max_exact_digits + 1, places => F64(10.pow(places)))

// A number such as 7 or -12.5. Dividing two exact numbers rounds just as reading the digits would.
pub inline fn decimal(text: [u8]) -> F64? {
  sign = Int((try text.first()) == '-')
  digits = text[sign..]
  var units = 0, point = digits.size
  for at, byte in digits {
    if byte.is_digit() {
      units = units *% 10 +% Int(byte - '0')  // It's only used if it has few digits.
    } else if byte == '.' and point == digits.size and at + 1 < digits.size {
      point = at
    } else {
      return none
    }
  }

  if point == 0 { return none }
  if digits.size > max_exact_digits { return text.to_float() }
  F64(units) / powers_of_ten[max(digits.size - point - 1, 0)] * F64(1 - 2 * sign)
}
