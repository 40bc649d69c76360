// Reads a long CSV file a piece at a time, on all cores, without ever holding all of its text.
import cores
import io

// Each name's rows, in the file's order.
pub type ByName<T> = Map<Text, List<T>>

// A piece and what's made of it fit a core's cache.
const usual_piece_bytes = 128 * 1024

// A longer line may not be found whole, and then the file has to be read another way.
const max_line_bytes = 4096

data GaveUp {}

// `parse` gets the header and some whole lines. A line break inside quotes can end a piece, so it
// has to refuse a quote that isn't closed. Returns none if it refuses a piece, or the file can't be
// read.
pub fn read<T: Plain>(
  path: Path,
  parse: pure fn([u8], [u8]) -> ByName<T>?,
  piece_bytes: Size = usual_piece_bytes,
) -> ByName<T>? {
  {
    file = io.open(path)
    file.fail_if_changed(() => {
      size = file.size()
      top = bytes_between(file, 0, min(max_line_bytes, size))
      header = top[..(top.find('\n') else fail GaveUp {}) + 1]
      starts = List.filled_by(
        (size - header.size).ceil_div(piece_bytes),
        at => header.size + at * piece_bytes,
      )
      cores.fold(
        starts,
        :in_order,
        ByName<T>(),
        start => {
          end = min(start + piece_bytes + max_line_bytes, size)
          bytes = bytes_between(file, start - 1, end)
          parse(header, lines_that_start_in(bytes, piece_bytes, end == size)) else fail GaveUp {}
        },
        (edit all, take piece) => {
          for name, rows in piece { all.get_or_insert(name, []).extend(rows) }
        },
      )
    })
  } catch _ {
    none
  }
}

fn bytes_between(file: io.File, start: Int, end: Int) -> List<u8> {
  file.read_exact(start, end - start) else fail GaveUp {}
}

// `bytes` has one byte before the piece, and some after it.
fn lines_that_start_in(bytes: [u8], piece_bytes: Size, ends_file: Bool) -> [u8] {
  first_break = bytes.first_items(piece_bytes).find('\n') else return []
  after = min(piece_bytes, bytes.size)
  match bytes[after..].find('\n') {
    some(last_break) => bytes[first_break + 1..after + last_break + 1]
    none if ends_file => bytes[first_break + 1..]
    none => fail GaveUp {}
  }
}
