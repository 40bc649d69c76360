import system { FakeDisk }

with Fs, Disk, FileInfo, FileControl = FakeDisk.new()

// Returns the size of each line under the header. It refuses a piece that has a question mark.
fn read_back(text: Str, piece_bytes: Size) -> ByName<u8>? {
  io.save("sheet.csv", text)
  read<u8>("sheet.csv", (header, lines) => {
    if lines.has('?') { return none }
    var rows = ByName<u8>()
    for line in lines.split('\n') {
      if not line.is_empty() {
        rows.get_or_insert(header.utf8_lossy(), []).push(u8(line.size))
      }
    }

    rows
  }, piece_bytes)
}

test "every line is read once, whole and in order, wherever the pieces end" {
  found = read_back("head\na\nbbbbbbb\n\ncc\nddd" + each("", "\n"), each(1..25))
  expect found == Map.of_pairs<Text, List<u8>>([("head\n", [1, 7, 2, 3])])
}

test "it gives up on a piece that's refused, a very long line or a missing file" {
  expect read_back("head\na\nb?\nc\n", 2) is none
  expect read_back("head\n{"a".repeat(2 * max_line_bytes)}\nb\n", 100) is none
  expect read<u8>("missing.csv", (_, _) => ByName<u8>()) is none
}
