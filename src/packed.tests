import ./risk

type Tick = i32 where -1_100_000_000 <= it <= 1_100_000_000

test "it keeps the winters in range, and lowers none by more than its blur" (
  ticks: List<Tick>,
  ends: (Tick, Tick),
  count: risk.Winters,
) {
  (low, high) = (min(ends.0, ends.1), max(ends.0, ends.1))
  all = [low, high].map(tick => i32(tick)) + ticks.map(tick => i32(tick))
  winters = List.filled_by(all.size, at => u32((count - 1 - at).floor_mod(count)))
  inside = List.filled_by(all.size, at => at).filter(at => low <= all[at] <= high)

  var packed = Packed.new()
  packed.pack(Unpacked { ticks: all, winters }, low, high, count)
  found = packed.unpack_with([7], [8])
  expect found.winters == inside.map(at => winters[at]) + [8] and found.ticks.last() == 7
  for place, at in inside { expect 0 <= Int(all[at]) - found.ticks[place] <= packed.blur }
}

test "a hundred liters of a million winters are kept to a sixteenth of a liter" {
  var packed = Packed.new()
  packed.pack(Unpacked {}, 5000, 5000 + 100 * ticks_in_liter, 1_000_000)
  expect packed.blur < ticks_in_liter / 16
}
