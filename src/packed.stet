// Keeps winters and their estimates in four bytes each. These are most of the program's memory.
//
// A winter's number takes the low bits, and its estimate has the rest. As more winters are run
// their numbers need more bits, but their estimates are kept over a narrower range, and need fewer.

import ./risk

// Estimates are counted in ticks, and the most that a meter can show still fits an i32.
pub const ticks_in_liter = 64

// Item by item, a winter and its estimate.
pub data Unpacked { ticks: List<i32> = [], winters: List<u32> = [] }
  where ticks.size == winters.size

pub fn Unpacked.push(edit self, tick: i32, winter: u32) {
  @ticks.push(tick)
  @winters.push(winter)
}

type Shift = Int where 0 <= it < 32

// An estimate is kept as its distance from `base`, less the last `dropped_bits` of that.
pub type Packed {
  keys: List<u32> = [],
  base: i32 = 0,
  dropped_bits: Shift = 0,
  winter_bits: Shift = 0,
  pub readonly blur: Int = 0,  // no estimate has ever been lowered by more ticks than this
}

// Lists that grow round after round leave as much memory unused as they take, so it starts with
// room.
pub fn Packed.new(room: Size = 0) -> Packed {
  var packed = Packed {}
  packed.keys.reserve_exact(room)
  packed
}

pub fn Packed.size(self) -> Size { @keys.size }

// Returns its own winters, and then these.
pub simd fn Packed.unpack_with(self, ticks: [i32], winters: [u32]) -> Unpacked {
  require ticks.size == winters.size

  (base, dropped_bits, winter_bits) = (@base, @dropped_bits, @winter_bits)
  winter_mask = (u32(1) << winter_bits) - 1
  var all_ticks = List.filled(@keys.size + ticks.size, i32(0))
  var all_winters = List.filled(@keys.size + ticks.size, u32(0))
  edit own_ticks = all_ticks[..@keys.size]
  edit own_winters = all_winters[..@keys.size]
  for at, key in @keys {
    // The distance may not fit an i32, but the sum does.
    own_ticks[at] = base +% i32.wrap((key >> winter_bits) <<% dropped_bits)
    own_winters[at] = key & winter_mask
  }

  all_ticks[@keys.size..].copy_from(ticks)
  all_winters[@keys.size..].copy_from(winters)
  Unpacked { ticks: all_ticks, winters: all_winters }
}

// It leaves one bit spare, as the base may be below the lowest estimate.
fn bits_to_drop(width: Size, count: risk.Winters) -> Shift {
  max(width.bit_width() + 1 + count.bit_width() - 32, 0)
}

// The most that packing a range of this width lowers an estimate by.
pub fn blur(width: Size, count: risk.Winters) -> Int { (1 << bits_to_drop(width, count)) - 1 }

// No winter has this key, since its number is below the count of winters.
const left_out = u32.max_value()

// Replaces what it holds by those from `low` to `high`. Every winter's number is below `count`.
pub simd fn Packed.pack(edit self, take all: Unpacked, low: i32, high: i32, count: risk.Winters) {
  require low <= high

  // The base is a multiple of the step, so an estimate only ever falls to a multiple of the
  // largest.
  winter_bits = Shift(count.bit_width())
  dropped_bits = bits_to_drop(Int(high) - low, count)
  base = i32((Int(low) >> dropped_bits) * (1 << dropped_bits))

  ticks = all.ticks
  var keys = take all.winters
  for at, edit key in keys {
    distance = u32.wrap(ticks[at] -% base) >> dropped_bits
    key = if (low <= ticks[at]) & (ticks[at] <= high) {
      (distance <<% winter_bits) | key
    } else {
      left_out
    }
  }

  var kept: Size = 0
  for at in 0..keys.size {
    key = keys[at]
    keys[kept] = key
    kept += Int(key != left_out)
  }

  @keys.clear()
  @keys.reserve_exact(kept)
  @keys.extend(keys[..kept])
  (@base, @dropped_bits, @winter_bits) = (base, dropped_bits, winter_bits)
  @blur = max(@blur, (1 << dropped_bits) - 1)
}
