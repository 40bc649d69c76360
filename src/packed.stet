// Keeps winters and their estimates in four bytes each. These are most of the program's memory.
//
// A winter's number takes the low bits, and its estimate has the rest. As more winters are run
// their numbers need more bits, but their estimates are kept over a narrower range, and need fewer.
part proofs/packed

import ./guesses { Guess }
import ./risk

// Estimates are counted in ticks, and the most that a meter can show still fits an i32.
pub const ticks_in_liter = 64

// Item by item, a winter and its estimate.
pub data Unpacked {
  ticks: List<i32> = [],
  winters: List<u32> = [],
  guesses: ProofOnly<List<Guess>> = proof_only([]),  // each as it was before it was ever packed
} where ticks.size == winters.size

pub spec fn Unpacked.is_within(self, blur: Int) -> Bool {
  @guesses.size == @ticks.size and every at, guess in @guesses {
    @winters[at] == guess.winter and is_lowered(@ticks[at], guess.tick, blur)
  }
}

// Only the bits of `blur` can have been cleared, however often it's been packed.
pub spec fn is_lowered(kept: Int, exact: i32, blur: Int) -> Bool {
  0 <= blur < 1 << 31 and exact & ~i32(blur) <= kept <= exact
}

// Sorts the guesses by where their ticks are now, beside a range.
pub spec fn Unpacked.over(self, high: i32) -> List<Guess> {
  require @guesses.size == @ticks.size

  guesses.between(@guesses, @ticks, high + 1, i32.max_value())
}

pub spec fn Unpacked.under(self, low: i32) -> List<Guess> {
  require @guesses.size == @ticks.size

  guesses.between(@guesses, @ticks, i32.min_value(), low - 1)
}

pub spec fn Unpacked.inside(self, low: i32, high: i32) -> List<Guess> {
  require @guesses.size == @ticks.size

  guesses.between(@guesses, @ticks, low, high)
}

// Returns the ticks and the winters of those from `low` to `high`.
pub fn Unpacked.only(self, low: i32, high: i32) -> Unpacked {
  proved require @guesses.size == @ticks.size,
    every at, guess in @guesses { @winters[at] == guess.winter }
  claim result.winters == @inside(low, high).map(guess => guess.winter)

  var ticks = List<i32>(), winters = List<u32>()
  for at, tick in @ticks {
    invariant winters
      == guesses.between(@guesses[..at], @ticks[..at], low, high).map(guess => guess.winter)

    if low <= tick <= high {
      ticks.push(tick)
      winters.push(@winters[at])
    }
  }

  Unpacked { ticks, winters }
}

type Shift = Int where 0 <= it < 32

// An estimate is kept as its distance from `base`, less the last `dropped_bits` of that.
pub type Packed {
  keys: List<u32> = [],
  base: i32 = 0,
  dropped_bits: Shift = 0,
  winter_bits: Shift = 0,
  pub readonly blur: Int = 0,  // no estimate has ever been lowered by more ticks than this
  pub readonly guesses: ProofOnly<List<Guess>> = proof_only([]),
}
  claim 0 <= @blur < 1 << 31 and @blur & (@blur + 1) == 0
  claim @guesses.size == @keys.size
  claim every at, key in @keys {
    holds(key, @guesses[at], @base, @dropped_bits, @winter_bits, @blur)
  }

spec fn holds(
  key: u32,
  guess: Guess,
  base: i32,
  dropped_bits: Shift,
  winter_bits: Shift,
  blur: Int,
) -> Bool {
  key & ((u32(1) << winter_bits) - 1) == guess.winter
    and is_lowered(tick_in(key, base, dropped_bits, winter_bits), guess.tick, blur)
}

// The distance may not fit an i32, but the sum does.
inline fn tick_in(key: u32, base: i32, dropped_bits: Shift, winter_bits: Shift) -> i32 {
  base +% i32.wrap((key >> winter_bits) <<% dropped_bits)
}

// Lists that grow round after round leave as much memory unused as they take, so it starts with
// room.
pub fn Packed.new(room: Size = 0) -> Packed {
  claim result.guesses.is_empty()

  var packed = Packed {}
  packed.keys.reserve_exact(room)
  packed
}

pub fn Packed.size(self) -> Size { @keys.size }

// Returns its own winters, and then these.
pub simd fn Packed.unpack_with(self, ticks: [i32], winters: [u32]) -> Unpacked {
  require ticks.size == winters.size
  claim result.guesses == @guesses + guesses.zipped(ticks, winters) and result.is_within(@blur)

  (base, dropped_bits, winter_bits) = (@base, @dropped_bits, @winter_bits)
  winter_mask = (u32(1) << winter_bits) - 1
  var all_ticks = List.filled(@keys.size + ticks.size, i32(0))
  var all_winters = List.filled(@keys.size + ticks.size, u32(0))
  edit own_ticks = all_ticks[..@keys.size]
  edit own_winters = all_winters[..@keys.size]
  for at, key in @keys {
    own_ticks[at] = tick_in(key, base, dropped_bits, winter_bits)
    own_winters[at] = key & winter_mask
  }

  all_ticks[@keys.size..].copy_from(ticks)
  all_winters[@keys.size..].copy_from(winters)
  Unpacked {
    ticks: all_ticks,
    winters: all_winters,
    guesses: proof_only(@guesses + guesses.zipped(ticks, winters)),
  }
}

// It leaves one bit spare, as the base may be below the lowest estimate.
fn bits_to_drop(width: Size, count: risk.Winters) -> Shift {
  max(width.bit_width() + 1 + count.bit_width() - 32, 0)
}

// The most that packing a range of this width lowers an estimate by.
pub fn blur(width: Size, count: risk.Winters) -> Int { (1 << bits_to_drop(width, count)) - 1 }

// No winter has this key, since its number is below the count of winters.
const left_out = u32.max_value()

// Replaces what it holds by those from `low` to `high`. Every winter's number is below `count`.
pub simd fn Packed.pack(edit self, take all: Unpacked, low: i32, high: i32, count: risk.Winters) {
  require low <= high
  proved require all.is_within(@blur), all.guesses.all(guess => guess.winter < count)
  claim @guesses == all.inside(low, high) and @blur >= old @blur

  // The base is a multiple of the step, so an estimate only ever falls to a multiple of the
  // largest.
  winter_bits = Shift(count.bit_width())
  dropped_bits = bits_to_drop(Int(high) - low, count)
  base = i32((Int(low) >> dropped_bits) * (1 << dropped_bits))

  new_blur = max(@blur, (1 << dropped_bits) - 1)

  spec given = all
  ticks = all.ticks
  var keys = take all.winters
  for at, edit key in keys {
    invariant every done in 0..at {
      if low <= ticks[done] <= high {
        keys[done] != left_out
          and holds(keys[done], given.guesses[done], base, dropped_bits, winter_bits, new_blur)
      } else {
        keys[done] == left_out
      }
    }

    proof if low <= ticks[at] <= high {
      key_holds(given.guesses[at], ticks[at], low, high, count, @blur)
    }

    distance = u32.wrap(ticks[at] -% base) >> dropped_bits
    key = if (low <= ticks[at]) & (ticks[at] <= high) {
      (distance <<% winter_bits) | key
    } else {
      left_out
    }
  }

  var kept: Size = 0
  spec all_keys = keys
  for at in 0..keys.size {
    spec so_far = guesses.between(given.guesses[..at], ticks[..at], low, high)

    invariant kept == so_far.size and kept <= at and keys.size == all_keys.size
    invariant every later in at..keys.size { keys[later] == all_keys[later] }
    invariant every done in 0..kept {
      holds(keys[done], so_far[done], base, dropped_bits, winter_bits, new_blur)
    }

    key = keys[at]
    keys[kept] = key
    kept += Int(key != left_out)
  }

  @keys.clear()
  @keys.reserve_exact(kept)
  @keys.extend(keys[..kept])
  (@base, @dropped_bits, @winter_bits) = (base, dropped_bits, winter_bits)
  @blur = new_blur
  @guesses = proof_only(guesses.between(given.guesses, ticks, low, high))
}
