// Why a key gives back its winter, and its estimate to within the blur.
part of packed

pub proof fn a_range_splits(all: Unpacked, low: i32, high: i32, blur: Int) {
  require all.is_within(blur), low <= high
  claim is_permutation(all.over(high) + all.inside(low, high) + all.under(low), all.guesses)
  claim all.over(high).size == all.ticks.count(tick => tick > high)
  claim all.over(high).all(guess => guess.tick >= high)
  claim all.under(low).all(guess => guess.tick <= low + blur)

  guesses.three_parts_make_all(all.guesses, all.ticks, low, high)
  guesses.stay_near_their_range(all.guesses, all.ticks, high + 1, i32.max_value(), blur)
  guesses.stay_near_their_range(all.guesses, all.ticks, i32.min_value(), low - 1, blur)
}

proof fn key_holds(guess: Guess, tick: i32, low: i32, high: i32, count: risk.Winters, blur: Int) {
  require low <= tick <= high, guess.winter < count
  require is_lowered(tick, guess.tick, blur), blur & (blur + 1) == 0

  spec winter_bits = Shift(count.bit_width())
  spec dropped_bits = bits_to_drop(Int(high) - low, count)
  spec base = i32((Int(low) >> dropped_bits) * (1 << dropped_bits))
  spec key = ((u32.wrap(tick -% base) >> dropped_bits) <<% winter_bits) | guess.winter
  claim key != left_out
  claim holds(key, guess, base, dropped_bits, winter_bits, max(blur, (1 << dropped_bits) - 1))

  distance_fits(low, tick, base, dropped_bits, winter_bits)
  distance = u32.wrap(tick -% base) >> dropped_bits
  key_splits(distance, guess.winter, winter_bits)
  distance_restores(tick, base, dropped_bits)
  blurs_merge(tick, guess.tick, blur, dropped_bits)
}

proof fn distance_fits(low: i32, tick: i32, base: i32, dropped_bits: Shift, winter_bits: Shift) {
  require dropped_bits <= 25, 1 <= winter_bits <= 24
  require base == low & ~i32((1 << dropped_bits) - 1)
  require 0 <= Int(tick) - low < 1 << (31 - winter_bits + dropped_bits)
  claim u32.wrap(tick -% base) >> dropped_bits < 1 << (32 - winter_bits) by bits
}

proof fn key_splits(distance: u32, winter: u32, winter_bits: Shift) {
  require 1 <= winter_bits <= 24,
    distance < 1 << (32 - winter_bits),
    winter < (1 << winter_bits) - 1

  spec key = (distance <<% winter_bits) | winter
  claim key != left_out
    and key >> winter_bits == distance
    and key & ((u32(1) << winter_bits) - 1) == winter by bits
}

proof fn distance_restores(tick: i32, base: i32, dropped_bits: Shift) {
  require dropped_bits <= 25, base & i32((1 << dropped_bits) - 1) == 0
  claim base +% i32.wrap((u32.wrap(tick -% base) >> dropped_bits) <<% dropped_bits)
    == tick & ~i32((1 << dropped_bits) - 1) by bits
}

proof fn blurs_merge(tick: i32, exact: i32, blur: Int, dropped_bits: Shift) {
  require dropped_bits <= 25, is_lowered(tick, exact, blur), blur & (blur + 1) == 0
  claim is_lowered(
    tick & ~i32((1 << dropped_bits) - 1),
    exact,
    max(blur, (1 << dropped_bits) - 1),
  ) by bits
}
