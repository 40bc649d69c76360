// Words for the proof that a survey loses no winter. The program keeps few of its estimates, but a
// proof remembers every one, as a Guess.

// A winter's estimate for one question, in ticks.
pub data Guess { winter: u32, tick: i32 }

pub spec fn zipped(ticks: [i32], winters: [u32]) -> List<Guess> {
  require ticks.size == winters.size

  range_list(0, ticks.size).map(at => Guess { winter: winters[at], tick: ticks[at] })
}

// The guesses whose ticks, as they're now kept, are from `low` to `high`.
pub spec fn between(guesses: [Guess], ticks: [i32], low: Int, high: Int) -> List<Guess> {
  require ticks.size == guesses.size
  claim result.size == ticks.count(tick => low <= tick <= high)

  last = ticks.size - 1
  if last < 0 { return [] }
  earlier = between(guesses[..last], ticks[..last], low, high)
  if low <= ticks[last] <= high { earlier + [guesses[last]] } else { earlier }
}

pub proof fn three_parts_make_all(guesses: [Guess], ticks: [i32], low: i32, high: i32) {
  require ticks.size == guesses.size, low <= high

  spec over = between(guesses, ticks, high + 1, i32.max_value())
  spec under = between(guesses, ticks, i32.min_value(), low - 1)
  claim is_permutation(over + between(guesses, ticks, low, high) + under, guesses)

  last = ticks.size - 1
  if last >= 0 {
    three_parts_make_all(guesses[..last], ticks[..last], low, high)
  }
}

pub proof fn stay_near_their_range(guesses: [Guess], ticks: [i32], low: Int, high: Int, blur: Int) {
  require ticks.size == guesses.size
  require every at, guess in guesses { guess.tick - blur <= ticks[at] <= guess.tick }
  claim between(guesses, ticks, low, high).all(guess => low <= guess.tick <= high + blur)

  last = ticks.size - 1
  if last >= 0 {
    stay_near_their_range(guesses[..last], ticks[..last], low, high, blur)
  }
}

pub proof fn same_between(guesses: [Guess], ticks: [i32], one: (i32, i32), other: (i32, i32)) {
  require ticks.size == guesses.size
  require ticks.all(tick => (one.0 <= tick <= one.1) == (other.0 <= tick <= other.1))
  claim between(guesses, ticks, one.0, one.1) == between(guesses, ticks, other.0, other.1)

  last = ticks.size - 1
  if last >= 0 { same_between(guesses[..last], ticks[..last], one, other) }
}
