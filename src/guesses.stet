// Words for the proof that a survey loses no winter. The program keeps few of its estimates, but a
// proof remembers every one, as a Guess.
import ./risk { winters_short }

// A winter's estimate for one question, in ticks.
pub data Guess { winter: u32, tick: i32 }

pub spec fn zipped(ticks: [i32], winters: [u32]) -> List<Guess> {
  require ticks.size == winters.size

  range_list(0, ticks.size).map(at => Guess { winter: winters[at], tick: ticks[at] })
}

// The guesses whose ticks, as they're now kept, are from `low` to `high`.
pub spec fn between(guesses: [Guess], ticks: [i32], low: Int, high: Int) -> List<Guess> {
  require ticks.size == guesses.size
  claim result.size == ticks.count(tick => low <= tick <= high)

  last = ticks.size - 1
  if last < 0 { return [] }
  earlier = between(guesses[..last], ticks[..last], low, high)
  if low <= ticks[last] <= high { earlier + [guesses[last]] } else { earlier }
}

pub proof fn three_parts_make_all(guesses: [Guess], ticks: [i32], low: i32, high: i32) {
  require ticks.size == guesses.size, low <= high

  spec over = between(guesses, ticks, high + 1, i32.max_value())
  spec under = between(guesses, ticks, i32.min_value(), low - 1)
  claim is_permutation(over + between(guesses, ticks, low, high) + under, guesses)

  last = ticks.size - 1
  if last >= 0 {
    three_parts_make_all(guesses[..last], ticks[..last], low, high)
  }
}

pub proof fn stay_near_their_range(guesses: [Guess], ticks: [i32], low: Int, high: Int, blur: Int) {
  require ticks.size == guesses.size
  require every at, guess in guesses { guess.tick - blur <= ticks[at] <= guess.tick }
  claim between(guesses, ticks, low, high).all(guess => low <= guess.tick <= high + blur)

  last = ticks.size - 1
  if last >= 0 {
    stay_near_their_range(guesses[..last], ticks[..last], low, high, blur)
  }
}

pub proof fn same_between(guesses: [Guess], ticks: [i32], one: (i32, i32), other: (i32, i32)) {
  require ticks.size == guesses.size
  require ticks.all(tick => (one.0 <= tick <= one.1) == (other.0 <= tick <= other.1))
  claim between(guesses, ticks, one.0, one.1) == between(guesses, ticks, other.0, other.1)

  last = ticks.size - 1
  if last >= 0 { same_between(guesses[..last], ticks[..last], one, other) }
}

// There's just one guess for each of the first `count` winters.
pub spec fn cover(guesses: [Guess], count: Int) -> Bool {
  is_permutation(guesses.map(guess => Int(guess.winter)), range_list(0, count))
}

pub proof fn order_is_ignored(one: [Guess], other: [Guess], count: Int) {
  require is_permutation(one, other), cover(other, count)
  claim cover(one, count)
}

// From `low` to `high` liters, it's enough to know these winters' amounts, and that `above` more
// are over them.
pub spec fn stand_for(
  winters: [u32],
  measured: [i32],
  above: Int,
  low: Int,
  high: Int,
  amounts: [Int],
) -> Bool {
  measured.size == winters.size
    and (every at, winter in winters { winter < amounts.size and measured[at] == amounts[winter] })
    and (every winter, amount in amounts {
      if low < amount < high { winters.any(one => one == winter) }
    })
    and every liters: Int {
      (liters < low or winters_short(amounts, liters) <= above + winters_short(measured, liters))
        and (liters >= high
          or winters_short(amounts, liters) >= above + winters_short(measured, liters))
    }
}

spec fn amounts_of(guesses: [Guess], amounts: [Int]) -> List<Int> {
  guesses.map(guess => amounts.get(guess.winter) else 0)
}

proof fn covering_keeps_amounts(guesses: [Guess], amounts: [Int]) {
  require cover(guesses, amounts.size)
  claim is_permutation(amounts_of(guesses, amounts), amounts)
  claim every winter in 0..amounts.size { guesses.any(guess => guess.winter == winter) }
  claim guesses.all(guess => guess.winter < amounts.size)

  numbers = guesses.map(guess => Int(guess.winter))
  permutation_map(numbers, range_list(0, amounts.size), winter => amounts.get(winter) else 0)
  prove range_list(0, amounts.size).map(winter => amounts.get(winter) else 0) == amounts
  prove numbers.map(winter => amounts.get(winter) else 0) == amounts_of(guesses, amounts)
}

proof fn counts_split(
  over: [Int],
  inside: [Int],
  under: [Int],
  low: Int,
  high: Int,
  amounts: [Int],
  liters: Int,
) {
  require is_permutation(over + inside + under, amounts)
  require over.all(amount => amount >= high), under.all(amount => amount <= low)
  claim liters < low or winters_short(amounts, liters) <= over.size + winters_short(inside, liters)
  claim liters >= high
    or winters_short(amounts, liters) >= over.size + winters_short(inside, liters)

  permutation_sum(over + inside + under, amounts, amount => Int(amount > liters))
  prove winters_short(amounts, liters) == winters_short(over + inside + under, liters)
}

pub proof fn the_middle_stands_for_all(
  over: [Guess],
  inside: [Guess],
  under: [Guess],
  measured: [i32],
  low: Int,
  high: Int,
  amounts: [Int],
) {
  require cover(over + inside + under, amounts.size)
  require over.all(guess => guess.winter < amounts.size and amounts[guess.winter] >= high)
  require under.all(guess => guess.winter < amounts.size and amounts[guess.winter] <= low)
  require measured.size == inside.size
  require every at, guess in inside {
    guess.winter >= amounts.size or measured[at] == amounts[guess.winter]
  }

  claim stand_for(inside.map(guess => guess.winter), measured, over.size, low, high, amounts)

  covering_keeps_amounts(over + inside + under, amounts)
  prove amounts_of(over + inside + under, amounts)
    == amounts_of(over, amounts) + measured + amounts_of(under, amounts)
  prove every liters: Int {
    (liters < low or winters_short(amounts, liters) <= over.size + winters_short(measured, liters))
      and (liters >= high
        or winters_short(amounts, liters) >= over.size + winters_short(measured, liters))
  } by {
    counts_split(
      amounts_of(over, amounts),
      measured,
      amounts_of(under, amounts),
      low,
      high,
      amounts,
      liters,
    )
  }
}

pub proof fn a_round_covers_more(before: [Guess], round: [Guess], first: Int, end: Int) {
  require 0 <= first <= end, cover(before, first)
  require is_permutation(round.map(guess => Int(guess.winter)), range_list(first, end))
  claim cover(before + round, end) and (before + round).all(guess => guess.winter < end)

  numbers = (before + round).map(guess => Int(guess.winter))
  prove is_permutation(numbers, range_list(0, end))
}
