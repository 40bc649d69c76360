// The random numbers of a block of winters. Every school gets the same ones from `Outlook.luck`,
// and only scales them, so here they're drawn once for many schools.
import random
import ./outlook { Outlook }
import ./ship { DaysLate, Ship }
import ./winters

// A block is worked on as rows of lanes, and has enough rows to keep the processor busy.
pub const lanes = 16
pub const rows = 8
pub const block_size = rows * lanes

// One value for each winter of a block.
pub type Block<T> = [T; block_size]

// `Rng.normal32_pair` never gives more than this, on either side of zero.
pub const max_normal = 5.8

// A lane with no winter repeats the first.
pub data Draws {
  seed: Int,
  numbers: Block<u32>,
  spell: Block<F32>,
  year: Block<F32>,
  misfit: Block<F32>,
  counter: Block<u32>,
  tickets: Tickets,
}

// The ships take up to six draws, in turn: one for whether a ship is late, and then, if it is, two
// for how late.
data Tickets {
  tops: [Block<u32>; 6] = [[0; block_size]; 6],  // each draw's top bits
  // what `below(10_000)` makes of it, if it's asked
  chances: [Block<i32>; 6] = [[0; block_size]; 6],
}

const top_bits = 22

pub simd fn Draws.new(seed: Int, some_numbers: [u32]) -> Draws {
  claim some_numbers.size <= block_size and result.numbers[..some_numbers.size] == some_numbers

  numbers = padded(some_numbers)
  var spell = [F32(0.0); block_size], year = [F32(0.0); block_size], misfit = [F32(0.0); block_size]
  var counter = [u32(0); block_size]
  for r in 0..rows {
    for k in 0..lanes {
      at = r * lanes + k
      var rng = random.stream(seed, numbers[at])
      (spell[at], year[at]) = rng.normal32_pair()
      misfit[at] = rng.normal32_pair().0
      counter[at] = u32(rng.next() >> 32)
    }
  }

  Draws { seed, numbers, spell, year, misfit, counter, tickets: Tickets.new(seed, numbers) }
}

fn padded(numbers: [u32]) -> Block<u32> {
  require 1 <= numbers.size <= block_size

  var block = [numbers[0]; block_size]
  block[..numbers.size].copy_from(numbers)
  block
}

simd fn Tickets.new(seed: Int, numbers: Block<u32>) -> Tickets {
  var draws = [[u32(0); block_size]; 6]
  for r in 0..rows {
    for k in 0..lanes {
      var rng = random.stream(seed, numbers[r * lanes + k])
      for _ in 0..3 { _ = rng.next() }
      for turn in 0..6 { draws[turn][r * lanes + k] = u32(rng.next() >> 32) }
    }
  }

  var tickets = Tickets {}
  for turn in 0..6 {
    for at in 0..block_size { tickets.tops[turn][at] = draws[turn][at] >> (32 - top_bits) }
  }

  for turn in [0, 1, 3] {
    for at in 0..block_size {
      product = u64(draws[turn][at]) * 10_000
      tickets.chances[turn][at] = i32(product >> 32)

      // This has `Draws.delays` ask the generator, since a top of zero is never sure.
      is_sure = u32.wrap(product) -% 1 < u32.max_value() - 10_000
      tickets.tops[1][at] = if is_sure { tickets.tops[1][at] } else { 0 }
    }
  }

  tickets
}

// `Rng.below(n)` is the whole part of n times a draw that's read as a fraction, unless what's left
// over is tiny, when it draws again. The top bits nearly always settle both.
inline fn below(n: DaysLate, top: u32) -> (i32, Bool) {
  product = top *% u32(n)
  left_over = product & ((1 << top_bits) - 1)
  (i32(product >> top_bits), left_over -% 1 < u32((1 << top_bits) - n))
}

// How many days late each winter's ships are.
pub data Delays { ship: Block<i32> = [0; block_size], next_ship: Block<i32> = [0; block_size] }

// A ship's delay is -1 where the tickets can't settle the winter.
simd fn Tickets.delays(self, ship: Ship) -> Delays {
  var delays = Delays {}
  if ship.max_days_late == 0 { return delays }
  (n, late_chances) = (ship.max_days_late, i32(ship.late_percent.units))
  for r in 0..rows {
    for k in 0..lanes {
      at = r * lanes + k
      is_late = @chances[0][at] < late_chances
      next_chance = if is_late { @chances[3][at] } else { @chances[1][at] }
      (a, is_a_sure) = below(n, @tops[1][at])
      (b, is_b_sure) = below(n, @tops[2][at])
      (c, is_c_sure) = below(n, if is_late { @tops[4][at] } else { @tops[2][at] })
      (d, is_d_sure) = below(n, if is_late { @tops[5][at] } else { @tops[3][at] })
      delay: i32 = if is_late { 1 + min(a, b) } else { 0 }
      delays.ship[at] = if is_a_sure & is_b_sure & is_c_sure & is_d_sure { delay } else { -1 }
      delays.next_ship[at] = if next_chance < late_chances { 1 + min(c, d) } else { 0 }
    }
  }

  delays
}

pub simd fn Draws.delays(self, ahead: Outlook) -> Delays {
  var delays = @tickets.delays(ahead.ship)
  if delays.ship.count(delay => delay < 0) == 0 { return delays }
  for at in 0..block_size {
    if delays.ship[at] >= 0 { continue }
    luck = ahead.luck(@seed, @numbers[at])
    delays.ship[at] = i32(luck.ship_day - ahead.due_day)
    delays.next_ship[at] = i32(luck.next_ship_day - ahead.next_due_day)
  }

  delays
}

// Fills in each day's shocks to the spell, from the first day on.
pub simd fn Draws.fill_shocks(self, edit days: [Block<F32>]) {
  var counter = [[u32(0); lanes]; rows]
  for r in 0..rows {
    for k in 0..lanes { counter[r][k] = @counter[r * lanes + k] }
  }

  for edit shocks in days {
    for r in 0..rows {
      for k in 0..lanes {
        counter[r][k] = counter[r][k] +% winters.counter_step
        shocks[r * lanes + k] = F32(winters.shock(counter[r][k]))
      }
    }
  }
}

const max_grade = 15

// A block runs until its last ship has come, so this puts winters together whose ships are about as
// late. Whether next year's ship is late depends on whether this year's was, so it tries both the
// most punctual of the ships and the least.
pub fn sort_by_lateness(edit numbers: [u32], seed: Int, most_punctual: Ship, least_punctual: Ship) {
  claim is_permutation(numbers, old numbers)

  var graded = List<(u8, u32)>()
  while graded.size < numbers.size {
    invariant graded.size <= numbers.size and every at, winter in graded { winter.1 == numbers[at] }

    some_numbers = numbers[graded.size..].first_items(block_size)
    tickets = Tickets.new(seed, padded(some_numbers))
    one = tickets.delays(Ship { ..most_punctual, max_days_late: max_grade })
    other = tickets.delays(Ship { ..least_punctual, max_days_late: max_grade })
    for at, number in some_numbers {
      grade = max(max(one.ship[at], other.ship[at]), 0)
      next_grade = max(one.next_ship[at], other.next_ship[at])
      graded.push((u8(next_grade.ceil_div(2) * (max_grade + 1) + grade), number))
    }
  }

  spec unsorted = graded
  prove unsorted.map(winter => winter.1) == numbers
  graded.sort_by_int(((grade, _)) => grade)
  for at, winter in graded { numbers[at] = winter.1 }
  prove graded.map(winter => winter.1) == numbers
}
