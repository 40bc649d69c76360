// Turns one school's estimated meters into an amount for each question, and picks out the few
// winters that are inside that question's bracket.
part proofs/sieve

import masks
import ./bracket { Accuracy, Bracket }
import ./course { Course, Mark }
import ./draws { Block, block_size, lanes, rows }
import ./fuel { Liters }
import ./guesses { Guess }
import ./haul { Haul, max_questions }
import ./outlook { Outlook }
import ./sifted { Entry, Sifted, asked }
import ./town { larger, smaller }
import ./winters { Stretch }

// An amount is the difference between two meters.
data Gauge { start: Mark, end: Mark, low: F32 = -F32.infinity(), high: F32 = F32.infinity() }

// A meter that's worked out from others, for when the order comes into use.
data Handover { level: F32, not_after: Mark, to: Mark }

pub type Sieve {
  gauges: List<Gauge> = [],
  handovers: List<Handover> = [],
  at_ship: Mark,
  at_next_ship: Mark,
  pub readonly marks: Size,  // the course's, and then one for each handover
}

pub spec fn Sieve.questions(self) -> Int { @gauges.size }

pub spec fn Sieve.is_wide_open(self) -> Bool {
  @gauges.all(gauge => gauge.low == -F32.infinity() and gauge.high == F32.infinity())
}

// It only leaves out what the brackets have no need of.
pub spec fn Sieve.follows(self, brackets: [Bracket]) -> Bool {
  @gauges.size == brackets.size
    and brackets.size <= max_questions
    and every at, gauge in @gauges { brackets[at].has_ends(gauge.low, gauge.high) }
}

pub fn Sieve.new(ahead: Outlook, laid_out: Course, stretches: [Stretch]) -> Sieve {
  require stretches.size <= max_questions
  claim result.questions() == stretches.size and result.is_wide_open()

  var sieve = Sieve {
    at_ship: laid_out.at_ship,
    at_next_ship: laid_out.at_next_ship,
    marks: laid_out.marks,
  }

  for stretch in stretches {
    end = match stretch.end {
      :day(day) => laid_out.at_day(day)
      :ship => laid_out.at_ship
      :next_ship => laid_out.at_next_ship
    }

    may_be_waiting = stretch.end is :day(day) and day < ahead.due_day + ahead.ship.max_days_late
    start = match stretch.start {
      :day(day) => laid_out.at_day(day)
      :order_in_use(level) =>
        sieve.handover(level, if may_be_waiting { end } else { laid_out.at_ship })
    }

    sieve.gauges.push(Gauge { start, end })
  }

  sieve
}

fn Sieve.handover(edit self, level: Liters, not_after: Mark) -> Mark {
  same = @handovers.first_where(other => other.level == F32(level) and other.not_after == not_after)
  if same is some(other) { return other.to }
  to = Mark(@marks)
  @handovers.push(Handover { level: F32(level), not_after, to })
  @marks += 1
  to
}

// How good each question's estimates are, given the course's errors and its highest meter.
pub fn Sieve.accuracies(self, errors: [F64], highest: F64) -> List<Accuracy> {
  @gauges.map(gauge => {
    error = if gauge.start < errors.size {
      errors[gauge.end] - errors[gauge.start]
    } else {
      errors[gauge.end] + errors[@at_ship]
    }

    // The subtraction is rounded too, unless it's of nothing.
    is_one_meter = gauge.start == course.at_reading
    rounding = if is_one_meter { 0.0 } else { course.max_rounding(highest + errors[@at_next_ship]) }
    Accuracy.new(error + rounding, is_one_meter)
  })
}

pub fn Sieve.follow(edit self, brackets: [Bracket]) {
  claim if old @questions() == brackets.size and brackets.size <= max_questions {
    @follows(brackets)
  }

  for at, edit gauge in @gauges { (gauge.low, gauge.high) = brackets[at].ends() }
}

// The masks of half a block.
const half = block_size / 2

// Only the first `used` lanes have winters.
pub simd fn Sieve.sift(
  self,
  edit meters: [Block<F32>],
  numbers: Block<u32>,
  used: Size,
  school: Size,
  edit found: Haul,
  brackets: ProofOnly<List<Bracket>>,
) {
  require 1 <= used <= block_size, school < found.tallies.size
  proved require @follows(brackets) and found.open_run.is_empty()
  proved require numbers[..used].all(number => number < 1 << 24)
  claim found.open_run.is_empty() and found.runs.size == old found.runs.size + 1
  claim found.runs[..found.runs.size - 1] == old found.runs
  claim found.has_same_counts(old found, but_for: school)

  // For each question, each winter is caught, or counted as over its bracket, or is under it.
  claim every question, own in brackets {
    above = found.above(school, question) - (old found).above(school, question)
    found.runs[found.runs.size - 1].is_sound(question, above, sifted.as_ints(numbers[..used]), own)
  }

  @hand_over(edit meters)
  last = meters[@at_next_ship]
  highest = found.tallies[school].highest
  if (mask_of_half(k => last[k] > highest) | mask_of_half(k => last[half + k] > highest)) != 0 {
    found.tallies[school].highest = last.max() else panic("a block has lanes")
  }

  // A branch on each mask would be a toss-up, so this lists the masks that have a bit, and then
  // takes one bit from each in turn.
  spec view = View { gauges: @gauges, meters, numbers, used }
  var list = MaskList {}
  @list_masks(meters, used, edit list, edit found.tallies[school].above, proof_only(view))
  taken = @take_bits(meters, numbers, edit list, edit found, proof_only(view))
  prove every question, own in brackets {
    view.sifted(taken)
      .is_sound(question, view.lanes_on(:over, question).size, sifted.as_ints(numbers[..used]), own)
  } by {
    sifting_is_sound(view, taken, question, own)
  }

  found.end_run(proof_only(view.sifted(taken)))
}

inline fn Sieve.hand_over(self, edit meters: [Block<F32>]) {
  for handover in @handovers {
    var row = [[F32(0.0); lanes]; rows]
    (level, at_ship, not_after, to) = (handover.level, @at_ship, handover.not_after, handover.to)
    for r in 0..rows {
      for k in 0..lanes {
        at = r * lanes + k
        row[r][k] = larger(level, smaller(meters[at_ship][at], meters[not_after][at]))
      }
    }

    for r in 0..rows {
      for k in 0..lanes { meters[to][r * lanes + k] = row[r][k] }
    }
  }
}

// A mask's place is twice its question, plus which half of the block it's for.
data MaskList {
  inside: [u64; 2 * max_questions] = [0; 2 * max_questions],
  places: [u8; 2 * max_questions] = [0; 2 * max_questions],
  count: Size = 0,
  waiting: ProofOnly<List<Mask>> = proof_only([]),
}

spec fn MaskList.is_in_step(self) -> Bool {
  @count == @waiting.size and are_listed(@waiting, @inside, @places, 0)
}

// Counts the winters that are over each bracket, and lists those that are inside.
inline fn Sieve.list_masks(
  self,
  meters: [Block<F32>],
  used: Size,
  edit list: MaskList,
  edit counts: [i32; max_questions],
  view: ProofOnly<View>,
) {
  proved require identical(view.gauges, @gauges), identical(view.meters, meters), view.used == used
  proved require 1 <= used <= block_size, @gauges.size <= max_questions
  proved require list.count == 0, list.waiting.is_empty()
  claim list.is_in_step()
  claim every spot: Spot {
    times_in(list.waiting, spot) == Int(view.is_on(:inside, spot))
  }

  claim every question in 0..@gauges.size {
    counts[question] == (old counts)[question] + view.lanes_on(:over, question).size
  }

  in_use = [low_bits(min(used, half)), low_bits(max(used - half, 0))]
  for question, gauge in @gauges {
    (start, end, low, high) = (meters[gauge.start], meters[gauge.end], gauge.low, gauge.high)
    var above = 0
    for side in 0..2 {
      invariant above == view.count_over(question, side * half)
      invariant every spot: Spot {
        is_done =
          spot.question < question or (spot.question == question and spot.lane < side * half)
        times_in(list.waiting, spot) == Int(is_done and view.is_on(:inside, spot))
      }

      (over, within) = masks_of_half(start, end, side, low, high, in_use[side])
      prove every k in 0..half {
        spot = Spot { question, lane: side * half + k }
        has_bit(over, k) == view.is_on(:over, spot)
          and has_bit(within, k) == view.is_on(:inside, spot)
      }

      proof bits_are_counted(view, question, side, over, half)
      proof ones_are_bits(over)
      above += over.count_ones()

      spec mask = Mask { bits: within, place: u8(2 * question + side) }
      prove every spot: Spot {
        mask.has(spot)
          == (spot.question == question
            and side * half <= spot.lane < side * half + half
            and view.is_on(:inside, spot))
      }

      (list.inside[list.count], list.places[list.count]) = (within, u8(2 * question + side))
      list.count += Int(within != 0)
      list.waiting = proof_only(if within != 0 { list.waiting + [mask] } else { list.waiting })
    }

    proof unused_lanes_add_nothing(view, question, block_size)
    counts[question] += i32(above)
  }
}

// The winters that are over a bracket, and those that are within it.
inline fn masks_of_half(
  start: Block<F32>,
  end: Block<F32>,
  side: Int,
  low: F32,
  high: F32,
  in_use: u64,
) -> (u64, u64) {
  require 0 <= side < 2
  claim every k in 0..half {
    estimate = end[side * half + k] - start[side * half + k]
    has_bit(result.0, k) == (has_bit(in_use, k) and estimate > high)
      and has_bit(result.1, k) == (has_bit(in_use, k) and not (estimate > high) and estimate >= low)
  }

  over = mask_of_half(k => end[side * half + k] - start[side * half + k] > high)
  not_under = mask_of_half(k => end[side * half + k] - start[side * half + k] >= low)
  (over & in_use, not_under & ~over & in_use)
}

// Catches each winter that's listed.
inline fn Sieve.take_bits(
  self,
  meters: [Block<F32>],
  numbers: Block<u32>,
  edit list: MaskList,
  edit found: Haul,
  view: ProofOnly<View>,
) -> ProofOnly<List<Spot>> {
  proved require identical(view.gauges, @gauges),
    identical(view.meters, meters),
    view.numbers == numbers
  proved require 1 <= view.used <= block_size, @gauges.size <= max_questions
  proved require numbers[..view.used].all(number => number < 1 << 24)
  proved require list.is_in_step() and found.open_run.is_empty()
  proved require every spot: Spot {
    times_in(list.waiting, spot) == Int(view.is_on(:inside, spot))
  }

  claim is_each_inside_once(view, result) and found.open_run == view.entries(result)
  claim found.runs == old found.runs and identical(found.tallies, old found.tallies)

  spec var taken: List<Spot> = []
  while list.count > 0 {
    invariant list.is_in_step() and found.open_run == view.entries(taken)
    invariant found.runs == old found.runs and identical(found.tallies, old found.tallies)
    invariant every spot: Spot {
      taken.count_of(spot) + times_in(list.waiting, spot) == Int(view.is_on(:inside, spot))
    }

    var left: Size = 0
    spec waiting = list.waiting
    spec var kept: List<Mask> = []
    for at in 0..list.count {
      invariant left == kept.size and left <= at and found.open_run == view.entries(taken)
      invariant found.runs == old found.runs and identical(found.tallies, old found.tallies)
      invariant are_listed(kept, list.inside, list.places, 0)
      invariant are_listed(waiting[at..], list.inside, list.places, at)
      invariant every spot: Spot {
        taken.count_of(spot) + times_in(kept, spot) + times_in(waiting[at..], spot)
          == Int(view.is_on(:inside, spot))
      }

      (mask, place) = (list.inside[at], list.places[at])
      (question, lane) = (place / 2, Int(place % 2) * half + masks.first_set_bit(mask))
      rest = masks.clear_first_set_bit(mask)

      spec own = Spot { question, lane }
      prove waiting[at..] == [Mask { bits: mask, place }] + waiting[at + 1..]
      proof one_bit_is_taken(mask, place)
      prove view.is_on(:inside, own) by { prove times_in(waiting[at..], own) > 0 }

      gauge = @gauges[question]
      estimate = meters[gauge.end][lane] - meters[gauge.start][lane]
      found.add(question, numbers[lane], estimate)
      (list.inside[left], list.places[left]) = (rest, place)
      left += Int(rest != 0)
      spec taken = taken + [own]
      spec kept = if rest != 0 { kept + [Mask { bits: rest, place }] } else { kept }
    }

    list.count = left
    list.waiting = proof_only(kept)
  }

  proof_only(taken)
}

// This takes a third of the instructions that `masks.bitmask_x64` does, for a test of floats.
inline fn mask_of_half(is_set: fn(masks.Lane64) -> Bool) -> u64 {
  claim every k in 0..half { has_bit(result, k) == is_set(k) }

  var mask: u64 = 0
  for r in 0..half / lanes {
    invariant every k in 0..half { has_bit(mask, k) == (k < r * lanes and is_set(k)) }

    mask |= u64(masks.bitmask_x16(k => is_set(r * lanes + k))) << (r * lanes)
  }

  mask
}

inline fn low_bits(count: Int) -> u64 {
  require 0 <= count <= 64
  claim every k in 0..64 { has_bit(result, k) == (k < count) }

  if count == 0 { 0 } else { u64.max_value() >> (64 - count) }
}
