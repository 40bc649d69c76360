// Turns one school's estimated meters into an amount for each question, and picks out the few
// winters that are inside that question's bracket.
import masks
import ./bracket { Accuracy, Bracket }
import ./course { Course, Mark }
import ./draws { Block, block_size, lanes, rows }
import ./fuel { Liters }
import ./haul { Haul, max_questions }
import ./outlook { Outlook }
import ./town { larger, smaller }
import ./winters { Stretch }

// An amount is the difference between two meters.
data Gauge { start: Mark, end: Mark, low: F32 = -F32.infinity(), high: F32 = F32.infinity() }

// A meter that's worked out from others, for when the order comes into use.
data Handover { level: F32, not_after: Mark, to: Mark }

pub type Sieve {
  gauges: List<Gauge> = [],
  handovers: List<Handover> = [],
  at_ship: Mark,
  at_next_ship: Mark,
  pub readonly marks: Size,  // the course's, and then one for each handover
}

pub fn Sieve.new(ahead: Outlook, laid_out: Course, stretches: [Stretch]) -> Sieve {
  require stretches.size <= max_questions

  var sieve = Sieve {
    at_ship: laid_out.at_ship,
    at_next_ship: laid_out.at_next_ship,
    marks: laid_out.marks,
  }

  for stretch in stretches {
    end = match stretch.end {
      :day(day) => laid_out.at_day(day)
      :ship => laid_out.at_ship
      :next_ship => laid_out.at_next_ship
    }

    may_be_waiting = stretch.end is :day(day) and day < ahead.due_day + ahead.ship.max_days_late
    start = match stretch.start {
      :day(day) => laid_out.at_day(day)
      :order_in_use(level) =>
        sieve.handover(level, if may_be_waiting { end } else { laid_out.at_ship })
    }

    sieve.gauges.push(Gauge { start, end })
  }

  sieve
}

fn Sieve.handover(edit self, level: Liters, not_after: Mark) -> Mark {
  same = @handovers.first_where(other => other.level == F32(level) and other.not_after == not_after)
  if same is some(other) { return other.to }
  to = Mark(@marks)
  @handovers.push(Handover { level: F32(level), not_after, to })
  @marks += 1
  to
}

// How good each question's estimates are, given the course's errors and its highest meter.
pub fn Sieve.accuracies(self, errors: [F64], highest: F64) -> List<Accuracy> {
  @gauges.map(gauge => {
    error = if gauge.start < errors.size {
      errors[gauge.end] - errors[gauge.start]
    } else {
      errors[gauge.end] + errors[@at_ship]
    }

    // The subtraction is rounded too, unless it's of nothing.
    is_one_meter = gauge.start == course.at_reading
    rounding = if is_one_meter { 0.0 } else { course.max_rounding(highest + errors[@at_next_ship]) }
    Accuracy.new(error + rounding, is_one_meter)
  })
}

pub fn Sieve.follow(edit self, brackets: [Bracket]) {
  for at, edit gauge in @gauges { (gauge.low, gauge.high) = brackets[at].ends() }
}

// The masks of half a block.
const half = block_size / 2

// Only the first `used` lanes have winters.
pub simd fn Sieve.sift(
  self,
  edit meters: [Block<F32>],
  numbers: Block<u32>,
  used: Size,
  school: Size,
  edit found: Haul,
) {
  require 1 <= used <= block_size

  for handover in @handovers {
    var row = [[F32(0.0); lanes]; rows]
    (level, at_ship, not_after, to) = (handover.level, @at_ship, handover.not_after, handover.to)
    for r in 0..rows {
      for k in 0..lanes {
        at = r * lanes + k
        row[r][k] = larger(level, smaller(meters[at_ship][at], meters[not_after][at]))
      }
    }

    for r in 0..rows {
      for k in 0..lanes { meters[to][r * lanes + k] = row[r][k] }
    }
  }

  last = meters[@at_next_ship]
  highest = found.tallies[school].highest
  if (mask_of_half(k => last[k] > highest) | mask_of_half(k => last[half + k] > highest)) != 0 {
    found.tallies[school].highest = last.max() else panic("a block has lanes")
  }

  // A branch on each mask would be a toss-up, so this lists the masks that have a bit, and then
  // takes one bit from each in turn.
  in_use = [low_bits(min(used, half)), low_bits(max(used - half, 0))]
  var inside = [u64(0); 2 * max_questions], places = [u8(0); 2 * max_questions], count: Size = 0
  edit counts = found.tallies[school].above
  for question, gauge in @gauges {
    (start, end, low, high) = (meters[gauge.start], meters[gauge.end], gauge.low, gauge.high)
    var above = 0
    for side in 0..2 {
      over = mask_of_half(k => end[side * half + k] - start[side * half + k] > high)
      not_under = mask_of_half(k => end[side * half + k] - start[side * half + k] >= low)
      within = not_under & ~over & in_use[side]
      above += (over & in_use[side]).count_ones()
      (inside[count], places[count]) = (within, u8(2 * question + side))
      count += Int(within != 0)
    }

    counts[question] += i32(above)
  }

  while count > 0 {
    var left: Size = 0
    for at in 0..count {
      (mask, place) = (inside[at], places[at])
      (question, lane) = (place / 2, Int(place % 2) * half + masks.first_set_bit(mask))
      gauge = @gauges[question]
      estimate = meters[gauge.end][lane] - meters[gauge.start][lane]
      found.add(question, numbers[lane], estimate)

      rest = masks.clear_first_set_bit(mask)
      (inside[left], places[left]) = (rest, place)
      left += Int(rest != 0)
    }

    count = left
  }
}

// This takes a third of the instructions that `masks.bitmask_x64` does, for a test of floats.
inline fn mask_of_half(is_set: fn(masks.Lane64) -> Bool) -> u64 {
  var mask: u64 = 0
  for r in 0..half / lanes {
    mask |= u64(masks.bitmask_x16(k => is_set(r * lanes + k))) << (r * lanes)
  }

  mask
}

inline fn low_bits(count: Int) -> u64 {
  if count == 0 { 0 } else { u64.max_value() >> (64 - count) }
}
