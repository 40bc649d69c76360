// Answers a question about all of a school's winters exactly, from their estimates and the true
// amounts of just a few. As the estimates come in, a bracket closes around where the answer will
// be, and keeps only the winters inside it. At the end, those nearest the answer are run in full.
//
// A bracket is a guess, and may miss. The answer is only given if it can be shown not to have.

import ./risk

pub type Target =
  | rank(Size)            // the amount that's this far from the top, where 1 is the largest
  | rank_with_ties(Size)  // the same, with all of the Answer filled in
  | liters(i32)           // how many winters are above this

pub data Answer { liters: i32, winters_above: Size?, first_winter: u32? }

// An estimate is within `error` of an amount that hasn't been cut to whole liters. A true amount is
// one meter's whole liters, or the difference of two, which can also be up to a liter higher.
pub data Accuracy { error: F64, is_one_meter: Bool }

// Estimates that are this far from an answer's can't change it.
fn Accuracy.margin(self, target: Target) -> F64 {
  2.0 * @error + if @is_one_meter and target is :rank(_) { 0.0 } else { 2.0 }
}

// Of the winters so far, `above` had estimates over `high`. It holds those from `low` to `high`.
pub type Bracket {
  pub readonly low: F32 = -F32.infinity(),
  pub readonly high: F32 = F32.infinity(),
  above: Size = 0,
  estimates: List<F32> = [],
  winters: List<u32> = [],
}

pub fn Bracket.new() -> Bracket { Bracket {} }

pub fn Bracket.size(self) -> Size { @estimates.size }

pub fn Bracket.count_above(edit self, winters: Size) { @above += winters }

pub inline fn Bracket.hold(edit self, winter: u32, estimate: F32) {
  @estimates.push(estimate)
  @winters.push(winter)
}

// How far a survey has got. A bracket allows for `caution` standard deviations of chance in the
// winters that are still to come.
pub data Progress { seen: Size, total: Size, caution: F64 }

// The ranks between which the amount that ends up at `rank` is likely to be now.
fn Progress.likely_ranks(self, rank: Size) -> (Int, Int) {
  (share, done) = (F64(rank) / F64(@total), F64(@seen) / F64(@total))
  expected = F64(rank) * done
  leeway = @caution * (1.0 + (expected * (1.0 - share) * (1.0 - done)).sqrt())
  (
    max(whole((expected - leeway).floor()), rank - (@total - @seen)),
    min(whole((expected + leeway).ceil()) + 1, rank),
  )
}

fn whole(number: F64) -> Int { number.to_int() else panic("it's finite") }

pub fn Bracket.narrow(edit self, target: Target, accuracy: Accuracy, progress: Progress) {
  margin = accuracy.margin(target)
  (low, high) = match target {
    :liters(liters) => (F64(liters), F64(liters))
    :rank(rank) | :rank_with_ties(rank) => {
      (first, last) = progress.likely_ranks(rank)
      (
        @locate(last, steps: 7).map(place => place.0) else -F64.infinity(),
        @locate(first, steps: 7).map(place => place.1) else F64.infinity(),
      )
    }
  }

  @close_in(low - margin, high + margin)
}

// Two numbers that the estimate of this rank is between, if the bracket holds it. Each step halves
// the distance between them.
simd fn Bracket.locate(self, rank: Int, steps: Int) -> (F64, F64)? {
  place = rank - @above
  if not (1 <= place <= @estimates.size) { return none }
  var low = if @low.is_finite() { @low } else { try @estimates.min() }
  var high = if @high.is_finite() { @high } else { try @estimates.max() }
  for _ in 0..steps {
    middle = (low + high) / 2.0
    if count_over(middle, @estimates) >= place { low = middle } else { high = middle }
  }

  (F64(low), F64(high))
}

inline fn count_over(limit: F32, estimates: [F32]) -> Size {
  require estimates.size <= risk.max_winters

  var count: i32 = 0
  for estimate in estimates {
    count += if estimate > limit { 1 } else { 0 }
  }

  count
}

// It rounds the new ends outward, and never lets them cross.
simd fn Bracket.close_in(edit self, new_low: F64, new_high: F64) {
  low = F32(new_low).nextafter(-F32.infinity()).clamp(@low, @high)
  high = F32(new_high).nextafter(F32.infinity()).clamp(low, @high)
  @above += count_over(high, @estimates)

  var kept: Size = 0
  for at in 0..@estimates.size {
    (estimate, winter) = (@estimates[at], @winters[at])
    (@estimates[kept], @winters[kept]) = (estimate, winter)
    kept += Int((low <= estimate) & (estimate <= high))
  }

  @estimates.truncate(kept)
  @winters.truncate(kept)
  (@low, @high) = (low, high)
}

// Call it once every winter has been seen. `measure` gives the true amounts of some of them.
pub fn Bracket.settle<E>(
  take self,
  target: Target,
  accuracy: Accuracy,
  measure: fn([u32]) -> List<i32> fails E,
) -> Answer? {
  var near = self
  (low, high) = match target {
    :liters(liters) => (F64(liters), F64(liters))
    :rank(rank) | :rank_with_ties(rank) => try near.locate(rank, steps: 12)
  }

  margin = accuracy.margin(target)
  near.close_in(low - margin, high + margin)

  // That margin is for the worst case. Half of it is nearly always enough, and half the work.
  if target is :rank(_) {
    var nearest = copy near
    nearest.close_in(
      max(low.floor(), low - margin / 2.0) - accuracy.error,
      min(high.ceil(), high + margin / 2.0) + accuracy.error,
    )
    if nearest.answer(target, accuracy, measure(nearest.winters)) is some(found) { return found }
  }

  near.answer(target, accuracy, measure(near.winters))
}

// Returns none unless the winters outside the bracket are sure to be on their own sides of it.
fn Bracket.answer(self, target: Target, accuracy: Accuracy, amounts: [i32]) -> Answer? {
  liters = match target {
    :liters(liters) => liters
    :rank(rank) | :rank_with_ties(rank) => try amounts.sorted().get(amounts.size - (rank - @above))
  }

  least_above = (F64(@high) - accuracy.error).floor()
  edge = F64(@low) + accuracy.error
  most_below = if accuracy.is_one_meter { edge.floor() } else { edge.ceil() }
  if not (most_below <= F64(liters) <= least_above) { return none }
  if target is :rank(_) {
    return Answer { liters, winters_above: none, first_winter: none }
  }

  if F64(liters) == least_above { return none }
  winters_above = @above + amounts.count(amount => amount > liters)
  if target is :liters(_) { return Answer { liters, winters_above, first_winter: none } }

  if F64(liters) == most_below { return none }
  var tied = List<u32>()
  for at, amount in amounts {
    if amount == liters { tied.push(@winters[at]) }
  }

  Answer { liters, winters_above, first_winter: tied.min() }
}
