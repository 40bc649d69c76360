// Answers a question about all of a school's winters exactly, from their estimates and the true
// amounts of just a few. As the estimates come in, a bracket closes around where the answer will
// be, and keeps only the winters inside it. At the end, those nearest the answer are run in full.
//
// A bracket is a guess, and may miss. The answer is only given if it can be shown not to have.

import ./guesses { Guess }
import ./packed { Packed, Unpacked, ticks_in_liter }
import ./risk

pub type Target =
  | rank(Size)            // the amount that's this far from the top, where 1 is the largest
  | rank_with_ties(Size)  // the same, with all of the Answer filled in
  | liters(i32)           // how many winters are above this

pub data Answer { liters: i32, winters_above: Size?, first_winter: u32? }

// An estimate is within `error` of an amount that hasn't been cut to whole liters. A true amount is
// one meter's whole liters, or the difference of two, which can also be up to a liter higher.
pub data Accuracy { error: F64, is_one_meter: Bool }

// Estimates that are this many ticks from an answer's can't change it.
fn Accuracy.margin(self, target: Target) -> Int {
  ticks_over(2.0 * @error + if @is_one_meter and target is :rank(_) { 0.0 } else { 2.0 })
}

// Only a mistake in course.stet could make this false. Then no estimate can be trusted.
fn Accuracy.holds_for(self, ticks: [i32], amounts: [i32]) -> Bool {
  most_added = if @is_one_meter { 0.0 } else { 1.0 }
  every at in 0..ticks.size {
    -1.0 - @error <= F64(amounts[at]) - in_liters(ticks[at]) <= most_added + @error
  }
}

fn ticks_over(liters: F64) -> Int { whole((liters * F64(ticks_in_liter)).ceil()) }

fn in_liters(ticks: Int) -> F64 { F64(ticks) / F64(ticks_in_liter) }

// No estimate of a winter that can be metered is this far from zero, in ticks.
const no_limit: i32 = 17_000_000 * ticks_in_liter

pub inline fn in_ticks(estimate: F32) -> i32 {
  i32((estimate * F32(ticks_in_liter)).to_int(-no_limit, no_limit) else panic("it can be metered"))
}

// Of the winters so far, `above` had estimates over the range. It holds those that are in it.
data Range { low: i32 = -no_limit, high: i32 = no_limit, above: Size = 0 }

spec fn Range.leaves_out(self, over: [Guess], under: [Guess], blur: Int) -> Bool {
  -no_limit <= @low <= @high <= no_limit
    and @above == over.size
    and over.all(guess => guess.tick >= @high)
    and under.all(guess => guess.tick <= @low + blur)
}

pub type Bracket {
  range: Range = Range {},
  held: Packed,
  over: ProofOnly<List<Guess>> = proof_only([]),
  under: ProofOnly<List<Guess>> = proof_only([]),
}
  claim @range.leaves_out(@over, @under, @held.blur)

// All that it's been given, whether or not it still holds them.
pub spec fn Bracket.guesses(self) -> List<Guess> { @over + @held.guesses + @under }

pub spec fn Bracket.low(self) -> i32 { @range.low }
pub spec fn Bracket.high(self) -> i32 { @range.high }

// It holds the most when half of the winters are in. Half as much again allows for its margins.
pub fn Bracket.new(target: Target, total: Size, caution: F64) -> Bracket {
  claim result.guesses().is_empty()

  (first, last) = match target {
    :liters(_) => (0, 0)
    :rank(rank) | :rank_with_ties(rank) =>
      Progress { seen: total / 2, total, caution }.likely_ranks(rank)
  }

  Bracket { held: Packed.new(room: (last - first) * 3 / 2) }
}

pub fn Bracket.size(self) -> Size { @held.size() }

// The lowest estimate that it wants, and the highest.
pub fn Bracket.ends(self) -> (F32, F32) {
  (F32(in_liters(@range.low)), F32(in_liters(@range.high)))
}

// An estimate loses up to a tick when it's counted in them, and more when it's packed.
fn Bracket.blurred(self, accuracy: Accuracy) -> Accuracy {
  Accuracy { ..accuracy, error: accuracy.error + in_liters(1 + @held.blur) }
}

// The winters of one round: how many were above a bracket's ends, and those that were within them.
pub data Round {
  above: Size,
  ticks: [i32],
  winters: [u32],
  over: ProofOnly<List<Guess>> = proof_only([]),
  under: ProofOnly<List<Guess>> = proof_only([]),
} where ticks.size == winters.size

pub spec fn Round.guesses(self) -> List<Guess> { @over + guesses.zipped(@ticks, @winters) + @under }

pub spec fn Round.suits(self, bracket: Bracket) -> Bool {
  @above == @over.size
    and @over.all(guess => guess.tick >= bracket.high())
    and @under.all(guess => guess.tick <= bracket.low())
}

// How far a survey has got. A bracket allows for `caution` standard deviations of chance in the
// winters that are still to come.
pub data Progress { seen: Size, total: Size, caution: F64 }

// The ranks between which the amount that ends up at `rank` is likely to be now.
fn Progress.likely_ranks(self, rank: Size) -> (Int, Int) {
  (share, done) = (F64(rank) / F64(@total), F64(@seen) / F64(@total))
  expected = F64(rank) * done
  leeway = @caution * (1.0 + (expected * (1.0 - share) * (1.0 - done)).sqrt())
  (
    max(whole((expected - leeway).floor()), rank - (@total - @seen)),
    min(whole((expected + leeway).ceil()) + 1, rank),
  )
}

fn whole(number: F64) -> Int { number.to_int() else panic("it's finite") }

pub fn Bracket.narrow(
  edit self,
  round: Round,
  target: Target,
  accuracy: Accuracy,
  progress: Progress,
) {
  proved require round.suits(self)
  proved require (@guesses() + round.guesses()).all(guess => guess.winter < progress.seen)

  // No winter is lost or counted twice.
  claim is_permutation(@guesses(), old @guesses() + round.guesses())

  all = @held.unpack_with(round.ticks, round.winters)
  spread = Spread.new(all.ticks)
  wide = Range { ..@range, above: @range.above + round.above }
  (low, high) = wide.likely_ends(all.ticks, spread, target, progress)

  // The estimates may take up much less than the range, and are packed more finely for it.
  next_blur =
    packed.blur(max(min(high, spread.greatest) - max(low, spread.least), 0), progress.seen)
  margin = @blurred(accuracy).margin(target) + 2 * next_blur
  range = wide.within(low - margin, high + margin, all.ticks)
  lowest = spread.least.clamp(range.low, range.high)
  highest = spread.greatest.clamp(lowest, range.high)

  proof packed.a_range_splits(all, range.low, range.high, @held.blur)
  proof guesses.same_between(all.guesses, all.ticks, (lowest, highest), (range.low, range.high))
  @range = range
  @over = proof_only(@over + round.over + all.over(range.high))
  @under = proof_only(@under + round.under + all.under(range.low))
  @held.pack(all, lowest, highest, progress.seen)
}

// Any ends would be safe. If they're wrong, the bracket misses.
fn Range.likely_ends(
  self,
  ticks: [i32],
  spread: Spread,
  target: Target,
  progress: Progress,
) -> (Int, Int) {
  match target {
    :liters(liters) => (Int(liters) * ticks_in_liter, Int(liters) * ticks_in_liter)
    :rank(rank) | :rank_with_ties(rank) => {
      (first, last) = progress.likely_ranks(rank)
      (top, bottom) = (first - @above, last - @above)
      slack = 1 + (last - first) / 24
      (
        if 1 <= bottom <= ticks.size {
          cut(ticks, spread, bottom, bottom + slack)
        } else {
          Int(@low)
        },
        if 1 <= top <= ticks.size {
          cut(ticks, spread, top - 1 - slack, top - 1)
        } else {
          Int(@high)
        },
      )
    }
  }
}

data Spread { least: i32, greatest: i32 }

simd fn Spread.new(ticks: [i32]) -> Spread {
  claim ticks.all(tick => result.least <= tick <= result.greatest)

  var least = no_limit, greatest = -no_limit
  for tick in ticks { (least, greatest) = (min(least, tick), max(greatest, tick)) }
  Spread { least, greatest }
}

// A range can only shrink, since the winters outside it are gone.
fn Range.within(self, new_low: Int, new_high: Int, ticks: [i32]) -> Range {
  claim @low <= result.low <= result.high <= @high
  claim result.above == @above + ticks.count(tick => tick > result.high)

  low = i32(new_low.clamp(@low, @high))
  high = i32(new_high.clamp(low, @high))
  Range { low, high, above: @above + count_over(high, ticks) }
}

// A number that has from `fewest` to `most` of the ticks over it. If there's none, it returns the
// lowest that has fewer.
simd fn cut(ticks: [i32], spread: Spread, fewest: Int, most: Int) -> Int {
  var low = Int(spread.least) - 1, over_low = ticks.size
  var high = Int(spread.greatest), over_high = 0, tries = 0
  if over_low <= most { return low }
  if over_high >= fewest { return high }

  // The ticks are spread about evenly, so a guess by proportion is usually right. Every third guess
  // is halfway, in case they aren't.
  while high - low > 1 {
    tries += 1
    share = if tries % 3 == 0 {
      0.5
    } else {
      (F64(over_low) - F64(fewest + most) / 2.0) / F64(over_low - over_high)
    }

    guess = (low + whole(share * F64(high - low))).clamp(low + 1, high - 1)
    over = count_over(i32(guess), ticks)
    if fewest <= over <= most { return guess }
    if over > most { (low, over_low) = (guess, over) } else { (high, over_high) = (guess, over) }
  }

  high
}

simd fn count_over(limit: i32, ticks: [i32]) -> Size {
  require ticks.size <= risk.max_winters
  claim result == ticks.count(tick => tick > limit)

  var count: i32 = 0
  for tick in ticks {
    count += if tick > limit { 1 } else { 0 }
  }

  count
}

// Call it once every winter has been seen. `measure` gives the true amounts of some of them.
pub fn Bracket.settle<E>(
  self,
  target: Target,
  unblurred: Accuracy,
  measure: fn([u32]) -> List<i32> fails E,
) -> Answer? {
  (all, accuracy) = (@held.unpack_with([], []), @blurred(unblurred))
  center = match target {
    :liters(liters) => Int(liters) * ticks_in_liter
    :rank(rank) | :rank_with_ties(rank) => {
      place = rank - @range.above
      if not (1 <= place <= all.ticks.size) { return none }
      cut(all.ticks, Spread.new(all.ticks), place, place - 1)
    }
  }

  // The margin is for the worst case. Half of it is nearly always enough, and half the work.
  (margin, error) = (accuracy.margin(target), ticks_over(accuracy.error))
  liter_below = center.floor_div(ticks_in_liter) * ticks_in_liter
  likely = (
    max(liter_below, center - margin / 2) - error,
    min(liter_below + ticks_in_liter, center + margin / 2) + error,
  )
  for attempt, (low, high) in [likely, (center - margin, center + margin)] {
    if attempt == 0 and target is not :rank(_) { continue }
    near = @range.within(low, high, all.ticks)
    var nearest = Unpacked {}
    for at, tick in all.ticks {
      if near.low <= tick <= near.high { nearest.push(tick, all.winters[at]) }
    }

    amounts = measure(nearest.winters)
    if not accuracy.holds_for(nearest.ticks, amounts) { return none }
    if near.answer(target, accuracy, nearest.winters, amounts) is some(found) { return found }
  }

  none
}

// Returns none unless the winters outside the range are sure to be on their own sides of it.
fn Range.answer(
  self,
  target: Target,
  accuracy: Accuracy,
  winters: [u32],
  amounts: [i32],
) -> Answer? {
  liters = match target {
    :liters(liters) => liters
    :rank(rank) | :rank_with_ties(rank) => try amounts.sorted().get(amounts.size - (rank - @above))
  }

  least_above = (in_liters(@high) - accuracy.error).floor()
  edge = in_liters(@low) + accuracy.error
  most_below = if accuracy.is_one_meter { edge.floor() } else { edge.ceil() }
  if not (most_below <= F64(liters) <= least_above) { return none }
  if target is :rank(_) {
    return Answer { liters, winters_above: none, first_winter: none }
  }

  if F64(liters) == least_above { return none }
  winters_above = @above + amounts.count(amount => amount > liters)
  if target is :liters(_) { return Answer { liters, winters_above, first_winter: none } }

  if F64(liters) == most_below { return none }
  var tied = List<u32>()
  for at, amount in amounts {
    if amount == liters { tied.push(winters[at]) }
  }

  Answer { liters, winters_above, first_winter: tied.min() }
}
