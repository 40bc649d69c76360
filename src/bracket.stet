// Answers a question about all of a school's winters exactly, from their estimates and the true
// amounts of just a few. As the estimates come in, a bracket closes around where the answer will
// be, and keeps only the winters inside it. At the end, those nearest the answer are run in full.
//
// A bracket is a guess, and may miss. The answer is only given if it can be shown not to have.
part proofs/bracket

import ./guesses { Guess }
import ./packed { Packed, Unpacked, ticks_in_liter }
import ./risk { winters_short }

pub type Target =
  | rank(Size)            // the amount that's this far from the top, where 1 is the largest
  | rank_with_ties(Size)  // the same, with all of the Answer filled in
  | liters(i32)           // how many winters are above this

pub data Answer { liters: i32, winters_above: Size?, first_winter: u32? }

// `amounts` has every winter's true amount, in order.
pub spec fn Answer.is_exact(self, target: Target, amounts: [Int]) -> Bool {
  above = winters_short(amounts, @liters)
  match target {
    :rank(rank) => above < rank <= winters_short(amounts, @liters - 1)
    :rank_with_ties(rank) => above < rank <= winters_short(amounts, @liters - 1)
      and @winters_above is some(counted)
      and counted == above
      and @first_winter is some(first)
      and amounts.find(@liters) == Int(first)
    :liters(liters) => @liters == liters and @winters_above is some(counted) and counted == above
  }
}

// An estimate, once it's counted in ticks, is less than `error` ticks from an amount that hasn't
// been cut to whole liters. A true amount is one meter's whole liters, or the difference of two,
// which can also be up to a liter higher.
pub data Accuracy { error: Size, is_one_meter: Bool }

// An estimate loses up to a tick when it's counted in them.
pub fn Accuracy.new(liters: F64, is_one_meter: Bool) -> Accuracy {
  Accuracy { error: ticks_over(liters) + 1, is_one_meter }
}

pub spec fn Accuracy.allows(self, tick: Int, amount: Int) -> Bool {
  most_added = if @is_one_meter { 0 } else { ticks_in_liter }
  -ticks_in_liter - @error < amount * ticks_in_liter - tick < most_added + @error
}

pub spec fn Accuracy.allows_all(self, guesses: [Guess], amounts: [Int]) -> Bool {
  guesses.all(guess => guess.winter < amounts.size and @allows(guess.tick, amounts[guess.winter]))
}

// Estimates that are this many ticks from an answer's can't change it.
fn Accuracy.margin(self, target: Target) -> Int {
  2 * @error + if @is_one_meter and target is :rank(_) { 0 } else { 2 * ticks_in_liter }
}

// Only a mistake in the estimates or their bound could make this false. Then none can be trusted.
pub fn Accuracy.holds_for(self, ticks: [i32], amounts: [i32]) -> Bool {
  require amounts.size == ticks.size
  claim result == every at, tick in ticks { @allows(tick, amounts[at]) }

  most_added = if @is_one_meter { 0 } else { ticks_in_liter }
  every at in 0..ticks.size {
    -ticks_in_liter - @error < Int(amounts[at]) * ticks_in_liter - ticks[at] < most_added + @error
  }
}

fn ticks_over(liters: F64) -> Int { whole((liters * F64(ticks_in_liter)).ceil()) }

fn in_liters(ticks: Int) -> F64 { F64(ticks) / F64(ticks_in_liter) }

// No estimate of a winter that can be metered is this far from zero, in ticks.
const no_limit: i32 = 17_000_000 * ticks_in_liter

pub inline fn in_ticks(estimate: F32) -> i32 {
  claim result == nearest_tick(estimate)

  i32((estimate * F32(ticks_in_liter)).to_int(-no_limit, no_limit) else panic("it can be metered"))
}

// An estimate that's out of range, or isn't a number, is at a limit, and so is near no amount.
pub fn nearest_tick(estimate: F32) -> i32 {
  i32((estimate * F32(ticks_in_liter)).to_int_clamped(-no_limit, no_limit))
}

// Of the winters so far, `above` had estimates over the range. It holds those that are in it.
data Range { low: i32 = -no_limit, high: i32 = no_limit, above: Size = 0 }

spec fn Range.leaves_out(self, over: [Guess], under: [Guess], blur: Int) -> Bool {
  -no_limit <= @low <= @high <= no_limit
    and @above == over.size
    and over.all(guess => guess.tick >= @high)
    and under.all(guess => guess.tick <= @low + blur)
}

pub type Bracket {
  range: Range = Range {},
  held: Packed,
  over: ProofOnly<List<Guess>> = proof_only([]),
  under: ProofOnly<List<Guess>> = proof_only([]),
}
  claim @range.leaves_out(@over, @under, @held.blur)

// All that it's been given, whether or not it still holds them.
pub spec fn Bracket.guesses(self) -> List<Guess> { @over + @held.guesses + @under }

pub spec fn Bracket.low(self) -> i32 { @range.low }
pub spec fn Bracket.high(self) -> i32 { @range.high }

// It holds the most when half of the winters are in. Half as much again allows for its margins.
pub fn Bracket.new(target: Target, total: Size, caution: F64) -> Bracket {
  claim result.guesses().is_empty()

  (first, last) = match target {
    :liters(_) => (0, 0)
    :rank(rank) | :rank_with_ties(rank) =>
      Progress { seen: total / 2, total, caution }.likely_ranks(rank)
  }

  Bracket { held: Packed.new(room: (last - first) * 3 / 2) }
}

pub fn Bracket.size(self) -> Size { @held.size() }

// It has no need of an estimate that's over `high`, or isn't at least `low`.
pub spec fn Bracket.has_ends(self, low: F32, high: F32) -> Bool {
  (high == F32.infinity() or nearest_tick(high) >= @high())
    and (low == -F32.infinity() or (low == low and nearest_tick(low) <= @low()))
}

// The lowest estimate that it wants, and the highest. An F32 can't show every tick, so they're
// rounded outward.
pub fn Bracket.ends(self) -> (F32, F32) {
  claim @has_ends(result.0, result.1)

  var low = F32(in_liters(@range.low)), high = F32(in_liters(@range.high))
  while not (nearest_tick(low) <= @range.low and low == low) {
    low = low.nextafter(-F32.infinity())
  }

  while nearest_tick(high) < @range.high { high = high.nextafter(F32.infinity()) }
  (low, high)
}

// An estimate is lowered when it's packed.
fn Bracket.blurred(self, accuracy: Accuracy) -> Accuracy {
  Accuracy { ..accuracy, error: accuracy.error + @held.blur }
}

// The winters of one round: how many were above a bracket's ends, and those that were within them.
pub data Round {
  above: Size,
  ticks: [i32],
  winters: [u32],
  over: ProofOnly<List<Guess>> = proof_only([]),
  under: ProofOnly<List<Guess>> = proof_only([]),
} where ticks.size == winters.size

pub spec fn Round.guesses(self) -> List<Guess> { @over + guesses.zipped(@ticks, @winters) + @under }

pub spec fn Round.suits(self, bracket: Bracket) -> Bool {
  @above == @over.size
    and @over.all(guess => guess.tick >= bracket.high())
    and @under.all(guess => guess.tick <= bracket.low())
}

// How far a survey has got. A bracket allows for `caution` standard deviations of chance in the
// winters that are still to come.
pub data Progress { seen: Size, total: Size, caution: F64 }

// The ranks between which the amount that ends up at `rank` is likely to be now.
fn Progress.likely_ranks(self, rank: Size) -> (Int, Int) {
  (share, done) = (F64(rank) / F64(@total), F64(@seen) / F64(@total))
  expected = F64(rank) * done
  leeway = @caution * (1.0 + (expected * (1.0 - share) * (1.0 - done)).sqrt())
  (
    max(whole((expected - leeway).floor()), rank - (@total - @seen)),
    min(whole((expected + leeway).ceil()) + 1, rank),
  )
}

fn whole(number: F64) -> Int { number.to_int() else panic("it's finite") }

pub fn Bracket.narrow(
  edit self,
  round: Round,
  target: Target,
  accuracy: Accuracy,
  progress: Progress,
) {
  proved require round.suits(self)
  proved require (@guesses() + round.guesses()).all(guess => guess.winter < progress.seen)

  // No winter is lost or counted twice.
  claim is_permutation(@guesses(), old @guesses() + round.guesses())

  all = @held.unpack_with(round.ticks, round.winters)
  spread = Spread.new(all.ticks)
  wide = Range { ..@range, above: @range.above + round.above }
  (low, high) = wide.likely_ends(all.ticks, spread, target, progress)

  // The estimates may take up much less than the range, and are packed more finely for it.
  next_blur =
    packed.blur(max(min(high, spread.greatest) - max(low, spread.least), 0), progress.seen)
  margin = @blurred(accuracy).margin(target) + 2 * next_blur
  range = wide.within(low - margin, high + margin, all.ticks)
  lowest = spread.least.clamp(range.low, range.high)
  highest = spread.greatest.clamp(lowest, range.high)

  proof packed.a_range_splits(all, range.low, range.high, @held.blur)
  proof guesses.same_between(all.guesses, all.ticks, (lowest, highest), (range.low, range.high))
  @range = range
  @over = proof_only(@over + round.over + all.over(range.high))
  @under = proof_only(@under + round.under + all.under(range.low))
  @held.pack(all, lowest, highest, progress.seen)
}

// Any ends would be safe. If they're wrong, the bracket misses.
fn Range.likely_ends(
  self,
  ticks: [i32],
  spread: Spread,
  target: Target,
  progress: Progress,
) -> (Int, Int) {
  match target {
    :liters(liters) => (Int(liters) * ticks_in_liter, Int(liters) * ticks_in_liter)
    :rank(rank) | :rank_with_ties(rank) => {
      (first, last) = progress.likely_ranks(rank)
      (top, bottom) = (first - @above, last - @above)
      slack = 1 + (last - first) / 24
      (
        if 1 <= bottom <= ticks.size {
          cut(ticks, spread, bottom, bottom + slack)
        } else {
          Int(@low)
        },
        if 1 <= top <= ticks.size {
          cut(ticks, spread, top - 1 - slack, top - 1)
        } else {
          Int(@high)
        },
      )
    }
  }
}

data Spread { least: i32, greatest: i32 }

simd fn Spread.new(ticks: [i32]) -> Spread {
  claim ticks.all(tick => result.least <= tick <= result.greatest)

  var least = no_limit, greatest = -no_limit
  for tick in ticks { (least, greatest) = (min(least, tick), max(greatest, tick)) }
  Spread { least, greatest }
}

// A range can only shrink, since the winters outside it are gone.
fn Range.within(self, new_low: Int, new_high: Int, ticks: [i32]) -> Range {
  claim @low <= result.low <= result.high <= @high
  claim result.above == @above + ticks.count(tick => tick > result.high)

  low = i32(new_low.clamp(@low, @high))
  high = i32(new_high.clamp(low, @high))
  Range { low, high, above: @above + count_over(high, ticks) }
}

// A number that has from `fewest` to `most` of the ticks over it. If there's none, it returns the
// lowest that has fewer.
simd fn cut(ticks: [i32], spread: Spread, fewest: Int, most: Int) -> Int {
  var low = Int(spread.least) - 1, over_low = ticks.size
  var high = Int(spread.greatest), over_high = 0, tries = 0
  if over_low <= most { return low }
  if over_high >= fewest { return high }

  // The ticks are spread about evenly, so a guess by proportion is usually right. Every third guess
  // is halfway, in case they aren't.
  while high - low > 1 {
    tries += 1
    share = if tries % 3 == 0 {
      0.5
    } else {
      (F64(over_low) - F64(fewest + most) / 2.0) / F64(over_low - over_high)
    }

    guess = (low + whole(share * F64(high - low))).clamp(low + 1, high - 1)
    over = count_over(i32(guess), ticks)
    if fewest <= over <= most { return guess }
    if over > most { (low, over_low) = (guess, over) } else { (high, over_high) = (guess, over) }
  }

  high
}

simd fn count_over(limit: i32, ticks: [i32]) -> Size {
  require ticks.size <= risk.max_winters
  claim result == ticks.count(tick => tick > limit)

  var count: i32 = 0
  for tick in ticks {
    count += if tick > limit { 1 } else { 0 }
  }

  count
}

// Call it once every winter has been seen. `measure` gives the true amounts of some of them.
pub fn Bracket.settle<E>(
  self,
  target: Target,
  accuracy: Accuracy,
  amounts: ProofOnly<List<Int>>,
  measure: fn([u32]) -> List<i32> fails E,
) -> Answer? {
  spec measures_truly = every numbers: List<u32> {
    if measure(numbers) returns measured { are_amounts_of(measured, numbers, amounts) }
  }

  // If it's had every winter once, and their estimates were as good as they're said to be, then an
  // answer is exact.
  claim if succeeds and result is some(found) {
    if measures_truly
        and guesses.cover(@guesses(), amounts.size)
        and accuracy.allows_all(@guesses(), amounts) {
      found.is_exact(target, amounts)
    }
  }

  (all, blurred) = (@held.unpack_with([], []), @blurred(accuracy))
  center = match target {
    :liters(liters) => Int(liters) * ticks_in_liter
    :rank(rank) | :rank_with_ties(rank) => {
      place = rank - @range.above
      if not (1 <= place <= all.ticks.size) { return none }
      cut(all.ticks, Spread.new(all.ticks), place, place - 1)
    }
  }

  // The margin is for the worst case. Half of it is nearly always enough, and half the work.
  margin = blurred.margin(target)
  liter_below = center.floor_div(ticks_in_liter) * ticks_in_liter
  likely = (
    max(liter_below, center - margin / 2) - blurred.error,
    min(liter_below + ticks_in_liter, center + margin / 2) + blurred.error,
  )
  for attempt, (low, high) in [likely, (center - margin, center + margin)] {
    if attempt == 0 and target is not :rank(_) { continue }
    range = @range.within(low, high, all.ticks)
    nearest = all.only(range.low, range.high)
    measured = measure(nearest.winters)
    if not blurred.holds_for(nearest.ticks, measured) { return none }
    proof if measures_truly
        and guesses.cover(@guesses(), amounts.size)
        and accuracy.allows_all(@guesses(), amounts) {
      the_rest_are_out_of_reach(
        self, all, range, accuracy, blurred, nearest.winters, measured, amounts,
      )
    }

    found = range.answer(target, blurred, nearest.winters, measured, amounts)
    if found is not none { return found }
  }

  none
}

pub spec fn are_amounts_of(measured: [i32], numbers: [u32], amounts: [Int]) -> Bool {
  measured.size == numbers.size
    and every at, number in numbers { number >= amounts.size or measured[at] == amounts[number] }
}

// No winter over the range has fewer liters than this, and none under it has more than the other.
fn Range.least_above(self, accuracy: Accuracy) -> Int {
  (@high - accuracy.error).floor_div(ticks_in_liter)
}

fn Range.most_below(self, accuracy: Accuracy) -> Int {
  edge = @low + accuracy.error
  if accuracy.is_one_meter { edge.floor_div(ticks_in_liter) } else { edge.ceil_div(ticks_in_liter) }
}

// Between those two amounts, the winters in the range tell all that every winter would.
spec fn Range.stands_for(
  self,
  accuracy: Accuracy,
  winters: [u32],
  measured: [i32],
  amounts: [Int],
) -> Bool {
  guesses.stand_for(
    winters,
    measured,
    @above,
    @most_below(accuracy),
    @least_above(accuracy),
    amounts,
  )
}

// Returns none unless the winters outside the range are sure to be on their own sides of it.
fn Range.answer(
  self,
  target: Target,
  accuracy: Accuracy,
  winters: [u32],
  measured: [i32],
  amounts: ProofOnly<List<Int>>,
) -> Answer? {
  require measured.size == winters.size
  claim if result is some(found) and @stands_for(accuracy, winters, measured, amounts) {
    found.is_exact(target, amounts)
  }

  (most_below, least_above) = (@most_below(accuracy), @least_above(accuracy))
  liters = match target {
    :liters(liters) => liters
    :rank(rank) | :rank_with_ties(rank) => try ranked(measured, rank - @above)
  }

  if not (most_below <= liters <= least_above) { return none }
  if target is :rank(_) {
    return Answer { liters, winters_above: none, first_winter: none }
  }

  if liters == least_above { return none }
  winters_above = @above + measured.count(amount => amount > liters)
  if target is :liters(_) { return Answer { liters, winters_above, first_winter: none } }

  if liters == most_below { return none }
  Answer { liters, winters_above, first_winter: try first_with(liters, winters, measured) }
}

fn first_with(liters: i32, winters: [u32], measured: [i32]) -> u32? {
  require measured.size == winters.size
  claim if result is some(first) {
    any at, winter in winters { winter == first and measured[at] == liters }
  }

  claim every at, winter in winters {
    if measured[at] == liters { result is some(first) and first <= winter }
  }

  var first: u32? = none
  for at, winter in winters {
    if measured[at] == liters { first = min(first else winter, winter) }
  }

  first
}

// The amount that's this far from the top, where 1 is the largest.
fn ranked(measured: [i32], rank: Int) -> i32? {
  claim if result is some(liters) {
    winters_short(measured, liters) < rank <= winters_short(measured, liters - 1)
  }

  in_order = measured.sorted()
  liters = try in_order.get(measured.size - rank)

  liters
}
