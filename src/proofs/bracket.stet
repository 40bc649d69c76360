// Why the winters that a bracket left out can't change its answer.
part of bracket

proof fn ticks_keep_order(lower: F32, higher: F32) {
  claim if lower <= higher or lower != lower { nearest_tick(lower) <= nearest_tick(higher) }
}

pub proof fn ends_are_safe(bracket: Bracket, low: F32, high: F32, estimate: F32) {
  require bracket.has_ends(low, high)
  claim if estimate > high { nearest_tick(estimate) >= bracket.high() }
  claim if not (estimate >= low) { nearest_tick(estimate) <= bracket.low() }

  ticks_keep_order(high, estimate)
  ticks_keep_order(estimate, low)
}

proof fn a_low_guess_is_a_low_amount(
  range: Range,
  accuracy: Accuracy,
  blurred: Accuracy,
  tick: i32,
  amount: Int,
) {
  require accuracy.allows(tick, amount), tick + accuracy.error <= range.low + blurred.error
  require blurred.is_one_meter == accuracy.is_one_meter
  claim amount <= range.most_below(blurred)
}

proof fn a_high_guess_is_a_high_amount(
  range: Range,
  accuracy: Accuracy,
  blurred: Accuracy,
  tick: i32,
  amount: Int,
) {
  require accuracy.allows(tick, amount), tick >= range.high, accuracy.error <= blurred.error
  claim amount >= range.least_above(blurred)
}

proof fn the_rest_are_out_of_reach(
  bracket: Bracket,
  all: Unpacked,
  range: Range,
  accuracy: Accuracy,
  blurred: Accuracy,
  winters: [u32],
  measured: [i32],
  amounts: [Int],
) {
  require all.guesses == bracket.held.guesses, all.is_within(bracket.held.blur)
  require bracket.low() <= range.low <= range.high <= bracket.high()
  require range.above == bracket.range.above + all.ticks.count(tick => tick > range.high)
  require guesses.cover(bracket.guesses(), amounts.size),
    accuracy.allows_all(bracket.guesses(), amounts)
  require winters == all.inside(range.low, range.high).map(guess => guess.winter)
  require are_amounts_of(measured, winters, amounts)
  require blurred.error == accuracy.error + bracket.held.blur,
    blurred.is_one_meter == accuracy.is_one_meter
  claim range.stands_for(blurred, winters, measured, amounts)

  packed.a_range_splits(all, range.low, range.high, bracket.held.blur)
  over = bracket.over + all.over(range.high)
  inside = all.inside(range.low, range.high)
  under = bracket.under + all.under(range.low)
  prove is_permutation(over + inside + under, bracket.guesses())
  guesses.order_is_ignored(over + inside + under, bracket.guesses(), amounts.size)
  prove accuracy.allows_all(over + inside + under, amounts)
  prove accuracy.allows_all(over, amounts) and accuracy.allows_all(under, amounts)
  prove every guess in over { amounts[guess.winter] >= range.least_above(blurred) } by {
    a_high_guess_is_a_high_amount(range, accuracy, blurred, guess.tick, amounts[guess.winter])
  }

  prove under.all(guess => guess.tick <= range.low + bracket.held.blur)
  prove every guess in under { amounts[guess.winter] <= range.most_below(blurred) } by {
    a_low_guess_is_a_low_amount(range, accuracy, blurred, guess.tick, amounts[guess.winter])
  }

  guesses.the_middle_stands_for_all(
    over,
    inside,
    under,
    measured,
    range.most_below(blurred),
    range.least_above(blurred),
    amounts,
  )
}
