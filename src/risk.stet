// Turns what each simulated winter needs into one amount, by how much risk is tolerated.
import ./fuel { Liters, max_liters }

pub type Hundredths = Decimal(2)
pub type Percent = Hundredths where 0 <= it <= 100

pub const max_winters = 10_000_000
pub type Winters = Int where 1 <= it <= max_winters

// How many of the simulated winters ran short.
pub data Risk { short: Size, winters: Winters } where short <= winters

// Rounds up, so that a risk is never stated as less than it is.
pub fn Risk.percent(self) -> Percent {
  claim (result.units - 1) * @winters < @short * 10_000 <= result.units * @winters

  Hundredths.units((@short * 10_000).ceil_div(@winters))
}

pub spec fn winters_short(needs: [Int], liters: Int) -> Int { needs.count(need => need > liters) }

// Whether the share of winters that need more than `liters` is within the tolerance.
pub spec fn is_enough(liters: Int, needs: [Int], tolerance: Percent) -> Bool {
  winters_short(needs, liters) * 10_000 <= tolerance.units * needs.size
}

pub proof fn more_fuel_is_never_riskier(needs: [Int], less: Int, more: Int) {
  claim if less <= more { winters_short(needs, more) <= winters_short(needs, less) }

  if needs.size > 0 {
    more_fuel_is_never_riskier(needs[..needs.size - 1], less, more)
  }
}

pub spec fn is_least_enough(liters: Int, needs: [Int], tolerance: Percent) -> Bool {
  liters >= 0
    and is_enough(liters, needs, tolerance)
    and (liters == 0 or not is_enough(liters - 1, needs, tolerance))
}

pub proof fn one_amount_is_least(one: Int, other: Int, needs: [Int], tolerance: Percent) {
  require is_least_enough(one, needs, tolerance), is_least_enough(other, needs, tolerance)
  claim one == other

  more_fuel_is_never_riskier(needs, min(one, other), max(one, other) - 1)
}

// The risk of running short with this many liters.
pub simd fn with_liters(liters: Liters, needs: [Liters]) -> Risk {
  require 1 <= needs.size <= max_winters
  claim result.short == winters_short(needs, liters) and result.winters == needs.size

  var short: i32 = 0
  for need in needs {
    short += if need > liters { 1 } else { 0 }
  }

  Risk { short, winters: needs.size }
}

// The fewest liters that are enough. A binary search of vector counts leaves the winters in order,
// and needs no copy of them to sort.
pub fn least_enough(needs: [Liters], tolerance: Percent) -> Liters {
  require 1 <= needs.size <= max_winters
  claim is_enough(result, needs, tolerance)
  claim result == 0 or not is_enough(result - 1, needs, tolerance)

  var low: Liters = 0, high: Liters = max_liters
  while low < high {
    // The answer is always from low to high, since high is enough,
    invariant low <= high and is_enough(high, needs, tolerance)

    // and nothing below low is.
    invariant low == 0 or not is_enough(low - 1, needs, tolerance)

    middle = (low + high) / 2
    if with_liters(middle, needs).percent() <= tolerance { high = middle } else { low = middle + 1 }
  }

  low
}
