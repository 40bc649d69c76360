import random

data Trial { amounts: List<i32>, estimates: List<F32>, accuracy: Accuracy }

// Meters that are spread over this many liters, whose estimates are often as bad as they may be.
fn trial(count: Size, spread: F64, error: F64, is_one_meter: Bool, seed: Int) -> Trial {
  accuracy = Accuracy.new(error, is_one_meter)
  var rng = random.new(seed), made = Trial { amounts: [], estimates: [], accuracy }
  for _ in 0..count {
    end = 100.0 + spread * rng.float()
    start = if is_one_meter { 0.0 } else { 3.0 * rng.float() }
    miss = 0.999 * error * (4.0 * rng.float() - 2.0).clamp(-1.0, 1.0)
    made.amounts.push(i32(whole(end.floor()) - whole(start.floor())))
    made.estimates.push(F32(end - start + miss))
  }

  made
}

// Also returns how many winters it measured.
fn Trial.answer(self, target: Target, caution: F64) -> (Answer?, Int) {
  var bracket = Bracket.new(target, @estimates.size, caution), measured = 0
  total = @estimates.size
  for first in 0..total by 50 {
    (seen, (low, high)) = (min(first + 50, total), bracket.ends())
    winters = List
      .filled_by(seen - first, at => u32(first + at))
      .filter(winter => low <= @estimates[winter] <= high)
    ticks = winters.map(winter => in_ticks(@estimates[winter]))
    above = @estimates[first..seen].count(estimate => estimate > high)
    bracket.narrow(Round { above, ticks, winters }, target, @accuracy, Progress {
      seen,
      total,
      caution,
    })
  }

  found = bracket.settle(target, @accuracy, proof_only([]), winters => {
    measured += winters.size
    winters.map(winter => @amounts[winter])
  })

  (found, measured)
}

fn Trial.plain_answer(self, target: Target) -> Answer {
  liters = match target {
    :liters(liters) => liters
    :rank(rank) | :rank_with_ties(rank) => @amounts.sorted().reversed()[rank - 1]
  }

  winters_above = @amounts.count(amount => amount > liters)
  match target {
    :rank(_) => Answer { liters, winters_above: none, first_winter: none }
    :liters(_) => Answer { liters, winters_above, first_winter: none }
    :rank_with_ties(_) => Answer {
      liters,
      winters_above,
      first_winter: @amounts.find(liters).map(at => u32(at)),
    }
  }
}

test "an answer is exact, and only a careless bracket gives none" (
  seed: Int,
  size: u8,
  place: u8,
  spread: u8,
  error: u8,
  is_one_meter: Bool,
) {
  count = 1 + 2 * Int(size)
  made = trial(count, F64(spread), F64(error % 40 + 1) / 16.0, is_one_meter, seed)
  rank = 1 + 2 * Int(place) % count
  for target in [Target.rank(rank), :rank_with_ties(rank), :liters(made.amounts[rank - 1])] {
    expect made.answer(target, caution: 30.0).0 == made.plain_answer(target)
    if made.answer(target, caution: 0.0).0 is some(found) {
      expect found == made.plain_answer(target)
    }
  }
}

test "it only measures the winters that are near the answer" {
  made = trial(2000, 1000.0, 1.0, is_one_meter: false, seed: 1)
  target = Target.rank(each(1, 21, 1000, 2000))
  (found, measured) = made.answer(target, caution: 4.5)
  expect found == made.plain_answer(target) and measured < 30
}

test "a bracket that the first winters mislead gives no answer" {
  made = trial(2000, 1000.0, 1.0, is_one_meter: false, seed: 1)
  rising = Trial { ..made, amounts: made.amounts.sorted(), estimates: made.estimates.sorted() }
  expect rising.answer(:rank(1000), caution: 4.5).0 is none
}

test "estimates that are worse than they're said to be give no answer" {
  made = trial(200, 50.0, 3.0, is_one_meter: true, seed: 1)
  flattered = Trial { ..made, accuracy: Accuracy.new(0.5, is_one_meter: true) }
  expect flattered.answer(:rank(100), caution: 30.0).0 is none
}
