test "a risk is rounded up, so that a small one doesn't read as none" {
  expect Risk { short: 0, winters: 1000 }.percent() == 0
  expect Risk { short: 1, winters: 10_000_000 }.percent() == 0.01
  expect Risk { short: 1, winters: 3 }.percent() == 33.34
  expect Risk { short: 3, winters: 3 }.percent() == 100
}

test "winters that need the same are covered together" {
  needs: List<Liters> = [70, 90, 70, 10, 70]
  expect least_enough(needs, 0) == 90
  expect least_enough(needs, 19.99) == 90
  expect least_enough(needs, 20) == 70
  expect least_enough(needs, 79.99) == 70
  expect least_enough(needs, 80) == 10
  expect least_enough(needs, 100) == 0
}

test "the search finds what sorting would" (first: Liters, rest: List<Liters>, tolerance: Percent) {
  needs = rest + [first]
  uncovered = needs.size * tolerance.units / 10_000
  expect least_enough(needs, tolerance) == (needs.sorted().reversed().get(uncovered) else 0)
}
