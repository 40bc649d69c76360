// With 100 liters in the tank, these need orders of 450, 650, 700 and 950. The third runs short
// before the ship.
const four_winters: List<Burn> = [
  Burn { before_ship: 50, after_ship: 500 },
  Burn { before_ship: 50, after_ship: 700 },
  Burn { before_ship: 150, after_ship: 700 },
  Burn { before_ship: 50, after_ship: 1000 },
]

test "a large tank gets what the tolerance calls for" {
  tank = Tank { capacity: 5000, level: 100 }
  expect decide(tank, four_winters, 0).liters == 950
  expect decide(tank, four_winters, 25) == Order {
    liters: 700,
    wanted: 700,
    risk_before_ship: Risk { short: 1, winters: 4 },
    risk_after_ship: Risk { short: 1, winters: 4 },
  }
}

test "a small tank is filled, and the risk that's left is stated" {
  placed = decide(Tank { capacity: 760, level: 100 }, four_winters, 0)
  expect (placed.liters, placed.wanted, placed.risk_after_ship.short) == (660, 950, 2)
}

test "a full tank gets nothing, and nor does one that has enough" {
  expect decide(Tank { capacity: 100, level: 100 }, four_winters, 0).liters == 0
  expect decide(Tank { capacity: 5000, level: 1050 }, four_winters, 0).liters == 0
}
