// With 100 liters in the tank, these need orders of 450, 650, 700 and 950. The third runs short
// before the ship.
const four_winters: List<Burn> = [
  Burn { before_ship: 50, after_ship: 500 },
  Burn { before_ship: 50, after_ship: 700 },
  Burn { before_ship: 150, after_ship: 700 },
  Burn { before_ship: 50, after_ship: 1000 },
]

test "a large tank gets what the tolerance calls for" {
  tank = Tank { capacity: 5000, level: 100 }
  expect decide(tank, four_winters, 0, 1).liters == 950
  expect decide(tank, four_winters, 25, 1) == Order {
    liters: 700,
    wanted: 700,
    risk_before_ship: Risk { short: 1, winters: 4 },
    risk_after_ship: Risk { short: 1, winters: 4 },
  }
}

test "a small tank is filled, and the risk that's left is stated" {
  placed = decide(Tank { capacity: 760, level: 100 }, four_winters, 0, 1)
  expect (placed.liters, placed.wanted, placed.risk_after_ship.short) == (660, 950, 2)
}

test "a full tank gets nothing, and nor does one that has enough" {
  expect decide(Tank { capacity: 100, level: 100 }, four_winters, 0, 1).liters == 0
  expect decide(Tank { capacity: 5000, level: 1050 }, four_winters, 0, 1).liters == 0
}

test "an order is rounded up to whole lots, and its risk is that of the rounded amount" {
  (lot, liters, short) = each((350, 700, 1), (205, 820, 1), (699, 1398, 0), (1000, 1000, 0))
  placed = decide(Tank { capacity: 5000, level: 100 }, four_winters, 25, lot)
  expect placed.liters == liters and placed.wanted == 700 and placed.risk_after_ship.short == short
}

test "a lot that wouldn't fit is left off, and the risk of that is stated" {
  (capacity, liters, short) = each((1100, 1000, 0), (1099, 500, 3), (600, 500, 3), (599, 0, 4))
  placed = decide(Tank { capacity: i32(capacity), level: 100 }, four_winters, 25, 500)
  expect placed.liters == liters and placed.wanted == 700 and placed.risk_after_ship.short == short
}
