import ./fuel

test "a risk is only called unseen if no winter ran short" {
  expect stated(Risk { short: 0, winters: 1_000_000 }) == "none seen"
  expect stated(Risk { short: 1, winters: 1_000_000 }) == "0.01%"
}

test "the room that's lacking is for whole lots, even past the largest tank" {
  settings = Settings { tolerance: 1, warning_tolerance: 10, winters: 1000, seed: 1, lot: 99_999 }
  expect lack_of_room(fuel.max_liters, Tank { capacity: 0, level: 0 }, settings)
    == "a 1% risk takes 16,099,839 L more than the free space"
}
