const tank = Tank { capacity: 1000, level: 300 }

test "fuel that's left when the ship comes counts toward the winter" {
  burn = Burn { before_ship: 100, after_ship: 750 }
  expect tank.need(burn) == 550
  expect tank.balance(600, burn)
    == Balance { opening: 300, delivered: 600, emergency: 0, burned: 850, closing: 50 }
}

test "a tank that empties just as the next ship comes isn't short" {
  burn = Burn { before_ship: 100, after_ship: 750 }
  expect tank.balance(550, burn).emergency == 0
  expect tank.balance(549, burn).emergency == 1
}

test "an order can't make up for a shortage before it arrives" {
  burn = Burn { before_ship: 340, after_ship: 500 }
  expect tank.need(burn) == 500
  expect tank.balance(700, burn)
    == Balance { opening: 300, delivered: 700, emergency: 40, burned: 840, closing: 200 }
}

test "whole lots may be wanted beyond the largest tank" {
  vast = Tank { capacity: max_liters, level: 0 }
  expect vast.order_for(max_liters, 99_999) == 15_999_840
  expect vast.order_for(max_liters, 100_000) == max_liters
  expect vast.order_for(0, 100_000) == 0
}
