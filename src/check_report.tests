import ./delivery { Delivery }
import ./made_up { date }
import ./risk { Risk }

fn warned(sent: Delivery) -> Figures {
  Figures { risk: Risk { short: 500, winters: 1000 }, warn_below: 9000, delivery: sent }
}

const tank = Tank { capacity: 600, level: 100 }
const usual = Settings { tolerance: 1.5, warning_tolerance: 10, winters: 1000, seed: 1 }

const enough = Delivery {
  liters: 500,
  wanted: 500,
  deadline: date("2028-03-01"),
  risk: Risk { short: 15, winters: 1000 },
  may_be_dry: false,
}

test "a warned school is at risk just if its delivery leaves it above the tolerance" {
  (dry, no_room) =
    ("the tank may be dry already", "a 1.5% risk takes 1,500 L more than the free space")
  above = Delivery { ..enough, risk: Risk { short: 16, winters: 1000 } }
  expect alerts(warned(Delivery { ..enough, may_be_dry: each(false, true) }), tank, usual)
    .is_empty()
  expect alerts(warned(Delivery { ..above, may_be_dry: true }), tank, usual) == [dry]
  expect alerts(warned(Delivery { ..above, wanted: 2000 }), tank, usual) == [no_room]
  expect alerts(warned(Delivery { ..above, wanted: 2000, may_be_dry: true }), tank, usual)
    == [dry, no_room]
}

test "a school that isn't warned isn't at risk, even above the tolerance" {
  expect alerts(Figures { ..warned(enough), delivery: none }, tank, usual).is_empty()
}

test "the risk with a delivery is stated only if there's one to make" {
  expect risks(warned(enough)) == "50.00% as it is, 1.50% with 500 L by 2028-03-01"
  expect risks(warned(Delivery { ..enough, liters: 0 }))
    == "50.00% as it is, with fuel needed by 2028-03-01"
}
