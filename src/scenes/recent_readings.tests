// A school that burns more than it used to.
import server/scenarios { run_command }
import ../main { with_board }
import ./helpers { add_rows, expect_output, expect_refusal }
import ./steady {
  Steady, arrived_in_august, awaited_in_august, burning, in_august, in_january, write_steady,
}

// Each now burns 12,200 L between readings. That's just over 5% above Skua's mean, and just under
// 5% above Gull's.
test "a school that has grown thirstier is ordered for by its recent readings" with scenarios {
  used_to_burn = [("Tern", 9760), ("Skua", 11_407), ("Gull", 11_468), ("Loon", 14_640)]
  schools = used_to_burn.map(((name, liters)) => {
    Steady {
      ..in_august(name, 10_000),
      periods: burning(List.filled(9, liters) + List.filled(3, 12_200)),
    }
  })

  with_board(() => {
    write_steady(schools, awaited_in_august, 3650)
    expect_output("", "thirstier")
  })
}

test "a check goes by recent readings too, and yearly ones take three years" with scenarios {
  periods = burning(List.filled(3, 25_550) + List.filled(3, 36_500), days: 365)
  with_board(() => {
    write_steady([Steady { ..in_january("Tern", 20_000), periods }], arrived_in_august, 2200)
    expect_output("--check 2028-01-15", "check_thirstier")
  })
}

test "a thirstier school's report is that of its recent readings, but for a caution"
    with scenarios {
  tern = in_august("Tern", 2000)
  command = "board --winters 1000 {each("", "--check 2027-08-10")}"
  (thrifty_years, rough_year) = (burning(List.filled(9, 9760)), burning([12_200, 18_000, 6400]))
  with_board(() => {
    write_steady([Steady { ..tern, periods: rough_year }], awaited_in_august, 1500)
    alone = run_command(command).stdout.lines().map(line => "{line}")
    write_steady([Steady { ..tern, periods: thrifty_years + rough_year }], awaited_in_august, 1500)
    lines = run_command(command).stdout.lines().map(line => "{line}")
    at = lines.find_last_where(line => line.starts_with("CAUTION")) else panic("it has some")
    expect lines[at].ends_with(
      " it burns more than it used to, so readings before 2026-07-31 aren't used"
    )
    expect lines[at - 1].ends_with(" the fit is poor, so check the readings before ordering")
    expect lines[..at] + lines[at + 1..] == alone

    add_rows(:readings, "Tern,2020-01-01,80001,\n")
    expect_refusal(command, 1, "readings.csv: line 15: the tank only holds 80000 liters")
  })
}
