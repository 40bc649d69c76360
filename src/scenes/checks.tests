// A tank check: who is warned, what they get and by when.
import server/scenarios { run_command, write_file }
import ../main { with_board }
import ./helpers { expect_output, expect_refusal, read_back }
import ./steady { Steady, arrived_in_august, in_january, write_steady }

test "a check sizes a delivery that lasts until next year's ship" with scenarios {
  with_board(() => {
    write_steady([in_january("Tern", 20_000)], arrived_in_august, 3650)

    // A blank line has the file read whole.
    write_file("board/weather.csv", each("", "\n") + read_back(:weather))
    expect_output("--check 2028-01-15", "check_one_school")
  })
}

test "a check lists warned schools first, by their dates, and the rest in their order"
    with scenarios {
  schools = [
    in_january("Auk", 22_300),
    Steady { name: "Gull", read_on: "2027-08-27", level: 9000 },
    in_january("Loon", 22_299),
    Steady { name: "Skua", read_on: "2027-08-28", level: 40_000 },
    in_january("Tern", 15_000, tank: 20_000),
    Steady { name: "Eider", read_on: "2028-01-01", level: 16_400 },
    in_january("Brant", 20_000, tank: 20_000),
  ]
  with_board(() => {
    write_steady(schools, arrived_in_august)
    expect_output("--check 2028-01-15", "check_by_urgency")
  })
}

test "a warned school whose risk is tolerated has a date too" with scenarios {
  with_board(() => {
    write_steady([in_january("Tern", 20_000)], arrived_in_august, 3650)
    lines = run_command("board --winters 1000 --check 2028-01-15 --risk 100").stdout
      .lines()
      .map(line => "{line}")
    expect lines.has("Tern    2028-01-15  20,000  100.00%        0  2028-08-02  WARN")
    expect lines.has("Risk        100.00% as it is, with fuel needed by 2028-08-02")
  })
}

test "a warned school with nothing to deliver is still listed first" with scenarios {
  auk = in_january("Auk", 22_300)
  with_board(() => {
    write_steady([auk, in_january("Tern", 20_000)], arrived_in_august)
    expect_output("--check 2028-01-15 --risk 100", "check_tolerated")
  })
}

test "a check needs no arrived column, and asks for a stale tank to be read" with scenarios {
  schools = [
    Steady { name: "Gull", read_on: "2026-08-26", level: 60_000 },
    Steady { name: "Tern", read_on: "2027-07-01", level: 4000 },
  ]
  with_board(() => {
    write_steady(schools, "Cape,2027-08-25,100,1")
    expect_output("--check 2027-07-10 --risk 5", "check_before_ship")
  })
}

test "a check of nothing but stale tanks has no pages, and says if it has too few winters"
    with scenarios {
  gull = Steady { name: "Gull", read_on: "2026-09-29", level: 20_000 }
  with_board(() => {
    write_steady([gull], "Cape,2027-08-25,0,35,")
    expect run_command("board --check 2027-08-28 --winters 999 --seed 2").stdout.lines() == [
      "Tank check on 2027-08-28, warning above a 10% risk and delivering for 1%",
      "Winters simulated for each school: 999 (seed 2)",
      "That's too few to measure so small a risk, so the true risk may be well above it.",
      "",
      "School  Read on     Level  Risk  Deliver  By",
      "Gull    2026-09-29                            READ THE TANK",
      "Total                                  0",
    ]
  })
}

test "a check's mistakes exit with 1, and name their file and line" with scenarios {
  with_board(() => {
    write_steady(
      [Steady { name: "Auk", read_on: "2027-08-28", level: 5000 }],
      "Cape,2027-08-25,0,5,",
    )
    expect_refusal(
      "board --check 2027-08-31 --winters 1000",
      1,
      "ships.csv: line 2: the ship that was due 2027-08-25 is more than max_days_late overdue on 2027-08-31",
    )

    write_steady([in_january("Tern", 20_000)], arrived_in_august)
    expect_refusal(
      "board --check 2028-01-14 --winters 1000",
      1,
      "readings.csv: line 5: the latest reading is after the check's date, 2028-01-14",
    )

    write_steady([in_january("Tern", 20_000)], "Cape,2027-08-25,0,35,2026-09-29")
    expect_refusal(
      "board --check 2028-01-15 --winters 1000",
      1,
      "ships.csv: line 2: arrived may be the day of last year's ship, "
        + "which could have come as late as 2026-09-29",
    )
  })
}
