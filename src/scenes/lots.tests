// Orders and deliveries in whole lots.
import server/scenarios { run_command }
import ../main { with_board }
import ./helpers { expect_output }
import ./steady {
  Steady, arrived_in_august, awaited_in_august, in_august, in_january, write_steady,
}

test "a lot of one liter changes nothing" with scenarios {
  with_board(() => {
    write_steady([in_august("Tern", 10_400)], awaited_in_august)
    expect_output(each("--lot 1", ""), "lots_of_one")
  })
}

test "orders are rounded up to whole lots, and the total is of those" with scenarios {
  levels = [("Tern", 10_400), ("Auk", 10_000), ("Loon", 9999), ("Skua", 40_000)]
  with_board(() => {
    write_steady(levels.map(((name, level)) => in_august(name, level)), awaited_in_august)
    expect_output("--lot 1000", "lots_by_ship")
  })
}

test "the books and the typical levels are those of the rounded order" with scenarios {
  gull = Steady { name: "Gull", read_on: "2027-07-15", level: 12_100 }
  with_board(() => {
    write_steady([gull], awaited_in_august, 3650)
    expect_output("--lot 205", "lots_of_drums")
  })
}

// Each tank has room for the 28,600 L that are wanted.
test "an order leaves off a lot that wouldn't fit, and says what that risks" with scenarios {
  schools = [in_august("Tern", 10_400, tank: 39_399), in_august("Auk", 10_400, tank: 39_400)]
  with_board(() => {
    write_steady(schools, awaited_in_august)
    lines = run_command("board --winters 1000 --lot 1000").stdout.lines().map(line => "{line}")
    expect lines[3..7] == [
      "School   Order  Free space  Risk before ship  Risk after",
      "Tern    28,000      28,999         none seen     100.00%  AT RISK, CAUTION",
      "Auk     29,000      29,000         none seen   none seen  CAUTION",
      "Total   57,000",
    ]
    expect lines.filter(line => line.starts_with("AT RISK"))
      == ["AT RISK    a 1% risk takes 1 L more than the free space"]
    expect lines.has("Typical    10,400   28,000          600    39,000       0")
  })
}

test "deliveries are rounded up to whole lots, and the same schools are warned" with scenarios {
  schools = [
    in_january("Auk", 22_300),
    in_january("Loon", 22_299),
    in_january("Tern", 20_000),
    in_january("Eider", 20_250),
    Steady { name: "Gull", read_on: "2027-08-27", level: 9000 },
  ]
  with_board(() => {
    write_steady(schools, arrived_in_august)
    expect_output("--check 2028-01-15 --lot 205", "check_in_drums")
  })
}

test "a check's risk with its delivery is that of the rounded amount" with scenarios {
  with_board(() => {
    write_steady([in_january("Tern", 20_000)], "Cape,2027-08-25,30,1,2027-08-27")
    expect_output("--check 2028-01-15 --risk 50 --lot 1000", "check_in_lots")
  })
}

// Each tank has room for the 2,300 L that are wanted.
test "a delivery leaves off a lot that wouldn't fit, even its only one" with scenarios {
  schools = [in_january("Tern", 20_000, tank: 22_400), in_january("Auk", 20_000, tank: 22_999)]
  with_board(() => {
    write_steady(schools, arrived_in_august)
    printed = run_command("board --winters 1000 --check 2028-01-15 --lot 1000").stdout
    expect printed.lines()[4..7] == [
      "Tern    2028-01-15  20,000  100.00%    2,000  2028-08-02  WARN, AT RISK, CAUTION",
      "Auk     2028-01-15  20,000  100.00%    2,000  2028-08-02  WARN, AT RISK, CAUTION",
      "Total                                  4,000",
    ]
    expect printed.contains(
      "Risk        100.00% as it is, 100.00% with 2,000 L by 2028-08-02\n"
        + "AT RISK     a 1% risk takes 600 L more than the free space\n"
    )

    one_lot = run_command("board --winters 1000 --check 2028-01-15 --lot 2500").stdout
    expect one_lot.lines()[4..7] == [
      "Tern    2028-01-15  20,000  100.00%        0  2028-08-02  WARN, AT RISK, CAUTION",
      "Auk     2028-01-15  20,000  100.00%    2,500  2028-08-02  WARN, CAUTION",
      "Total                                  2,500",
    ]
    expect one_lot.contains(
      "Risk        100.00% as it is, with fuel needed by 2028-08-02\n"
        + "AT RISK     a 1% risk takes 100 L more than the free space\n"
    )
  })
}

test "a warned school with no room for a lot has a date, and is listed by it" with scenarios {
  schools = [
    in_january("Auk", 22_300),
    in_january("Loon", 20_000),
    in_january("Brant", 20_000, tank: 20_900),
    in_january("Tern", 15_000, tank: 15_900),
  ]
  with_board(() => {
    write_steady(schools, arrived_in_august)
    expect_output("--check 2028-01-15 --lot 1000", "check_no_room")
  })
}
