// Last year's ship, an overdue one, and the day that this year's arrived.
import server/scenarios { run_command }
import ../main { with_board }
import ./helpers { expect_output, expect_refusal, replace_in }
import ./steady {
  Steady, arrived_in_august, awaited_in_august, days_apart, in_august, write_steady,
}

test "a reading that may be from before last year's ship is refused" with scenarios {
  (ship, read_on) = each(("2027-08-25,30,35", "2026-09-29"), ("2028-02-29,0,0", "2027-02-28"))
  tern = Steady { name: "Tern", read_on, level: 8000, periods: days_apart([30, 30, 30]) }
  with_board(() => {
    write_steady([tern], "Cape,{ship}", 731)
    expect_refusal(
      "board --winters 1000",
      1,
      "readings.csv: line 5: the latest reading may be from before last year's ship, "
        + "which could have come as late as {read_on}",
    )
  })
}

test "on its due day a ship isn't overdue, so an empty tank may not be warned" with scenarios {
  with_board(() => {
    write_steady([Steady { name: "Tern", read_on: "2027-08-25", level: 0 }], awaited_in_august)
    expect_output("--check 2027-08-25", "check_on_due_day")
  })
}

test "a check waits for an overdue ship, and says when a tank may be dry" with scenarios {
  schools = [
    Steady { name: "Auk", read_on: "2027-08-28", level: 5000 },
    Steady { name: "Tern", read_on: "2027-08-26", level: 150 },
    Steady { name: "Loon", read_on: "2027-08-23", level: 30_000, community: "Bay" },
  ]
  with_board(() => {
    write_steady(schools, "Cape,2027-08-25,0,5,\nBay,2027-08-25,0,5,2027-08-22")
    expect_output("--check 2027-08-28 --warn-risk 20", "check_overdue")
  })
}

// Auk's reading would be stale if last year's ship were given the extra week too.
test "an empty tank is warned of on the last day that the board gave its ship" with scenarios {
  schools = [
    Steady { name: "Auk", read_on: "2026-08-31", level: 40_000 },
    Steady { name: "Tern", read_on: "2027-08-30", level: 0 },
  ]
  with_board(() => {
    write_steady(schools, "Cape,2027-08-25,0,5,")
    expect_output("--check 2027-08-30", "check_empty_tank")
  })
}

test "orders are printed whatever arrived holds" with scenarios {
  tern = in_august("Tern", 10_000)
  with_board(() => {
    write_steady([tern], "Cape,2027-08-25,0,35,soon")
    expect_output("", "arrived_ignored")
  })
}

test "a slip in the arrived heading stops a check, and no order" with scenarios {
  tern = Steady { name: "Tern", read_on: "2027-09-15", level: 20_000 }
  heading = each("Arrived", "arived")
  with_board(() => {
    write_steady([tern], arrived_in_august)
    expect run_command("board --winters 1000 --check 2027-09-20").stdout
      .contains("100.00% as it is")
    replace_in(:ships, "arrived", heading)
    expect_refusal(
      "board --winters 1000 --check 2027-09-20",
      1,
      "ships.csv: line 1: there are more than four columns and none is arrived, "
        + "so add or correct that heading",
    )

    write_steady([in_august("Tern", 10_400)], awaited_in_august)
    replace_in(:ships, "arrived", heading)
    expect_output("", "lots_of_one")
  })
}

test "a check takes a ship that came 180 days late, and doubts the due of a later one"
    with scenarios {
  tern = Steady { name: "Tern", read_on: "2028-03-01", level: 10_000 }
  with_board(() => {
    write_steady([tern], "Cape,2027-08-25,0,35,2028-02-21")
    expect_output("--check 2028-03-01", "check_late_arrival")

    write_steady([tern], "Cape,2027-08-25,0,35,2028-02-22")
    expect_refusal(
      "board --winters 1000 --check 2028-03-01",
      1,
      "ships.csv: line 2: arrived is 181 days after due, so due may be last year's",
    )
  })
}
