// How the board's files are read, and what in them stops a run.
import server/scenarios { run_command, write_file }
import ../board/samples { sample }
import ../board/sheets { Sheet }
import ../heating
import ../main { with_board }
import ./helpers { add_rows, expect_refusal, printing, read_back, write_rows }
import ./steady { Steady, awaited_in_august, in_august, without_arrived, write_steady }

test "a file that can't be read in pieces is read whole" with scenarios {
  with_board(() => {
    write_file("board/weather.csv", "\n" + sample.weather)
    expect run_command("board --winters 100 --risk 10 --warn-risk 20") == printing("one_school")
  })
}

fn tern_in_july() -> Steady {
  Steady { name: "Tern", read_on: "2027-07-01", level: 10_000, tank: 50_000 }
}

test "a spreadsheet's empty rows change no plan" with scenarios {
  with_board(() => {
    write_steady([tern_in_july()], without_arrived, 731)
    usual = run_command("board --winters 1000")
    for sheet in Sheet.all {
      (header, some(rows)) = read_back(sheet).cut('\n') else panic("it has a header")
      empty = ",".repeat(header.count(","))
      write_rows(sheet, "{empty}\n{rows}{empty.replace(",", " ,")}\n{empty}\n")
    }

    expect usual == printing("empty_rows")
    expect run_command("board --winters 1000") == usual
  })
}

test "an empty row counts as a line, and a partly filled one is a mistake" with scenarios {
  with_board(() => {
    write_steady([tern_in_july()], without_arrived, 731)
    add_rows(:readings, ",,,\n,,9000,\n")
    expect_refusal("board --winters 1000", 1, "readings.csv: line 7: school: can't be blank")
  })
}

test "a rise of over 2% of the tank needs a delivery" with scenarios {
  with_board(() => {
    write_steady([in_august("Tern", 10_000)], awaited_in_august)
    add_rows(:readings, "Tern,2027-08-02,11601,\n")
    expect_refusal(
      "board",
      1,
      "readings.csv: line 6: no delivery explains a rise of 1601 liters since line 5",
    )
  })
}

test "records that can't be planned from exit with 1, and print no orders" with scenarios {
  header = "school,date,level_liters,delivered_liters\n"
  with_board(() => {
    write_file("board/readings.csv", header + "Aurora,2027-07-01,-5,\n")
    expect_refusal("board", 1, "readings.csv: line 2: level_liters: must be 0 to 16000000")

    write_file("board/readings.csv", header + "Aurora,2027-07-01,5,\n")
    expect_refusal("board", 1, "Aurora: {heating.Unfit.too_few_readings.message}")

    vast = [1, 2, 3, 4].map(month => "Aurora,2027-0{month}-01,5,16000000\n")
    write_file("board/readings.csv", header + vast.join(""))
    expect_refusal("board", 1, "Aurora: by its readings, it could burn over 16,000,000 liters")
  })
}

test "the first school that can't be planned is named, whatever the reason" with scenarios {
  (first, second) = each(("Vast", "Unread"), ("Unread", "Vast"))
  with_board(() => {
    rows = [first, second].map(name => "{name},Cape,200000,21,15\n")
    write_file("board/schools.csv", sample.schools + rows.join(""))
    write_file(
      "board/timetables.csv",
      sample.timetables + "Vast,01-01,01-02,sat,8,9\nUnread,01-01,01-02,sat,8,9\n",
    )
    vast = [1, 2, 3, 4].map(month => "Vast,2027-0{month}-01,5,16000000\n")
    write_file("board/readings.csv", sample.readings + vast.join("") + "Unread,2027-07-01,5,\n")
    expect run_command("board --winters 1000").stderr.starts_with("fuel-order: {first}: ")
  })
}

test "readings that can't be planned from stop a check too, even stale ones" with scenarios {
  with_board(() => {
    write_rows(:readings, "Aurora,{each("2027-07-01", "2026-07-01")},5,\n")
    expect_refusal(
      "board --check 2027-07-01",
      1,
      "Aurora: {heating.Unfit.too_few_readings.message}",
    )

    write_rows(
      :readings,
      [1, 2, 3, 4].map(month => "Aurora,2027-0{month}-01,5,16000000\n").join(""),
    )
    expect_refusal(
      "board --check 2027-07-01 --winters 1",
      1,
      "Aurora: by its readings, it could burn over 16,000,000 liters",
    )
  })
}
