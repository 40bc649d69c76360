// The command's options and exit codes. What it prints for a board is tested in scenes/, by
// subject.
import server/scenarios { run_command, start_command, write_file }
import ./board/samples { sample }
import ./scenes/helpers { expect_refusal, read_back }

// Runs the real main on a simulated machine, which has a sound board in the folder `board`.
pub fn with_board(scene: fn()) {
  scenarios.run(
    main,
    autostart: false,
    files: [
      ("board/schools.csv", sample.schools),
      ("board/timetables.csv", sample.timetables),
      ("board/readings.csv", sample.readings),
      ("board/weather.csv", sample.weather),
      ("board/ships.csv", sample.ships),
    ],
    scene,
  )
}

test "--help says what the folder holds" with scenarios {
  with_board(() => { expect run_command("--help").stdout.contains("ships.csv") })
}

test "a seed repeats its winters, and another seed doesn't" with scenarios {
  with_board(() => {
    first = run_command("board --winters 5 --seed -7")
    expect run_command("board --winters 5 --seed -7") == first
    expect run_command("board --winters 5 --seed 8").stdout.replace("seed 8", "seed -7")
      != first.stdout
  })
}

test "a missing file or a wrong option exits with 2" with scenarios {
  with_board(() => {
    expect_refusal("nowhere", 2, `"nowhere/schools.csv": no such file or folder`)
    expect run_command(
      each(
        "",
        "board --risk 101",
        "board --risk 0.001",
        "board --winters 0",
        "board --check 2027-02-30",
        "board --check",
      )
    ).exit_code == 2
  })
}

test "a lot that isn't a whole number from 1 to 100,000 is a wrong option" with scenarios {
  with_board(() => {
    refused = run_command("board --lot {each("0", "100001", "-1", "1.5", "1,000", "drum", "")}")
    expect refused.exit_code == 2 and refused.stdout == "" and refused.stderr.contains("--lot")
  })
}

test "a folder that lacks one file exits with 2, and names it" with scenarios {
  with_board(() => {
    for sheet in Sheet.all.filter(sheet => sheet != :weather) {
      write_file("partial/{sheet.name}.csv", read_back(sheet))
    }

    expect_refusal("partial", 2, `"partial/weather.csv": no such file or folder`)
  })
}

test "output that's lost exits with 3" with scenarios {
  with_board(() => {
    process = start_command("board --winters 1")
    process.close_output()
    expect process.wait_for_exit(1m) == 3
  })
}
