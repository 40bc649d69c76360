// The order report.
import server/scenarios { run_command, write_file }
import ../board/samples { sample }
import ../main { with_board }
import ./helpers { expect_output, printing, replace_in, write_rows }
import ./steady { Steady, awaited_in_august, burning, in_august, without_arrived, write_steady }

test "prints the orders, the books and the warning levels" with scenarios {
  with_board(() => {
    expect run_command("board --winters 100 --risk 10 --warn-risk 20") == printing("one_school")
  })
}

// It burns 3 L a degree-day. Friday's two sessions overlap, and four days of September lack
// weather.
test "a fit allows for setbacks and overlapping sessions, and counts the days it skips"
    with scenarios {
  tern = in_august("Tern", 10_000)
  burns = [2907, 2880, 2988, 3060, 3078, 3110, 3109, 3101, 3110, 3110, 3060, 3078, 2943, 2880]
  gap = [5, 6, 7, 8].map(day => "Cape,2026-09-0{day},-20\n").join("")
  with_board(() => {
    write_steady([Steady { ..tern, periods: burning(burns, days: 30) }], without_arrived, 1200)
    write_rows(:schools, "Tern,Cape,80000,20,12\n")
    write_rows(:timetables, "Tern,08-20,06-10,mon-fri,8,17\nTern,11-01,03-31,fri-sat,15,20\n")
    replace_in(:weather, gap, "")
    expect_output("", "setback_and_gap")
  })
}

test "a tank that's too small has its warning levels pointed out" with scenarios {
  with_board(() => {
    write_steady([in_august("Tern", 10_000, tank: 30_500)], awaited_in_august)
    expect run_command("board --winters 999 --seed 2 --lot 2000") == printing("small_tank")
  })
}

// Each number has its own community, weather, ship, thermostat and timetable.
fn write_board(numbers: [Int]) {
  sheets = [
    ("schools", sample.schools),
    ("timetables", sample.timetables),
    ("readings", sample.readings),
    ("weather", sample.weather),
    ("ships", sample.ships),
  ]
  for (name, text) in sheets {
    (header, some(rows)) = text.cut('\n') else panic("it has a header")
    own_rows = numbers.map(n => {
      rows
        .replace("Aurora", "School {n}")
        .replace("Cape", "Cape {n}")
        .replace(",-30.", ",-3{n}.")
        .replace(",30,40", ",3{n},4{n}")
        .replace(",21,15", ",21,1{n}")
        .replace("fri,8,", "fri,{n},")
    })

    write_file("board/{name}.csv", "{header}\n" + own_rows.join(""))
  }
}

fn pages_for(numbers: [Int]) -> List<Text> {
  write_board(numbers)
  printed = run_command("board --winters 16").stdout
  printed.split_text("\n\n\n").list()[1..].map(page => "{page.trim_end()}")
}

// There are more communities than are fitted together.
test "a school's page is the one that it would get alone" with scenarios {
  numbers = [3, 0, 5, 1, 4, 2]
  with_board(() => {
    together = pages_for(numbers)
    expect together.size == numbers.size
    for at, number in numbers { expect pages_for([number]) == [together[at]] }
  })
}
