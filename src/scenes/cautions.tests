// The cautions about records that are short or rough.
import server/scenarios { run_command }
import ../main { with_board }
import ./helpers { expect_output, replace_in }
import ./steady { Period, Steady, burning, days_apart, without_arrived, write_steady }

test "records that are just long enough, and just late enough, get no caution" with scenarios {
  periods = days_apart([122, 122, 121])
  with_board(() => {
    tern = Steady { name: "Tern", read_on: "2026-09-30", level: 40_000, periods }
    write_steady([tern], without_arrived, 3650)
    expect_output("", "sound_records")
  })
}

test "a day less of weather and of readings gets a caution for each" with scenarios {
  periods = days_apart([122, 121, 121])
  tern = Steady { name: "Tern", read_on: "2027-07-01", level: 2000, tank: 50_000, periods }
  day_without_weather = each("Cape,2024-10-04,\n", "", "Cove,2024-10-04,-20\n", ",,\n")
  with_board(() => {
    write_steady([tern], without_arrived, 3650)
    replace_in(:weather, "Cape,2024-10-04,-20\n", day_without_weather)
    expect_output("", "thin_records")
  })
}

test "rough readings get a caution" with scenarios {
  periods = burning([12_200, 18_000, 6400])
  with_board(() => {
    tern = Steady { name: "Tern", read_on: "2027-07-01", level: 10_000, periods }
    write_steady([tern], without_arrived, 731)
    expect_output("", "poor_fit")
  })
}

// The bits of its number give it little weather, few readings, a poor fit and an empty tank.
fn school_with_mix(name: Str, n: Int) -> Steady {
  first_days = if has_bit(n, 1) { 124 } else { 125 }
  misread = if has_bit(n, 2) { 6000 } else { 0 }
  Steady {
    name,
    read_on: "2027-07-01",
    level: if has_bit(n, 3) { 0 } else { 50_000 },
    tank: 900_000,
    community: if has_bit(n, 0) { "Short" } else { "Long" },
    periods: [
      Period { days: 8760 - first_days, liters: 3500 },  // It lacks weather, so it doesn't count.
      Period { days: first_days, liters: 100 * first_days },
      Period { days: 120, liters: 12_000 - misread },
      Period { days: 120, liters: 12_000 + misread },
    ],
  }
}

fn has_bit(number: Int, bit: Int) -> Bool { ((number >> bit) & 1) == 1 }

test "each school has just its own cautions, and the opening table agrees" with scenarios {
  in_order = [
    (3, "AT RISK    the tank may run dry before the ship comes, whatever is ordered"),
    (0, "CAUTION    under 10 years of weather, so the true risk may be well above the stated one"),
    (1, "CAUTION    under a year of readings, so the true risk may be well above the stated one"),
    (2, "CAUTION    the fit is poor, so check the readings before ordering"),
  ]
  with_board(() => {
    names = List.filled_by(16, n => "S{n}")
    schools = List.filled_by(16, n => school_with_mix(names[n], n))
    write_steady(schools, "Long,2027-08-25,0,0\nShort,2027-08-25,0,0", 3650)
    replace_in(:weather, "Short,2017-07-03,-20\n", "")
    parts = run_command("board --winters 1").stdout.split_text("\n\n\n").list()
    for n in 0..16 {
      own = in_order.filter(((bit, _)) => has_bit(n, bit)).map(((_, line)) => line)
      expect parts[1 + n].cut_text("\n\n").0.lines()[6..] == own

      row = parts[0].lines().first_where(line => line.starts_with("S{n} ")) else panic("it's there")
      expect row.contains("AT RISK") == has_bit(n, 3)
      expect row.ends_with("CAUTION") == (n % 8 > 0)
    }
  })
}
