import ../board { Files }
import ../made_up { date }
import ../risk { Percent }
import ./samples { mistake_in, sample, with_row }

test "a level may rise by a gauge's error, and no more" {
  expect mistake_in(with_row(:readings, "Aurora,2025-06-30,146000,")) == "none"
  expect mistake_in(with_row(:readings, "Aurora,2025-06-30,145999,"))
    == "readings.csv: line 2: no delivery explains a rise of 4001 liters since line 15"
}

test "a latest reading has to be after the last day that last year's ship could have come" {
  (due, max_days_late, last_day) = each(
    ("2027-08-25", 35, "2026-09-29"),
    ("2027-08-25", 0, "2026-08-25"),
    ("2027-08-25", 364, "2027-08-24"),
    ("2028-02-28", 0, "2027-02-28"),
    ("2028-02-29", 0, "2027-02-28"),
    ("2028-02-29", 1, "2027-03-01"),
    ("2028-03-01", 0, "2027-03-01"),
    ("2029-02-28", 1, "2028-02-29"),
    ("2029-03-01", 0, "2028-03-01"),
    ("9997-12-31", 1, "9997-01-01"),
    ("0000-02-28", 310, "0000-01-04"),
    ("0000-02-29", 310, "0000-01-04"),
    ("0000-12-31", 1, "0000-01-01"),
  )
  ship = Ship { due: date(due), late_percent: each<Percent>(0, 30), max_days_late }
  expect problem_for_order(date(last_day), ship) == :before_last_ship(date(last_day))
  expect problem_for_order(date(last_day).plus_days(1) else panic("it's in range"), ship) is none
}

test "no reading is from before a ship that came before the calendar starts" {
  ship = Ship { due: date("0000-12-31"), late_percent: 0, max_days_late: 0 }
  expect problem_for_order(date("0000-01-01"), ship) is none
}

test "a check takes any latest reading up to its own date" {
  late = with_row(:readings, "Aurora,2027-09-11,5,")
  expect mistake_in(late, date("2027-09-11")) == "none"
  expect mistake_in(late, date("2027-09-10"))
    == "readings.csv: line 15: the latest reading is after the check's date, 2027-09-10"

  stale = Files { ..sample, ships: sample.ships.replace("2027", "2028") }
  expect mistake_in(stale, date("2028-01-15")) == "none"
}
