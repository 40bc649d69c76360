import sim
import ../board { Files }
import ../made_up { date }
import ./samples { mistake_in, sample, with_arrivals }

test "orders ignore arrived, whatever it holds" {
  expect board.read(with_arrivals(each("", "soon", "2027-09-01", "1999-01-01", "2028-09-01")))
    == board.read(sample)
}

test "a check reads arrived, which may be blank or absent" {
  today = date("2027-09-20")
  expect board.read(each(sample, with_arrivals(""), with_arrivals("  ")), today)
    == board.read(sample)
  expect board.read(with_arrivals(" 2027-09-12", "2027-09-13"), today)[0].community.ship
    == Ship { ..made_up.ship(), arrived: date("2027-09-12") }
}

test "a check needs arrived among any further columns, wherever it is, and orders don't" {
  (headings, cells, is_refused) = each(
    ("notes", "barge", true),
    ("", "", true),
    ("Arrived,notes", "2027-09-12,barge", true),
    ("notes,arrived", "barge,", false),
    ("Arrived, arrived\t", "soon,", false),
  )
  ships = each(
    "community,due,late_percent,max_days_late,{headings}\nCape,2027-09-10,30,40,{cells}\n",
    "\u{feff}{headings},community,due,late_percent,max_days_late\r\n{cells},Cape,2027-09-10,30,40",
  )
  files = Files { ..sample, ships }
  expect board.read(files) == board.read(sample)
  expect mistake_in(files, date("2027-09-20"))
    .starts_with(if is_refused { "ships.csv: line 1: " } else { "none" })
}

test "a check names any other mistake in ships.csv before the first in arrived" {
  (rows, message) = each(
    ("Cove,2027-09-10,5,0,\n", "line 3: max_days_late is 0, but late_percent isn't"),
    ("Cove,2027-09-10\n", "a row has a different number of cells than the header, on line 3"),
    ("Cove,2027-09-10,0,0,never\n", "line 2: arrived"),
  )
  ships = "community,due,late_percent,max_days_late,arrived\n"
    + "Cape,2027-09-10,30,40,{each("soon", "2027-09-21")}\n{rows}"
  expect mistake_in(Files { ..sample, ships }, date("2027-09-20"))
    .starts_with("ships.csv: {message}")
}

test "a check refuses an arrival that can't be this year's, with or without a school" {
  (arrived, message) = each(
    (
      "2026-10-20",
      "arrived may be the day of last year's ship, which could have come as late as 2026-10-20",
    ),
    (
      "2001-01-01",
      "arrived may be the day of last year's ship, which could have come as late as 2026-10-20",
    ),
    ("2027-09-21", "arrived is after the check's date, 2027-09-20"),
    ("soon", "arrived: "),
    ("2027-02-30", "arrived: "),
  )
  today = date("2027-09-20")
  expect mistake_in(with_arrivals(arrived), today).starts_with("ships.csv: line 2: {message}")
  expect mistake_in(with_arrivals("", arrived), today).starts_with("ships.csv: line 4: {message}")
  expect mistake_in(with_arrivals("2026-10-21", "2027-09-20"), today) == "none"
}

// The ship may have come five months early, or later than the board said it could.
test "a check takes this year's due with an arrival, and no earlier year's" (_run: u16) {
  due = date("2027-12-01").plus_days(Sim.below(1500)) else panic("it's in range")
  max_days_late = sim.one_of([0, 35, Sim.below(200)])
  delay = sim.one_of([-150, 0, max_days_late, 180, Sim.below(330) - 150])
  arrived = due.plus_days(delay) else panic("it's in range")
  today = arrived.plus_days(Sim.below(100)) else panic("it's in range")
  years_old = each(0, 1, 2)
  written = due.plus_months(-12 * years_old) else panic("it's in range")
  ships = "community,due,late_percent,max_days_late,arrived\n"
    + "Cape,{written},0,{max_days_late},{arrived}\n"
  mistake = mistake_in(Files { ..sample, ships }, today)
  expect mistake.starts_with(if years_old == 0 { "none" } else { "ships.csv: line 2: " })
}

test "an arrival may be 180 days late, or max_days_late, with or without a school" {
  (max_days_late, last_day, too_late, days) = each(
    (0, "2028-03-08", "2028-03-09", 181),
    (180, "2028-03-08", "2028-03-09", 181),
    (181, "2028-03-09", "2028-03-10", 182),
    (364, "2028-09-08", "2028-09-09", 365),
  )
  (community, other) = each(("Cape", "Cove"), ("Cove", "Cape"))
  ships = "community,due,late_percent,max_days_late,arrived\n{other},2028-09-10,0,0,\n"
    + "{community},2027-09-10,0,{max_days_late},"
  today = date("2028-09-09")
  expect mistake_in(Files { ..sample, ships: ships + last_day }, today) == "none"
  expect mistake_in(Files { ..sample, ships: ships + too_late }, today)
    == "ships.csv: line 3: arrived is {days} days after due, so due may be last year's"
}

test "a check refuses a ship that's later than any can be, if a school awaits it" {
  (arrived, due, last_day, too_late) = each(
    ("", "2027-09-10", "2027-10-20", "2027-10-21"),
    ("2027-09-12", "2028-09-10", "2028-10-20", "2028-10-21"),
  )
  expect mistake_in(with_arrivals(arrived), date(last_day)) == "none"
  expect mistake_in(with_arrivals(arrived), date(too_late))
    == "ships.csv: line 2: the ship that was due {due} is more than max_days_late overdue on {too_late}"
}
