// The rules for a school's history, which is its readings in order of date. Readings that were read
// in pieces have no line numbers, so a flaw gives its reading's place in the history.
import time { Date }
import ../fuel { Liters }
import ../heating { Reading }
import ../ship { Ship, is_between_ships }

pub data Flaw { school: Text, at: Size, problem: Problem }

pub type Problem =
  | overfull(capacity: Liters)
  | same_day                       // as the reading before
  | unexplained_rise(liters: Int)  // since the reading before
  | after_due(Date)
  | after_check(Date)
  | before_last_ship(could_come_until: Date)

// Fails with the first flaw. The history is for a tank check if it's given the day of one.
pub fn refuse_flaws(
  school: Str,
  history: [Reading],
  capacity: Liters,
  ship: Ship,
  check_on: Date?,
) {
  require history.size > 0
  claim if succeeds and check_on is none {
    is_between_ships(history[history.size - 1].date(), ship)
  }

  for at, reading in history {
    if problem_with(reading, history.get(at - 1), capacity) is some(problem) {
      fail Flaw { school, at, problem }
    }
  }

  last = history.size - 1
  read_on = history[last].date()
  untimely: Problem? = match check_on {
    none => problem_for_order(read_on, ship)
    some(day) => if read_on > day { :after_check(day) } else { none }
  }

  if untimely is some(problem) { fail Flaw { school, at: last, problem } }
}

// A level may seem to rise by this share of the tank, from a poor gauge or fuel that has warmed up.
const gauge_error_percent = 2

fn problem_with(reading: Reading, previous: Reading?, capacity: Liters) -> Problem? {
  if reading.level > capacity { return :overfull(capacity) }
  before = try previous
  if before.day == reading.day { return :same_day }
  rise = -heating.burned_between(before, reading)
  if rise * 100 > Int(capacity) * gauge_error_percent { :unexplained_rise(rise) } else { none }
}

// The free space is taken from the latest reading, so no ship may come between it and this one.
fn problem_for_order(read_on: Date, ship: Ship) -> Problem? {
  claim if result is none { is_between_ships(read_on, ship) }

  // No other reading is refused.
  claim if result is not none and ship.due.year > 0 { not is_between_ships(read_on, ship) }

  if time.days_between(read_on, ship.due) < 0 { return :after_due(ship.due) }
  if ship.last_years_possible_until(read_on) is some(last_day) {
    return :before_last_ship(last_day)
  }

  none
}
