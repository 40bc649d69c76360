// A community's yearly ship: when it's due, how late it may be, and which days it may have come on.
import random
import time { Date }
import ./calendar { days_from }
import ./risk { Percent }

// However late this year's ship is, it comes before next year's.
pub const days_late_limit = 364

pub type DaysLate = Int where 0 <= it <= days_late_limit

// The calendar has to have room for next year's ship to be late.
pub type DueDate = Date where it.year <= 9997, "must be before the year 9998"

// Next year's ship is due on the same date, and is as likely to be late.
pub data Ship {
  due: DueDate,
  late_percent: Percent,
  max_days_late: DaysLate,  // always the board's figure
  arrived: Date? = none,    // the day that this year's came, which is only read for a check
}

pub fn Ship.next_due(self) -> Date {
  claim 365 <= days_from(@due, result) <= 366

  proof time.year_length(@due.year)
  @due.plus_months(12) else panic("a DueDate leaves room")
}

// When the ship that its schools are waiting for is due.
pub fn Ship.awaited_due(self) -> Date {
  if @arrived is none { @due } else { @next_due() }
}

// The last day that last year's ship could have come, or none if that's before the year 0.
fn Ship.last_year_at_latest(self) -> Date? {
  days_since_due = match @due.plus_months(-12) {
    some(last_due) => time.days_between(last_due, @due)
    none => 365 + Int(@due.day_of_year() > 31 + 28)  // The year 0 is a leap year.
  }

  @due.plus_days(@max_days_late - days_since_due)
}

// If last year's ship could still have come on this day or after it, returns the last day that it
// could. The files don't say when it came, so it's taken to have been as late as a ship can be.
pub fn Ship.last_years_possible_until(self, day: Date) -> Date? {
  claim if result is none { is_after_last_ship(day, self) }
  claim if result is not none and @due.year > 0 { not is_after_last_ship(day, self) }

  last_day = try @last_year_at_latest()
  if day <= last_day { last_day } else { none }
}

// A ship may have filled the tank since a reading on this day.
pub fn Ship.may_have_come_since(self, read_on: Date) -> Bool {
  claim result or is_after_ships(read_on, self)

  // No other reading is set aside.
  claim if result and @due.year > 0 { not is_after_ships(read_on, self) }

  (@arrived is some(arrived) and read_on <= arrived)
    or @last_years_possible_until(read_on) is not none
}

// This is a guess. Without it, a ship would be sure to come on the last day that the board gave it.
const more_days_if_overdue = 7

// The longest delay that a check allows for, this many days after the ship was due.
pub fn Ship.longest_delay(self, days_overdue: Int) -> DaysLate {
  if days_overdue <= 0 { return @max_days_late }
  max(@max_days_late, min(days_overdue + more_days_if_overdue, days_late_limit))
}

// A short delay is likelier than a long one.
pub fn Ship.draw_delay(self, edit rng: random.Rng) -> DaysLate {
  if @max_days_late == 0 or rng.below(10_000) >= @late_percent.units { return 0 }
  draw_delay_between(1, @max_days_late, edit rng)
}

// A delay is the shorter of two even draws, so it's at least `shortest` just when both of them are.
// Leaving out the shorter draws therefore keeps the longer delays in their usual proportions.
pub fn draw_delay_between(shortest: DaysLate, longest: DaysLate, edit rng: random.Rng) -> DaysLate {
  require 1 <= shortest <= longest
  claim shortest <= result <= longest

  choices = longest - shortest + 1
  shortest + min(rng.below(choices), rng.below(choices))
}

// A school's latest reading comes after last year's ship, so this year's is due within a year.
pub const max_days_to_ship = 366

// The rest is for claims. It says the rules over again on purpose, so that no slip changes both.

// No ship can fill the tank between a reading on this day and the order's own delivery: last year's
// had come, however late it was, and this year's hadn't.
pub spec fn is_between_ships(read_on: Date, ship: Ship) -> Bool {
  is_after_last_ship(read_on, ship) and 0 <= days_from(read_on, ship.due) <= max_days_to_ship
}

pub spec fn is_after_last_ship(read_on: Date, ship: Ship) -> Bool {
  due = ship.due
  day = if due.month == 2 and due.day == 29 { 28 } else { due.day }

  // The year before 0 has no dates to speak of.
  due.year == 0
    or days_from(Date { year: due.year - 1, month: due.month, day }, read_on) > ship.max_days_late
}

// Last year's ship had come before this day, however late it was, and so had this year's if it has
// arrived.
pub spec fn is_after_ships(day: Date, ship: Ship) -> Bool {
  is_after_last_ship(day, ship) and if ship.arrived is some(arrived) { days_from(arrived, day) > 0 }
}
