// What lies ahead of one school, from its latest reading until next year's ship. Days are counted
// from that reading.
import random
import time { Date }
import ./calendar { days_from }
import ./climate { Climate }
import ./demand { Demand, Luck, date_after }
import ./heating { Building, Heating }
import ./ship { DueDate, Ship, max_days_to_ship }

pub data MonthStart { date: Date, day: Size }

pub type Outlook {
  pub demand: Demand,  // with enough days for the latest that next year's ship can be
  pub readonly read_on: Date,
  pub readonly month_starts: List<MonthStart>,  // after the reading, and before `next_due_day`
  pub readonly ship: Ship,
  pub readonly due_day: Size,
  pub readonly next_due_day: Size,
} where demand.days.size == next_due_day + ship.max_days_late
  claim @due_day == days_from(@read_on, @ship.due) and @due_day <= max_days_to_ship
  claim 365 <= @next_due_day - @due_day <= 366

  // A month's date and its place among the days agree.
  claim every month in @month_starts {
    month.date.day == 1 and month.day == days_from(@read_on, month.date)
  }

  claim are_months_until(@month_starts, @next_due_day)

// They're in order between day 0 and `end`, and none of those is over a month from the next.
pub spec fn are_months_until(months: [MonthStart], end: Int) -> Bool {
  1 <= months.size <= 27
    and months[0].day <= 31
    and end - months[months.size - 1].day <= 31
    and (every month in months { 0 < month.day < end })
    and every at in 1..months.size { 28 <= months[at].day - months[at - 1].day <= 31 }
}

pub proof fn a_month_soon_starts(months: [MonthStart], end: Int, day: Int) {
  require are_months_until(months, end), day >= 0
  claim end <= day + 31 or months.any(month => day < month.day <= day + 31)
}

proof fn tomorrow_follows(start: Date, day: Int) {
  require 0 <= day, time.epoch_day(start) + day < 2_932_896

  spec today = date_after(start, day)
  spec tomorrow = date_after(start, day + 1)
  claim tomorrow.day == today.day + 1 or (tomorrow.day == 1 and today.day >= 28)

  if today.day < time.month_length(today.year, today.month) {
    time.epoch_day_round_trip(Date { ..today, day: today.day + 1 })
  } else if today.month < 12 {
    time.epoch_day_round_trip(Date { year: today.year, month: today.month + 1, day: 1 })
  } else {
    time.epoch_day_round_trip(Date { year: today.year + 1, month: 1, day: 1 })
  }
}

fn month_starts_until(start: Date, end: Size) -> List<MonthStart> {
  proved require 365 <= end <= 732, time.epoch_day(start) + end <= 2_932_896
  claim are_months_until(result, end)
  claim every month in result {
    month.date.day == 1 and month.day == days_from(start, month.date)
  }

  // None is left out.
  claim every day in 1..end {
    if date_after(start, day).day == 1 { result.any(month => month.day == day) }
  }

  var months = List<MonthStart>()
  for day in 1..end {
    spec yesterday = date_after(start, day - 1)

    invariant if months.last() is some(last) {
      yesterday.day == day - last.day and months[0].day <= 31 and last.day > 28 * (months.size - 1)
    } else {
      yesterday.day >= day
    }

    invariant every past in 1..day {
      if date_after(start, past).day == 1 { months.any(month => month.day == past) }
    }

    proof tomorrow_follows(start, day - 1)
    date = start.plus_days(day) else panic("a DueDate leaves room")
    if date.day == 1 { months.push(MonthStart { date, day }) }
  }

  months
}

pub fn Outlook.new(
  start: Date,
  ship: Ship,
  building: Building,
  fitted: Heating,
  local: Climate,
) -> Outlook {
  require 0 <= time.days_between(start, ship.due) <= max_days_to_ship
  proved require 0 <= days_from(start, ship.due) <= max_days_to_ship
  claim result.read_on == start and result.ship == ship
  claim result.next_due_day == days_from(start, ship.next_due())
  claim result.demand.is_for(start, building, fitted, local)

  // Every month that begins before next year's ship is due is listed.
  claim every day in 1..result.next_due_day {
    if date_after(start, day).day == 1 { result.month_starts.any(month => month.day == day) }
  }

  next_due_day = time.days_between(start, ship.next_due())
  Outlook {
    demand: Demand.new(start, next_due_day + ship.max_days_late, building, fitted, local),
    read_on: start,
    month_starts: month_starts_until(start, next_due_day),
    ship,
    due_day: time.days_between(start, ship.due),
    next_due_day,
  }
}

// A winter's luck depends only on the seed and its number, and not on which lane runs it.
pub fn Outlook.luck(self, seed: Int, winter: Int) -> Luck {
  claim never panics
  claim terminates

  claim not (result.heat_loss < 0.0) and not (result.base_load < 0.0)

  // Neither ship is early, or later than the board says.
  claim 0 <= result.ship_day - @due_day <= @ship.max_days_late
  claim 0 <= result.next_ship_day - @next_due_day <= @ship.max_days_late

  var rng = random.stream(seed, winter)
  drawn = @demand.draw_luck(edit rng)
  Luck {
    ..drawn,
    ship_day: i32(@due_day + @ship.draw_delay(edit rng)),
    next_ship_day: i32(@next_due_day + @ship.draw_delay(edit rng)),
  }
}
