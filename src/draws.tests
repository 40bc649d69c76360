import ./demand
import ./made_up { date, true_outlook }
import ./risk { Percent }

fn outlook_with(late_percent: Percent, max_days_late: DaysLate) -> Outlook {
  due = date("2027-09-10")
  var ahead = true_outlook(due, Ship { due, late_percent, max_days_late })
  ahead.demand.heating.error = 0.1
  ahead
}

fn expect_own_luck(ahead: Outlook, seed: Int, numbers: [u32]) {
  drawn = Draws.new(seed, numbers)
  delays = drawn.delays(ahead)
  for at, number in numbers {
    thirst = 1.0 + F32(0.1) * drawn.misfit[at]
    expect ahead.luck(seed, number) == demand.Luck {
      counter: drawn.counter[at],
      spell: drawn.spell[at],
      year_offset: F32(0.3) * drawn.year[at],
      heat_loss: 9.0 * thirst,
      base_load: 25.0 * thirst,
      ship_day: i32(ahead.due_day + delays.ship[at]),
      next_ship_day: i32(ahead.next_due_day + delays.next_ship[at]),
    }
  }
}

test "a block's draws are each winter's own luck" (
  seed: Int,
  first: u16,
  late_percent: Percent,
  max_days_late: DaysLate,
) {
  numbers = List.filled_by(1 + first % block_size, at => u32(first + 3 * at))
  expect_own_luck(outlook_with(late_percent, max_days_late), seed, numbers)
}

test "a winter that its tickets can't settle still gets its own ships" {
  ahead = outlook_with(each(0, 35, 100), 364)

  // The first is too near the edge between two delays, and the second between two chances.
  numbers: [u32; 2] = [122_815, 450_899]
  expect Draws.new(1, numbers).tickets.delays(ahead.ship).ship[..2] == [-1, -1]
  expect_own_luck(ahead, 1, numbers)
}

test "sorting keeps every winter, and gathers those whose ships are on time" {
  ahead = outlook_with(30, 40)
  in_order = List.filled_by(300, at => u32(at))
  var numbers = copy in_order
  sort_by_lateness(edit numbers, 1, ahead.ship, ahead.ship)
  expect numbers.sorted() == in_order
  expect Draws.new(1, numbers[..block_size]).delays(ahead) == Delays {}
}
