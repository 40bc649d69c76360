# Notes

## Rules that must always hold
1. An order or a delivery is a whole number of lots, and never exceeds the tank's free space. A total is the sum of them.
2. Any remaining risk of running short is stated, and never as less than the simulation found. Every risk, typical level and winter's books are for the amount that's printed.
3. Fuel balances in whole liters: none appears, and none goes missing.
4. Every figure is the one that plain runs of all the winters give, one winter and one day at a time. An estimate may pick which winters to run, but never supplies a figure.
5. A lower tolerance for risk never produces a smaller order, and a lower tolerance of either kind never produces a smaller delivery.
6. An order is enough to meet the tolerance if the tank has room for that in whole lots, and one lot less wouldn't be. So is a warned school's delivery, for the risk from the day of the check on.
7. A tank that's at or above its warning level lasts until the ship, in all but the tolerated share of winters. Warning levels, and which schools are warned, don't depend on the lot.
8. A school has a By date if it's warned, and not otherwise. If its delivery comes by then, no more winters run short than the check states.
9. No order or check rests on a reading that could be from before last year's ship, and no check on one that's on or before `arrived`.
10. With `arrived` blank and the ship not overdue, a check's Risk is exactly the order report's risk before the ship.
11. A check allows for an overdue ship taking another week, up to 364 days late.
12. A school has just the cautions that its own records call for, and the opening table agrees with its page. One that's cautioned for burning more than it used to has exactly the figures that its recent readings alone would give.
13. Empty rows change no plan. Nor does `arrived` change an order, whatever it holds and however it's headed.

## Other rules

### The records
- One mistake in the records stops the whole run, and no orders or checks are printed. If several schools can't be planned, the first is named.
- Each file has a header. Rows may come in any order, and other columns are ignored, as are spaces and tabs around a heading. Two columns with one name are refused, and so is a file that's linked from outside the folder.
- A row is skipped if it has the header's number of cells, each empty or only spaces, though it counts in line numbers. A row with a tab in it is partly filled.
- A community that has no school may be in weather.csv and ships.csv. An unknown school in another file is a mistake.
- A school has at most one reading a day. A level can't be above the tank's size, or rise by more than 2% of it with no delivery.
- Last year's ship could have come until `due` a year earlier (February 28 for February 29) plus `max_days_late`, whatever `late_percent` is.
- For an order, a latest reading from on or before that day, or from after `due`, is a mistake. For a check, only one from after the day of the check is. The line that's named is the school's latest reading.

### The fit and its cautions
- A building burns a base load, plus its heat loss for each degree-day below the thermostat. The fit's error makes some winters thirstier than others.
- If the readings can't tell a base load from heat loss, as yearly ones can't, all of the fuel is put down to the cold. The fit's error then grows with how far their weather was from a normal year's.
- The days between two readings are left out of the fit if over 10% of them lack weather, and the report counts them. Smaller gaps are filled with normal weather.
- A school's recent readings are the fewest of its latest that can be fitted from 365 days or more. If their fit burns at least 5% more in a year of normal weather than the fit of all its readings, both reports use them alone, and a caution gives their first date. Older readings are still checked for mistakes.
- A school whose readings can't be fitted as a whole stops either report, even if its recent readings alone could be, or a check finds its reading stale.
- A school is also cautioned if its community has a temperature for fewer than 3,650 days, if its Fit line shows fewer than 365 days of readings, or if that line shows an error of 10.0% or more. These three change no figure, and no caution changes the exit code.
- Either report cautions if a tolerance allows fewer than ten of the simulated winters to run short.

### The winters and the orders
- A day's temperature is the season's normal, plus a spell that fades over days, plus an offset for the whole year. All three come from the community's record.
- An order's winter runs from the latest reading until next year's ship, which is due on the same date as this year's. Each is late independently, and a short delay is likelier than a long one.
- The tolerance applies to each school by itself. A school that runs short gets just the emergency fuel that it burns, and none to store.
- Fuel that's burned between the latest reading and the ship, or a delivery, doesn't count as room. No part of a lot is pumped, so an order or a delivery may be nothing.
- The liters that an `AT RISK` line says are lacking are those by which the whole lots that would meet the tolerance pass the free space.
- Warning levels are for the first of each month after the latest reading. From the day that the ship is due, they last until next year's, and the typical levels include the order.
- The output is the same on any processor.

### A tank check
- Schools await this year's ship, or next year's once `arrived` is filled in. After its due day it's `OVERDUE`, and comes on the day of the check or later. The delays that are still possible keep their usual proportions, whatever `late_percent` is.
- An overdue ship's schools get the figures that they would if `max_days_late` were the days overdue plus 7, where that's more. The board's own figure still decides which readings are stale, and what's refused.
- A page's Warn below is the lowest level at that reading that keeps Risk within `--warn-risk`.
- A delivery is sized as if it's put in on the day of the check. A warned school has nothing to deliver if no lot fits, or if its risk from that day on is within `--risk`.
- By is the first day during which any winter runs short, or the day of the check if that's later. Warned schools are listed first, earliest first, and ties keep the order of schools.csv.
- A warned school is `AT RISK` if its risk with its delivery is above `--risk`. That risk includes the winters that ran short before the check. Its page says if the tank may be dry already, or lacks room.
- A school that's flagged `READ THE TANK` has no page, and still counts as awaiting its ship.
- A check refuses a ships.csv that has more than four columns, none of them headed `arrived`. A column with a blank heading counts.
- It refuses an `arrived` that isn't a date, is after the day of the check, or is no later than last year's ship could have come. It also refuses one that's more than 180 days after `due`, and more than `max_days_late`, since `due` may then be last year's. That holds even in a community that has no school. Any other `arrived` is taken, even before `due`.
- A ship that's past `max_days_late` only stops a check if its community has a school. A mistake in the rows of ships.csv that would stop the orders too is named before that one, or one in an `arrived` cell.
