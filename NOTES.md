# Notes

## Rules that must always hold
1. An order or a delivery is a whole number of lots, and never exceeds the tank's free space. A total is the sum of them.
2. Any remaining risk of running short is stated, and never as less than the simulation found. Every risk, typical level and winter's books are for the amount that's printed.
3. Fuel balances in whole liters: none appears, and none goes missing.
4. Every figure is the one that plain runs of all the winters give, one winter and one day at a time. An estimate may pick which winters to run, but never supplies a figure.
5. A lower tolerance for risk never produces a smaller order, and a lower tolerance of either kind never produces a smaller delivery.
6. An order is enough to meet the tolerance if the tank has room for that in whole lots, and one lot less wouldn't be. So is a warned school's delivery, for the risk from the day of the check on.
7. A tank that's at or above its warning level lasts until the ship, in all but the tolerated share of winters. Warning levels, and which schools are warned, don't depend on the lot.
8. A school has a By date if it's warned, and not otherwise. If its delivery comes by then, no more winters run short than the check states.
9. No order or check rests on a reading that could be from before last year's ship, and no check on one that's on or before `arrived`.
10. With `arrived` blank and the ship not overdue, a check's Risk is exactly the order report's risk before the ship.
11. A check allows for an overdue ship taking another week, up to 364 days late.
12. A school has just the cautions that its own records call for, and the opening table agrees with its page. One that's cautioned for burning more than it used to has exactly the figures that its recent readings alone would give.
13. Empty rows change no plan. Nor does `arrived` change an order, whatever it holds and however it's headed.

## Other rules
- One mistake in the records stops the whole run, and no orders or checks are printed.
- Free space is that of the latest reading. Fuel that's burned between it and the ship doesn't count as room, so an early reading can hold an order down.
- Next year's ship is due on the same date as this year's. Each is late independently, and a short delay is likelier than a long one. A ship that never comes isn't simulated.
- The tolerance limits the risk of running short between those two ships, for each school by itself. The risk before this year's ship is stated separately.
- Staff should warn when the chance of running short passes a second tolerance, which is higher by default.
- For an order, a latest reading from after the ship is due is a mistake in the records. For a check, one from after the day of the check is. The line that's named is the school's latest reading.
- The liters that an `AT RISK` line says are lacking are those by which the whole lots that would meet the tolerance pass the free space.
- A warned school has nothing to deliver if no lot fits, or if its risk from the day of the check on is within `--risk`. Either way, its page says by when fuel is needed.
- A school whose readings can't be fitted stops a check, even if its reading is stale. It stops either report even if its recent readings alone could be fitted.
- A ship isn't overdue until the day after it's due. On the day itself it's taken to unload that morning unless it's late, so an empty tank may not be warned.
- Only `arrived` says that the ship has come, since a delivery in the readings may have been flown in.
- A column with a blank heading counts toward the four that ships.csv may have without `arrived`. Spaces and tabs around a heading are ignored.
- A check refuses a wrong `arrived` even in a community that has no school. A school that's flagged `READ THE TANK` still counts as awaiting its ship.
- `arrived` may be before `due`, or more than `max_days_late` after it if that's within 180 days.
- Short records get a caution and aren't refused, down to two years of weather and four readings.
- Only spaces count as empty in a row that's skipped, so a row with a tab in it is partly filled. Two columns with one name are refused, and so is a file that's linked from outside the folder.
- A school has at most one reading a day. A level can't be above the tank's size, or rise by more than 2% of it with no delivery.
- The days between two readings are left out of the fit if over 10% of them lack weather, and the report counts them. Smaller gaps are filled with normal weather.
- If the readings can't tell a base load from heat loss, as yearly ones can't, all of the fuel is put down to the cold. The fit's error then grows with how far their weather was from a normal year's, so a school that was only read in midwinter gets a much larger order.
- A school that runs short gets just the emergency fuel that it burns, and none to store.
- Warning levels are for the first of each month. From the day that the ship is due, they and the typical levels suppose that it has come.
- A warning level is worked out over all of the simulated winters, whatever the weather has been so far.
- The report cautions if a tolerance allows fewer than ten of the simulated winters to run short.
- A community that has no school may be in weather.csv and ships.csv. An unknown school in another file is a mistake.
