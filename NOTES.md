# Notes

## Open questions about the spec
- **Free space on which day?** The order is placed before the ship comes, and nobody knows what will be burned meanwhile. The program takes the free space at the school's latest reading, which will be there unless fuel is added after it. So an early reading can hold an order down, and a later one can raise it. Should the fuel that's burned before the ship is due count as room?
- **Should a reading from before last year's ship be refused?** The latest reading may be up to 366 days old, and the files don't say when last year's ship came. If it came after that reading, the order can exceed the real free space. The alternative is to refuse a reading from before the last day that it could have come.
- **Which ship may be late?** Both: the one that brings this order, and next year's, which the order has to last until. A ship that never comes isn't simulated.
- **Which risk does the tolerance limit?** That of running short between those two ships, for each school by itself. No order can help before it arrives, so that risk is stated separately.
- **When should staff warn?** When the chance of running short passes a second, higher tolerance. With the order's own tolerance, about half of all ordinary autumns would raise a warning.
- **Should there be warning levels for a ship that's overdue?** From the day that this year's is due, the levels suppose that it has come, and they stop when next year's is due. Staff who are still waiting have no level to go by.
- **Should short records get a caution, or be refused?** Two years of weather and four readings are accepted, and the report doesn't say how rough the risk then is. In made-up trials with two years of each, a stated 1% was really 2% on average, and 40% at worst in 100 tries.
- **Does a building's thirst change from year to year?** The fit takes each month's miss to be independent. If whole years differ by 5%, a stated 1% is really about 2%.

## Rules that must always hold
1. An order never exceeds the tank's free space.
2. Any remaining risk of running short is stated, and never as less than the simulation found.
3. Fuel balances in whole liters: none appears, and none goes missing.
4. Every winter comes out as it would in a plain run, one winter and one day at a time.
5. A lower tolerance for risk never produces a smaller order.
6. A school gets enough to meet the tolerance if its tank has room, and not a liter more.
7. A tank that's at or above its warning level lasts until the ship, in all but the tolerated share of winters.
8. A plan is exactly the one that running every winter in full gives. An estimate may pick which winters to run, but never supplies a figure.

## Other rules
- One mistake in the records stops the whole run, and no orders are printed.
- Next year's ship is due on the same date as this year's. Each is late independently, and a short delay is likelier than a long one.
- A school's latest reading can't be after the ship is due, or more than 366 days before.
- A school has at most one reading a day. A level can't be above the tank's size, or rise by more than 2% of it with no delivery.
- The days between two readings are left out of the fit if over 10% of them lack weather, and the report counts them. Smaller gaps are filled with normal weather.
- If the readings can't tell a base load from heat loss, as yearly ones can't, all of the fuel is put down to the cold. The fit's error then grows with how far their weather was from a normal year's, so a school that was only read in midwinter gets a much larger order.
- A school that runs short gets just the emergency fuel that it burns, and none to store.
- Warning levels are for the first of each month. From the day that the ship is due, they and the typical levels suppose that it has come.
- A warning level is worked out over all of the simulated winters, whatever the weather has been so far.
- The report cautions if a tolerance allows fewer than ten of the simulated winters to run short.
- A community that has no school may be in weather.csv and ships.csv. An unknown school in another file is a mistake.
