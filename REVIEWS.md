# Reviews

The owner has since settled gaps 1 to 3, 11 and 12, which are mended. The last lot in 4 stays as it is,
and README.md now warns of 9.

## 2027-01-08, after `--lot` was added

**No bug was found.** These were tried, on the built program:

- About 13,000 order reports for random boards, each the same to the byte as from a build that runs
  every winter in full, and about 4,000 checks. They had leap-day ships, delays of up to 364 days,
  flat or mild weather, tiny and huge schools, tolerances from 0 to 100% and lots up to 100,000 L.
  None panicked or was slow.
- The text of about 3,000 more of each report: whole lots, totals, books, `AT RISK` and `WARN` flags,
  warning levels with and without a lot, and a check's Risk against an order's risk before the ship.
- Files that were doubled, cut short, empty, reversed, quoted, linked or in another encoding. Odd
  names, numbers, headers and options, notes that look like rows, and a full disk for the output.
- The 200-school benchmark, whose orders took 12 s at 10 million winters.

### For the owner to decide

Each of these is as README.md or NOTES.md describes, but could hurt a school. The worst are first.

1. **A building that has grown thirstier is under-ordered, with no caution.** A made-up school with 30
   years of monthly readings burned 25% more in the last two. It got 115,694 L at "1.00%", with a
   2.0% fit error. At its new rate, that runs short in 26 of the 30 recorded years, even with the ship
   on time. Given only those two years of readings, it gets 147,920 L. Should recent readings count
   for more, or raise a caution when they leave the fit?
2. **A column headed `Arrived` is ignored, so the check says nothing of the winter.** In example/, add
   the reading `Ptarmigan Elementary,2027-09-01,20000,12500`, give Cape Tern an `arrived` of
   2027-08-25, and run `--check 2027-09-20`. It says 100.00%, `WARN`, and to deliver 36,057 L. With the
   header's A as a capital, it says "none seen" and 0, and only `OVERDUE` hints at why. A slip in any
   other header is refused. Should a near miss of this one be?
3. **A warned school with no room for a lot gets no date, and is listed among the safe ones.** With the
   files of 2 and `--lot 40000`, Ptarmigan is at 100.00% and flagged, but Deliver is 0 and By is blank,
   though its tank will be empty in midwinter and the lot would fit long before. A 205 L drum does the
   same to a tank that was read within 205 L of full. Should a delivery count the room that there will
   be by its date, or the date be given anyway?
4. **Dropping the last lot can cost far more than it saves** (the open question in NOTES.md). In
   example/, Ptarmigan's risk is 7.78%, or 14.36% with `--lot 1000`. With `--lot 50000` it gets no
   order, at 100.00%. Each risk is stated. An early reading does likewise: with Aurora's readings
   ending on 2026-10-01, it gets 36,060 L at 99.81%, and the page blames the tank's room and not the
   reading's age.
5. **Yearly readings understate the risk before the ship, with no caution.** A made-up school burns
   100 L a day plus 10 L a degree-day, and holds 13,000 L on July 1. Ten years of monthly readings give
   28.67%. The same years, read each July, give 4.43%, since all of the fuel is put down to the cold.
6. **One very late ship stops the check for every school.** `example --check 2027-09-30` is refused,
   because Cape Tern's ship is 36 days late and the most is 35. Sila Bay, which may be dry, gets no
   figures until someone raises that limit.
7. **The weather so far is ignored.** A made-up school was read on October 1 and checked on March 1,
   after five months that were 8 °C colder than usual and were in weather.csv. Its Risk was 10.24%,
   where a fresh reading gave 53.67%. Likewise a tank at its January warning level, for 10%, ran short
   in 17% of the made-up years with the coldest tenth of autumns, and in 4% of all of them.
8. **Some damaged records pass in silence.** Cutting the last digit from example/ships.csv makes Sila
   Bay's 45 days 4, its risk before the ship 0.01% in place of 6.58%, and its `AT RISK` goes. No page
   shows `max_days_late`. Weather under a misspelled community is dropped: `Cape tern` for the first
   year lowers Ptarmigan's risk to 5.95%, and the only sign is a count of days that lack weather.

## 2027-01-08, a second look

**No bug was found.** The review above mostly compared the program with itself, so this one began from
answers that were known beforehand. These were tried, on the built program:

- 2,000 boards made from a known building, with overlapping timetables that wrap around the week or
  the year, leap days, and years from 5 to 2100. Each fit gave the building back. Half had flat
  weather, and their orders and warning levels matched a sum made apart from the program, to about 0.2%.
- 1,600 orders, each run against 3,000 new years from a separate weather model. The schools had noisy
  months, as few as four readings, weather mostly from summers, no heat in summer, or no need of heat
  above 10 °C. A stated 1% averaged at most 1.3% for each kind. One board's can be far off, though:
  with ten years of weather, and so no caution, 5 of 200 ordinary schools were really above 5%.
- 12,000 files, each read both in pieces and whole, with the same report or mistake. They had stray
  bytes, long lines, and quoted notes that hold rows, and over half were longer than one piece.
- 1,000 runs while weather.csv was being replaced or rewritten. Each gave the old plan, the new one or
  a mistake. Also pipes in place of files, a linked folder, and one board inside another.
- The benchmark without `--lot`, against a build from before that option: the same bytes, in the same
  time. Its orders are the same on one to four cores, as example/'s reports are without AVX-512.
  A board of 3,000 schools took 8 s.

### For the owner to decide

None of these breaks a rule in README.md or NOTES.md, but each could hurt a school. The worst are first.

9. **A new thermostat setting hardly changes the order.** schools.csv has one setting for both the past
   and the coming winter, so the fit explains the change away. A made-up school with 30 years of
   readings at a `night_c` of 14 gets 132,650 L. It ends its setback, and the board writes 20. It then
   gets 133,403 L at "1.00%", with a 0.3% fit error and no caution, and runs short in 83% of new years.
   Should README.md warn of this, or a setting have a date from which it holds?
10. **The latest reading is taken as exact, though a gauge is allowed to be out by 2% of the tank.** In
    example/, a reading that's 1% of the tank too high at Sila Bay (21,340 for 19,440) turns the `WARN`
    and 5,732 L of `--check 2027-09-20` into 7.37% and no delivery. At 2% (23,240), the order report's
    `AT RISK` goes too. A made-up school whose past readings were all out by up to 1% was given 0.37%
    before the ship, and 1% less in its tank made that 13%. Should the winters allow for the gauge?
11. **An `arrived` that's a year after `due` hides the winter.** Take the files of 2, but date the new
    reading 2027-08-22 and `arrived` 2027-08-20, and run `--check 2027-08-23`. Ptarmigan is at 100.00%
    and needs 36,838 L. If Cape Tern's `due` was left at 2026-08-25, it's "none seen" and 0, without
    even `OVERDUE`, since the ship that has come is still awaited. Should an `arrived` that near the next
    ship be refused?
12. **An empty tank can pass a check.** In example/, add `Aurora School,2027-09-29,0,` and run
    `--check 2027-09-29`. With no fuel and a ship 35 days late, Aurora is "none seen" and isn't warned,
    since that's the last day that the ship can come. The same tank, read and checked a day earlier, is
    at 25.27% and gets 248 L, about a day's fuel. So a check grows surer of the ship as it nears
    `max_days_late`. Should it caution there?
13. **A share that's given for `late_percent` passes in silence.** With 0.4 for Sila Bay's 40, as a
    spreadsheet holds 40%, its risk before the ship is 0.06% in place of 6.58%, its `AT RISK` goes, and
    its order is 2,681 L less. As in 8, no page shows the figure that was read.
