# Reviews

## 2027-01-08, after `--lot` was added

**No bug was found.** These were tried, on the built program:

- About 13,000 order reports for random boards, each the same to the byte as from a build that runs
  every winter in full, and about 4,000 checks. They had leap-day ships, delays of up to 364 days,
  flat or mild weather, tiny and huge schools, tolerances from 0 to 100% and lots up to 100,000 L.
  None panicked or was slow.
- The text of about 3,000 more of each report: whole lots, totals, books, `AT RISK` and `WARN` flags,
  warning levels with and without a lot, and a check's Risk against an order's risk before the ship.
- Files that were doubled, cut short, empty, reversed, quoted, linked or in another encoding. Odd
  names, numbers, headers and options, notes that look like rows, and a full disk for the output.
- The 200-school benchmark, whose orders took 12 s at 10 million winters.

### For the owner to decide

Each of these is as README.md or NOTES.md describes, but could hurt a school. The worst are first.

1. **A building that has grown thirstier is under-ordered, with no caution.** A made-up school with 30
   years of monthly readings burned 25% more in the last two. It got 115,694 L at "1.00%", with a
   2.0% fit error. At its new rate, that runs short in 26 of the 30 recorded years, even with the ship
   on time. Given only those two years of readings, it gets 147,920 L. Should recent readings count
   for more, or raise a caution when they leave the fit?
2. **A column headed `Arrived` is ignored, so the check says nothing of the winter.** In example/, add
   the reading `Ptarmigan Elementary,2027-09-01,20000,12500`, give Cape Tern an `arrived` of
   2027-08-25, and run `--check 2027-09-20`. It says 100.00%, `WARN`, and to deliver 36,057 L. With the
   header's A as a capital, it says "none seen" and 0, and only `OVERDUE` hints at why. A slip in any
   other header is refused. Should a near miss of this one be?
3. **A warned school with no room for a lot gets no date, and is listed among the safe ones.** With the
   files of 2 and `--lot 40000`, Ptarmigan is at 100.00% and flagged, but Deliver is 0 and By is blank,
   though its tank will be empty in midwinter and the lot would fit long before. A 205 L drum does the
   same to a tank that was read within 205 L of full. Should a delivery count the room that there will
   be by its date, or the date be given anyway?
4. **Dropping the last lot can cost far more than it saves** (the open question in NOTES.md). In
   example/, Ptarmigan's risk is 7.78%, or 14.36% with `--lot 1000`. With `--lot 50000` it gets no
   order, at 100.00%. Each risk is stated. An early reading does likewise: with Aurora's readings
   ending on 2026-10-01, it gets 36,060 L at 99.81%, and the page blames the tank's room and not the
   reading's age.
5. **Yearly readings understate the risk before the ship, with no caution.** A made-up school burns
   100 L a day plus 10 L a degree-day, and holds 13,000 L on July 1. Ten years of monthly readings give
   28.67%. The same years, read each July, give 4.43%, since all of the fuel is put down to the cold.
6. **One very late ship stops the check for every school.** `example --check 2027-09-30` is refused,
   because Cape Tern's ship is 36 days late and the most is 35. Sila Bay, which may be dry, gets no
   figures until someone raises that limit.
7. **The weather so far is ignored.** A made-up school was read on October 1 and checked on March 1,
   after five months that were 8 °C colder than usual and were in weather.csv. Its Risk was 10.24%,
   where a fresh reading gave 53.67%. Likewise a tank at its January warning level, for 10%, ran short
   in 17% of the made-up years with the coldest tenth of autumns, and in 4% of all of them.
8. **Some damaged records pass in silence.** Cutting the last digit from example/ships.csv makes Sila
   Bay's 45 days 4, its risk before the ship 0.01% in place of 6.58%, and its `AT RISK` goes. No page
   shows `max_days_late`. Weather under a misspelled community is dropped: `Cape tern` for the first
   year lowers Ptarmigan's risk to 5.95%, and the only sign is a count of days that lack weather.
