# fuel-order

Decides how much heating fuel each remote school should get on the year's only supply ship. It fits
each building's heat loss to past readings, simulates 100,000 winters, one in each SIMD lane, and
prints the orders, the risk that remains, and the monthly tank levels at which staff should warn.
Between ships, it checks the tanks and sizes any emergency delivery.

    stet build -o tmp/fuel-order
    tmp/fuel-order example
    tmp/fuel-order example --risk 0.1 --warn-risk 5
    tmp/fuel-order example --lot 1000
    tmp/fuel-order example --check 2027-09-20

example/ is a made-up board of three schools. The first of those runs begins:

    Fuel orders in liters, tolerating a 1% risk of running short
    Winters simulated for each school: 100,000 (seed 1)

    School                  Order  Free space  Risk before ship  Risk after
    Aurora School          75,882     128,020         none seen       1.00%  CAUTION
    Ptarmigan Elementary   46,950      46,950         none seen       7.78%  AT RISK, CAUTION
    Sila Bay High         147,203     170,560             6.58%       1.00%  AT RISK, CAUTION
    Total                 270,035

Then each school has a page:

    School     Ptarmigan Elementary
    Order      46,950 L, on the ship that's due 2027-08-25
    Tank       11,050 of 58,000 L on 2027-07-01
    Heat loss  4.05 L a degree-day, plus 12 L a day
    Fit        1.5% error, from 1461 days of readings
    Risk       none seen before the ship, 7.78% after
    AT RISK    a 1% risk takes 2,486 L more than the free space
    CAUTION    under 10 years of weather, so the true risk may be well above the stated one

    Winter    In tank  + Order  + Emergency  - Burned  = Left
    Typical    11,050   46,950            0    54,221   3,779
    1 in 100   11,050   46,950        2,486    60,486       0
    Hardest    11,050   46,950        7,908    65,908       0

    Raise a warning below these levels, where the risk passes 10%.
    Date        Warn below  Typical  To last until
    2027-08-01       2,622    9,126  this ship
    2027-09-01      53,430   54,103  the next ship
    2027-10-01      50,771   51,608  the next ship
    ...

An order is the least that keeps the risk after the ship within the tolerance, or the tank's free
space if that's less. With `--lot`, it's in whole lots. No order can change the risk before the ship.

A school whose figures are rough is marked `CAUTION`, and its page says why. A caution changes no exit
code, and only the last goes with a change of figures. example/ has four years of weather, so its
schools all get the first of these.

| Caution | When it applies |
|-|-|
| Under 10 years of weather | Its community has a temperature for fewer than 3,650 days. Blank and missing days don't count. |
| Under a year of readings | Its Fit line shows fewer than 365 days of readings. Days that lack weather don't count. |
| The fit is poor | Its Fit line shows an error of 10.0% or more. |
| It burns more than it used to | Only its recent readings are used, from the date that's given. |

A school's *recent readings* are the fewest of its latest ones that can be fitted from 365 days or
more. If their fit burns at least 5% more in a year of normal weather than the fit of all its readings,
both reports use them alone. Older readings are still checked for mistakes.

**A smaller rise is missed. So is a change that the readings don't show yet,** such as a new thermostat
setting or timetable. The files' settings are taken to have held in the past too, so changing one hardly
changes the order. Allow for such a change yourself.

| Option | Default | |
|-|-|-|
| `--check DATE` | | Check the tanks on the morning of DATE, in place of the orders |
| `--risk PERCENT` | 1 | The tolerated chance that a school runs short between this ship and the next, or after a delivery |
| `--warn-risk PERCENT` | 10 | The chance of running short at which staff should warn |
| `--lot LITERS` | 1 | Order and deliver in whole lots of this size, up to 100,000 |
| `--winters N` | 100000 | Winters for each school, up to 10 million |
| `--seed N` | 1 | The same seed gives the same winters |

It exits with 0 once it has printed a plan or a check, even one that has schools at risk, with 1 for
a mistake in the records, 2 for a wrong option or a file that can't be read, and 3 if output was lost.

## Ordering in lots

If the supplier sells only whole lots, such as 1,000 L by ship or a 205 L drum by air, `--lot` rounds
each order, or each delivery in a check, up to whole lots. With `--lot 1000`, the example begins:

    Fuel orders in liters, tolerating a 1% risk of running short, in lots of 1,000 L
    Winters simulated for each school: 100,000 (seed 1)

    School                  Order  Free space  Risk before ship  Risk after
    Aurora School          76,000     128,020         none seen       0.95%  CAUTION
    Ptarmigan Elementary   46,000      46,950         none seen      14.36%  AT RISK, CAUTION
    Sila Bay High         148,000     170,560             6.58%       0.84%  AT RISK, CAUTION
    Total                 270,000

The total, the risks, the books and the typical levels are for the rounded amounts. Warning levels,
and which schools are warned, don't depend on the lot.

**A lot that wouldn't fit the free space is left off,** as Ptarmigan's 47th is. So a school that lacks
room gets the most whole lots that fit, which may be none, and its risk can be higher than without
`--lot`. Its `AT RISK` line says how much more room the lots that meet the tolerance would take. No part
of a lot is pumped. If a check finds no room for a lot, it still says when fuel is needed, so read the
tank and check again well before then.

## Checking the tanks

When staff raise a warning, or the ship is overdue, `--check DATE` says how much fuel to fly in, and by
when. The last of the runs above begins:

    Tank check on 2027-09-20, warning above a 10% risk and delivering for 1%
    Winters simulated for each school: 100,000 (seed 1)

    School                Read on      Level       Risk  Deliver  By
    Sila Bay High         2027-07-01  19,440     17.09%    5,732  2027-09-20  WARN, AT RISK, OVERDUE, CAUTION
    Aurora School         2027-07-01  51,980  none seen        0              OVERDUE, CAUTION
    Ptarmigan Elementary  2027-07-01  11,050  none seen        0              OVERDUE, CAUTION
    Total                                                  5,732


    School      Sila Bay High
    Ship        due 2027-09-18, overdue
    Tank        19,440 of 190,000 L on 2027-07-01
    Heat loss   12.49 L a degree-day, plus 37 L a day
    Fit         1.4% error, from 1461 days of readings
    Warn below  20,866 L
    Risk        17.09% as it is, 1.01% with 5,732 L by 2027-09-20
    AT RISK     the tank may be dry already
    CAUTION     under 10 years of weather, so the true risk may be well above the stated one

Schools await this year's ship, or next year's once ships.csv says that this year's has `arrived`. If
DATE is after the awaited ship is due, it's `OVERDUE`. It then comes on DATE or later, and the delays
that are still possible keep their usual proportions, whatever `late_percent` is.

An overdue ship may take at least another week. Its schools get the figures that they would if
`max_days_late` were the days overdue plus 7 (364 at most), where that's more than the board gave.
**The week is a guess,** so raise `max_days_late` if you know that the ship may take longer. The board's
own figure still decides which readings are stale, and what's refused.

**Fill in `arrived` as soon as the ship comes.** Until then a check looks no further than that ship,
and so says nothing of the winter after it. A delivery in the readings doesn't count as the ship, since
it may have been flown in.

Winters run from a school's latest reading until that ship. The days before DATE are simulated too,
even if weather.csv has them, so a fresh reading gives the best check.

| | |
|-|-|
| Risk | The share of winters that run short, as it is. |
| Warn below | The lowest level at that reading that keeps Risk within `--warn-risk`. A school under it is `WARN`. |
| Deliver | For a warned school, the least that, put in on DATE, keeps the risk from then on within `--risk`, or the reading's free space if that's less. With `--lot`, it's in whole lots. |
| By | For a warned school, even with nothing to deliver, the first day during which any winter runs short, or DATE if that's later. The fuel has to be in that morning. Warned schools are listed first, earliest first, and ties keep the order of schools.csv. |
| `AT RISK` | A warned school's risk with its delivery is above `--risk`. That risk includes the winters that ran short before DATE. Its page says if the tank may be dry already, or lacks room. |
| `READ THE TANK` | The latest reading is on or before `arrived`, or could be from before last year's ship. The school gets no figures and no page. |

Cautions are as for an order. So are the mistakes in the records, except that a latest reading may be
stale, or after `due`. These stop a check too:

- A reading after DATE.
- A ships.csv that has more than four columns, none of them headed `arrived`.
- An `arrived` that isn't a date, is after DATE, or is no later than last year's ship could have come.
- An `arrived` that's more than 180 days after `due`, and more than `max_days_late`, since `due` may
  then be last year's.
- A DATE more than `max_days_late` after the awaited ship is due, in a community that has a school.

## The board's folder

It holds five CSV files in UTF-8, each with a header. Rows may come in any order, and other columns
are ignored. A row after the header is skipped if it has the header's number of cells, each empty or
only spaces, though it counts in line numbers. Dates are written as 2027-08-25, and temperatures are
in Celsius. Liters are whole, and count only the fuel that the burner can draw, up to the tank's safe
filling line.

| File | Columns | |
|-|-|-|
| schools.csv | `school,community,tank_liters,day_c,night_c` | The thermostat is at `day_c` while the school is open, and is set back to `night_c` at all other times. |
| timetables.csv | `school,from,to,days,opens,closes` | Such as `Aurora School,08-17,12-18,mon-fri,8,17`, in whole hours. A school may have many rows, which repeat every year. |
| readings.csv | `school,date,level_liters,delivered_liters` | The level that morning, and any fuel put in since the reading before. It takes four readings, at least four weeks apart. |
| weather.csv | `community,date,mean_c` | At least two years of daily means. Days may be missing or blank. |
| ships.csv | `community,due,late_percent,max_days_late` | When this year's ship is due, how often a ship is late, and by how much at worst. It may also have `arrived`, the day that this year's ship came, which only a check reads. Fill it in as soon as the ship comes. A check needs that column, even if it's blank, if the file has any others beyond these four. |

A school's latest reading gives its free space, so take it as late as you can, up to the day that the
ship is due. It has to be after the last day that last year's ship could have come. That's `due` a
year earlier (February 28 for February 29), plus `max_days_late`, whatever `late_percent` is. For an
order, a latest reading on or before that day is a mistake in the records. Fuel that's added after the
latest reading can't be seen, so read the tank again after any other delivery.

## The model

- A building burns a base load, plus its heat loss for each degree-day below the thermostat. The
  fit's error makes some winters thirstier than others. Wind and sun aren't modeled. Readings from
  just one season can leave a large error, and so a large order.
- Beyond a rise that its recent readings show, the fit doesn't allow for a building's thirst changing
  from year to year. If whole years differ by 5%, a stated 1% can really be about 2%.
- A day's temperature is the season's normal, plus a spell that fades over days, plus an offset for
  the whole year. All three come from the community's record.
- An order's winter runs from the latest reading until next year's ship. Either ship may be late.
- The order report gives no warning levels for a ship that's overdue, so use `--check` then. From the
  day that this year's is due, they suppose that it has come, and they stop when next year's is due.

A stated risk is the share of these winters that ran short, so it's only as good as the model and the
records. A few years of them give a rough figure. Supply all that you have.

## Speed

These are for four cores, on the board that bench/make_board.py writes: 200 schools in 50
communities, with 30 years of records. The output is the same on any processor.

| Winters | AVX-512 | AVX2 | Memory |
|-|-|-|-|
| 100,000 | 0.3 s | 0.45 s | 29 MB |
| 1,000,000 | 2.1 s | 3.5 s | 47 MB |

A plan rests on a few dozen ranks and counts, such as the winter that 1% of winters exceed. So from
1,000 winters up, the program makes a *survey* (src/survey.stet). It estimates every winter, one in
each lane, to within a known error of a few liters, and runs in full only those that are too near an
answer to tell. No estimate is printed: the plan is the one that a *full run* of every winter gives.

With a lot above 1, a smaller survey first finds each rounded order, so that the main one can count its
risk. Orders then take about 1.5 times as long, and a check no longer.

A school gets a full run if there are fewer winters than that, or if too many of its winters are
alike, as they are if it burns very little. That takes about 0.5 s and 80 MB for each million winters,
with one school on each core.

A check always makes a full run. With AVX-512, that board takes 0.4 s at 100,000 winters if its ships
are near, and 1.6 s if they're a year away. Each core needs about 45 MB for each million winters.

## What's proved, and what's tested

A *plain run* simulates one winter, a day at a time (src/plain_run.stet). A school's *plan* is its
order, risks, books and monthly levels. src/rules.stet says what a plan has to be, in terms of plain
runs, and src/check_rules.stet does the same for a check.

The proofs start from the rows that were read, and end at the figures that the report is given. They're
about the simulated winters. That those are like real ones is only tested, on a made-up Arctic.

**Proved of every plan:**

- An order never exceeds the tank's free space, by the school's listed tank size and its latest reading.
- That reading is after the last day that last year's ship could have come, and not after this
  year's is due.
- Each school gets one plan. Its winters use its own thermostat and timetable, the fit that's shown, and
  its community's climate and ship.
- That fit is the one for all of its readings, or else for just those from the date in its caution that it
  burns more. The same goes for a check. Choosing that date, and whether to use it, is only tested.
- A winter that's run in full, in a SIMD lane, burns exactly the liters that a plain run does.
- A winter's fuel balances in whole liters, as if the tank were drawn on day by day. No day makes
  fuel, and nothing spills.
- A risk's percentage is rounded up.
- One step of a survey, laying out a school's days, can't crash, whatever the records say.

**Proved of a full run, and of a survey if its estimates hold.** Most plans come from a survey, and
it's only tested that its estimates hold, which means that each is within its error.

- A lower tolerance never gives a smaller order, for the same records, lot, seed and number of winters.
  That holds even if one order came from a survey and the other from a full run.
- An order is a whole number of lots. It keeps the risk after the ship within the tolerance, unless
  another lot wouldn't fit. One lot less wouldn't be enough.
- The risks are exact counts of winters, for the order that's placed. Every winter that needs emergency
  fuel is counted before the ship, after it, or both.
- Every month that begins after the reading, and before next year's ship is due, has a warning level.
- A warning level is the lowest that lasts until the ship, in all but the `--warn-risk` share of
  winters. From the day that this year's ship is due, that means next year's. The lot doesn't change it.
- The typical levels and the three winters' books are those of plain runs.
- A survey gives the same plan as a full run.

**Proved of every check:**

- Each school gets one check, from its own tank, thermostat and timetable, the fit that's shown, and its
  community's climate and ship.
- A school gets figures if its latest reading is after `arrived`, and after last year's ship could have
  come. Otherwise it gets none.
- Risk and Warn below are exactly what plain runs give, as defined above. So are a delivery, its By date
  and the risk with it. A school has a By date if it's warned, and not otherwise.
- A school is warned if its Risk is above `--warn-risk`, and not otherwise. The lot doesn't change Risk,
  Warn below or who is warned.
- A delivery is a whole number of lots, and fits the free space at the reading. If it comes by the
  morning of its date, no more winters run short than the check states.
- Lowering either tolerance never makes a delivery smaller, for the same records, date, lot, seed and
  number of winters.
- No simulated ship comes before DATE, or before it's due. The latest that it may come is
  `max_days_late` after it's due. If it's overdue, that's a week after DATE where that's later, up to 364
  days late. That some winters do wait so long is only tested.
- With `arrived` blank and the ship not overdue, Risk is a full run's risk before the ship, for the same
  school and fit. That an order and a check read the same school from the files is only tested.

**Only tested:**

- **That a survey's estimates hold.** Their error is worked out by hand, in src/course.stet and
  `Sieve.accuracies`, and the estimates in src/draws.stet, src/town.stet, `Sieve.new` and
  `Sieve.hand_over`. test/estimates.stet checks each estimate of 512 winters, for over 1,000 schools
  that are chosen to strain the bound. src/quick_plan.tests and test/same_plans.stet compare whole
  plans with a full run's.
- That a survey plans ordinary schools itself. One that always gave up would only be slow.
- What the lanes and the plain run share, where a slip would change both: each day's open hours and
  normal temperature, each winter's weather and thirst, and how likely each of a ship's delays is, even
  if it's overdue.
- The fits find the true numbers of a made-up Arctic, and an order is as safe as stated in its new
  years. They also match plain versions to the last bit. A fit's error allows for the seasons that
  its readings missed.
- Which readings are recent, and whether they burn 5% more. The search is compared with one that tries
  every reading, and a thirstier school's reports with those from its recent readings alone.
- That each fit is given all of the right rows, and that each climate and ship is filed under the
  right community. A school's page is compared with the one that it gets alone.
- Turning the files into rows, skipping the empty ones, and turning the plans into text, with their
  total and `AT RISK` lines. The quick reader for simple CSV is compared with the library's.
- That a school has just the cautions that its records call for, and that the opening table agrees
  with its page.
- Reading `arrived` and its heading, and that orders ignore both. A check's mistakes, its flags and
  `AT RISK` lines, the order of its schools, and its text.
- The rules about last year's ship, if this year's is due in the year 0.
- That sound records aren't refused, and that a run doesn't crash. The proofs above are about the runs
  that give a plan or a check.

**Checked as it runs:** the range of each number in the files, and that no winter burns more than 16
million liters, near where a lane would stop counting whole liters. A survey checks the estimates of
the winters nearest each answer against full runs of them, and for the order, those of the first 128
winters too. If one is too far out, or a dropped winter might have changed an answer, the school is
surveyed again or gets a full run.
