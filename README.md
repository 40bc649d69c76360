# fuel-order

Some northern schools get their heating fuel by ship once a year, and running short means an expensive
emergency delivery. This command tells a school board how much to order for each school.

It learns how much a building burns from its past tank readings and the weather. Then it simulates
100,000 winters, with lingering cold spells and ships that may be late. It prints the orders, the risk
that remains, and the monthly tank levels below which staff should raise a warning.

## Getting the year's orders

The folder example/ holds a made-up board of three schools. From the top of this project, run:

    stet build -o tmp/fuel-order
    tmp/fuel-order example

The report begins like this:

    Fuel orders in liters, tolerating a 1% risk of running short
    Winters simulated for each school: 100,000 (seed 1)

    School                  Order  Free space  Risk before ship  Risk after
    Aurora School          75,882     128,020         none seen       1.00%  CAUTION
    Ptarmigan Elementary   46,950      46,950         none seen       7.78%  AT RISK, CAUTION
    Sila Bay High         147,203     170,560             6.58%       1.00%  AT RISK, CAUTION
    Total                 270,035

A risk is the share of simulated winters in which the school runs short. An order is the least that
keeps the risk between this ship and next year's within the tolerance, or the tank's free space if
that's less. No order can change the risk before the ship.

`AT RISK` means that a risk is above the tolerance. Here Ptarmigan's tank is too small, and Sila Bay
may run dry before its ship comes. `CAUTION` means that the records are short or fit poorly, or that
the school burns more than it used to. Each school then has a page that gives the reasons, the fuel
balance of three sample winters, and its warning levels.

### Your own folder

Copy example/, and replace the rows of its five CSV files. Save them in UTF-8, with dates such as
2027-08-25 and temperatures in Celsius. Liters are whole, and count only the fuel that the burner can
draw, up to the tank's safe filling line.

| File | Columns | What to put in it |
|-|-|-|
| schools.csv | `school,community,tank_liters,day_c,night_c` | The thermostat is at `day_c` while the school is open, and at `night_c` at all other times. |
| timetables.csv | `school,from,to,days,opens,closes` | A row such as `Aurora School,08-17,12-18,mon-fri,8,17` gives whole hours, and repeats every year. A school may have many. |
| readings.csv | `school,date,level_liters,delivered_liters` | Give the level that morning, and any fuel put in since the reading before. A school needs four readings, at least four weeks apart. |
| weather.csv | `community,date,mean_c` | Give at least two years of daily means. Some days may be missing or blank. |
| ships.csv | `community,due,late_percent,max_days_late` | Say when this year's ship is due, how often it's late, and by how much at worst. A fifth column, `arrived`, is for the day that it came. |

A school's latest reading gives its free space, so it has to be after last year's ship could have come.
Take it as late as you can, up to the day that this year's is due, and again after any other delivery.

| Option | Default | What it does |
|-|-|-|
| `--risk PERCENT` | 1 | It sets the tolerance for running short. |
| `--warn-risk PERCENT` | 10 | It sets the risk above which staff should warn. |
| `--lot LITERS` | 1 | It rounds orders and deliveries up to whole lots, of up to 100,000 L. A last lot that wouldn't fit is left off. |
| `--winters N` | 100000 | It sets how many winters are simulated, up to 10 million. |
| `--seed N` | 1 | The same seed gives the same winters. |
| `--check DATE` | | It checks the tanks on that morning, in place of the orders. |

The command exits with 0 once it has printed a report, even if schools are at risk. It exits with 1 for
a mistake in the records, 2 for a wrong option or a file that can't be read, and 3 if output was lost.

## Checking the tanks between ships

When staff raise a warning, or a ship is overdue, a check says how much fuel to fly in, and by when.

    tmp/fuel-order example --check 2027-09-20

That report begins like this:

    Tank check on 2027-09-20, warning above a 10% risk and delivering for 1%
    Winters simulated for each school: 100,000 (seed 1)

    School                Read on      Level       Risk  Deliver  By
    Sila Bay High         2027-07-01  19,440     17.09%    5,732  2027-09-20  WARN, AT RISK, OVERDUE, CAUTION
    Aurora School         2027-07-01  51,980  none seen        0              OVERDUE, CAUTION
    Ptarmigan Elementary  2027-07-01  11,050  none seen        0              OVERDUE, CAUTION
    Total                                                  5,732

Risk is the chance of running short before the next ship comes, and a school is marked `WARN` if that's
above `--warn-risk`. Its delivery is the least that keeps the risk from then on within `--risk`, as far
as the tank has room, and has to be in by the morning of the By date. `READ THE TANK` means that a ship
may have come since the latest reading, so the school gets no figures.

## Limits that a board must know

- **A stated risk is only as good as the records and the model.** A few years of records give a rough
  figure, so supply all that you have. Wind, sun and a ship that never comes aren't simulated. If a
  building's burn differs by 5% from year to year, a stated 1% can really be about 2%.
- **Yearly readings understate the risk before the ship.** If it's read only each July, the example's
  Sila Bay shows 3.13% in place of 6.58%. Readings from just one season can give a much larger order.
- **A change that the readings don't show yet is missed,** and so is a rise in burn of under 5%. A new
  thermostat setting or timetable is taken to have held in the past too, and so hardly changes the
  order. Allow for it yourself.
- **The latest reading is taken as exact, and a check ignores the weather since then,** even if
  weather.csv has it. A fresh reading gives the best check. Warning levels ignore the weather so far too.
- **An early reading, or a last lot that doesn't fit, can hold an order well down.** With `--lot 1000`,
  Ptarmigan gets 950 L less, and its risk rises from 7.78% to 14.36%. If a check finds no room for a
  lot, read the tank and check again well before the By date.
- **Plausible slips pass in silence,** such as 0.4 for 40%, a cut digit, or weather under a misspelled
  community. A mistyped delivery may show only as a poor fit.
- **A check looks no further than this year's ship until `arrived` is filled in.** So fill it in as soon
  as the ship comes. A delivery in the readings doesn't count, since it may have been flown in.
- **On its due day a ship isn't overdue,** and is taken to unload that morning unless it's late. So an
  empty tank may not be warned that day. If the ship doesn't come, check again the next morning.
- **The warning levels suppose that the ship has come once it's due,** so use a check if it's overdue.
  A check allows it at least another week. That's a guess, so raise `max_days_late` if you know better.
- **One ship that's past `max_days_late` stops the check for every school,** until that figure is raised.

## What's proved, and what's only tested

Stet, the language that this is written in, proves rules for every possible input, while a test tries
only some. The proofs start from the rows that were read, and end at the figures that are handed over
for printing. They're about the simulated winters, and can't show that real ones will be like them.

They compare the program with a *plain run*, which simulates one winter a day at a time. To save time,
most orders use a *shortcut*, which estimates every winter and simulates in full only those that could
decide a figure. A tank check never uses it.

**These are proved of all orders:**

- An order never exceeds the tank's free space at the latest reading. That reading is after last year's
  ship could have come, and no later than this year's is due.
- Each school gets one order, from its own tank, thermostat and timetable, the heat loss that's shown,
  and its community's climate and ship. The heat loss is fitted to all of its readings, or just to those
  from the date in its caution. That holds for a check too.
- A winter that's simulated in full burns exactly what a plain run does. Its fuel balances in whole
  liters, and nothing spills.
- A risk's percentage is rounded up, never down.

**These are proved too, so long as the shortcut's estimates are as close as it supposes.** That they
are is only tested.

- A lower tolerance never gives a smaller order, if all else is the same.
- An order is whole lots, and meets the tolerance unless another lot wouldn't fit. One lot less wouldn't.
- The risks count exactly the winters that run short with the order that's printed.
- Every month that begins after the reading, and before next year's ship is due, has a warning level.
  It's the lowest that lasts until the ship in all but the `--warn-risk` share of winters, whatever the lot.
- The typical levels and the sample winters are those of plain runs, and the shortcut changes no figure.

**These are proved of every tank check:**

- A school gets figures just if its latest reading is after `arrived`, and after last year's ship could
  have come. Those figures are exactly what plain runs give.
- A school is warned, and has a By date, just if its risk is above `--warn-risk`, whatever the lot.
- A delivery is whole lots that fit the free space. If it comes by its date, no more winters run short
  than the check states. Lowering either tolerance never makes it smaller.
- No simulated ship comes before it's due or before the day of the check. None is later than
  `max_days_late` allows, or the extra week if it's overdue.
- Until the ship is overdue or has arrived, the risk is the same as the order's risk before the ship,
  given the same records, and with the same proviso about the shortcut.

**These are only tested:**

- The shortcut's estimates are close enough. They're compared with full simulations for over 1,000
  awkward schools. It also checks some as it runs, and starts a school again if one is too far out.
- The fits find the true heat loss and climate of a made-up Arctic, and an order is as safe as stated in
  new years there.
- The simulated weather, open hours, burn rates and ships' delays are drawn as they should be. A plain
  run uses the same ones, so the proofs wouldn't notice a slip in them.
- The files are read correctly, and each row goes to the right school or community, in both reports.
  Mistakes are refused, sound records aren't, and the program doesn't crash.
- Each school gets the right cautions, and the right readings are used if it burns more than it did.
- The reports print the figures, totals and flags correctly, with the most urgent school first in a check.
- The rules about last year's ship hold even if this year's is due in the year 0.

Every run also checks that each number in the files is in range, and that no winter burns more than 16
million liters.

## For programmers

NOTES.md has the rules that must always hold, and the finer ones that aren't given here. Before a change
lands, `stet prove --thorough` and `stet test --thorough --scripts` have to pass.

| To change | Start in src/ with |
|-|-|
| The options and exit codes | main.stet |
| How the files are read and refused | board.stet and board/ |
| What both reports share | school.stet, ship.stet, heating.stet, climate.stet, caution.stet and wording.stet |
| The orders | planning.stet, plan.stet and report.stet |
| A tank check | check.stet, delivery.stet and check_report.stet |
| The simulation, with one winter in each SIMD lane | winters.stet |
| The shortcut, which the code calls a survey | quick_plan.stet and survey.stet |
| What's proved | rules.stet, check_rules.stet and plain_run.stet |
| The tests of the whole command, by subject | scenes/ |

The spec functions, plain_run.stet and the tests' plain versions look like copies of the code on
purpose. Don't merge them with it, or one slip would change both.

To time a change, use the board of 200 schools that bench/make_board.py writes. On four cores, its
orders take about half a second and 30 MB. A check takes up to five seconds if the ships are a year
away, and needs about 45 MB on each core for each million winters.
