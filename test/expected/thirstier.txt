Fuel orders in liters, tolerating a 1% risk of running short
Winters simulated for each school: 1,000 (seed 1)

School    Order  Free space  Risk before ship  Risk after
Tern     29,000      70,000         none seen   none seen  CAUTION
Skua     29,000      70,000         none seen   none seen  CAUTION
Gull     28,874      70,000         none seen       1.00%
Loon     40,282      70,000         none seen       1.00%
Total   127,156


School     Tern
Order      29,000 L, on the ship that's due 2027-08-25
Tank       10,000 of 80,000 L on 2027-08-01
Heat loss  2.50 L a degree-day, plus 0 L a day
Fit        0.0% error, from 366 days of readings
Risk       none seen before the ship, none seen after
CAUTION    it burns more than it used to, so readings before 2026-07-31 aren't used

Winter    In tank  + Order  + Emergency  - Burned  = Left
Typical    10,000   29,000            0    39,000       0
1 in 100   10,000   29,000            0    39,000       0
Hardest    10,000   29,000            0    39,000       0

Raise a warning below these levels, where the risk passes 10%.
Date        Warn below  Typical  To last until
2027-09-01      35,900   35,900  the next ship
2027-10-01      32,900   32,900  the next ship
2027-11-01      29,800   29,800  the next ship
2027-12-01      26,800   26,800  the next ship
2028-01-01      23,700   23,700  the next ship
2028-02-01      20,600   20,600  the next ship
2028-03-01      17,700   17,700  the next ship
2028-04-01      14,600   14,600  the next ship
2028-05-01      11,600   11,600  the next ship
2028-06-01       8,500    8,500  the next ship
2028-07-01       5,500    5,500  the next ship
2028-08-01       2,400    2,400  the next ship


School     Skua
Order      29,000 L, on the ship that's due 2027-08-25
Tank       10,000 of 80,000 L on 2027-08-01
Heat loss  2.50 L a degree-day, plus 0 L a day
Fit        0.0% error, from 366 days of readings
Risk       none seen before the ship, none seen after
CAUTION    it burns more than it used to, so readings before 2026-07-31 aren't used

Winter    In tank  + Order  + Emergency  - Burned  = Left
Typical    10,000   29,000            0    39,000       0
1 in 100   10,000   29,000            0    39,000       0
Hardest    10,000   29,000            0    39,000       0

Raise a warning below these levels, where the risk passes 10%.
Date        Warn below  Typical  To last until
2027-09-01      35,900   35,900  the next ship
2027-10-01      32,900   32,900  the next ship
2027-11-01      29,800   29,800  the next ship
2027-12-01      26,800   26,800  the next ship
2028-01-01      23,700   23,700  the next ship
2028-02-01      20,600   20,600  the next ship
2028-03-01      17,700   17,700  the next ship
2028-04-01      14,600   14,600  the next ship
2028-05-01      11,600   11,600  the next ship
2028-06-01       8,500    8,500  the next ship
2028-07-01       5,500    5,500  the next ship
2028-08-01       2,400    2,400  the next ship


School     Gull
Order      28,874 L, on the ship that's due 2027-08-25
Tank       10,000 of 80,000 L on 2027-08-01
Heat loss  2.39 L a degree-day, plus 0 L a day
Fit        1.8% error, from 1464 days of readings
Risk       none seen before the ship, 1.00% after

Winter    In tank  + Order  + Emergency  - Burned  = Left
Typical    10,000   28,874            0    37,226   1,648
1 in 100   10,000   28,874            0    38,874       0
Hardest    10,000   28,874          784    39,658       0

Raise a warning below these levels, where the risk passes 10%.
Date        Warn below  Typical  To last until
2027-09-01      35,170   35,915  the next ship
2027-10-01      32,231   33,052  the next ship
2027-11-01      29,194   30,092  the next ship
2027-12-01      26,255   27,229  the next ship
2028-01-01      23,218   24,269  the next ship
2028-02-01      20,181   21,310  the next ship
2028-03-01      17,340   18,542  the next ship
2028-04-01      14,303   15,583  the next ship
2028-05-01      11,364   12,719  the next ship
2028-06-01       8,327    9,760  the next ship
2028-07-01       5,388    6,896  the next ship
2028-08-01       2,351    3,937  the next ship


School     Loon
Order      40,282 L, on the ship that's due 2027-08-25
Tank       10,000 of 80,000 L on 2027-08-01
Heat loss  2.88 L a degree-day, plus 0 L a day
Fit        5.1% error, from 1464 days of readings
Risk       none seen before the ship, 1.00% after

Winter    In tank  + Order  + Emergency  - Burned  = Left
Typical    10,000   40,282            0    44,786   5,496
1 in 100   10,000   40,282            0    50,282       0
Hardest    10,000   40,282        2,611    52,893       0

Raise a warning below these levels, where the risk passes 10%.
Date        Warn below  Typical  To last until
2027-09-01      44,237   46,722  the next ship
2027-10-01      40,540   43,276  the next ship
2027-11-01      36,720   39,715  the next ship
2027-12-01      33,023   36,270  the next ship
2028-01-01      29,204   32,709  the next ship
2028-02-01      25,384   29,148  the next ship
2028-03-01      21,810   25,817  the next ship
2028-04-01      17,991   22,257  the next ship
2028-05-01      14,294   18,811  the next ship
2028-06-01      10,474   15,250  the next ship
2028-07-01       6,777   11,805  the next ship
2028-08-01       2,957    8,244  the next ship
