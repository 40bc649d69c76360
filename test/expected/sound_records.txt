Fuel orders in liters, tolerating a 1% risk of running short
Winters simulated for each school: 1,000 (seed 1)

School   Order  Free space  Risk before ship  Risk after
Tern    29,500      40,000         none seen   none seen
Total   29,500


School     Tern
Order      29,500 L, on the ship that's due 2027-08-25
Tank       40,000 of 80,000 L on 2026-09-30
Heat loss  2.50 L a degree-day, plus 0 L a day
Fit        0.0% error, from 365 days of readings
Risk       none seen before the ship, none seen after

Winter    In tank  + Order  + Emergency  - Burned  = Left
Typical    40,000   29,500            0    69,500       0
1 in 100   40,000   29,500            0    69,500       0
Hardest    40,000   29,500            0    69,500       0

Raise a warning below these levels, where the risk passes 10%.
Date        Warn below  Typical  To last until
2026-10-01      32,800   39,900  this ship
2026-11-01      29,700   36,800  this ship
2026-12-01      26,700   33,800  this ship
2027-01-01      23,600   30,700  this ship
2027-02-01      20,500   27,600  this ship
2027-03-01      17,700   24,800  this ship
2027-04-01      14,600   21,700  this ship
2027-05-01      11,600   18,700  this ship
2027-06-01       8,500   15,600  this ship
2027-07-01       5,500   12,600  this ship
2027-08-01       2,400    9,500  this ship
2027-09-01      35,900   35,900  the next ship
2027-10-01      32,900   32,900  the next ship
2027-11-01      29,800   29,800  the next ship
2027-12-01      26,800   26,800  the next ship
2028-01-01      23,700   23,700  the next ship
2028-02-01      20,600   20,600  the next ship
2028-03-01      17,700   17,700  the next ship
2028-04-01      14,600   14,600  the next ship
2028-05-01      11,600   11,600  the next ship
2028-06-01       8,500    8,500  the next ship
2028-07-01       5,500    5,500  the next ship
2028-08-01       2,400    2,400  the next ship
