Fuel orders in liters, tolerating a 1% risk of running short, in lots of 205 L
Winters simulated for each school: 1,000 (seed 1)

School   Order  Free space  Risk before ship  Risk after
Gull    28,700      67,900         none seen   none seen
Total   28,700


School     Gull
Order      28,700 L, on the ship that's due 2027-08-25
Tank       12,100 of 80,000 L on 2027-07-15
Heat loss  2.50 L a degree-day, plus 0 L a day
Fit        0.0% error, from 366 days of readings
Risk       none seen before the ship, none seen after

Winter    In tank  + Order  + Emergency  - Burned  = Left
Typical    12,100   28,700            0    40,700     100
1 in 100   12,100   28,700            0    40,700     100
Hardest    12,100   28,700            0    40,700     100

Raise a warning below these levels, where the risk passes 10%.
Date        Warn below  Typical  To last until
2027-08-01       2,400   10,400  this ship
2027-09-01      35,900   36,000  the next ship
2027-10-01      32,900   33,000  the next ship
2027-11-01      29,800   29,900  the next ship
2027-12-01      26,800   26,900  the next ship
2028-01-01      23,700   23,800  the next ship
2028-02-01      20,600   20,700  the next ship
2028-03-01      17,700   17,800  the next ship
2028-04-01      14,600   14,700  the next ship
2028-05-01      11,600   11,700  the next ship
2028-06-01       8,500    8,600  the next ship
2028-07-01       5,500    5,600  the next ship
2028-08-01       2,400    2,500  the next ship
