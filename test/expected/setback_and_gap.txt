Fuel orders in liters, tolerating a 1% risk of running short
Winters simulated for each school: 1,000 (seed 1)

School   Order  Free space  Risk before ship  Risk after
Tern    29,546      70,000         none seen   none seen  CAUTION
Total   29,546


School     Tern
Order      29,546 L, on the ship that's due 2027-08-25
Tank       10,000 of 80,000 L on 2027-08-01
Heat loss  3.00 L a degree-day, plus 0 L a day
Fit        0.0% error, from 390 days of readings (30 more lack weather)
Risk       none seen before the ship, none seen after
CAUTION    under 10 years of weather, so the true risk may be well above the stated one

Winter    In tank  + Order  + Emergency  - Burned  = Left
Typical    10,000   29,546            0    39,546       0
1 in 100   10,000   29,546            0    39,546       0
Hardest    10,000   29,546            0    39,546       0

Raise a warning below these levels, where the risk passes 10%.
Date        Warn below  Typical  To last until
2027-09-01      36,498   36,498  the next ship
2027-10-01      33,420   33,420  the next ship
2027-11-01      30,255   30,255  the next ship
2027-12-01      27,145   27,145  the next ship
2028-01-01      23,927   23,927  the next ship
2028-02-01      20,725   20,725  the next ship
2028-03-01      17,720   17,720  the next ship
2028-04-01      14,502   14,502  the next ship
2028-05-01      11,442   11,442  the next ship
2028-06-01       8,259    8,259  the next ship
2028-07-01       5,316    5,316  the next ship
2028-08-01       2,340    2,340  the next ship
