Fuel orders in liters, tolerating a 1% risk of running short
Winters simulated for each school: 1,000 (seed 1)

School   Order  Free space  Risk before ship  Risk after
Tern    32,100      40,000         none seen   none seen  CAUTION
Total   32,100


School     Tern
Order      32,100 L, on the ship that's due 2027-08-25
Tank       10,000 of 50,000 L on 2027-07-01
Heat loss  2.50 L a degree-day, plus 0 L a day
Fit        0.0% error, from 366 days of readings
Risk       none seen before the ship, none seen after
CAUTION    under 10 years of weather, so the true risk may be well above the stated one

Winter    In tank  + Order  + Emergency  - Burned  = Left
Typical    10,000   32,100            0    42,100       0
1 in 100   10,000   32,100            0    42,100       0
Hardest    10,000   32,100            0    42,100       0

Raise a warning below these levels, where the risk passes 10%.
Date        Warn below  Typical  To last until
2027-08-01       2,400    6,900  this ship
2027-09-01      35,900   35,900  the next ship
2027-10-01      32,900   32,900  the next ship
2027-11-01      29,800   29,800  the next ship
2027-12-01      26,800   26,800  the next ship
2028-01-01      23,700   23,700  the next ship
2028-02-01      20,600   20,600  the next ship
2028-03-01      17,700   17,700  the next ship
2028-04-01      14,600   14,600  the next ship
2028-05-01      11,600   11,600  the next ship
2028-06-01       8,500    8,500  the next ship
2028-07-01       5,500    5,500  the next ship
2028-08-01       2,400    2,400  the next ship
