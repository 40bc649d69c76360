Fuel orders in liters, tolerating a 1% risk of running short
Winters simulated for each school: 1,000 (seed 1)

School   Order  Free space  Risk before ship  Risk after
Tern    70,000      70,000             2.10%       1.30%  AT RISK, CAUTION
Total   70,000


School     Tern
Order      70,000 L, on the ship that's due 2027-08-25
Tank       10,000 of 80,000 L on 2027-07-01
Heat loss  2.50 L a degree-day, plus 0 L a day
Fit        38.8% error, from 366 days of readings
Risk       2.10% before the ship, 1.30% after
AT RISK    the tank may run dry before the ship comes, whatever is ordered
AT RISK    a 1% risk takes 478 L more than the free space
CAUTION    under 10 years of weather, so the true risk may be well above the stated one
CAUTION    the fit is poor, so check the readings before ordering

Winter    In tank  + Order  + Emergency  - Burned  = Left
Typical    10,000   70,000            0    41,646  38,354
1 in 100   10,000   70,000        1,068    81,068       0
Hardest    10,000   70,000       19,797    99,797       0

Raise a warning below these levels, where the risk passes 10%.
Date        Warn below  Typical  To last until
2027-08-01       3,711    6,929  this ship
2027-09-01      55,513   73,858  the next ship
2027-10-01      50,874   70,886  the next ship
2027-11-01      46,081   67,815  the next ship
2027-12-01      41,441   64,843  the next ship
2028-01-01      36,648   61,772  the next ship
2028-02-01      31,854   58,701  the next ship
2028-03-01      27,370   55,828  the next ship
2028-04-01      22,576   52,757  the next ship
2028-05-01      17,937   49,785  the next ship
2028-06-01      13,144   46,713  the next ship
2028-07-01       8,505   43,741  the next ship
2028-08-01       3,711   40,670  the next ship
