Fuel orders in liters, tolerating a 10% risk of running short
Winters simulated for each school: 100 (seed 1)

School   Order  Free space  Risk before ship  Risk after
Aurora  79,953     149,333         none seen      10.00%  CAUTION
Total   79,953


School     Aurora
Order      79,953 L, on the ship that's due 2027-09-10
Tank       50,667 of 200,000 L on 2027-06-21
Heat loss  9.00 L a degree-day, plus 25 L a day
Fit        0.0% error, from 720 days of readings
Risk       none seen before the ship, 10.00% after
CAUTION    under 10 years of weather, so the true risk may be well above the stated one

Winter    In tank  + Order  + Emergency  - Burned  = Left
Typical    50,667   79,953            0   123,575   7,045
1 in 100   50,667   79,953        4,247   134,867       0
Hardest    50,667   79,953        6,300   136,920       0

Raise a warning below these levels, where the risk passes 20%.
Date        Warn below  Typical  To last until
2027-07-01      11,750   48,989  this ship
2027-08-01       7,241   44,893  this ship
2027-09-01       2,382   40,655  this ship
2027-10-01     111,681  115,104  the next ship
2027-11-01     103,969  107,422  the next ship
2027-12-01      93,621   97,213  the next ship
2028-01-01      79,909   83,538  the next ship
2028-02-01      64,435   68,611  the next ship
2028-03-01      50,366   55,095  the next ship
2028-04-01      37,377   42,558  the next ship
2028-05-01      26,353   31,974  the next ship
2028-06-01      17,924   24,022  the next ship
2028-07-01      11,927   18,124  the next ship
2028-08-01       7,554   13,971  the next ship
2028-09-01       3,061    9,519  the next ship
