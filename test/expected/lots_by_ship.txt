Fuel orders in liters, tolerating a 1% risk of running short, in lots of 1,000 L
Winters simulated for each school: 1,000 (seed 1)

School   Order  Free space  Risk before ship  Risk after
Tern    29,000      69,600         none seen   none seen  CAUTION
Auk     29,000      70,000         none seen   none seen  CAUTION
Loon    30,000      70,001         none seen   none seen  CAUTION
Skua         0      40,000         none seen   none seen  CAUTION
Total   88,000


School     Tern
Order      29,000 L, on the ship that's due 2027-08-25
Tank       10,400 of 80,000 L on 2027-08-01
Heat loss  2.50 L a degree-day, plus 0 L a day
Fit        0.0% error, from 366 days of readings
Risk       none seen before the ship, none seen after
CAUTION    under 10 years of weather, so the true risk may be well above the stated one

Winter    In tank  + Order  + Emergency  - Burned  = Left
Typical    10,400   29,000            0    39,000     400
1 in 100   10,400   29,000            0    39,000     400
Hardest    10,400   29,000            0    39,000     400

Raise a warning below these levels, where the risk passes 10%.
Date        Warn below  Typical  To last until
2027-09-01      35,900   36,300  the next ship
2027-10-01      32,900   33,300  the next ship
2027-11-01      29,800   30,200  the next ship
2027-12-01      26,800   27,200  the next ship
2028-01-01      23,700   24,100  the next ship
2028-02-01      20,600   21,000  the next ship
2028-03-01      17,700   18,100  the next ship
2028-04-01      14,600   15,000  the next ship
2028-05-01      11,600   12,000  the next ship
2028-06-01       8,500    8,900  the next ship
2028-07-01       5,500    5,900  the next ship
2028-08-01       2,400    2,800  the next ship


School     Auk
Order      29,000 L, on the ship that's due 2027-08-25
Tank       10,000 of 80,000 L on 2027-08-01
Heat loss  2.50 L a degree-day, plus 0 L a day
Fit        0.0% error, from 366 days of readings
Risk       none seen before the ship, none seen after
CAUTION    under 10 years of weather, so the true risk may be well above the stated one

Winter    In tank  + Order  + Emergency  - Burned  = Left
Typical    10,000   29,000            0    39,000       0
1 in 100   10,000   29,000            0    39,000       0
Hardest    10,000   29,000            0    39,000       0

Raise a warning below these levels, where the risk passes 10%.
Date        Warn below  Typical  To last until
2027-09-01      35,900   35,900  the next ship
2027-10-01      32,900   32,900  the next ship
2027-11-01      29,800   29,800  the next ship
2027-12-01      26,800   26,800  the next ship
2028-01-01      23,700   23,700  the next ship
2028-02-01      20,600   20,600  the next ship
2028-03-01      17,700   17,700  the next ship
2028-04-01      14,600   14,600  the next ship
2028-05-01      11,600   11,600  the next ship
2028-06-01       8,500    8,500  the next ship
2028-07-01       5,500    5,500  the next ship
2028-08-01       2,400    2,400  the next ship


School     Loon
Order      30,000 L, on the ship that's due 2027-08-25
Tank       9,999 of 80,000 L on 2027-08-01
Heat loss  2.50 L a degree-day, plus 0 L a day
Fit        0.0% error, from 366 days of readings
Risk       none seen before the ship, none seen after
CAUTION    under 10 years of weather, so the true risk may be well above the stated one

Winter    In tank  + Order  + Emergency  - Burned  = Left
Typical     9,999   30,000            0    39,000     999
1 in 100    9,999   30,000            0    39,000     999
Hardest     9,999   30,000            0    39,000     999

Raise a warning below these levels, where the risk passes 10%.
Date        Warn below  Typical  To last until
2027-09-01      35,900   36,899  the next ship
2027-10-01      32,900   33,899  the next ship
2027-11-01      29,800   30,799  the next ship
2027-12-01      26,800   27,799  the next ship
2028-01-01      23,700   24,699  the next ship
2028-02-01      20,600   21,599  the next ship
2028-03-01      17,700   18,699  the next ship
2028-04-01      14,600   15,599  the next ship
2028-05-01      11,600   12,599  the next ship
2028-06-01       8,500    9,499  the next ship
2028-07-01       5,500    6,499  the next ship
2028-08-01       2,400    3,399  the next ship


School     Skua
Order      0 L, on the ship that's due 2027-08-25
Tank       40,000 of 80,000 L on 2027-08-01
Heat loss  2.50 L a degree-day, plus 0 L a day
Fit        0.0% error, from 366 days of readings
Risk       none seen before the ship, none seen after
CAUTION    under 10 years of weather, so the true risk may be well above the stated one

Winter    In tank  + Order  + Emergency  - Burned  = Left
Typical    40,000        0            0    39,000   1,000
1 in 100   40,000        0            0    39,000   1,000
Hardest    40,000        0            0    39,000   1,000

Raise a warning below these levels, where the risk passes 10%.
Date        Warn below  Typical  To last until
2027-09-01      35,900   36,900  the next ship
2027-10-01      32,900   33,900  the next ship
2027-11-01      29,800   30,800  the next ship
2027-12-01      26,800   27,800  the next ship
2028-01-01      23,700   24,700  the next ship
2028-02-01      20,600   21,600  the next ship
2028-03-01      17,700   18,700  the next ship
2028-04-01      14,600   15,600  the next ship
2028-05-01      11,600   12,600  the next ship
2028-06-01       8,500    9,500  the next ship
2028-07-01       5,500    6,500  the next ship
2028-08-01       2,400    3,400  the next ship
