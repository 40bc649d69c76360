Fuel orders in liters, tolerating a 1% risk of running short
Winters simulated for each school: 1,000 (seed 1)

School   Order  Free space  Risk before ship  Risk after
Tern    36,600      48,000           100.00%   none seen  AT RISK, CAUTION
Total   36,600


School     Tern
Order      36,600 L, on the ship that's due 2027-08-25
Tank       2,000 of 50,000 L on 2027-07-01
Heat loss  2.50 L a degree-day, plus 0 L a day
Fit        0.0% error, from 364 days of readings
Risk       100.00% before the ship, none seen after
AT RISK    the tank may run dry before the ship comes, whatever is ordered
CAUTION    under 10 years of weather, so the true risk may be well above the stated one
CAUTION    under a year of readings, so the true risk may be well above the stated one

Winter    In tank  + Order  + Emergency  - Burned  = Left
Typical     2,000   36,600        3,500    42,100       0
1 in 100    2,000   36,600        3,500    42,100       0
Hardest     2,000   36,600        3,500    42,100       0

Raise a warning below these levels, where the risk passes 10%.
Date        Warn below  Typical  To last until
2027-08-01       2,400        0  this ship      expect a warning
2027-09-01      35,900   35,900  the next ship
2027-10-01      32,900   32,900  the next ship
2027-11-01      29,800   29,800  the next ship
2027-12-01      26,800   26,800  the next ship
2028-01-01      23,700   23,700  the next ship
2028-02-01      20,600   20,600  the next ship
2028-03-01      17,700   17,700  the next ship
2028-04-01      14,600   14,600  the next ship
2028-05-01      11,600   11,600  the next ship
2028-06-01       8,500    8,500  the next ship
2028-07-01       5,500    5,500  the next ship
2028-08-01       2,400    2,400  the next ship
