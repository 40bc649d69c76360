Fuel orders in liters, tolerating a 1% risk of running short, in lots of 2,000 L
Winters simulated for each school: 999 (seed 2)
That's too few to measure so small a risk, so the true risk may be well above it.

School   Order  Free space  Risk before ship  Risk after
Tern    20,000      20,500         none seen     100.00%  AT RISK, CAUTION
Total   20,000


School     Tern
Order      20,000 L, on the ship that's due 2027-08-25
Tank       10,000 of 30,500 L on 2027-08-01
Heat loss  2.50 L a degree-day, plus 0 L a day
Fit        0.0% error, from 366 days of readings
Risk       none seen before the ship, 100.00% after
AT RISK    a 1% risk takes 9,500 L more than the free space
CAUTION    under 10 years of weather, so the true risk may be well above the stated one

Winter    In tank  + Order  + Emergency  - Burned  = Left
Typical    10,000   20,000        9,000    39,000       0
1 in 100   10,000   20,000        9,000    39,000       0
Hardest    10,000   20,000        9,000    39,000       0

Raise a warning below these levels, where the risk passes 10%.
Date        Warn below  Typical  To last until
2027-09-01      35,900   26,900  the next ship  even a full tank is too low
2027-10-01      32,900   23,900  the next ship  even a full tank is too low
2027-11-01      29,800   20,800  the next ship  expect a warning
2027-12-01      26,800   17,800  the next ship  expect a warning
2028-01-01      23,700   14,700  the next ship  expect a warning
2028-02-01      20,600   11,600  the next ship  expect a warning
2028-03-01      17,700    8,700  the next ship  expect a warning
2028-04-01      14,600    5,600  the next ship  expect a warning
2028-05-01      11,600    2,600  the next ship  expect a warning
2028-06-01       8,500        0  the next ship  expect a warning
2028-07-01       5,500        0  the next ship  expect a warning
2028-08-01       2,400        0  the next ship  expect a warning
