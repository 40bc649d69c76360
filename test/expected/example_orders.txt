Fuel orders in liters, tolerating a 1% risk of running short
Winters simulated for each school: 100,000 (seed 1)

School                  Order  Free space  Risk before ship  Risk after
Aurora School          75,882     128,020         none seen       1.00%  CAUTION
Ptarmigan Elementary   46,950      46,950         none seen       7.78%  AT RISK, CAUTION
Sila Bay High         147,203     170,560             6.58%       1.00%  AT RISK, CAUTION
Total                 270,035


School     Aurora School
Order      75,882 L, on the ship that's due 2027-08-25
Tank       51,980 of 180,000 L on 2027-07-01
Heat loss  9.10 L a degree-day, plus 22 L a day
Fit        1.6% error, from 1461 days of readings
Risk       none seen before the ship, 1.00% after
CAUTION    under 10 years of weather, so the true risk may be well above the stated one

Winter    In tank  + Order  + Emergency  - Burned  = Left
Typical    51,980   75,882            0   113,836  14,026
1 in 100   51,980   75,882            0   127,862       0
Hardest    51,980   75,882       12,055   139,917       0

Raise a warning below these levels, where the risk passes 10%.
Date        Warn below  Typical  To last until
2027-08-01       5,089   48,403  this ship
2027-09-01     113,439  120,508  the next ship
2027-10-01     107,999  115,443  the next ship
2027-11-01      99,878  107,750  the next ship
2027-12-01      89,167   97,515  the next ship
2028-01-01      75,787   84,837  the next ship
2028-02-01      61,034   70,835  the next ship
2028-03-01      46,972   57,482  the next ship
2028-04-01      32,860   44,056  the next ship
2028-05-01      21,477   33,249  the next ship
2028-06-01      13,586   25,652  the next ship
2028-07-01       8,698   20,893  the next ship
2028-08-01       5,087   17,339  the next ship


School     Ptarmigan Elementary
Order      46,950 L, on the ship that's due 2027-08-25
Tank       11,050 of 58,000 L on 2027-07-01
Heat loss  4.05 L a degree-day, plus 12 L a day
Fit        1.5% error, from 1461 days of readings
Risk       none seen before the ship, 7.78% after
AT RISK    a 1% risk takes 2,486 L more than the free space
CAUTION    under 10 years of weather, so the true risk may be well above the stated one

Winter    In tank  + Order  + Emergency  - Burned  = Left
Typical    11,050   46,950            0    54,221   3,779
1 in 100   11,050   46,950        2,486    60,486       0
Hardest    11,050   46,950        7,908    65,908       0

Raise a warning below these levels, where the risk passes 10%.
Date        Warn below  Typical  To last until
2027-08-01       2,622    9,126  this ship
2027-09-01      53,430   54,103  the next ship
2027-10-01      50,771   51,608  the next ship
2027-11-01      46,949   47,979  the next ship
2027-12-01      41,984   43,222  the next ship
2028-01-01      35,743   37,285  the next ship
2028-02-01      28,946   30,823  the next ship
2028-03-01      22,501   24,684  the next ship
2028-04-01      16,032   18,505  the next ship
2028-05-01      10,778   13,489  the next ship
2028-06-01       7,030    9,861  the next ship
2028-07-01       4,559    7,429  the next ship
2028-08-01       2,622    5,515  the next ship


School     Sila Bay High
Order      147,203 L, on the ship that's due 2027-09-18
Tank       19,440 of 190,000 L on 2027-07-01
Heat loss  12.49 L a degree-day, plus 37 L a day
Fit        1.4% error, from 1461 days of readings
Risk       6.58% before the ship, 1.00% after
AT RISK    the tank may run dry before the ship comes, whatever is ordered
CAUTION    under 10 years of weather, so the true risk may be well above the stated one

Winter    In tank  + Order  + Emergency  - Burned  = Left
Typical    19,440  147,203            0   141,419  25,224
1 in 100   19,440  147,203          441   167,084       0
Hardest    19,440  147,203       20,044   186,687       0

Raise a warning below these levels, where the risk passes 10%.
Date        Warn below  Typical  To last until
2027-08-01      13,791   15,253  this ship
2027-09-01       9,194   10,772  this ship
2027-10-01     138,315  151,509  the next ship
2027-11-01     128,328  142,470  the next ship
2027-12-01     115,450  130,460  the next ship
2028-01-01      98,355  114,435  the next ship
2028-02-01      79,942   97,223  the next ship
2028-03-01      62,914   81,263  the next ship
2028-04-01      46,780   66,127  the next ship
2028-05-01      33,885   53,998  the next ship
2028-06-01      24,099   44,615  the next ship
2028-07-01      18,125   38,853  the next ship
2028-08-01      13,816   34,687  the next ship
2028-09-01       9,226   30,204  the next ship
