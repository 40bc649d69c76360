Tank check on 2027-08-28, warning above a 20% risk and delivering for 1%
Winters simulated for each school: 1,000 (seed 1)

School  Read on      Level       Risk  Deliver  By
Tern    2027-08-26     150    100.00%      700  2027-08-28  WARN, AT RISK, OVERDUE, CAUTION
Loon    2027-08-23  30,000    100.00%    6,800  2028-06-18  WARN, CAUTION
Auk     2027-08-28   5,000  none seen        0              OVERDUE, CAUTION
Total                                    7,500


School      Tern
Ship        due 2027-08-25, overdue
Tank        150 of 80,000 L on 2027-08-26
Heat loss   2.50 L a degree-day, plus 0 L a day
Fit         0.0% error, from 366 days of readings
Warn below  600 L
Risk        100.00% as it is, 100.00% with 700 L by 2027-08-28
AT RISK     the tank may be dry already
CAUTION     under 10 years of weather, so the true risk may be well above the stated one


School      Loon
Ship        due 2028-08-25
Tank        30,000 of 80,000 L on 2027-08-23
Heat loss   2.50 L a degree-day, plus 0 L a day
Fit         0.0% error, from 366 days of readings
Warn below  36,800 L
Risk        100.00% as it is, none seen with 6,800 L by 2028-06-18
CAUTION     under 10 years of weather, so the true risk may be well above the stated one


School      Auk
Ship        due 2027-08-25, overdue
Tank        5,000 of 80,000 L on 2027-08-28
Heat loss   2.50 L a degree-day, plus 0 L a day
Fit         0.0% error, from 366 days of readings
Warn below  400 L
Risk        none seen as it is
CAUTION     under 10 years of weather, so the true risk may be well above the stated one
