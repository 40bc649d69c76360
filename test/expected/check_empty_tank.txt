Tank check on 2027-08-30, warning above a 10% risk and delivering for 1%
Winters simulated for each school: 1,000 (seed 1)

School  Read on      Level       Risk  Deliver  By
Tern    2027-08-30       0     79.10%      700  2027-08-30  WARN, OVERDUE, CAUTION
Auk     2026-08-31  40,000  none seen        0              OVERDUE, CAUTION
Total                                      700


School      Tern
Ship        due 2027-08-25, overdue
Tank        0 of 80,000 L on 2027-08-30
Heat loss   2.50 L a degree-day, plus 0 L a day
Fit         0.0% error, from 366 days of readings
Warn below  500 L
Risk        79.10% as it is, none seen with 700 L by 2027-08-30
CAUTION     under 10 years of weather, so the true risk may be well above the stated one


School      Auk
Ship        due 2027-08-25, overdue
Tank        40,000 of 80,000 L on 2026-08-31
Heat loss   2.50 L a degree-day, plus 0 L a day
Fit         0.0% error, from 366 days of readings
Warn below  36,900 L
Risk        none seen as it is
CAUTION     under 10 years of weather, so the true risk may be well above the stated one
