Tank check on 2027-07-10, warning above a 10% risk and delivering for 5%
Winters simulated for each school: 1,000 (seed 1)

School  Read on     Level     Risk  Deliver  By
Tern    2027-07-01  4,000  100.00%    1,600  2027-08-10  WARN, CAUTION
Gull    2026-08-26                                       READ THE TANK
Total                                 1,600


School      Tern
Ship        due 2027-08-25
Tank        4,000 of 80,000 L on 2027-07-01
Heat loss   2.50 L a degree-day, plus 0 L a day
Fit         0.0% error, from 366 days of readings
Warn below  5,600 L
Risk        100.00% as it is, none seen with 1,600 L by 2027-08-10
CAUTION     under 10 years of weather, so the true risk may be well above the stated one
