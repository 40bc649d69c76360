Tank check on 2028-03-01, warning above a 10% risk and delivering for 1%
Winters simulated for each school: 1,000 (seed 1)

School  Read on      Level     Risk  Deliver  By
Tern    2028-03-01  10,000  100.00%    7,700  2028-06-09  WARN, CAUTION
Total                                  7,700


School      Tern
Ship        due 2028-08-25
Tank        10,000 of 80,000 L on 2028-03-01
Heat loss   2.50 L a degree-day, plus 0 L a day
Fit         0.0% error, from 366 days of readings
Warn below  17,700 L
Risk        100.00% as it is, none seen with 7,700 L by 2028-06-09
CAUTION     under 10 years of weather, so the true risk may be well above the stated one
