Tank check on 2028-01-15, warning above a 10% risk and delivering for 100%
Winters simulated for each school: 1,000 (seed 1)

School  Read on      Level       Risk  Deliver  By
Tern    2028-01-15  20,000    100.00%        0  2028-08-02  WARN, CAUTION
Auk     2028-01-15  22,300  none seen        0              CAUTION
Total                                        0


School      Tern
Ship        due 2028-08-25
Tank        20,000 of 80,000 L on 2028-01-15
Heat loss   2.50 L a degree-day, plus 0 L a day
Fit         0.0% error, from 366 days of readings
Warn below  22,300 L
Risk        100.00% as it is, with fuel needed by 2028-08-02
CAUTION     under 10 years of weather, so the true risk may be well above the stated one


School      Auk
Ship        due 2028-08-25
Tank        22,300 of 80,000 L on 2028-01-15
Heat loss   2.50 L a degree-day, plus 0 L a day
Fit         0.0% error, from 366 days of readings
Warn below  22,300 L
Risk        none seen as it is
CAUTION     under 10 years of weather, so the true risk may be well above the stated one
