Tank check on 2028-01-15, warning above a 10% risk and delivering for 50%, in lots of 1,000 L
Winters simulated for each school: 1,000 (seed 1)

School  Read on      Level     Risk  Deliver  By
Tern    2028-01-15  20,000  100.00%    3,000  2028-08-02  WARN, CAUTION
Total                                  3,000


School      Tern
Ship        due 2028-08-25
Tank        20,000 of 80,000 L on 2028-01-15
Heat loss   2.50 L a degree-day, plus 0 L a day
Fit         0.0% error, from 366 days of readings
Warn below  22,400 L
Risk        100.00% as it is, none seen with 3,000 L by 2028-08-02
CAUTION     under 10 years of weather, so the true risk may be well above the stated one
