Tank check on 2028-01-15, warning above a 10% risk and delivering for 1%, in lots of 205 L
Winters simulated for each school: 1,000 (seed 1)

School  Read on      Level       Risk  Deliver  By
Tern    2028-01-15  20,000    100.00%    2,460  2028-08-02  WARN, CAUTION
Eider   2028-01-15  20,250    100.00%    2,050  2028-08-04  WARN, CAUTION
Loon    2028-01-15  22,299    100.00%      205  2028-08-24  WARN, CAUTION
Auk     2028-01-15  22,300  none seen        0              CAUTION
Gull    2027-08-27                                          READ THE TANK
Total                                    4,715


School      Tern
Ship        due 2028-08-25
Tank        20,000 of 80,000 L on 2028-01-15
Heat loss   2.50 L a degree-day, plus 0 L a day
Fit         0.0% error, from 366 days of readings
Warn below  22,300 L
Risk        100.00% as it is, none seen with 2,460 L by 2028-08-02
CAUTION     under 10 years of weather, so the true risk may be well above the stated one


School      Eider
Ship        due 2028-08-25
Tank        20,250 of 80,000 L on 2028-01-15
Heat loss   2.50 L a degree-day, plus 0 L a day
Fit         0.0% error, from 366 days of readings
Warn below  22,300 L
Risk        100.00% as it is, none seen with 2,050 L by 2028-08-04
CAUTION     under 10 years of weather, so the true risk may be well above the stated one


School      Loon
Ship        due 2028-08-25
Tank        22,299 of 80,000 L on 2028-01-15
Heat loss   2.50 L a degree-day, plus 0 L a day
Fit         0.0% error, from 366 days of readings
Warn below  22,300 L
Risk        100.00% as it is, none seen with 205 L by 2028-08-24
CAUTION     under 10 years of weather, so the true risk may be well above the stated one


School      Auk
Ship        due 2028-08-25
Tank        22,300 of 80,000 L on 2028-01-15
Heat loss   2.50 L a degree-day, plus 0 L a day
Fit         0.0% error, from 366 days of readings
Warn below  22,300 L
Risk        none seen as it is
CAUTION     under 10 years of weather, so the true risk may be well above the stated one
