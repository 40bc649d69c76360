Tank check on 2028-01-15, warning above a 10% risk and delivering for 1%
Winters simulated for each school: 1,000 (seed 1)

School  Read on      Level       Risk  Deliver  By
Tern    2028-01-15  15,000    100.00%    5,000  2028-06-13  WARN, AT RISK, CAUTION
Eider   2028-01-01  16,400    100.00%    7,300  2028-06-13  WARN, CAUTION
Brant   2028-01-15  20,000    100.00%        0  2028-08-02  WARN, AT RISK, CAUTION
Loon    2028-01-15  22,299    100.00%        1  2028-08-24  WARN, CAUTION
Auk     2028-01-15  22,300  none seen        0              CAUTION
Gull    2027-08-27                                          READ THE TANK
Skua    2027-08-28  40,000  none seen        0              CAUTION
Total                                   12,301


School      Tern
Ship        due 2028-08-25
Tank        15,000 of 20,000 L on 2028-01-15
Heat loss   2.50 L a degree-day, plus 0 L a day
Fit         0.0% error, from 366 days of readings
Warn below  22,300 L
Risk        100.00% as it is, 100.00% with 5,000 L by 2028-06-13
AT RISK     a 1% risk takes 2,300 L more than the free space
CAUTION     under 10 years of weather, so the true risk may be well above the stated one


School      Eider
Ship        due 2028-08-25
Tank        16,400 of 80,000 L on 2028-01-01
Heat loss   2.50 L a degree-day, plus 0 L a day
Fit         0.0% error, from 366 days of readings
Warn below  23,700 L
Risk        100.00% as it is, none seen with 7,300 L by 2028-06-13
CAUTION     under 10 years of weather, so the true risk may be well above the stated one


School      Brant
Ship        due 2028-08-25
Tank        20,000 of 20,000 L on 2028-01-15
Heat loss   2.50 L a degree-day, plus 0 L a day
Fit         0.0% error, from 366 days of readings
Warn below  22,300 L
Risk        100.00% as it is, with fuel needed by 2028-08-02
AT RISK     a 1% risk takes 2,300 L more than the free space
CAUTION     under 10 years of weather, so the true risk may be well above the stated one


School      Loon
Ship        due 2028-08-25
Tank        22,299 of 80,000 L on 2028-01-15
Heat loss   2.50 L a degree-day, plus 0 L a day
Fit         0.0% error, from 366 days of readings
Warn below  22,300 L
Risk        100.00% as it is, none seen with 1 L by 2028-08-24
CAUTION     under 10 years of weather, so the true risk may be well above the stated one


School      Auk
Ship        due 2028-08-25
Tank        22,300 of 80,000 L on 2028-01-15
Heat loss   2.50 L a degree-day, plus 0 L a day
Fit         0.0% error, from 366 days of readings
Warn below  22,300 L
Risk        none seen as it is
CAUTION     under 10 years of weather, so the true risk may be well above the stated one


School      Skua
Ship        due 2028-08-25
Tank        40,000 of 80,000 L on 2027-08-28
Heat loss   2.50 L a degree-day, plus 0 L a day
Fit         0.0% error, from 366 days of readings
Warn below  36,300 L
Risk        none seen as it is
CAUTION     under 10 years of weather, so the true risk may be well above the stated one
