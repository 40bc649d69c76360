Tank check on 2027-08-25, warning above a 10% risk and delivering for 1%
Winters simulated for each school: 1,000 (seed 1)

School  Read on     Level       Risk  Deliver  By
Tern    2027-08-25      0  none seen        0      CAUTION
Total                                       0


School      Tern
Ship        due 2027-08-25
Tank        0 of 80,000 L on 2027-08-25
Heat loss   2.50 L a degree-day, plus 0 L a day
Fit         0.0% error, from 366 days of readings
Warn below  0 L
Risk        none seen as it is
CAUTION     under 10 years of weather, so the true risk may be well above the stated one
