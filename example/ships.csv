community,due,late_percent,max_days_late
Cape Tern,2027-08-25,30,35
Sila Bay,2027-09-18,40,45
