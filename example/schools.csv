school,community,tank_liters,day_c,night_c
Aurora School,Cape Tern,180000,21,15
Ptarmigan Elementary,Cape Tern,58000,21,17
Sila Bay High,Sila Bay,190000,20,14
