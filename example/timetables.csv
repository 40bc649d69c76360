school,from,to,days,opens,closes
Aurora School,08-17,12-18,mon-fri,8,17
Aurora School,01-05,06-04,mon-fri,8,17
Aurora School,10-01,04-30,fri-sat,17,22
Ptarmigan Elementary,08-17,06-04,mon-fri,8,16
Sila Bay High,08-24,06-11,mon-fri,7,18
