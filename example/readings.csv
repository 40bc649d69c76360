school,date,level_liters,delivered_liters
Aurora School,2023-07-01,54000,
Aurora School,2023-08-01,50240,
Aurora School,2023-09-01,160370,113700
Aurora School,2023-10-01,156180,
Aurora School,2023-11-01,149440,
Aurora School,2023-12-01,139260,
Aurora School,2024-01-01,125060,
Aurora School,2024-02-01,109580,
Aurora School,2024-03-01,96450,
Aurora School,2024-04-01,81310,
Aurora School,2024-05-01,69220,
Aurora School,2024-06-01,61200,
Aurora School,2024-07-01,56420,
Aurora School,2024-08-01,53700,
Aurora School,2024-09-01,150060,99600
Aurora School,2024-10-01,144410,
Aurora School,2024-11-01,136440,
Aurora School,2024-12-01,126520,
Aurora School,2025-01-01,115280,
Aurora School,2025-02-01,101050,
Aurora School,2025-03-01,88070,
Aurora School,2025-04-01,76170,
Aurora School,2025-05-01,66640,
Aurora School,2025-06-01,59630,
Aurora School,2025-07-01,54960,
Aurora School,2025-08-01,50980,
Aurora School,2025-09-01,156010,108800
Aurora School,2025-10-01,150540,
Aurora School,2025-11-01,142500,
Aurora School,2025-12-01,132010,
Aurora School,2026-01-01,119060,
Aurora School,2026-02-01,105800,
Aurora School,2026-03-01,93310,
Aurora School,2026-04-01,78650,
Aurora School,2026-05-01,66210,
Aurora School,2026-06-01,57910,
Aurora School,2026-07-01,53450,
Aurora School,2026-08-01,50080,
Aurora School,2026-09-01,149180,103700
Aurora School,2026-10-01,143940,
Aurora School,2026-11-01,136870,
Aurora School,2026-12-01,126630,
Aurora School,2027-01-01,114550,
Aurora School,2027-02-01,101060,
Aurora School,2027-03-01,87700,
Aurora School,2027-04-01,75510,
Aurora School,2027-05-01,65340,
Aurora School,2027-06-01,56830,
Aurora School,2027-07-01,51980,
Ptarmigan Elementary,2023-07-01,14500,
Ptarmigan Elementary,2023-08-01,12550,
Ptarmigan Elementary,2023-09-01,57430,47100
Ptarmigan Elementary,2023-10-01,55300,
Ptarmigan Elementary,2023-11-01,51830,
Ptarmigan Elementary,2023-12-01,47150,
Ptarmigan Elementary,2024-01-01,40870,
Ptarmigan Elementary,2024-02-01,34360,
Ptarmigan Elementary,2024-03-01,27850,
Ptarmigan Elementary,2024-04-01,20970,
Ptarmigan Elementary,2024-05-01,16090,
Ptarmigan Elementary,2024-06-01,12350,
Ptarmigan Elementary,2024-07-01,9680,
Ptarmigan Elementary,2024-08-01,8160,
Ptarmigan Elementary,2024-09-01,57480,51000
Ptarmigan Elementary,2024-10-01,54920,
Ptarmigan Elementary,2024-11-01,51240,
Ptarmigan Elementary,2024-12-01,46260,
Ptarmigan Elementary,2025-01-01,40830,
Ptarmigan Elementary,2025-02-01,34500,
Ptarmigan Elementary,2025-03-01,29070,
Ptarmigan Elementary,2025-04-01,23080,
Ptarmigan Elementary,2025-05-01,17940,
Ptarmigan Elementary,2025-06-01,14620,
Ptarmigan Elementary,2025-07-01,12280,
Ptarmigan Elementary,2025-08-01,10200,
Ptarmigan Elementary,2025-09-01,57410,49200
Ptarmigan Elementary,2025-10-01,54760,
Ptarmigan Elementary,2025-11-01,51100,
Ptarmigan Elementary,2025-12-01,46310,
Ptarmigan Elementary,2026-01-01,40620,
Ptarmigan Elementary,2026-02-01,34170,
Ptarmigan Elementary,2026-03-01,28580,
Ptarmigan Elementary,2026-04-01,21560,
Ptarmigan Elementary,2026-05-01,15920,
Ptarmigan Elementary,2026-06-01,12100,
Ptarmigan Elementary,2026-07-01,9750,
Ptarmigan Elementary,2026-08-01,8080,
Ptarmigan Elementary,2026-09-01,57380,51500
Ptarmigan Elementary,2026-10-01,54820,
Ptarmigan Elementary,2026-11-01,51330,
Ptarmigan Elementary,2026-12-01,46620,
Ptarmigan Elementary,2027-01-01,40800,
Ptarmigan Elementary,2027-02-01,34270,
Ptarmigan Elementary,2027-03-01,27920,
Ptarmigan Elementary,2027-04-01,22180,
Ptarmigan Elementary,2027-05-01,17350,
Ptarmigan Elementary,2027-06-01,13500,
Ptarmigan Elementary,2027-07-01,11050,
Sila Bay High,2023-07-01,21500,
Sila Bay High,2023-08-01,17060,
Sila Bay High,2023-09-01,12220,
Sila Bay High,2023-10-01,135710,129900
Sila Bay High,2023-11-01,125050,
Sila Bay High,2023-12-01,113690,
Sila Bay High,2024-01-01,97710,
Sila Bay High,2024-02-01,78740,
Sila Bay High,2024-03-01,63820,
Sila Bay High,2024-04-01,50050,
Sila Bay High,2024-05-01,38030,
Sila Bay High,2024-06-01,28970,
Sila Bay High,2024-07-01,23980,
Sila Bay High,2024-08-01,20750,
Sila Bay High,2024-09-01,16880,
Sila Bay High,2024-10-01,131620,120900
Sila Bay High,2024-11-01,123310,
Sila Bay High,2024-12-01,110070,
Sila Bay High,2025-01-01,95050,
Sila Bay High,2025-02-01,78110,
Sila Bay High,2025-03-01,62610,
Sila Bay High,2025-04-01,48560,
Sila Bay High,2025-05-01,37940,
Sila Bay High,2025-06-01,28490,
Sila Bay High,2025-07-01,22400,
Sila Bay High,2025-08-01,19110,
Sila Bay High,2025-09-01,15510,
Sila Bay High,2025-10-01,134340,125100
Sila Bay High,2025-11-01,125480,
Sila Bay High,2025-12-01,112950,
Sila Bay High,2026-01-01,96310,
Sila Bay High,2026-02-01,81300,
Sila Bay High,2026-03-01,64000,
Sila Bay High,2026-04-01,50350,
Sila Bay High,2026-05-01,36160,
Sila Bay High,2026-06-01,26660,
Sila Bay High,2026-07-01,20990,
Sila Bay High,2026-08-01,15990,
Sila Bay High,2026-09-01,10300,
Sila Bay High,2026-10-01,136710,133800
Sila Bay High,2026-11-01,127200,
Sila Bay High,2026-12-01,115730,
Sila Bay High,2027-01-01,98610,
Sila Bay High,2027-02-01,81000,
Sila Bay High,2027-03-01,64770,
Sila Bay High,2027-04-01,47540,
Sila Bay High,2027-05-01,34350,
Sila Bay High,2027-06-01,25400,
Sila Bay High,2027-07-01,19440,
