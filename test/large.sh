#!/bin/sh
# Plans a board larger than any in the Arctic: 200 schools in 50 communities, with 30 years of daily
# weather and monthly readings, and checks its tanks. Then runs the most winters that the program
# allows.
set -eu

awk 'BEGIN {
  split("31 28 31 30 31 30 31 31 30 31 30 31", days_in)
  print "school,community,tank_liters,day_c,night_c" > "schools.csv"
  print "school,from,to,days,opens,closes" > "timetables.csv"
  print "school,date,level_liters,delivered_liters" > "readings.csv"
  print "community,date,mean_c" > "weather.csv"
  print "community,due,late_percent,max_days_late" > "ships.csv"
  for (place = 1; place <= 50; place++) {
    print "C" place ",2027-09-01,30,45" > "ships.csv"
    for (size = 1; size <= 4; size++) {
      print "S" place "-" size ",C" place ",140000,21,15" > "schools.csv"
      print "S" place "-" size ",08-20,06-10,mon-fri,8,17" > "timetables.csv"
    }
    for (count = 0; count < 360; count++) {
      year = 1997 + int((count + 7) / 12)
      month = (count + 7) % 12 + 1
      for (size = 1; size <= 4; size++) {
        printf "S%d-%d,%d-%02d-01,30000,%d\n", place, size, year, month, 3 * size * cold > "readings.csv"
      }
      cold = 0
      for (day = 1; day <= days_in[month]; day++) {
        spell = 0.8 * spell + 10 * (rand() - 0.5)
        celsius = -12 - 18 * cos((month - 2 + day / 30) / 12 * 6.283) + spell
        cold += 17 - celsius
        printf "C%d,%d-%02d-%02d,%.1f\n", place, year, month, day, celsius > "weather.csv"
      }
    }
  }
}'

"$PROGRAM" . > out
test "$(grep -c '^Order' out)" = 200

# The largest school in each community has outgrown its tank, and the smallest hasn't.
test "$(grep -c '^S[0-9]*-4  *110,000  *110,000 .*AT RISK' out)" = 50
test "$(grep -c '^S[0-9]*-1 .* 1.00%$' out)" = 50

# In drums, those tanks have room for 536.
"$PROGRAM" . --lot 205 > out
test "$(tr -d , < out | awk '$1 == "Order" && $2 > 0 && $2 % 205 == 0' | wc -l)" = 200
test "$(grep -c '^S[0-9]*-4  *109,880  *110,000 .*AT RISK' out)" = 50

# If the ship came early and its fuel is nearly gone, every school needs a delivery.
sed '1s/$/,arrived/; 2,$s/$/,2026-10-17/' ships.csv > arrived.csv
mv arrived.csv ships.csv
"$PROGRAM" . --check 2027-07-01 > out
test "$(grep -c '^S[0-9]*-[1-4] .* WARN' out)" = 200
test "$(grep -c '^Risk .* as it is, 1.00% with' out)" = 150
test "$(grep -c '^S[0-9]*-4 .* 110,000  .*WARN, AT RISK$' out)" = 50

mkdir one
cp weather.csv ships.csv one
for sheet in schools timetables readings; do
  grep -E '^(school|S1-1),' $sheet.csv > one/$sheet.csv
done
"$PROGRAM" one --winters 10000000 > out
grep -q '^S1-1 .* 1.00%$' out
"$PROGRAM" one --winters 10000000 --check 2027-07-01 > out
grep -q '^Risk .* as it is, 1.00% with' out
"$PROGRAM" one --winters 10000000 --lot 100000 > out
grep -q '^S1-1  *100,000 .* none seen$' out
"$PROGRAM" one --winters 10000000 --check 2027-07-01 --lot 100000 > out
grep -q '^Risk .* as it is, none seen with 100,000 L' out
