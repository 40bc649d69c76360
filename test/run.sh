#!/bin/sh
# Tests the output and exit codes of the built program, $PROGRAM. It runs in an empty folder.
set -eu

# Runs a command, saves what it prints in the files out and err, and checks its exit code.
expect_exit() {
  expected_code=$1
  shift
  code=0
  "$@" > out 2> err || code=$?
  if [ "$code" != "$expected_code" ]; then
    echo "$*: expected exit code $expected_code, but got $code: $(cat err)"
    exit 1
  fi
}

expect_text() {
  grep -qF -- "$2" "$1" || { echo "expected '$2' in $1, but got: $(cat "$1")"; exit 1; }
}

example=$(dirname "$0")/../example

# README.md shows the start of this report.
expect_exit 0 "$PROGRAM" "$example"
diff "$(dirname "$0")/expected/example_orders.txt" out

# A spreadsheet's empty row changes nothing.
mv out usual
cp -R "$example" padded
echo ,,, >> padded/readings.csv
expect_exit 0 "$PROGRAM" padded
diff usual out

# No school's order falls as the tolerance does, or passes its free space.
for risk in 100 50 10 2 1.01 1 0.99 0.1 0.01 0; do
  expect_exit 0 "$PROGRAM" "$example" --risk "$risk" --winters 20001
  tr -d , < out >> all
done
awk '
  $1 == "School" { school = $0 }
  $1 == "Order" { if ($2 + 0 < order[school]) wrong++; order[school] = $2 + 0 }
  $1 == "Tank" { if ($2 + order[school] > $4 + 0) wrong++; seen++ }
  END { exit wrong > 0 || seen != 30 }
' all || { echo "an order fell, or didn't fit its tank"; exit 1; }

# Ptarmigan's tank was filled just after this reading, so an order from it wouldn't fit.
cp -R "$example" stale
awk -F, '
  $1 != "Ptarmigan Elementary" || $2 <= "2026-08-01" { print }
  $1 == "Ptarmigan Elementary" && $2 == "2026-08-01" { print $1 ",2026-08-26,8000," }
' "$example/readings.csv" > stale/readings.csv
expect_exit 1 "$PROGRAM" stale
test ! -s out
expect_text err "readings.csv: line 89: the latest reading may be from before last year's ship, \
which could have come as late as 2026-09-29"

# README.md shows the start of this check.
expect_exit 0 "$PROGRAM" "$example" --check 2027-09-20
head -n 19 out > check
diff - check <<'END'
Tank check on 2027-09-20, warning above a 10% risk and delivering for 1%
Winters simulated for each school: 100,000 (seed 1)

School                Read on      Level       Risk  Deliver  By
Sila Bay High         2027-07-01  19,440     17.09%    5,732  2027-09-20  WARN, AT RISK, OVERDUE, CAUTION
Aurora School         2027-07-01  51,980  none seen        0              OVERDUE, CAUTION
Ptarmigan Elementary  2027-07-01  11,050  none seen        0              OVERDUE, CAUTION
Total                                                  5,732


School      Sila Bay High
Ship        due 2027-09-18, overdue
Tank        19,440 of 190,000 L on 2027-07-01
Heat loss   12.49 L a degree-day, plus 37 L a day
Fit         1.4% error, from 1461 days of readings
Warn below  20,866 L
Risk        17.09% as it is, 1.01% with 5,732 L by 2027-09-20
AT RISK     the tank may be dry already
CAUTION     under 10 years of weather, so the true risk may be well above the stated one
END

# An empty tank is at risk even on the last day that the board gave its ship.
cp -R "$example" empty
echo 'Aurora School,2027-09-29,0,' >> empty/readings.csv
expect_exit 0 "$PROGRAM" empty --check 2027-09-29
grep -q '^Aurora School .* 76.88%  *1,444  2027-09-29  WARN' out || { cat out; exit 1; }

# Ptarmigan's ship has come, and left too little. A due that's last year's mustn't hide that.
cp -R "$example" came
echo 'Ptarmigan Elementary,2027-08-22,20000,12500' >> came/readings.csv
sed '1s/$/,arrived/; 2s/$/,2027-08-20/; 3s/$/,/' "$example/ships.csv" > ships.csv
cp ships.csv came
expect_exit 0 "$PROGRAM" came --check 2027-08-23
grep -q '^Ptarmigan Elementary .* 100.00% .* WARN' out || { cat out; exit 1; }
sed 's/2027-08-25/2026-08-25/' ships.csv > came/ships.csv
expect_exit 1 "$PROGRAM" came --check 2027-08-23
expect_text err "ships.csv: line 2: arrived is 360 days after due, so due may be last year's"

# Until a ship is overdue, a check's risks are those before the ship, which a survey found.
expect_exit 0 "$PROGRAM" "$example" --check 2027-08-25
sed -n 's/^Risk  *\(.*\) as it is.*/\1/p' out > checked
sed -n 's/^Risk  *\(.*\) before the ship.*/\1/p' usual | diff - checked
expect_text checked 6.58%

# Ptarmigan has no room for a 47th lot, which README.md gives as a limit.
expect_exit 0 "$PROGRAM" "$example" --lot 1000
head -n 8 out > orders
diff - orders <<'END'
Fuel orders in liters, tolerating a 1% risk of running short, in lots of 1,000 L
Winters simulated for each school: 100,000 (seed 1)

School                  Order  Free space  Risk before ship  Risk after
Aurora School          76,000     128,020         none seen       0.95%  CAUTION
Ptarmigan Elementary   46,000      46,950         none seen      14.36%  AT RISK, CAUTION
Sila Bay High         148,000     170,560             6.58%       0.84%  AT RISK, CAUTION
Total                 270,000
END

# The lot changes no warning level.
awk '/^20/ { print $1, $2 }' out > levels
awk '/^20/ { print $1, $2 }' usual | diff - levels
expect_text levels '2027-09-01 53,430'

expect_exit 2 "$PROGRAM" missing
expect_text err 'no such file or folder'

expect_exit 0 "$PROGRAM" --help
expect_text out usage
