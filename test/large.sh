#!/bin/sh
# Runs the built program on a year of readings, one a minute from four sensors, for 1,000 artworks.
set -eu

# Each sensor reads 50 lux, and is silent for the last hour of every day. The newest come first.
awk 'BEGIN {
  split("31 28 31 30 31 30 31 31 30 31 30 31", days)
  print "time,sensor,lux"
  for (month = 12; month >= 1; month--)
    for (day = days[month]; day >= 1; day--)
      for (minute = 23 * 60 - 1; minute >= 0; minute--)
        for (sensor = 0; sensor < 4; sensor++)
          printf "2027-%02d-%02dT%02d:%02d:00Z,s%d,50\n", month, day, minute / 60, minute % 60, sensor
}' > readings.csv

awk 'BEGIN {
  print "artwork,sensor,from,to,budget_lux_hours,worst_case_lux"
  for (n = 0; n < 1000; n++) printf "piece%d,s%d,2027-01-01,2027-12-31,492750,200\n", n, n % 4
}' > artworks.csv

# 365 days of 23 hours at 50 lux and one at 200 use up the budget exactly.
"$PROGRAM" artworks.csv readings.csv --max-age 1m --zone UTC > out
rows=$(grep -c '492,750.000  419,750.000  73,000.000      0.000        15d 5h  ok$' out)
[ "$rows" = 1000 ] || { echo "only $rows rows are right:"; head out; exit 1; }

# The same year on a logger's clock in Tokyo gives the same report.
sed 's/T/ /; s/Z//' readings.csv > export.csv
"$PROGRAM" artworks.csv export.csv --max-age 1m --zone Asia/Tokyo | cmp - out

# Each of 100,000 sensors that no artwork uses gets one warning, in order.
awk 'BEGIN {
  print "time,sensor,lux"
  for (n = 0; n < 200000; n++) printf "2027-01-01T00:00:00Z,spare%d,50\n", n % 100000
}' > spares.csv
sed 1d spares.csv | cut -d, -f2 | LC_ALL=C sort -u |
  sed 's/.*/- Sensor & has readings, but no artwork uses it/' > expected
code=0
"$PROGRAM" artworks.csv spares.csv --max-age 1m --zone UTC > out || code=$?
[ "$code" = 1 ] || { echo "expected exit code 1, but got $code"; exit 1; }
grep '^- Sensor ' out | cmp - expected

# The greatest amounts, for all the time that can be written, neither overflow nor lose a digit.
cat > artworks.csv <<'END'
artwork,sensor,from,to,budget_lux_hours,worst_case_lux
Sun,none,0000-01-01,9999-12-31,9223372036854775.807,9223372036854775.807
END
code=0
"$PROGRAM" artworks.csv /dev/null --max-age 1s --zone UTC --exact > out || code=$?
[ "$code" = 1 ] || { echo "expected exit code 1, but got $code"; exit 1; }
grep -qF ' 2,910,615,086,451,683,911,122,602,640,000 ' out || { cat out; exit 1; }
