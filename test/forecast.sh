#!/bin/sh
# Runs the built program on long forecasts. Each is given a minute, and needs a second or two.
set -eu

# Forecasts from the end of 2026 in New York, where some piece has to go over its budget.
forecast() {
  code=0
  timeout 60 "$PROGRAM" artworks.csv /dev/null --max-age 1m --zone America/New_York \
    --as-of 2026-12-31 --plan plan.csv "$@" > out || code=$?
  [ "$code" = 4 ] || { echo "expected exit code 4, but got $code"; exit 1; }
}

expect_rows() {
  rows=$(grep -c -- "$2" out) || true
  [ "$rows" = "$1" ] || { echo "$rows rows have '$2', and not $1:"; tail out; exit 1; }
}

# Four sensors have a row for each minute of the week. They alternate between 40 and 60 lux from
# 10:00 to 18:00, and are otherwise dark, so a day costs 400 lux-hours.
awk 'BEGIN {
  print "sensor,days,from,to,lux"
  for (sensor = 0; sensor < 4; sensor++)
    for (at = 0; at < 1440; at++)
      printf "s%d,Mon-Sun,%02d:%02d,%02d:%02d,%d\n", sensor, at / 60, at % 60, (at + 1) / 60,
        (at + 1) % 60, (at >= 600 && at < 1080) ? 40 + at % 2 * 20 : 0
}' > plan.csv

# A thousand pieces are shown for ten years, which have 3,653 days, and can afford all but the last.
awk 'BEGIN {
  print "artwork,sensor,from,to,budget_lux_hours,worst_case_lux"
  for (n = 0; n < 1000; n++) printf "piece%d,s%d,2027-01-01,2036-12-31,1460800,200\n", n, n % 4
}' > artworks.csv
forecast
expect_rows 1000 ' 1,461,200.000  *-400.000  2036-12-31T10:00:00-05:00$'

# One is shown for the 2,912,078 days until the end of 9999.
cat > artworks.csv <<'END'
artwork,sensor,from,to,budget_lux_hours,worst_case_lux
Fresco,s0,2027-01-01,9999-12-31,1164830800,200
END
sed -i '/^s[123],/d' plan.csv
forecast
expect_rows 1 ' 1,164,831,200.000  *-400.000  9999-12-31T10:00:00-05:00$'

# The greatest amounts neither overflow nor lose a digit.
most=9223372036854775.807
cat > artworks.csv <<END
artwork,sensor,from,to,budget_lux_hours,worst_case_lux
Sun,s0,2027-01-01,9999-12-31,$most,$most
END
printf 'sensor,days,from,to,lux\ns0,Fri-Mon,00:00,24:00,%s\n' "$most" > plan.csv
forecast --exact
expect_rows 1 '^Sun  *2,320,633,047,830,974,429,463,736,134,400 .* 2027-01-01T01:00:00-05:00$'
