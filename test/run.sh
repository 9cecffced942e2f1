#!/bin/sh
# Tests the output and exit codes of the built program, $PROGRAM. It runs in an empty folder.
set -eu

# Runs a command, saves what it prints in the files out and err, and checks its exit code.
expect_exit() {
  expected_code=$1
  shift
  code=0
  "$@" > out 2> err || code=$?
  if [ "$code" != "$expected_code" ]; then
    echo "$*: expected exit code $expected_code, but got $code: $(cat err)"
    exit 1
  fi
}

expect_text() {
  grep -qF -- "$2" "$1" || { echo "expected '$2' in $1, but got: $(cat "$1")"; exit 1; }
}

cat > artworks.csv <<'END'
artwork,sensor,from,to,budget_lux_hours,worst_case_lux
Print,hall,2027-03-01,2027-03-01,1200,50
END

# A silent sensor costs 24 hours at 50 lux, which is exactly the budget.
: > readings.csv
expect_exit 0 "$PROGRAM" artworks.csv readings.csv --max-age 1s --zone UTC
expect_text out 'Print    1,200.000     0.000  1,200.000      0.000            1d  ok'

# One more millilux for one second is too much. This reading comes through a pipe.
printf 'time,sensor,lux\n2027-03-01T12:00:00Z,hall,50.001\n' |
  expect_exit 1 "$PROGRAM" artworks.csv /dev/stdin --max-age 1s --zone UTC --exact
expect_text out 'Print    4,320,000,000    50,001  4,319,950,000         -1   23h 59m 59s  OVER'

# The machine's own zone never stands in for the museum's.
expect_exit 2 env TZ=America/Los_Angeles "$PROGRAM" artworks.csv readings.csv --max-age 1s
expect_text err 'give --zone'

# Nor does it for a logger's clock. In New York, this reading holds for the display's last hour.
printf 'time,sensor,lux\n2027-03-01 23:00:00,hall,0\n' > export.csv
cat > stamped.csv <<'END'
artwork,sensor,from,to,budget_lux_hours,worst_case_lux
Print,hall,2027-03-01T05:00:00Z,2027-03-02T05:00:00Z,1200,50
END
for machine in UTC0 JST-9 America/Los_Angeles; do
  export TZ=$machine
  expect_exit 0 "$PROGRAM" stamped.csv export.csv --max-age 2h --zone America/New_York
  expect_text out 'Print    1,200.000     0.000  1,150.000     50.000           23h  ok'
  expect_exit 2 "$PROGRAM" stamped.csv export.csv --max-age 2h
  expect_text err 'export.csv:2: time is "2027-03-01 23:00:00", but has no Z or offset, so give --zone'
done
unset TZ

expect_exit 2 "$PROGRAM" artworks.csv missing --max-age 1s --zone UTC
expect_text err 'no such file or folder'

expect_exit 0 "$PROGRAM" --help
expect_text out usage
