# lightbudget

Light fades artworks, and the damage adds up, so a conservator gives each piece a budget in lux-hours,
which is brightness multiplied by time. This command reads your light sensors' logs, and tells you how
much of each budget is left. Where readings are missing, it assumes the worst, so a dead sensor never
passes for a dark room. If you give it a lighting plan, it also tells you when each piece has to come
down.

## Check the budgets
Run `stet build` in this folder, which writes tmp/main. That program needs two CSV files, and
example/ has one of each. The first says when each artwork is on display, which sensor watches it, what
its budget is, and the brightest light that could fall on it, which is called its worst case:

    $ cat example/artworks.csv
    artwork,sensor,from,to,budget_lux_hours,worst_case_lux
    Harbor watercolor,east,2027-01-04T09:00:00Z,2027-01-04T17:00:00Z,1000,200
    Silk robe,west,2027-01-04T09:00:00Z,2027-01-04T17:00:00Z,1000,150
    City map,vault,2027-01-04,2027-01-04,1500,50

The second has the sensors' readings, which may be at any times and in any order:

    $ cat example/readings.csv
    time,sensor,lux
    2027-01-04T08:30:00Z,east,40
    2027-01-04T10:00:00Z,east,50
    2027-01-04T11:30:00Z,east,55.5
    2027-01-04T11:30:00Z,east,48
    2027-01-04T14:00:00Z,east,50
    2027-01-04T15:10:00Z,east,45
    2027-01-04T09:00:00Z,west,30
    2027-01-04T10:00:00Z,west,160

A reading holds until that sensor's next one, but for no longer than the age limit, which you set with
`--max-age`. The map's display is given in dates, so the command also needs the museum's time zone:

    $ tmp/main example/artworks.csv example/readings.csv --max-age 2h --zone UTC
    Light exposure in lux-hours

    Artwork               Budget  Measured    Assumed  Remaining  Missing time  Status
    Harbor watercolor  1,000.000   366.834    100.000    533.166           30m  ok
    Silk robe          1,000.000   350.000    750.000   -100.000            5h  OVER
    City map           1,500.000     0.000  1,200.000    300.000            1d  ok

    Over budget: 1 of 3

    Warnings
    - Harbor watercolor: sensor east gave conflicting readings once, at 2027-01-04T11:30:00Z; the brightest was used
    - Silk robe: sensor west read 160 lux at 2027-01-04T10:00:00Z, which is above the worst case
    - City map: sensor vault has no readings at all

"Measured" is the light from the readings. Any display time that no reading covers is "Missing time",
and "Assumed" is what that costs at the worst case. The robe's last reading held only until noon, so its
last five hours were charged at 150 lux, which put it over its budget. A piece that has used exactly its
budget isn't over. The warnings point to readings that you should look into, and give times in UTC.

## Forecast when a piece has to come down
A plan says how bright you intend each sensor's light to be:

    $ cat example/plan.csv
    sensor,days,from,to,lux
    east,Mon-Fri,09:00,17:00,30
    west,Mon-Fri,09:00,17:00,150
    vault,Mon-Sun,00:00,18:00,0

Give it with `--plan`, and use `--as-of` to say where the readings stop counting and the plan takes over:

    $ tmp/main example/artworks.csv example/readings.csv --max-age 2h --zone UTC --as-of 2027-01-04T10:00:00Z --plan example/plan.csv
    As of 2027-01-04T10:00:00Z: later display time isn't counted.
    Light exposure in lux-hours

    Artwork               Budget  Measured  Assumed  Remaining  Missing time  Status
    Harbor watercolor  1,000.000    40.000    0.000    960.000          none  ok
    Silk robe          1,000.000    30.000    0.000    970.000          none  ok
    City map           1,500.000     0.000  500.000  1,000.000           10h  ok

    Over budget: 0 of 3

    Forecast

    Artwork              To come  Remaining at end  Take down by
    Harbor watercolor    210.000           750.000  no need
    Silk robe          1,050.000           -80.000  2027-01-04T16:28:00Z
    City map             300.000           700.000  no need

    Over budget by the end: 1 of 3

    Warnings
    - City map: sensor vault has no readings at all
    - Harbor watercolor: sensor east measured 10.000 more than planned in the last 7 days
    - City map: sensor vault has no plan for 6h; the worst case was used

Each second to come costs the plan's light for that display's sensor, or the display's worst case if
no row covers it. Readings play no part in that. "Take down by" is the start of the first second that
puts the piece above its budget, in the museum's time. It's `already over` for a piece that's over now,
which the count below the table includes. If readings from before `--as-of` arrive late, they can move
that time, so forecast again.

The plan's two warnings are only for a sensor under which the piece has display time to come. One gives
the piece's time that no row covers. The other compares the measured and planned totals for the seconds
that have both, in the 168 hours before `--as-of`, whether or not anything was on display.

## Options and exit codes
| Option | Meaning |
|-|-|
| `--max-age TIME` | This is how long a reading may hold, such as `90s`, `15m` or `2h`. It's required. |
| `--zone NAME` | This is the museum's time zone, as the IANA database names it, such as `America/Los_Angeles` or `UTC`. Without it, a plain date in the artworks or in `--as-of` is refused, and so is a reading's time with no zone. |
| `--as-of WHEN` | This counts display time only up to a timestamp, or to the end of a date. Without it, the rest of a display that's still running is charged as missing. |
| `--plan FILE` | This forecasts the display time that `--as-of` leaves out. It needs `--as-of` and `--zone`. |
| `--exact` | This prints whole millilux-seconds, which are thousandths of a lux lasting one second. Without it, exposure is rounded up and the remainder down, so a row may not add up in its last digit. |

The command exits with 1 if any piece is over its budget, else with 4 if the plan will put one over, and
else with 0. It exits with 2 for bad input, and with 3 if the report couldn't be written.

## Writing your own files
All three kinds are CSV in UTF-8, with a header. Columns may come in any order, and others are ignored,
though no two may have the same name. Amounts have at most three decimal places. Timestamps have whole
seconds and a zone, as in `2027-03-01T09:30:00Z` or `2027-03-01T09:30:00-05:00`.

**Artworks** has the columns `artwork,sensor,from,to,budget_lux_hours,worst_case_lux`. `from` and
`to` are timestamps or dates. A date is a whole day in the zone that `--zone` names, from its first
instant to the first of the next day, so it may have 23 or 25 hours. The `to` day is included. For a
piece that's shown several times or moved, add rows with the same name and budget, and times that
don't overlap. They share the one budget. The worst case has to be at least 0.001, though a budget or
a reading may be 0.

**Readings** has the columns `time,sensor,lux`. Give as many files as you like, in any order. If a
sensor has different readings for the same second, the brightest is used. Here alone, a `time` may leave
off its zone, with a `T` or a space after the date, as a logger's export does:

    time,sensor,lux
    2027-03-01 10:00:00,east,50
    2027-03-01 18:00:00,east,0

That's the time on the museum's clock, in the zone that `--zone` names. A time with a `Z` or an offset
keeps it, and a file or a sensor may have both kinds.

**The plan** has the columns `sensor,days,from,to,lux`. The sensor has to be one that an artwork names.
`days` is one of `Mon Tue Wed Thu Fri Sat Sun`, a range of them, which may wrap (`Fri-Mon`), or one
date. `from` and `to` are `HH:MM`, and `to` has to be later, up to `24:00`. A row covers each second in
which the museum's clock shows one of its days, at or after `from` and before `to`. So an hour that the
clocks repeat counts twice, and a skipped one never. Where rows overlap, the brightest counts. For dark
hours, give a row with a `lux` of 0.

**Names** have to be spelled the same way each time. A display whose sensor has no readings is charged
at the worst case, with a warning. A sensor that has readings, but that no row of artworks names, changes
no total and no exit code. It may be a slip, so each gets a warning, after all the others and in the
order of the names' Unicode code points:

    - Sensor eats has readings, but no artwork uses it

A sensor that any row names gets none, whatever that row's dates or `--as-of`.

## What you can rely on
Stet proves a rule for every possible input, while a test tries only some. These rules are proved:
- **A dead sensor never passes for a dark room.** Each second on display is charged exactly once, by the
  reading that holds or else at the worst case.
- **The verdict is exact.** A piece is over budget just when its exact total is above its budget, and
  the first table's rounding never makes it look safer.
- **No row is lost.** If a file is accepted, each of its rows reaches the piece or sensor that it names.
- **The order of the readings doesn't matter,** and nor does repeating them or splitting them between
  files.
- **A piece that comes down on time is within its budget,** if the light goes as forecast and the charge
  before `--as-of` stays the same.

The steps at either end are only tested: reading the options and the text of each cell, catching a
retyped name or a file that was cut short, and printing the report. The last section has the whole list.

## Rare cases and limits

### Files
The last line needs a line ending, since a file that was cut short in the middle of `150` would
otherwise read as 1 lux. A file that has lost whole lines from its end can't be told from a shorter one.

**One row is one line.** A cell that holds a line feed or a carriage return is refused, in the header
and in ignored columns too, since ditto marks (`"`) on two lines would otherwise join their rows. **That
refuses a real note of two lines,** so put it on one. Quoted commas, doubled quotes and Windows line
endings all work.

A file with a byte that isn't UTF-8 is refused, but the message gives no line.

### Names
Two artworks, or two sensors anywhere in the artworks and the readings, are refused if their names differ
only in any mix of letter case, straight or curly apostrophes and quotation marks, invisible characters,
the kind or number of spaces between words, and how an accent is encoded.

**No other slip is caught.** `Rose` and `Rosé` are two pieces with two budgets. So are names that differ
in a dash (`-` and `–`), an ellipsis (`...` and `…`), or in `´` or an ʻokina for an apostrophe, and names
with a Latin letter and its Cyrillic twin, or in capitals that drop an accent.

A name also needs a visible letter or digit, in any script, so a ditto mark such as `"` or `〃` is
refused. **A word such as `ditto` is still a name,** and gets a budget of its own.

### Time zones
**Give `--zone` the name of a place,** such as `America/New_York`. `EST` is accepted but has no summer
time, and `Etc/GMT-5` is five hours ahead of UTC, not behind it.

**The hour that repeats when the clocks go back needs its offsets.** In New York,
`2027-11-07 01:30:00` comes twice, and a wrong guess could hide an hour's light, so it's refused. Add
`-04:00` to that hour's rows from before the change, and `-05:00` to those from after it. The message
gives both forms. A time that's skipped when the clocks go forward is refused too, since it means that
the logger wasn't following the clock in that zone.

The zones' rules are built into the program. If a country changes its own, build it again with a Stet
that has the new ones.

### The forecast
A plan is only compared with the last week's readings. So once the readings are a week old, a plan that's
too hopeful gets no warning.

You can paste "Take down by" into `to` or `--as-of`, with two limits:
- If it's the very start of a display, remove that row instead, since a `to` that equals its `from` is
  refused.
- If it falls in the year 10000 in UTC, as the last hours of 9999 do west of Greenwich, both refuse it.

### Speed
A year of readings, one a minute from four sensors, takes under a second and about 90 MB for a few
artworks, and about 7 seconds for 1,000 that are shown all year. For 1,000 pieces, expect up to a minute
for ten years of such readings, or for a year with a conflict every minute. A forecast takes about 0.2
seconds for 1,000 pieces that are shown for ten years, and 0.1 for each piece that's shown until 9999.

## What is proved and what is only tested
Run `stet prove --thorough` to check the proofs, and `stet test --thorough --scripts` to run the tests.

The proofs take rows and cells as Stet's CSV library defines them, and dates and zones as its time
libraries do. Each rule below also relies on the steps that are listed under "Only tested".

**Proved, for every file that's accepted:**
- No cell holds a line feed or a carriage return, in the header or in any row.
- No row is skipped. Each reading reaches the sensor with exactly the name in its row, and a sensor
  gets no others.
- Each row of artworks becomes one display of the piece with exactly that name, with the row's own
  sensor, times and worst case. A name is listed once, with the budget that all of its rows give.
- Each row of the plan reaches the forecast, with its own sensor, days, times and light.
- A date in the years 1 to 9997 runs from the first moment of that day in the `--zone` to the first
  moment of the next. With no `--zone`, no date is accepted.
- A reading's time that has a zone keeps it. One that has none is only accepted with `--zone`.
- In the years 1 to 9998, a time with no zone means the one second at which the museum's clock shows
  it. It's refused if the clock shows it twice or never. A leap second counts as the second after it.

**Proved, for all readings and displays:**
- Each second on display is charged once: at the latest reading if that's younger than the age limit
  (the brightest, in a tie), and otherwise at the worst case. The totals are the sums of those charges.
- A display costs the full worst case if there's no reading during it, and none within the age limit
  before it.
- Missing time never costs nothing: each second of it is charged at least one millilux-second.
- If the real light never exceeded the reading that held, or the worst case when none did, the total
  is at least the light that really fell.
- Shuffling readings, repeating them or splitting them between files can't change the totals, the
  warnings or the verdict.
- A piece is over budget exactly when its exact total is above its budget.
- The figures for the first table are rounded toward caution, by less than one in the last digit.
  "Remaining" is negative just when a piece is over.
- Every piece that was read is judged, with the age limit that was given. Only `--as-of` can take
  away any of its display time, and it keeps exactly the seconds before that time.
- The search for warnings finds every conflict at a reading that holds during a display, and no other.
  It also finds the brightest such reading that's above its display's worst case.
- Each sensor that has readings is named by an artwork, or has its warning in the list to be printed.
- Once the report is written, the exit code is 1 if any piece is over budget, else 4 if the forecast
  puts one over, and otherwise 0. If it can't be written, the code is 3. If any file is refused, it's
  2, and no report is printed.

**Proved, for all plans:**
- Each display second from `--as-of` on costs the sensor's brightest row for what the museum's clock
  then shows, or the worst case if there's none. "To come" is their sum, whatever the order of the rows.
- "Take down by" is the first second that puts the piece above its budget. It's `already over` just
  when the piece is over now, and `no need` just when it ends within its budget.
- A piece that comes down at that time is within its budget, and a second later it's over. This needs
  each second to come to be charged what was forecast, and the charge before `--as-of` to stay the
  same.
- A plan never changes what's been charged, or which pieces are over budget now.

**Only tested:**
- The options are read rightly, the zone is found by its name, the right files are opened, and all of
  their readings are passed on to be charged.
- A cell is taken for the right amount, timestamp, clock time, days or time of day. That includes which
  leap seconds are accepted, dates and clock times outside the years above, and that `from` takes a
  day's start and `to` its end.
- A good file is accepted.
- Each line that isn't blank is then the header or exactly one row, and a refusal names the right line.
- A file is refused if it's cut off within a line, or if a plan has an unknown sensor or a row that ends
  when it begins.
- Names are refused if they're too close, or have no visible letter or digit. To the proofs, two
  spellings are two pieces with two budgets, or two sensors.
- The search for warnings is given the right displays. A silent sensor has its warning, and a plan has
  its two. Only an unused sensor is warned of as one, just once and in order.
- All the printed text is right, including the order of the pieces, and the forecast's table with its
  rounding and its times.

One test compares every byte of the report, and the exit code, with a slow model. It generates up to
three pieces that move between sensors, dates and zones, `--as-of`, plans, exact and rounded figures,
and readings, with or without a zone, that are shuffled, repeated and split between files. Three others
draw zones from the whole database, and times around a change of the clocks. One checks the seconds that
are charged, one reads back what a logger's clock shows, and one pastes "Take down by" into `to` and
`--as-of`, with readings that follow the plan.

**Checked at run time:** totals have 128 bits, and an overflow would stop the program. A test shows
that the greatest brightness fits for all of the years 0 to 9999. That no input crashes the program
isn't proved, but is tested on damaged files.
