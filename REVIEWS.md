# Reviews

Bugs 1 and 2 have since been fixed, and so have the owner's points 1, 2 and 8. Point 5 is settled: such
a time stays refused.

## 2027-01-06, at b47eb3d: one bug

### What was tried, on the built program
- 2,000 runs against a separate model in Python, around changes of the clocks in 16 zones, with clock
  times, dates, moves, `--as-of`, plans, and shuffled, repeated and split readings. Totals, take-down
  times, the plan's warnings and exit codes all agreed.
- Odd times, amounts, names, options and plan rows; leap seconds; the years 0 and 9999; stray quotes,
  other line endings and encodings; files cut short, joined, linked, given twice and piped; a full disk.
- 20,000 damaged files, with no crash. A forecast in every zone. A year of readings for 1,000 pieces.

### Bug 1: an invisible control character in a name loses a reading, or gives a second budget
README.md says that two names are refused if they differ only in invisible characters, and so does
rule 8 of NOTES.md. With a control character they're accepted, and a piece that's over budget passes.

    A='artwork,sensor,from,to,budget_lux_hours,worst_case_lux\n'
    printf "${A}Print,east,2027-03-01T10:00:00Z,2027-03-01T12:00:00Z,100,200\n" > art.csv
    printf 'time,sensor,lux\n2027-03-01T10:00:00Z,east,0\n2027-03-01T10:30:00Z,east\000,150\n' > lux.csv
    tmp/main art.csv lux.csv --max-age 2h

- **Right answer:** exit code 2 at `lux.csv:3`, as for a zero-width space or a soft hyphen in that
  place. `cat` shows `east` in both rows, and without the NUL the piece is `OVER`, at 225 of 100.
- **What it did:** `Print  100.000  0.000  0.000  100.000  none  ok`, with no warning and exit code 0.
  The 150 lux is dropped, and the 0 goes on holding.

The same goes for artworks:

    printf "${A}Robe,east,2027-03-01,2027-03-01,1500,50\nRobe\002,east,2027-03-02,2027-03-02,1500,50\n" > art.csv
    tmp/main art.csv /dev/null --max-age 2h --zone UTC

- **Right answer:** exit code 2 at `art.csv:3`. As one piece, it's `OVER`, at 2,400 of 1,500.
- **What it did:** listed `Robe` and `Robe�`, each with its own budget and each `ok`, with exit code 0.

Both were seen with U+0000, U+0002, U+001F, U+007F and U+009D, and with U+FFFC and U+2800, which aren't
controls but often show as nothing. Such characters can come from a logger that pads its names, or from
a title that's pasted from a document.

### For the owner to decide
These follow the documents, so they aren't counted as bugs. The first four can pass a piece that's over.
1. **Readings that no artwork uses are dropped in silence.** With `eats` for the second `east` above,
   the piece is `ok` with no warning. A list of the unused sensors would show any such slip.
2. **A sensor that's `East` in the artworks and `east` in all the readings loses them all.** A day at
   500 lux, with a worst case of 50 and a budget of 1,500, is `ok` with exit code 0, though 12,000
   lux-hours were measured. The warning says "no readings at all", and doesn't mention `east`.
3. **`--zone EST` is accepted, and has no summer time.** If a New York museum gives it, its summer clock
   times are read an hour late. A display from `10:00:00-04:00` to `11:00:00-04:00` on 1 July, with
   readings of 0, 100 and 0 at 09:00, 10:00 and 11:00, is charged 0 and not 100, with no warning.
4. **Other slips in the artworks go unseen.** Names that differ in `-` and `–`, `...` and `…`, or `'`
   and `´` get two budgets, and a word processor makes the first two changes unasked. A file that has
   lost its last line loses that display.
5. **A logger that runs through the night when the clocks go back has its export refused** (the open
   question in NOTES.md). A year from four sensors, one a minute, needs 480 rows edited. With those
   offsets added, the report is right.
6. **"Take down by" can move when late readings arrive.** A day with no readings yet, at a worst case of
   50, and a plan of 50 for the next, put a budget of 2,000 due at 16:00. If that first day then turns
   out to have had 60 lux, the piece is 240 over at 16:00. Rule 11 of NOTES.md doesn't give this limit.
7. **Two large inputs are slow.** A forecast for 1,000 pieces that are shown until `9999-12-31` took
   117 seconds, against 1 second until 2099. A year with a conflict every minute took 43 seconds for
   1,000 pieces, against 4 with none.

## 2027-01-06, at 866aea1: one more bug

### What was tried, on the built program
This looked where the review above didn't. The code hasn't changed since, so its bug is still open.
- Every layout of ditto marks in two rows of two to four columns of notes, and some longer ones.
- 3,000 runs against a separate model of the warnings for conflicts, bright readings and silent sensors,
  5,000 amounts against exact fractions, and 4,988 pairs of names that differ in a letter's case or
  encoding. All agreed.
- Byte-order marks, blank lines and columns, times in other scripts, and the lines that messages name.
- Hourly clock times through 2024 and 2045 in 598 zones, against Python. 585 zones agreed. The other 13
  are in Moldova and, for 2045 alone, Canada and Morocco. That's probably because Python's rules were
  older (2025b, against 2026f), but it wasn't confirmed.
- 20,000 files, 100,000 sensors, 87,000 displays of one piece, a million rows of artworks, and a plan
  with a row for each minute of a year. Each took under 20 seconds.

### Bug 2: ditto marks in three columns of notes hide whole rows, in any of the three files
README.md says that a file is refused "if stray quotes join its rows", and rule 7 of NOTES.md says that
input is never skipped. Here a row is lost with no warning, and a piece that's over budget passes.

    A='artwork,sensor,from,to,budget_lux_hours,worst_case_lux'
    printf '%s\n' "$A,room,medium,lender" \
      'Map,east,2027-03-01,2027-03-01,5000,50,Hall,paper,Lee' \
      'Print,east,2027-03-01,2027-03-01,5000,50,",","' \
      'Fan,east,2027-03-01,2027-03-01,100,50,",","' > art.csv
    tmp/main art.csv /dev/null --max-age 2h --zone UTC

- **Right answer:** exit code 2 at `art.csv:3`, as for ditto marks in one column. With the words
  written out, `Fan` is `OVER`, at 1,200 of 100.
- **What it did:** left `Fan` out of the report, and said `Over budget: 0 of 2`, with exit code 0.

A reading is lost in the same way:

    printf '%s\n' "$A" 'Print,east,2027-03-01T10:00:00Z,2027-03-01T12:00:00Z,100,200' > art.csv
    printf '%s\n' 'time,sensor,lux,room,meter,by' '2027-03-01T10:00:00Z,east,0,Hall,M1,Ann' \
      '2027-03-01T10:15:00Z,east,0,",","' '2027-03-01T10:30:00Z,east,150,",","' > lux.csv
    tmp/main art.csv lux.csv --max-age 2h

- **Right answer:** exit code 2 at `lux.csv:3`. Written out, the piece is `OVER`, at 225 of 100.
- **What it did:** `Print  100.000  0.000  0.000  100.000  none  ok`, with exit code 0.

So is a row of the plan, with that same `art.csv`:

    printf '%s\n' 'sensor,days,from,to,lux,room,lamp,by' 'east,Mon-Sun,00:00,24:00,0,Hall,LED,Ann' \
      'east,Sat-Sun,10:00,18:00,30,",","' 'east,Mon-Fri,10:00,18:00,150,",","' > plan.csv
    tmp/main art.csv /dev/null --max-age 2h --zone UTC --as-of 2027-02-28 --plan plan.csv

- **Right answer:** exit code 2 at `plan.csv:3`. Written out, the piece is due down at 10:40.
- **What it did:** `Print  0.000  100.000  no need`, with exit code 0.

With marks in 3, 5 or 7 columns, runs of 2, 4 and 10 readings each lost half of their rows. The marks
needn't line up: a row that ends in `x,",x` also hides a next one that ends in `",","`. No row was lost
with only one or two columns of notes.

### For the owner to decide
These aren't counted as bugs, and are numbered on from those above. The first three can pass a piece
that's over.

8. **A ditto mark that a spreadsheet saved is taken as a name.** It's written as `""""`, which is good
   CSV. Under `Robe`, it makes a second piece called `"`, so two days of 1,200 against a budget of 1,500
   are both `ok`. As a reading's sensor, it loses that reading with no warning. So do `〃`, and a cell
   with only a zero-width space, though a blank one is refused.
9. **`Hawaiʻi` and `Hawai'i` get two budgets.** The ʻokina (U+02BB) looks like `‘`, and is often retyped
   as that or as `'`. Its mirror image `ʼ` (U+02BC) is caught.
10. **`--zone Etc/GMT-5` is five hours ahead of UTC,** as IANA defines it, so a museum at `-05:00` that
    gives it has its clock times read ten hours early. `Factory`, which is no place, is accepted too.
11. **A hopeful plan gets no warning once the readings are a week old.** With 150 lux measured against
    a plan of 10, there's a warning on the next day, and none eight days on. The forecast still says
    `no need`, and nothing says that the plan couldn't be checked.
12. **A long history is slow.** Budgets are cumulative, so every run needs all the readings. Ten years,
    one a minute from four sensors, took about 900 MB, and 3 seconds for 4 pieces, 53 for 1,000 and 164
    for 3,000. That's the rate in README.md, but the forecast's ticket asked for seconds at 1,000.
13. **A byte that isn't UTF-8 is reported with no line,** as for `Rosé` saved in Windows-1252. The file
    is rightly refused, but other mistakes come with their line, and one byte is hard to find.
