# Reviews

## 2027-01-06, at b47eb3d: one bug

### What was tried, on the built program
- 2,000 runs against a separate model in Python, around changes of the clocks in 16 zones, with clock
  times, dates, moves, `--as-of`, plans, and shuffled, repeated and split readings. Totals, take-down
  times, the plan's warnings and exit codes all agreed.
- Odd times, amounts, names, options and plan rows; leap seconds; the years 0 and 9999; stray quotes,
  other line endings and encodings; files cut short, joined, linked, given twice and piped; a full disk.
- 20,000 damaged files, with no crash. A forecast in every zone. A year of readings for 1,000 pieces.

### Bug 1: an invisible control character in a name loses a reading, or gives a second budget
README.md says that two names are refused if they differ only in invisible characters, and so does
rule 8 of NOTES.md. With a control character they're accepted, and a piece that's over budget passes.

    A='artwork,sensor,from,to,budget_lux_hours,worst_case_lux\n'
    printf "${A}Print,east,2027-03-01T10:00:00Z,2027-03-01T12:00:00Z,100,200\n" > art.csv
    printf 'time,sensor,lux\n2027-03-01T10:00:00Z,east,0\n2027-03-01T10:30:00Z,east\000,150\n' > lux.csv
    tmp/main art.csv lux.csv --max-age 2h

- **Right answer:** exit code 2 at `lux.csv:3`, as for a zero-width space or a soft hyphen in that
  place. `cat` shows `east` in both rows, and without the NUL the piece is `OVER`, at 225 of 100.
- **What it did:** `Print  100.000  0.000  0.000  100.000  none  ok`, with no warning and exit code 0.
  The 150 lux is dropped, and the 0 goes on holding.

The same goes for artworks:

    printf "${A}Robe,east,2027-03-01,2027-03-01,1500,50\nRobe\002,east,2027-03-02,2027-03-02,1500,50\n" > art.csv
    tmp/main art.csv /dev/null --max-age 2h --zone UTC

- **Right answer:** exit code 2 at `art.csv:3`. As one piece, it's `OVER`, at 2,400 of 1,500.
- **What it did:** listed `Robe` and `Robe�`, each with its own budget and each `ok`, with exit code 0.

Both were seen with U+0000, U+0002, U+001F, U+007F and U+009D, and with U+FFFC and U+2800, which aren't
controls but often show as nothing. Such characters can come from a logger that pads its names, or from
a title that's pasted from a document.

### For the owner to decide
These follow the documents, so they aren't counted as bugs. The first four can pass a piece that's over.
1. **Readings that no artwork uses are dropped in silence.** With `eats` for the second `east` above,
   the piece is `ok` with no warning. A list of the unused sensors would show any such slip.
2. **A sensor that's `East` in the artworks and `east` in all the readings loses them all.** A day at
   500 lux, with a worst case of 50 and a budget of 1,500, is `ok` with exit code 0, though 12,000
   lux-hours were measured. The warning says "no readings at all", and doesn't mention `east`.
3. **`--zone EST` is accepted, and has no summer time.** If a New York museum gives it, its summer clock
   times are read an hour late. A display from `10:00:00-04:00` to `11:00:00-04:00` on 1 July, with
   readings of 0, 100 and 0 at 09:00, 10:00 and 11:00, is charged 0 and not 100, with no warning.
4. **Other slips in the artworks go unseen.** Names that differ in `-` and `–`, `...` and `…`, or `'`
   and `´` get two budgets, and a word processor makes the first two changes unasked. A file that has
   lost its last line loses that display.
5. **A logger that runs through the night when the clocks go back has its export refused** (the open
   question in NOTES.md). A year from four sensors, one a minute, needs 480 rows edited. With those
   offsets added, the report is right.
6. **"Take down by" can move when late readings arrive.** A day with no readings yet, at a worst case of
   50, and a plan of 50 for the next, put a budget of 2,000 due at 16:00. If that first day then turns
   out to have had 60 lux, the piece is 240 over at 16:00. Rule 11 of NOTES.md doesn't give this limit.
7. **Two large inputs are slow.** A forecast for 1,000 pieces that are shown until `9999-12-31` took
   117 seconds, against 1 second until 2099. A year with a conflict every minute took 43 seconds for
   1,000 pieces, against 4 with none.
