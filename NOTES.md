# Notes

## Rules that must always hold
1. Every second on display is charged exactly once, as measured or as missing.
2. A reading holds until the next one or until the age limit, and never longer or earlier. When
   readings for the same second disagree, the brightest holds.
3. A dead sensor never passes for a dark room. Missing time is charged at the worst case, before the
   first reading and after the last too, and that never costs nothing, so a worst case of 0 is refused.
4. Shuffling, repeating or splitting the readings never changes the report.
5. A piece is over budget exactly when its exact total is above its budget, even by one
   millilux-second, and rounding never makes a piece look safer than it is.
6. Input that can't be understood stops the report. It's never skipped, or read as darkness. So in an
   accepted file, each line that isn't blank is the header or exactly one row.
7. A piece has one budget, however many rows it has, and a sensor keeps all its readings, even if a
   name is retyped in one of the ways that README.md lists. A sensor that has readings is named by an
   artwork, or else in a warning.
8. A zone is never guessed, and the machine's own never affects the answer. A display that's given in
   dates is charged for every second of those days at the museum, and for no other. A reading's time
   is the second that its `Z` or offset gives, or else the one at which the museum's clock shows it.
   If the clock shows it twice or never, it's refused.
9. If the light goes as forecast, a piece that comes down at its "Take down by" time is within
   budget, and one second later it's over. This needs the charge before `--as-of` to stay the same,
   so readings from before then that arrive late can move the time.
10. A plan never changes what's been charged. Missing time still costs the worst case, even in hours
    that the plan calls dark.

## Other rules that a user would notice

### Files
- Only the first mistake is reported, with its file and line.
- Spaces around a cell are ignored. Column names may be in either case.
- A file of artworks with no rows is refused. A file of readings or a plan may have none, be empty, or
  hold nothing but spaces.
- A blank or negative brightness is refused. A reading has to be valid even if no artwork uses its
  sensor or nothing was on display, and that goes for a time that the clock shows twice or never.
- Extra zeros and exponents do no harm, so `1.5000`, `1.5e3` and `10:00:00.000Z` are accepted.

### Names
- Names that are too close are refused at the first row with the second spelling, taking the artworks
  first and then the readings in the order given. An artwork's name isn't compared with a sensor's.
- The invisible characters are Unicode's default-ignorable ones, the control characters, U+FFFC and
  U+2800. A control that's white space, such as a tab, counts as a space instead.
- The letter or digit that a name needs may be any of Unicode's letters or numbers, such as `Ⅳ`, `②` or
  `々`, apart from the invisible ones and the apostrophe `ʼ`. Symbols such as `★` and `Ⓐ` don't count.
- Case is Unicode's full folding, so `Maße` and `Masse` are too close, and `ﬁ` matches `fi`. Turkish
  pairs count too: `I` matches `i` or `ı`, and `İ` matches `i`. But `i` and `ı` stay apart, as do `I`
  and `İ`.
- `'` matches `‘ ’ ‚ ‛ ʼ`, and `"` matches `“ ” „ ‟`. Single and double marks stay apart, and so do
  guillemets, primes and backticks.

### Times and zones
- The program never looks at the clock.
- A leap second, at the end of June or December in UTC, counts as the second after it. On a clock in
  New York it's `18:59:60`.
- A time that falls outside the years 0 to 9999 in UTC is refused, whether or not it has a zone.
- A zone's name has to match in its case too. Old names such as `US/Eastern` work, and an unknown one
  is refused even if no date needs it.
- Where clocks went back across midnight, as in Newfoundland until 2010, a display's dates give the
  repeated time to the new day, while a plan goes by the day that the clock shows.
- A day that a zone left out has no seconds, so a display of just that day is refused.

### The report
- Artworks are reported in the order that they're first named.
- A reading from before a display holds into it, until its age limit.
- A reading above the worst case is charged in full, with a warning. Of equally bright ones, the
  warning names the earliest in the first row of artworks that has one.
- Conflicts and readings above the worst case are only warned of if they bear on a display. Warnings
  don't change the exit code.

### The plan
- Its days and times have to be written just as README.md shows, so `mon`, `Mon - Fri`, `9:00` and
  `09:00:00` are refused. It may name a sensor whose displays are all over.
- A row for a date doesn't replace the weekly rows, so it can brighten that day but never dim it. A
  planned light above the worst case is forecast in full.
- "Take down by" is in UTC if the museum's time can't be written as a timestamp: its offset has
  seconds, as Liberia's did until 1972, or its year isn't from 0 to 9999.
- A plan's two warnings come together for each piece and sensor, with the one for unplanned time first.
