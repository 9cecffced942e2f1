# Notes

## Open questions about the spec
None.

## Rules that must always hold
1. Every second on display is charged exactly once, as measured or as missing.
2. A reading holds until the next one or until the age limit, and never longer or earlier.
3. A dead sensor never passes for a dark room: missing time is charged at the worst case, before the
   first reading and after the last too.
4. Shuffling, repeating or splitting the readings never changes the report.
5. When readings for the same second disagree, the artwork is charged for the brightest.
6. A piece is over budget exactly when its exact total is above its budget, even by one
   millilux-second, and rounding never makes a piece look safer than it is.
7. Input that can't be understood stops the report. It's never skipped, or read as darkness.
8. A piece has one budget, however many rows it has, and a sensor keeps all its readings, even if a
   name is retyped in another case, with other apostrophes or quotation marks, or with differences
   that can't be seen.
9. A display that's given in dates is charged for every second of those days at the museum, and for
   no other. The zone is never guessed, and the machine's own never affects the answer.
10. Missing time never costs nothing, so a worst case of 0 is refused.
11. If the light goes as forecast, a piece that comes down at its "Take down by" time is within
    budget, and one second later it's over.
12. A plan never changes what's been charged. Missing time still costs the worst case, even in hours
    that the plan calls dark.
13. A reading's time with no zone is the one second at which the museum's clock shows it. If the clock
    shows it twice or never, it's refused. A time with a `Z` or an offset keeps it, whatever `--zone` says.
14. In an accepted file, each line that isn't blank is the header or exactly one row.
15. Every reading either reaches a sensor that an artwork names, or its sensor is named in a warning.

## Other rules that a user would notice
- Names of artworks and sensors have to match exactly, apart from spaces around them. Column names
  may be in either case.
- Names that are too close are refused at the first row with the second spelling, taking the artworks
  first and then the readings in the order given. An artwork's name isn't compared with a sensor's.
- The invisible characters are Unicode's default-ignorable ones, the control characters, U+FFFC and
  U+2800. A control that's white space, such as a tab, counts as a space instead.
- The letter or digit that a name needs may be any of Unicode's letters or numbers, such as `Ⅳ`, `②` or
  `々`, apart from the invisible ones and the apostrophe `ʼ`. Symbols such as `★` and `Ⓐ` don't count.
- Case is Unicode's full folding, so `ß` matches `ss` and `SS`, and `ﬁ` matches `fi`. Turkish pairs
  count too: `I` matches `i` or `ı`, and `İ` matches `i`. But `i` and `ı` stay apart, as do `I` and `İ`.
- So `Maße` and `Masse` are refused as too close. Capitals that drop an accent, as in `Αθήνα` and
  `ΑΘΗΝΑ`, stay apart.
- `'` matches `‘ ’ ‚ ‛ ʼ`, and `"` matches `“ ” „ ‟`. Single and double marks stay apart, and so do
  guillemets, primes and backticks.
- Artworks are reported in the order that they're first named. A file with none is refused.
- A readings file may be empty, or hold nothing but spaces. Readings from a sensor that no artwork
  uses still have to be valid.
- A blank or negative brightness is refused, and so is a finer amount or time than the README
  allows. Only the first mistake is reported, with its file and line.
- Extra zeros and exponents do no harm, so `1.5000`, `1.5e3` and `10:00:00.000Z`
  are accepted. A leap second, at the end of June or December, counts as the second after it.
- A time with no zone is refused even if its sensor is unused or nothing was on display, when the clock
  shows it twice or never. Its leap second is when UTC has one, so in New York it's `18:59:60`.
- A time that falls outside the years 0 to 9999 in UTC is refused, whether or not it has a zone.
- A zone's name has to match in its case too. Old names such as `US/Eastern` work, and an unknown one
  is refused even if no date needs it.
- Where clocks went back across midnight, as in Newfoundland until 2010, the repeated time belongs to
  the new day. A day that a zone left out has no seconds, so a display of just that day is refused.
- A file with no last line ending is refused, and no option vouches for it.
- A reading from before a display holds into it, until its age limit.
- Display time that's still to come is charged as missing, unless `--as-of` ends the count. The
  program never looks at the clock.
- A reading above the worst case is charged in full, with a warning. Missing time is still charged at
  the stated worst case.
- Conflicts and readings above the worst case are only warned of if they bear on a display. Warnings
  don't change the exit code.
- Of equally bright readings above the worst case, a warning names the earliest in the first row of
  artworks that has one.
- A plan may have no rows, or be empty. All the time to come then costs the worst case.
- A plan's days and times have to be written just as README.md shows, so `mon`, `Mon - Fri`, `9:00` and
  `09:00:00` are refused. It may name a sensor whose displays are all over.
- A row for a date doesn't replace the weekly rows, so it can brighten that day but never dim it. A
  planned light above the worst case is forecast in full.
- A plan goes by the day that the clock shows, even where clocks went back across midnight.
- "Take down by" is in UTC if the museum's time can't be written as a timestamp: its offset has
  seconds, as Liberia's did until 1972, or its year isn't from 0 to 9999.
- A plan's two warnings come together for each piece and sensor, with the one for unplanned time first.
