// Readings whose times have no zone, and so go by the museum's clock.
import server/scenarios { write_file }
import ./harness {
  file_of, print_until_noon, readings_header, refusal, run_plan, run_rows, with_command,
}

test "a clock time has the offset of its own season" with scenarios {
  displays = [
    "Winter print,hall,2027-01-15T15:00:00Z,2027-01-15T17:00:00Z,100,60",
    "Summer print,hall,2027-07-15T15:00:00Z,2027-07-15T17:00:00Z,100,60",
  ]
  readings = [
    "2027-07-15T10:00:00,hall,40",
    "2027-01-15T10:00:00,hall,40",
  ]
  with_command(() => {
    outcome = run_rows(displays, readings, "--max-age 2h --zone America/New_York")
    expect outcome.exit_code == 0
    expect outcome.stdout == """
      Light exposure in lux-hours

      Artwork        Budget  Measured  Assumed  Remaining  Missing time  Status
      Winter print  100.000    80.000    0.000     20.000          none  ok
      Summer print  100.000    40.000   60.000      0.000            1h  ok

      Over budget: 0 of 2

      """
  })
}

test "one sensor may mix clock times with timestamps, and warnings are in UTC" with scenarios {
  displays = ["Scroll,east,2027-05-01T09:00:00+09:00,2027-05-01T13:00:00+09:00,300,60"]
  readings = [
    "2027-05-01 09:00:00,east,30",
    "2027-05-01 10:00:00,east,45",
    "2027-05-01T03:00:00Z,east,20",
  ]
  more = [
    "2027-05-01T00:00:00Z,east,30",
    "2027-04-30T21:00:00-04:00,east,35",
    "2027-05-01 11:00:00,east,70",
  ]
  with_command(() => {
    write_file("b.csv", file_of(readings_header, more))
    outcome = run_rows(displays, readings, "b.csv --max-age 1h --zone Asia/Tokyo")
    expect outcome.exit_code == 0
    expect outcome.stdout == """
      Light exposure in lux-hours

      Artwork   Budget  Measured  Assumed  Remaining  Missing time  Status
      Scroll   300.000   165.000    0.000    135.000          none  ok

      Over budget: 0 of 1

      Warnings
      - Scroll: sensor east gave conflicting readings once, at 2027-05-01T01:00:00Z; the brightest was used
      - Scroll: sensor east read 70 lux at 2027-05-01T02:00:00Z, which is above the worst case

      """
  })
}

test "clock times count in the forecast and its warnings" with scenarios {
  displays = ["Fan,hall,2027-06-07,2027-06-09,1000,80"]
  readings = [
    "2027-06-07 00:00:00,hall,0",
    "2027-06-07 10:00:00,hall,55",
    "2027-06-07 18:00:00,hall,0",
  ]
  rows = [
    "hall,Mon-Sun,00:00,24:00,0",
    "hall,Mon-Sun,10:00,18:00,50",
  ]
  options = "--max-age 12h --zone Europe/Paris --as-of 2027-06-07"
  with_command(() => {
    outcome = run_plan(displays, readings, rows, options)
    expect outcome.exit_code == 4
    expect outcome.stdout == """
      As of 2027-06-07: later display time isn't counted.
      Light exposure in lux-hours

      Artwork     Budget  Measured  Assumed  Remaining  Missing time  Status
      Fan      1,000.000   440.000    0.000    560.000          none  ok

      Over budget: 0 of 1

      Forecast

      Artwork  To come  Remaining at end  Take down by
      Fan      800.000          -240.000  2027-06-09T13:12:00+02:00

      Over budget by the end: 1 of 1

      Warnings
      - Fan: sensor hall measured 40.000 more than planned in the last 7 days

      """
  })
}

test "a clock time needs --zone" with scenarios {
  readings = ["2027-03-01T10:00:00Z,east,50", "2027-03-01 11:00:00,east,50"]
  with_command(() => {
    expect run_rows([print_until_noon], readings, "--max-age 2h")
      == refusal(`log.csv:3: time is "2027-03-01 11:00:00", but has no Z or offset, so give --zone`)
  })
}

test "a clock time needs a date and whole seconds" with scenarios {
  at = each("2027-03-01", "2027-03-01 11:00", "2027-03-01 11:00:00.5")
  readings = ["2027-03-01 10:00:00,east,50", "{at},east,0"]
  with_command(() => {
    expect run_rows([print_until_noon], readings.map(row => row[..]), "--max-age 2h --zone UTC")
      == refusal(
        "log.csv:3: time is \"{at}\", but must be a time in whole seconds, such as 2027-03-01 09:30:00 or 2027-03-01T09:30:00Z"
      )
  })
}

test "only a reading may leave off its zone" with scenarios {
  (at, options) = ("2027-03-01T10:00:00", "--max-age 2h --zone UTC")
  form = "a date, or a time in whole seconds with a zone"
  with_command(() => {
    expect run_rows(["Silk robe,east,{at},2027-03-01T12:00:00Z,400,50"], ["{at}Z,east,50"], options)
      == refusal("art.csv:2: from is \"{at}\", but must be {form}, such as 2027-03-01T09:30:00Z")
    expect run_rows(["Silk robe,east,2027-03-01,{at},400,50"], [], options)
      == refusal("art.csv:2: to is \"{at}\", but must be {form}, such as 2027-03-01T09:30:00Z")
    expect run_rows([print_until_noon], [], "{options} --as-of {at}")
      == refusal("--as-of: must be {form} (see --help)")
  })
}

test "a dark reading in the repeated hour isn't guessed at, since that could change the verdict"
    with scenarios {
  robe = "Silk robe,east,2027-11-07T01:00:00-05:00,2027-11-07T02:00:00-05:00,30,50"
  (first, second) = ("2027-11-07T01:00:00-04:00", "2027-11-07T01:00:00-05:00")
  options = "--max-age 1h --zone America/New_York"
  with_command(() => {
    expect run_rows([robe], ["2027-11-07 01:00:00,{each("east", "unused")},0"], options) == refusal(
      "log.csv:2: time is \"2027-11-07 01:00:00\", but the clocks show that time twice, so write {first} for the first, or {second} for the second"
    )
    expect run_rows([robe], ["{first},east,0"], options).exit_code == 1
    expect run_rows([robe], ["{second},east,0"], options).exit_code == 0
  })
}

test "a time that the clocks skip is refused" with scenarios {
  with_command(() => {
    expect run_rows(
      [print_until_noon],
      ["2027-03-14 02:30:00,east,0"],
      "--max-age 1h --zone America/New_York",
    )
      == refusal(
        `log.csv:2: time is "2027-03-14 02:30:00", but the clocks skip that time in this --zone, so check the logger's clock, and add its offset`
      )
  })
}

test "the repeated hour needs its offsets, and with them its readings may come in any order"
    with scenarios {
  displays = ["Robe,east,2027-11-07T01:00:00-04:00,2027-11-07T02:00:00-05:00,100,80"]
  before = "2027-11-07 00:30:00,east,20"
  readings = [before, "2027-11-07 01:30:00-05:00,east,60", "2027-11-07 01:30:00-04:00,east,0"]
  options = "--max-age 1h --zone America/New_York"
  with_command(() => {
    expect run_rows(displays, [before, "2027-11-07 01:30:00,east,0"], options) == refusal(
      `log.csv:3: time is "2027-11-07 01:30:00", but the clocks show that time twice, so write 2027-11-07T01:30:00-04:00 for the first, or 2027-11-07T01:30:00-05:00 for the second`
    )

    outcome = run_rows(displays, readings, options)
    expect outcome.exit_code == 0
    expect outcome.stdout == """
      Light exposure in lux-hours

      Artwork   Budget  Measured  Assumed  Remaining  Missing time  Status
      Robe     100.000    40.000    0.000     60.000          none  ok

      Over budget: 0 of 1

      """
  })
}

test "the zone EST has no summer time" with scenarios {
  displays = [
    "Scroll,hall,2027-07-01,2027-07-01,240,20",
    "Scroll,hall,2027-07-03,2027-07-03,240,20",
  ]
  readings = ["2027-07-01 00:00:00,hall,10"]
  options = "--max-age 24h --zone EST --as-of 2027-07-01 --plan plan.csv"
  with_command(() => {
    write_file("plan.csv", "")
    outcome = run_rows(displays, readings, options)
    expect outcome.exit_code == 4
    expect outcome.stdout == """
      As of 2027-07-01: later display time isn't counted.
      Light exposure in lux-hours

      Artwork   Budget  Measured  Assumed  Remaining  Missing time  Status
      Scroll   240.000   240.000    0.000      0.000          none  ok

      Over budget: 0 of 1

      Forecast

      Artwork  To come  Remaining at end  Take down by
      Scroll   480.000          -480.000  2027-07-03T00:00:00-05:00

      Over budget by the end: 1 of 1

      Warnings
      - Scroll: sensor hall has no plan for 1d; the worst case was used

      """
  })
}
