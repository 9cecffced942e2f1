// Displays and --as-of that are given in dates, which are days in the museum's zone.
import server/scenarios
import ./harness { print_until_noon, refusal, run_rows, with_command }
import ./zones { RegularYear, any_zone_name, clock_change, zone_named }

test "an evening's light in Los Angeles counts toward that day" with scenarios {
  robe = "Silk robe,east,2027-03-01,2027-03-01,400,50"
  readings = each(
    [
      "2027-02-28T12:00:00-08:00,east,0",
      "2027-03-01T10:00:00-08:00,east,50",
      "2027-03-01T20:00:00-08:00,east,0",
    ],
    ["2027-02-28 12:00:00,east,0", "2027-03-01 10:00:00,east,50", "2027-03-01 20:00:00,east,0"],
  )
  with_command(() => {
    expect run_rows([robe], readings, "--max-age 24h")
      == refusal(`art.csv:2: from is "2027-03-01", but a date needs a time zone, so give --zone`)

    outcome = run_rows([robe], readings, "--max-age 24h --zone America/Los_Angeles")
    expect outcome.exit_code == 1
    expect outcome.stdout == """
      Light exposure in lux-hours

      Artwork     Budget  Measured  Assumed  Remaining  Missing time  Status
      Silk robe  400.000   500.000    0.000   -100.000          none  OVER

      Over budget: 1 of 1

      """
  })
}

test "a day has 23 or 25 hours when the clocks change, but not between two timestamps in UTC"
    with scenarios {
  displays = [
    "Spring print,hall,2027-03-14,2027-03-14,240,10",
    "Autumn print,hall,2027-11-07,2027-11-07,240,10",
    "City map,hall,2027-03-14T00:00:00Z,2027-03-15T00:00:00Z,240,10",
  ]
  with_command(() => {
    outcome = run_rows(displays, [], "--max-age 1h --zone America/New_York")
    expect outcome.exit_code == 1
    expect outcome.stdout == """
      Light exposure in lux-hours

      Artwork        Budget  Measured  Assumed  Remaining  Missing time  Status
      Spring print  240.000     0.000  230.000     10.000           23h  ok
      Autumn print  240.000     0.000  250.000    -10.000         1d 1h  OVER
      City map      240.000     0.000  240.000      0.000            1d  ok

      Over budget: 1 of 3

      Warnings
      - Spring print: sensor hall has no readings at all
      - Autumn print: sensor hall has no readings at all
      - City map: sensor hall has no readings at all

      """
  })
}

type Days = Int where 0 <= it <= 2

// The days are near the year's first or second change of the clocks, if the zone has any.
test "a display in dates is charged for every second of those days at the museum, and no other" (
  pick: u16,
  year: RegularYear,
  is_second_change: Bool,
  days_early: Days,
  more_days: Days,
) with scenarios {
  name = each("America/Havana", "Australia/Lord_Howe", any_zone_name(pick))
  museum = zone_named(name)
  change = clock_change(museum, year, is_second_change)
  first = museum.to_local(change - 24h * days_early).date
  last = first.plus_days(more_days) else panic("it's long before 9999")

  // Looks at the museum's calendar every quarter of an hour, which is as fine as these offsets get.
  quarters = List
    .filled_by(5 * 96, count => first.start_of_day() - 24h + 15m * count)
    .filter(at => first <= museum.to_local(at).date <= last)
  seconds = quarters.size * 900

  // One millilux holds for just those days. It's all measured, with nothing missing, only if the
  // display has just the same seconds.
  (to, as_of) = each(("{last}", ""), ("2200-01-01", "--as-of {last}"))
  with_command(() => {
    outcome = run_rows(
      ["Print,hall,{first},{to},0,1"],
      ["{quarters[0]},hall,0.001"],
      "--max-age {seconds}s --zone {name} --exact {as_of}",
    )
    row = outcome.stdout.lines().first_where(line => line.starts_with("Print")) else ""
    expect row.words().list().join(" ")
      == "Print 0 {seconds.with_commas()} 0 -{seconds.with_commas()} none OVER"
  })
}

test "--as-of takes a date to its end at the museum" with scenarios {
  displays = [
    "Scroll,east,2027-05-01,2027-05-03,1360,60",
    "Fan,east,2027-05-01T12:00:00Z,2027-05-02,1000,100",
  ]
  options = "--max-age 8h --zone Asia/Tokyo --as-of 2027-05-01"
  with_command(() => {
    outcome = run_rows(displays, ["2027-05-01T09:00:00+09:00,east,50"], options)
    expect outcome.exit_code == 0
    expect outcome.stdout == """
      As of 2027-05-01: later display time isn't counted.
      Light exposure in lux-hours

      Artwork     Budget  Measured  Assumed  Remaining  Missing time  Status
      Scroll   1,360.000   400.000  960.000      0.000           16h  ok
      Fan      1,000.000     0.000  300.000    700.000            3h  ok

      Over budget: 0 of 2

      """
  })
}

test "a date in `to` or --as-of needs --zone too" with scenarios {
  with_command(() => {
    expect run_rows(
      [print_until_noon, "Fan,east,2027-03-01T00:00:00Z,2027-03-01,1,1"],
      [],
      "--max-age 1h",
    ) == refusal(`art.csv:3: to is "2027-03-01", but a date needs a time zone, so give --zone`)
    expect run_rows([print_until_noon], [], "--max-age 1h --as-of 2027-03-01")
      == refusal("--as-of is a date, which needs a time zone, so give --zone (see --help)")
  })
}
