import server/scenarios { run_command, write_file }
import ./harness {
  example_report, file_of, print_until_noon, readings_header, refusal, run_plan, run_rows,
  with_command, with_example,
}

test "the age limit has to be given once, in whole seconds" with scenarios {
  option = each(
    "",
    "--max-age 0s",
    "--max-age -1m",
    "--max-age 1.5s",
    "--max-age 15",
    "--max-age 1m --max-age 2m",
  )
  with_example(() => {
    outcome = run_command("artworks.csv readings.csv --zone UTC {option}")
    expect outcome.exit_code == 2 and outcome.stdout == "" and outcome.stderr.contains("--max-age")
  })
}

test "a long age limit is kept to the second" with scenarios {
  with_example(() => {
    write_file("old.csv", file_of(readings_header, ["2026-01-04T23:59:59Z,vault,0"]))
    expect run_command("artworks.csv old.csv --max-age 8760h --zone UTC").stdout
      .contains(" 1s  ok\n")
  })
}

test "there's no report without a file of readings" with scenarios {
  with_example(() => {
    outcome = run_command("artworks.csv --max-age 2h --zone UTC")
    expect outcome.exit_code == 2 and outcome.stdout == "" and outcome.stderr.contains("READINGS")
  })
}

test "an unknown zone is refused, even if no date needs it" with scenarios {
  name = each("America/Los_Angles", "America", "utc", "localtime", "PST", "JST-9", "+01:00", "")
  with_command(() => {
    expect run_rows([print_until_noon], [], "--max-age 1h --zone={name}") == refusal(
      "--zone: must be a name from the IANA time zone database, such as America/Los_Angeles or UTC (see --help)"
    )
  })
}

test "--as-of leaves out later display time, and still charges what was missing before"
    with scenarios {
  with_example(() => {
    outcome =
      run_command("artworks.csv readings.csv --max-age 2h --zone UTC --as-of 2027-01-04T10:00:00Z")
    expect outcome.exit_code == 0
    expect outcome.stdout == """
      As of 2027-01-04T10:00:00Z: later display time isn't counted.
      Light exposure in lux-hours

      Artwork               Budget  Measured  Assumed  Remaining  Missing time  Status
      Harbor watercolor  1,000.000    40.000    0.000    960.000          none  ok
      Silk robe          1,000.000    30.000    0.000    970.000          none  ok
      City map           1,500.000     0.000  500.000  1,000.000           10h  ok

      Over budget: 0 of 3

      Warnings
      - City map: sensor vault has no readings at all

      """
  })
}

test "--as-of takes a date to its end, and refuses what isn't a time" with scenarios {
  with_example(() => {
    command = "artworks.csv readings.csv --max-age 2h --zone UTC --as-of"
    expect run_command("{command} 2027-01-04").stdout.ends_with(example_report)
    expect run_command("{command} {each("yesterday", "2027-01-04T10:00:00.0000000001Z")}")
      == refusal("--as-of: must be a date, or a time in whole seconds with a zone (see --help)")
  })
}

test "a plan needs --as-of and --zone" with scenarios {
  (options, missing) = each(
    ("--zone UTC", "--as-of"),
    ("--as-of 2027-03-01T00:00:00Z", "--zone"),
    ("--as-of 2027-03-01", "--zone"),
    ("", "--as-of and --zone"),
  )
  with_command(() => {
    expect run_plan(
      [print_until_noon],
      [],
      ["east,Mon-Sun,10:00,18:00,50"],
      "--max-age 1h {options}",
    ) == refusal("--plan needs {missing} (see --help)")
  })
}
