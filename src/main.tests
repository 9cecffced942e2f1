// The example, the exit codes, and which mistake is reported. Each other subject's tests are in the
// file of that name, which ends with any that run the whole command.
import server/scenarios { CommandResult, run_command, start_command, write_file }
import ./harness {
  artworks_header, example_report, file_of, plan_header, readings_header, refusal, run_rows,
  with_command, with_example,
}

test "the example, with its readings given once or twice" with scenarios {
  readings = each("readings.csv", "readings.csv readings.csv")
  with_example(() => {
    expect run_command("artworks.csv {readings} --max-age 2h --zone UTC")
      == CommandResult { exit_code: 1, stdout: example_report }
  })
}

const example_plan: [u8] = embed "../example/plan.csv"

test "the example's forecast is the one in README.md" with scenarios {
  options = "--max-age 2h --zone UTC --as-of 2027-01-04T10:00:00Z --plan plan.csv"
  with_example(() => {
    write_file("plan.csv", example_plan)
    outcome = run_command("artworks.csv readings.csv {options}")
    expect outcome.exit_code == 4
    expect outcome.stdout == """
      As of 2027-01-04T10:00:00Z: later display time isn't counted.
      Light exposure in lux-hours

      Artwork               Budget  Measured  Assumed  Remaining  Missing time  Status
      Harbor watercolor  1,000.000    40.000    0.000    960.000          none  ok
      Silk robe          1,000.000    30.000    0.000    970.000          none  ok
      City map           1,500.000     0.000  500.000  1,000.000           10h  ok

      Over budget: 0 of 3

      Forecast

      Artwork              To come  Remaining at end  Take down by
      Harbor watercolor    210.000           750.000  no need
      Silk robe          1,050.000           -80.000  2027-01-04T16:28:00Z
      City map             300.000           700.000  no need

      Over budget by the end: 1 of 3

      Warnings
      - City map: sensor vault has no readings at all
      - Harbor watercolor: sensor east measured 10.000 more than planned in the last 7 days
      - City map: sensor vault has no plan for 6h; the worst case was used

      """
  })
}

test "the exit code is 0 when every piece is within its budget" with scenarios {
  with_example(() => {
    write_file("more.csv", file_of(readings_header, ["2027-01-04T12:00:00Z,west,100"]))
    expect run_command("artworks.csv readings.csv more.csv --max-age 2h --zone UTC").exit_code == 0
  })
}

test "the exit code is 1 however many pieces are over budget, and whichever they are"
    with scenarios {
  // A day at the worst case costs 24 lux-hours.
  budgets = [each(23, 24), each(23, 24), each(23, 24)]
  over = budgets.count(allowed => allowed == 23)
  displays = List.filled_by(3, at => "Print {at},vault,2027-01-04,2027-01-04,{budgets[at]},1")
  with_command(() => {
    outcome = run_rows(displays.map(row => row[..]), [], "--max-age 2h --zone UTC")
    expect outcome.stdout.contains("\nOver budget: {over} of 3\n")
    expect outcome.exit_code == if over == 0 { 0 } else { 1 }
  })
}

test "a bad file is named, and there's no report" with scenarios {
  with_example(() => {
    write_file("bad.csv", file_of(readings_header, ["", "2027-01-04T12:00:00Z,west,ERR"]))
    expect run_command("artworks.csv readings.csv bad.csv --max-age 2h --zone UTC") == refusal(
      `bad.csv:3: lux is "ERR", but must be a number from 0 to about 9e15, with at most 3 decimal places`
    )
    write_file("latin1.csv", concat(["time,sensor,lux\n2027-01-04T12:00:00Z,caf", [0xe9], ",1\n"]))
    expect run_command("artworks.csv latin1.csv readings.csv --max-age 2h --zone UTC")
      == refusal("latin1.csv: it isn't UTF-8 text")
    expect run_command("readings.csv artworks.csv --max-age 2h --zone UTC")
      == refusal("readings.csv:1: the header has no artwork column")
    expect run_command("artworks.csv gone.csv --max-age 2h --zone UTC")
      == refusal("gone.csv: no such file or folder")
  })
}

test "only the first mistake is reported, and it can't control the terminal" with scenarios {
  readings = ["2027-01-04T12:00:00Z,west,\u{1b}[2K", "never,west,1"]
  with_example(() => {
    write_file("bad.csv", file_of(readings_header, readings))
    expect run_command("artworks.csv bad.csv gone.csv --max-age 2h --zone UTC") == refusal(
      `bad.csv:2: lux is "\x1b[2K", but must be a number from 0 to about 9e15, with at most 3 decimal places`
    )
  })
}

test "a mistake in the artworks is reported before one in the readings" with scenarios {
  displays = [
    "Print,east,2027-03-01,2027-03-02,5000,100",
    "Map,east,2027-03-01,2027-03-02,5000,100",
    "Print,west,2027-03-02,2027-03-03,5000,100",
  ]
  with_command(() => {
    expect run_rows(displays, ["never,east,1"], "--max-age 1h --zone UTC")
      == refusal(`art.csv:4: "Print" is already on display for some of this time`)
  })
}

test "a mistake in the readings is reported before one in the plan" with scenarios {
  readings = ["2027-03-01T10:00:00Z,east,150", "2027-03-01T11:00:00Z,east,1"]
  options = "--max-age 1h --zone UTC --as-of 2027-03-01 --plan plan.csv"
  with_command(() => {
    write_file("art.csv", file_of(artworks_header, ["Print,east,2027-03-01,2027-03-02,5000,100"]))
    write_file("log.csv", file_of(readings_header, readings).trim_suffix("\n"))
    write_file("plan.csv", file_of(plan_header, ["east,mon,10:00,18:00,50"]))
    expect run_command("art.csv log.csv {options}") == refusal(
      "log.csv:3: the last line has no line ending, so it may be cut short: check it, and add one"
    )
  })
}

test "a report that can't be written ends with 3" with scenarios {
  with_example(() => {
    process = start_command("artworks.csv readings.csv --max-age 2h --zone UTC")
    process.close_output()
    expect process.wait_for_exit(1m) == 3
  })
}
