import time
import zone { Zone }
import server/scenarios { run_command, write_file }
import ./budget { shown }
import ./harness { file_of, plan_header, run_plan, run_rows, with_command, with_example }
import ./plan { Lighting }
import ./units { Hours }
import ./zones { RegularYear, any_zone_name, clock_change, zone_named }

// The hall is planned at 5 from second 10 to 20, and dark from then to 30. Nothing else is planned.
fn foresee(displays: [Display], remaining: MilliluxSeconds, cutoff: Instant = 0) -> Forecast {
  var artwork = Artwork.new("Print", 0)
  for display in displays { artwork.add_display(display) }
  lit = Lighting {
    sensor: "hall",
    days: :date(0),
    hours: Hours { from: 10, until: 20 },
    brightness: 5,
  }

  dark = Lighting { ..lit, hours: Hours { from: 20, until: 30 }, brightness: 0 }
  Forecast.of(artwork, remaining, cutoff, Plan.new([lit, dark], Zone.new_utc()))
}

test "a second costs the plan's light, or else its own display's worst case" {
  displays = [shown("hall", 8, 33), shown("attic", 40, 42, worst_case: 7)]
  expect foresee(displays, 1000) == Forecast {
    name: "Print",
    to_come: 500 + 50 + 14,
    remaining_at_end: 436,
    take_down: :no_need,
  }
}

test "a planned light above the worst case is forecast in full" {
  expect foresee([shown("hall", 10, 20, worst_case: 1)], 0).to_come == 50
}

test "only the seconds from the cutoff on are to come" {
  (cutoff, to_come) = each((9, 50), (10, 50), (11, 45), (19, 5), (20, 0), (99, 0))
  expect foresee([shown("hall", 10, 20)], 0, cutoff).to_come == to_come
}

test "a piece comes down at the start of the first second that it can't afford" {
  (remaining, take_down) = each(
    (-1, TakeDown.already_over),
    (0, TakeDown.by(10)),
    (4, TakeDown.by(10)),
    (5, TakeDown.by(11)),
    (49, TakeDown.by(19)),
    (50, TakeDown.by(30)),  // A piece that has used just its budget can stay up in the dark.
    (149, TakeDown.by(30)),
    (150, TakeDown.no_need),
  )
  forecast = foresee([shown("hall", 10, 31)], remaining)
  expect forecast.take_down == take_down
  expect forecast.ends_over_budget() == (take_down != :no_need)
}

test "displays are taken in order of time" {
  displays = [shown("attic", 50, 60), shown("hall", 10, 20)]
  expect foresee(displays, 49).take_down == :by(19)
  expect foresee(displays, 50).take_down == :by(50)
}

test "a piece with nothing to come is over by the end only if it's over now" {
  expect foresee([shown("hall", 10, 20)], -1, cutoff: 20).take_down == :already_over
  expect foresee([shown("hall", 10, 20)], 0, cutoff: 20).take_down == :no_need
}

// The whole command.

test "a forecast says when a piece has to come down, across a change of the clocks" with scenarios {
  displays = [
    "Silk robe,east,2027-03-02,2027-03-21,5000,80",
    "City map,east,2027-03-02,2027-03-21,7200,80",
  ]
  readings = [
    "2027-03-02T00:00:00-05:00,east,0",
    "2027-03-02T10:00:00-05:00,east,50",
    "2027-03-02T18:00:00-05:00,east,0",
  ]
  rows = [
    "east,Mon-Sun,00:00,24:00,0",
    "east,Tue-Sun,10:00,18:00,50",
  ]
  options = "--max-age 12h --zone America/New_York --as-of 2027-03-02"
  with_command(() => {
    outcome = run_plan(displays, readings, rows, options)
    expect outcome.exit_code == 4
    expect outcome.stdout == """
      As of 2027-03-02: later display time isn't counted.
      Light exposure in lux-hours

      Artwork       Budget  Measured  Assumed  Remaining  Missing time  Status
      Silk robe  5,000.000   400.000    0.000  4,600.000          none  ok
      City map   7,200.000   400.000    0.000  6,800.000          none  ok

      Over budget: 0 of 2

      Forecast

      Artwork      To come  Remaining at end  Take down by
      Silk robe  6,800.000        -2,200.000  2027-03-16T14:00:00-04:00
      City map   6,800.000             0.000  no need

      Over budget by the end: 1 of 2

      """
  })
}

test "a piece's displays are forecast in order of time, each under its own sensor" with scenarios {
  displays = [
    "Print,west,2027-06-11,2027-06-14,1150,100",
    "Print,east,2027-06-05,2027-06-07,1150,100",
  ]
  readings = [
    "2027-05-01T00:00:00Z,east,0",
    "2027-05-01T00:00:00Z,west,0",
  ]
  rows = [
    "east,Sat-Mon,10:00,17:00,50",
    "east,2027-06-05,16:00,19:00,25",
    "east,Mon-Sun,00:00,24:00,0",
    "west,Mon-Sun,00:00,24:00,0",
    "west,Fri,10:00,11:00,50",
    "west,Sat,09:30,17:00,30",
  ]
  options = "--max-age 1h --zone Europe/Amsterdam --as-of 2027-05-31"
  with_command(() => {
    outcome = run_plan(displays, readings, rows, options)
    expect outcome.exit_code == 4
    expect outcome.stdout == """
      As of 2027-05-31: later display time isn't counted.
      Light exposure in lux-hours

      Artwork     Budget  Measured  Assumed  Remaining  Missing time  Status
      Print    1,150.000     0.000    0.000  1,150.000          none  ok

      Over budget: 0 of 1

      Forecast

      Artwork    To come  Remaining at end  Take down by
      Print    1,375.000          -225.000  2027-06-12T09:30:00+02:00

      Over budget by the end: 1 of 1

      """
  })
}

test "a forecast counts a repeated hour twice, and a skipped one never" with scenarios {
  displays = [
    "Spring,hall,2027-03-14,2027-03-14,30,100",
    "Autumn,hall,2027-11-07,2027-11-07,25.001,100",
  ]
  readings = ["2027-01-01T00:00:00Z,hall,0"]
  rows = [
    "hall,Sun,00:00,24:00,0",
    "hall,Sun,01:00,03:00,20",
  ]
  options = "--max-age 1h --zone America/New_York --as-of 2027-03-01T12:00:00Z --exact"
  with_command(() => {
    outcome = run_plan(displays, readings, rows, options)
    expect outcome.exit_code == 4
    expect outcome.stdout == """
      As of 2027-03-01T12:00:00Z: later display time isn't counted.
      Light exposure in millilux-seconds

      Artwork       Budget  Measured  Assumed    Remaining  Missing time  Status
      Spring   108,000,000         0        0  108,000,000          none  ok
      Autumn    90,003,600         0        0   90,003,600          none  ok

      Over budget: 0 of 2

      Forecast

      Artwork      To come  Remaining at end  Take down by
      Spring    72,000,000        36,000,000  no need
      Autumn   216,000,000      -125,996,400  2027-11-07T01:15:00-05:00

      Over budget by the end: 1 of 2

      """
  })
}

test "a forecast can begin on the first day that can be written" with scenarios {
  options = "--max-age 1h --zone UTC --as-of 0000-01-01T00:00:00Z"
  with_command(() => {
    outcome = run_plan(["Print,hall,0000-01-01,0000-01-01,1,1"], [], [], options)
    expect outcome.exit_code == 4 and outcome.stdout.contains("  0000-01-01T01:00:00Z\n")
  })
}

test "time with no plan costs the worst case, and the plan's dark hours don't excuse missing time"
    with scenarios {
  displays = [
    "Drawing,west,2027-03-01,2027-03-03,1000,50",
    "Fan,hall,2027-03-02,2027-03-03,1500,60",
  ]
  rows = [
    "west,Mon-Sun,00:00,24:00,0",
    "west,Mon-Sun,10:00,18:00,50",
    "hall,Tue,10:00,18:00,30",
  ]
  options = "--max-age 1h --zone UTC --as-of 2027-03-01"
  with_command(() => {
    outcome = run_plan(displays, [], rows, options)
    expect outcome.exit_code == 1
    expect outcome.stdout == """
      As of 2027-03-01: later display time isn't counted.
      Light exposure in lux-hours

      Artwork     Budget  Measured    Assumed  Remaining  Missing time  Status
      Drawing  1,000.000     0.000  1,200.000   -200.000            1d  OVER
      Fan      1,500.000     0.000      0.000  1,500.000          none  ok

      Over budget: 1 of 2

      Forecast

      Artwork    To come  Remaining at end  Take down by
      Drawing    800.000        -1,000.000  already over
      Fan      2,640.000        -1,140.000  2027-03-03T05:00:00Z

      Over budget by the end: 2 of 2

      Warnings
      - Drawing: sensor west has no readings at all
      - Fan: sensor hall has no readings at all
      - Fan: sensor hall has no plan for 1d 16h; the worst case was used

      """
  })
}

test "a plan never changes what's been charged, or the warnings about it" with scenarios {
  lux = each(0, 5000)
  command = "artworks.csv readings.csv --max-age 2h --zone UTC --as-of 2027-01-04T16:00:00Z"
  all_week = "Mon-Sun,00:00,24:00,{lux}"
  rows: [Str] = ["east,{all_week}", "west,{all_week}", "vault,{all_week}"]
  with_example(() => {
    write_file("plan.csv", file_of(plan_header, rows))
    (charges, some(problems)) =
      run_command(command).stdout.cut_text("\nWarnings\n") else panic("the example has warnings")
    planned = run_command("{command} --plan plan.csv").stdout
    expect planned.starts_with("{charges}\nForecast\n")
    expect planned.contains("\nWarnings\n{problems}")
  })
}

type Quarter = Int where 0 <= it <= 96
type Weekday = Int where 1 <= it <= 7
type Lux = Int where 0 <= it <= 60

// A weekday's light between two quarters of an hour.
data Lamp { weekday: Weekday, from: Quarter, to: Quarter, lux: Lux }

fn Lamp.row(self) -> Text {
  day = ["Mon", "Tue", "Wed", "Thu", "Fri", "Sat", "Sun"][@weekday - 1]
  times =
    [@from, @to].map(quarter => "{(quarter / 4).zero_pad(2)}:{(quarter % 4 * 15).zero_pad(2)}")
  "hall,{day},{times.join(",")},{@lux}"
}

// The display lasts for two days around a change of the clocks, if the zone has any.
test "if the light goes as forecast, a piece is within budget until it's due down, and then over" (
  pick: u16,
  year: RegularYear,
  is_second_change: Bool,
  drawn: List<Lamp>,
  share: u8,
) with scenarios {
  name = each("America/New_York", "Australia/Lord_Howe", any_zone_name(pick))
  museum = zone_named(name)
  change = clock_change(museum, year, is_second_change)

  // Most clocks change early on a Sunday.
  lamps = drawn.filter(lamp => lamp.from < lamp.to) + [Lamp { weekday: 7, from: 6, to: 11, lux: 9 }]
  (start, end) = (change - 24h, change + 24h)

  // The sensor reads what's planned each quarter of an hour, and is silent when nothing is.
  var readings = List<Text>(), lux_quarters = 0
  for count in 0..2 * 96 {
    at = start + 15m * count
    clock = museum.to_local(at)
    quarter = clock.time.hour * 4 + clock.time.minute / 15
    lit = lamps.filter(
      lamp => lamp.weekday == clock.date.weekday() and lamp.from <= quarter < lamp.to
    )
    brightest = lit.map(lamp => Int(lamp.lux)).max()
    if brightest is some(lux) { readings.push("{at},hall,{lux}") }
    lux_quarters += (brightest else 40)
  }

  allowed = 1 + lux_quarters * Int(share) / (4 * 300)
  options = "--max-age 15m --zone {name}"
  whole: Text = "Print,hall,{start},{end},{allowed},40"
  rows = lamps.map(lamp => lamp.row())
  with_command(() => {
    outcome = run_plan([whole], [], rows.map(row => row[..]), "{options} --as-of {start}")
    expect outcome.exit_code == 4
    row = outcome.stdout.lines().last_where(line => line.starts_with("Print ")) else ""
    due = row.words().last() else ""
    too_late = (time.parse(due) else panic("it's a timestamp")) + 1s

    log = readings.map(reading => reading[..])
    for (when, exit_code) in [("{due}", 0), ("{too_late}", 1)] {
      expect run_rows(["Print,hall,{start},{when},{allowed},40"], log, options).exit_code
        == exit_code
      expect run_rows([whole], log, "{options} --as-of {when}").exit_code == exit_code
    }
  })
}
