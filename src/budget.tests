import server/scenarios
import ./harness { run_rows, with_command }
import ./timeline { Reading }
import ./units { Instant }

pub fn shown(sensor: Str, from: Instant, until: Instant, worst_case: WorstCase = 100) -> Display {
  Display { sensor, period: Period { from, until }, worst_case }
}

// The hall reads 5 at second 10, which holds for 20 seconds. No other sensor has reported.
fn assess(budget: MilliluxSeconds, displays: [Display]) -> Assessment {
  var artwork = Artwork.new("Print", budget), sensors = Sensors()
  for display in displays { artwork.add_display(display) }
  sensors["hall"] = Timeline.new([Reading { at: 10, brightness: 5 }])
  artwork.assess(sensors, 20)
}

test "time before the first reading and after the last is charged at the worst case" {
  expect assess(0, [shown("hall", 0, 60)]).exposure
    == Exposure { measured: 100, assumed: 4000, missing_seconds: 40 }
}

test "a sensor that never reported is charged at the worst case throughout" {
  expect assess(0, [shown("attic", 0, 60)]).exposure
    == Exposure { measured: 0, assumed: 6000, missing_seconds: 60 }
}

test "a reading above the worst case is charged in full" {
  expect assess(0, [shown("hall", 10, 30, worst_case: 1)]).exposure == Exposure { measured: 100 }
}

test "displays add up, each with its own sensor and worst case" {
  expect assess(0, [shown("attic", 50, 60, worst_case: 7), shown("hall", 0, 20)]).exposure
    == Exposure { measured: 50, assumed: 70 + 1000, missing_seconds: 20 }
}

test "one millilux-second decides whether a piece is over budget" {
  exactly_spent = assess(4100, [shown("hall", 0, 60)])
  expect exactly_spent.remaining() == 0 and not exactly_spent.is_over_budget()

  overspent = assess(4099, [shown("hall", 0, 60)])
  expect overspent.remaining() == -1 and overspent.is_over_budget()
}

test "displays may touch, but not overlap" {
  expect assess(0, [shown("attic", 0, 10), shown("attic", 10, 20)]).exposure.missing_seconds == 20
  expect assess(0, [shown("attic", 0, 11), shown("hall", 10, 20)]) fails AlreadyOnDisplay {}
  expect assess(0, [shown("attic", 5, 6), shown("attic", 0, 20)]) fails AlreadyOnDisplay {}
}

test "a cutoff shortens a display that's under way, and empties a later one" {
  var artwork = Artwork.new("Print", 0)
  for from in [0, 20, 40] { artwork.add_display(shown("hall", from, from + 10)) }
  expect artwork.as_of(23).displays.map(display => display.period.seconds()) == [10, 3, 0]
}

// The whole command.

test "the exact total decides the verdict, and not the rounded one" with scenarios {
  displays = [
    "Print,east,2027-03-01T10:00:00Z,2027-03-01T12:00:00Z,100,60",
    "Map,east,2027-03-01T09:59:59Z,2027-03-01T11:59:59Z,100,50",
  ]
  readings = [
    "2027-03-01T10:00:00Z,east,50",
    "2027-03-01T11:59:59Z,east,50.001",
  ]
  options = "--max-age 2h"
  with_command(() => {
    outcome = run_rows(displays, readings, options)
    expect outcome.exit_code == 1
    expect outcome.stdout == """
      Light exposure in lux-hours

      Artwork   Budget  Measured  Assumed  Remaining  Missing time  Status
      Print    100.000   100.001    0.000     -0.001          none  OVER
      Map      100.000    99.987    0.014      0.000            1s  ok

      Over budget: 1 of 2

      """
  })
}
