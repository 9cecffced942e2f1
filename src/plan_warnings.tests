import zone { Zone }
import server/scenarios
import ./budget { Display }
import ./harness { run_plan, with_command }
import ./plan { Lighting }
import ./timeline { Reading }
import ./units { Hours, Millilux }

const week = 7 * seconds_per_day

// The count ends at second 50 of a day, and a reading holds for 10 seconds. The hall is planned at
// 5 for each day's first 100 seconds, and the print is there from second 40 of that day to `until`.
fn warnings_for(pairs: [(Instant, Millilux)], until: Int = 100) -> List<Text> {
  var artwork = Artwork.new("Print", 0), sensors = Sensors()
  period = Period { from: week + 40, until: week + until }
  artwork.add_display(Display { sensor: "hall", period, worst_case: 1000 })
  sensors["hall"] = Timeline.new(pairs.map(((at, brightness)) => Reading { at, brightness }))
  hours = Hours { from: 0, until: 100 }
  row = Lighting { sensor: "hall", days: :weekly(0, 6), hours, brightness: 5 }
  find([artwork], week + 50, Plan.new([row], Zone.new_utc()), sensors, 10, :millilux_seconds)
}

fn too_hopeful(amount: Int) -> Text {
  "Print: sensor hall measured {amount} more than planned in the last 7 days"
}

test "the last 7 days are counted to the second" {
  expect warnings_for([(40, 6), (week + 50, 6)]) == []
  expect warnings_for([(41, 6), (week + 49, 7)]) == [too_hopeful(1 + 2)]
}

test "only seconds with both a reading and a row are compared" {
  expect warnings_for([(97, 6), (200, 900)]) == [too_hopeful(3)]
}

test "a dim stretch makes up for a bright one" {
  expect warnings_for([(60, 7), (70, 3)]) == []
  expect warnings_for([(60, 7), (70, 3), (79, 4)]) == []
  expect warnings_for([(60, 7), (70, 3), (79, 5)]) == [too_hopeful(2)]
}

test "of conflicting readings, the brightest is compared" {
  expect warnings_for([(60, 6), (60, 0)]) == [too_hopeful(10)]
}

test "unplanned time is warned of first, and nothing is once the display is over" {
  expect warnings_for([(60, 6)], until: 161)
    == ["Print: sensor hall has no plan for 1m 1s; the worst case was used", too_hopeful(10)]
  expect warnings_for([(60, 6)], until: 51) == [too_hopeful(10)]
  expect warnings_for([(60, 6)], until: 50) == []
}

// The whole command.

test "a plan is too hopeful if the last 7 days measured more in total" with scenarios {
  displays = [
    "Robe,east,2027-03-11,2027-03-12,5000,100",
    "Map,west,2027-03-11,2027-03-12,5000,100",
  ]
  readings = [
    "2027-03-03T10:00:00Z,east,90",
    "2027-03-09T10:00:00Z,east,65",
    "2027-03-10T10:00:00Z,east,45",
    "2027-03-09T10:00:00Z,west,55",
    "2027-03-10T10:00:00Z,west,45",
    "2027-03-11T10:00:00Z,west,95",
  ]
  rows = [
    "east,Mon-Sun,00:00,24:00,0",
    "east,Mon-Sun,10:00,18:00,50",
    "west,Mon-Sun,00:00,24:00,0",
    "west,Mon-Sun,10:00,18:00,50",
  ]
  options = "--max-age 8h --zone UTC --as-of 2027-03-10"
  with_command(() => {
    outcome = run_plan(displays, readings, rows, options)
    expect outcome.exit_code == 0
    expect outcome.stdout == """
      As of 2027-03-10: later display time isn't counted.
      Light exposure in lux-hours

      Artwork     Budget  Measured  Assumed  Remaining  Missing time  Status
      Robe     5,000.000     0.000    0.000  5,000.000          none  ok
      Map      5,000.000     0.000    0.000  5,000.000          none  ok

      Over budget: 0 of 2

      Forecast

      Artwork  To come  Remaining at end  Take down by
      Robe     800.000         4,200.000  no need
      Map      800.000         4,200.000  no need

      Over budget by the end: 0 of 2

      Warnings
      - Robe: sensor east measured 80.000 more than planned in the last 7 days

      """
  })
}
