import server/scenarios { write_file }
import ./harness { file_of, print_until_noon, readings_header, run_plan, run_rows, with_command }
import ./timeline { Timeline }
import ./units { Period }

// The print is shown from second 20 to 30 and from 32 to 40, with a worst case of 1 lux. A reading
// holds for 10 seconds.
fn warnings_for(pairs: [(Instant, Millilux)], sensor: Str = "hall") -> List<Text> {
  var artwork = Artwork.new("Print", 0), sensors = Sensors()
  for period in [Period { from: 20, until: 30 }, Period { from: 32, until: 40 }] {
    artwork.add_display(Display { sensor: "hall", period, worst_case: 1000 })
  }

  sensors[sensor] = Timeline.new(pairs.map(((at, brightness)) => Reading { at, brightness }))
  find(artwork, sensors, 10)
}

test "a sensor with no readings is pointed out once, however many displays it has" {
  expect warnings_for([(20, 5)], sensor: "halls") == ["Print: sensor hall has no readings at all"]
}

test "a conflict is counted once, and a repeat isn't one" {
  expect warnings_for([(25, 5), (25, 5)]) == []
  expect warnings_for([(29, 1), (29, 2), (29, 3), (29, 1), (11, 5), (11, 6)]) == [
    "Print: sensor hall gave conflicting readings 2 times, first at 1970-01-01T00:00:11Z; the brightest was used",
  ]
}

test "the brightest reading above the worst case is pointed out" {
  expect warnings_for([(25, 1000)]) == []
  expect warnings_for([(21, 1001), (25, 1500), (35, 1200)])
    == ["Print: sensor hall read 1.5 lux at 1970-01-01T00:00:25Z, which is above the worst case"]
}

test "of equally bright readings above the worst case, the first is named" {
  expect warnings_for([(35, 1500), (25, 1500), (21, 1500)])
    == ["Print: sensor hall read 1.5 lux at 1970-01-01T00:00:21Z, which is above the worst case"]
}

test "a warning can name the first and last seconds that can be written" {
  expect instants.format(-62_167_219_200) == "0000-01-01T00:00:00Z"
  expect instants.format(253_402_300_799) == "9999-12-31T23:59:59Z"
}

test "readings that never hold during a display are left out" {
  expect warnings_for([(10, 1), (10, 5000), (40, 1), (40, 5000)]) == []
  expect warnings_for([(19, 5000), (20, 1), (30, 5000), (32, 1)]) == []
}

// The whole command.

test "a mistyped sensor's readings aren't dropped without a word" with scenarios {
  displays = [print_until_noon, "Fan,west,2027-03-02,2027-03-02,1500,50"]
  readings = [
    "2027-03-01T10:00:00Z,east,0",
    "2027-03-01T10:30:00Z,eats,150",
    "2027-03-01T10:00:00Z,west,20",
  ]
  more = [
    "2027-03-01T11:00:00Z,Vault,5",
    "2027-03-01T10:30:00Z,eats,150",
    "2027-03-01T11:00:00Z,attic,5",
  ]
  options = "b.csv --max-age 2h --zone UTC --as-of 2027-03-01"
  with_command(() => {
    write_file("b.csv", file_of(readings_header, more))
    outcome = run_plan(displays, readings, ["east,Mon-Sun,00:00,24:00,0"], options)
    expect outcome.exit_code == 0
    expect outcome.stdout == """
      As of 2027-03-01: later display time isn't counted.
      Light exposure in lux-hours

      Artwork     Budget  Measured  Assumed  Remaining  Missing time  Status
      Print      100.000     0.000    0.000    100.000          none  ok
      Fan      1,500.000     0.000    0.000  1,500.000          none  ok

      Over budget: 0 of 2

      Forecast

      Artwork    To come  Remaining at end  Take down by
      Print        0.000           100.000  no need
      Fan      1,200.000           300.000  no need

      Over budget by the end: 0 of 2

      Warnings
      - Fan: sensor west has no plan for 1d; the worst case was used
      - Sensor Vault has readings, but no artwork uses it
      - Sensor attic has readings, but no artwork uses it
      - Sensor eats has readings, but no artwork uses it

      """
  })
}

test "unused sensors are listed by their code points, and an artwork's name doesn't use one"
    with scenarios {
  unused = ["10", "9", "Print", "a", "a b", "ab", "z", "é", "\u{ff5a}", "\u{20000}"]
  readings = unused.reversed().map(sensor => "2027-03-01T10:00:00Z,{sensor},0")
  lines = unused.map(sensor => "- Sensor {sensor} has readings, but no artwork uses it\n")
  with_command(() => {
    outcome = run_rows([print_until_noon], readings.map(row => row[..]), "--max-age 2h")
    expect outcome.stdout.ends_with("east has no readings at all\n{lines.join("")}")
  })
}

test "a piece's displays share its warnings, which name the first row's brightest reading"
    with scenarios {
  displays = [
    "Fan,east,2027-03-01T14:00:00Z,2027-03-01T15:00:00Z,200,50",
    "Fan,east,2027-03-01T10:00:00Z,2027-03-01T12:00:00Z,200,50",
  ]
  readings = [
    "2027-03-01T10:00:00Z,east,90",
    "2027-03-01T10:00:00Z,east,30",
    "2027-03-01T11:00:00Z,east,20",
    "2027-03-01T11:00:00Z,east,10",
    "2027-03-01T14:00:00Z,east,90",
  ]
  options = "--max-age 1h"
  with_command(() => {
    outcome = run_rows(displays, readings, options)
    expect outcome.exit_code == 0
    expect outcome.stdout == """
      Light exposure in lux-hours

      Artwork   Budget  Measured  Assumed  Remaining  Missing time  Status
      Fan      200.000   200.000    0.000      0.000          none  ok

      Over budget: 0 of 1

      Warnings
      - Fan: sensor east gave conflicting readings 2 times, first at 2027-03-01T10:00:00Z; the brightest was used
      - Fan: sensor east read 90 lux at 2027-03-01T14:00:00Z, which is above the worst case

      """
  })
}
