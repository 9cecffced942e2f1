// What the tests of the whole command share. They run the real main on a simulated machine.
import server/scenarios { CommandResult, run_command, write_file }
import ./main

const example_artworks: [u8] = embed "../example/artworks.csv"
const example_readings: [u8] = embed "../example/readings.csv"

// By hand: the watercolor has 40 × 1 + 50 × 1.5 + 55.5 × 2 + 50 × 7/6 + 45 × 11/6 lux-hours, and
// half an hour at 200. The robe has 30 × 1 + 160 × 2, and five hours at 150.
pub const example_report = """
  Light exposure in lux-hours

  Artwork               Budget  Measured    Assumed  Remaining  Missing time  Status
  Harbor watercolor  1,000.000   366.834    100.000    533.166           30m  ok
  Silk robe          1,000.000   350.000    750.000   -100.000            5h  OVER
  City map           1,500.000     0.000  1,200.000    300.000            1d  ok

  Over budget: 1 of 3

  Warnings
  - Harbor watercolor: sensor east gave conflicting readings once, at 2027-01-04T11:30:00Z; the brightest was used
  - Silk robe: sensor west read 160 lux at 2027-01-04T10:00:00Z, which is above the worst case
  - City map: sensor vault has no readings at all

  """

pub const artworks_header = "artwork,sensor,from,to,budget_lux_hours,worst_case_lux"
pub const readings_header = "time,sensor,lux"
pub const plan_header = "sensor,days,from,to,lux"

// A row of artworks, for a test that needs no particular one. With no readings, it's over budget.
pub const print_until_noon = "Print,east,2027-03-01T10:00:00Z,2027-03-01T12:00:00Z,100,200"

// Runs a test's commands on a machine that has no files yet.
pub fn with_command(scene: fn()) { scenarios.run(main.main, autostart: false, () => scene()) }

// Runs them on one that has the example's artworks.csv and readings.csv.
pub fn with_example(scene: fn()) {
  with_command(() => {
    write_file("artworks.csv", example_artworks)
    write_file("readings.csv", example_readings)
    scene()
  })
}

pub fn file_of(header: Str, rows: [Str], line_ending: Str = "\n") -> Text {
  var text = header + line_ending
  for row in rows { text.add(row + line_ending) }
  text
}

// Runs the command on art.csv and log.csv, which have these rows below their headers.
pub fn run_rows(displays: [Str], readings: [Str], options: Str) -> CommandResult {
  write_file("art.csv", file_of(artworks_header, displays))
  write_file("log.csv", file_of(readings_header, readings))
  run_command("art.csv log.csv {options}")
}

// The same as run_rows, with these rows in plan.csv.
pub fn run_plan(displays: [Str], readings: [Str], rows: [Str], options: Str) -> CommandResult {
  write_file("plan.csv", file_of(plan_header, rows))
  run_rows(displays, readings, "{options} --plan plan.csv")
}

pub fn refusal(message: Str) -> CommandResult {
  CommandResult { exit_code: 2, stderr: "lightbudget: {message}\n" }
}
