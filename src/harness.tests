// What the tests of the whole command share. They run the real main on a simulated machine.
import server/scenarios { CommandResult, run_command, write_file }
import ./main

const example_artworks: [u8] = embed "../example/artworks.csv"
const example_readings: [u8] = embed "../example/readings.csv"

pub const artworks_header = "artwork,sensor,from,to,budget_lux_hours,worst_case_lux"
pub const readings_header = "time,sensor,lux"
pub const plan_header = "sensor,days,from,to,lux"

// A row of artworks, for a test that needs no particular one. With no readings, it's over budget.
pub const print_until_noon = "Print,east,2027-03-01T10:00:00Z,2027-03-01T12:00:00Z,100,200"

// Runs a test's commands on a machine that has no files yet.
pub fn with_command(scene: fn()) { scenarios.run(main.main, autostart: false, () => scene()) }

// Runs them on one that has the example's artworks.csv and readings.csv.
pub fn with_example(scene: fn()) {
  with_command(() => {
    write_file("artworks.csv", example_artworks)
    write_file("readings.csv", example_readings)
    scene()
  })
}

pub fn file_of(header: Str, rows: [Str], line_ending: Str = "\n") -> Text {
  var text = header + line_ending
  for row in rows { text.add(row + line_ending) }
  text
}

// Runs the command on art.csv and log.csv, which have these rows below their headers.
pub fn run_rows(displays: [Str], readings: [Str], options: Str) -> CommandResult {
  write_file("art.csv", file_of(artworks_header, displays))
  write_file("log.csv", file_of(readings_header, readings))
  run_command("art.csv log.csv {options}")
}

// The same as run_rows, with these rows in plan.csv.
pub fn run_plan(displays: [Str], readings: [Str], rows: [Str], options: Str) -> CommandResult {
  write_file("plan.csv", file_of(plan_header, rows))
  run_rows(displays, readings, "{options} --plan plan.csv")
}

pub fn refusal(message: Str) -> CommandResult {
  CommandResult { exit_code: 2, stderr: "lightbudget: {message}\n" }
}
