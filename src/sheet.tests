// One row is one line.
import server/scenarios { run_command, write_file }
import ./artworks_file { artworks_in }
import ./harness {
  artworks_header, file_of, plan_header, print_until_noon, readings_header, refusal, run_rows,
  with_command,
}
import ./model { Museum }
import ./readings_file { sensors_in }

const line_break_message =
  "a cell holds a line feed or a carriage return, so check the quotes, or put the cell on one line"

// Each row's line and cells, or why the file is refused.
type Contents = rows(List<(Int, List<Text>)>) | refused(InvalidInput)

fn contents_of(text: Str) -> Contents {
  var rows = List<(Int, List<Text>)>()
  {
    var sheet = Sheet.new(text, [])
    while sheet.next() { rows.push((sheet.reader.line, sheet.reader.row)) }
  } catch e {
    return :refused(e)
  }

  :rows(rows)
}

// Every text of up to `length` of the characters that matter to CSV.
fn all_texts(length: Int) -> List<Text> {
  if length == 0 { return [""] }
  shorter = all_texts(length - 1)
  shorter.flat_map(rest => ["x", ",", "\"", "\n", "\r"].map(first => first + rest)) + [""]
}

// A file has to mean what its lines do when each is alone below the header. So no line can change
// what another says, and a refusal names the first line that's wrong by itself.
fn check_lines(header: Str, body: Str) {
  found = contents_of("{header}\n{body}")
  var rows = List<(Int, List<Text>)>()
  for index, line in body.lines() {
    if line == "" { continue }
    :rows([(_, cells)]) = contents_of("{header}\n{line}\r\n") else {
      expect found is :refused(problem) and problem.line == index + 2
      return
    }

    expect not line.has('\r')
    rows.push((index + 2, cells))
  }

  expect found == :rows(rows)
}

test "each line that isn't blank is exactly one row, or the first that isn't is refused" {
  header = each("a", "a,b", "a,b,c")
  for body in all_texts(7) { check_lines(header, body + "\n") }
}

test "no layout of ditto marks hides a row" {
  columns = each(1..=5)
  for marks in 0..1 << (3 * columns) {
    cells = List.filled_by(3 * columns, at => if (marks >> at) % 2 == 1 { `,"` } else { ",x" })
    lines = cells.chunks(columns).map(notes => "x{notes.join("")}\n")
    check_lines("a" + ",".repeat(columns), lines.join(""))
  }
}

test "a line break is refused where its row begins, whatever else is wrong with that row" {
  cell = each("\"x\ny\"", "\"x\r\n\r\ny\"", "\"x\ry\"", "x\ry", "\"\n\"", "\"x\r\"")
  rest = each("", ",z", ",z,z", "z", `,z"`, `,"z`, ",\"z\nz\"")
  (before, line) = each(("", 1), ("\u{feff}\r\n\n", 3), ("a,b\n", 2), ("a,b\r\n\"1,2\",3\n\n", 4))
  expect contents_of("{before}{cell}{rest}\n")
    == :refused(InvalidInput { line, message: line_break_message })
}

test "any other mistake in the quotes has its own message" {
  (row, message) = each(
    (`12",x`, "an unquoted cell contains a quote"),
    (`"x"y,x`, "there's text after a cell's closing quote"),
    (`x,"`, "a quote isn't closed"),
  )
  expect contents_of("a,b\n{row}\nx,x\n") == :refused(InvalidInput { line: 2, message })
}

// What someone might put in a column of their own.
table Note  | cell: Str                  | is_refused: Bool {
  empty     | ""                         | false
  plain     | "on loan"                  | false
  list      | `"a, b, c, d, e, f, g, h"` | false
  two_lines | "\"on loan,\nfrom Tate\""  | true
  ditto     | `"`                        | true
  unclosed  | `"on loan`                 | true
  inches    | `12"`                      | true
}

// Adds a column of notes, from the header down. The file has to mean what it did, unless it's
// refused for a stray quote or a line break.
fn check_notes<T: Equal + Owned>(text: Str, notes: [Note], meaning: fn(Str) -> T?) {
  is_first = each(true, false)
  var noted = ""
  for index, line in text.lines() {
    note = notes.get(index) else Note.empty
    noted.add(if is_first { "{note.cell},{line}\n" } else { "{line},{note.cell}\n" })
  }

  is_refused = notes.first_items(text.lines().size).any(note => note.is_refused)
  expect meaning(noted) == if is_refused { none } else { meaning(text) }
}

test "a column of notes can't hide a reading" (museum: Museum, notes: [Note; 4]) {
  check_notes(
    museum.readings_text(museum.samples),
    notes,
    text => sensors_in(text, museum.time_zone()),
  )
}

test "a column of notes can't hide a display" (museum: Museum, notes: [Note; 4]) {
  check_notes(museum.artworks_text(), notes, text => artworks_in(text, museum.time_zone()))
}

// The whole command.

test "ditto marks in a column of notes don't hide a piece that's over budget" with scenarios {
  rows = [
    "Print,hall,2027-01-04,2027-01-04,5000,100,Tate",
    "Map,hall,2027-01-04,2027-01-04,5000,100,\"",
    "Robe,hall,2027-01-04,2027-01-04,10,100,\"",
  ]
  with_command(() => {
    write_file("ditto.csv", file_of("{artworks_header},lender", rows))
    write_file("log.csv", file_of(readings_header, []))
    expect run_command("ditto.csv log.csv --max-age 2h --zone UTC")
      == refusal("ditto.csv:3: {line_break_message}")
  })
}

test "ditto marks in three columns don't hide a piece, a reading or a row of the plan"
    with scenarios {
  artworks = [
    "Map,east,2027-03-01,2027-03-01,5000,50,Hall,paper,Lee",
    `Print,east,2027-03-01,2027-03-01,5000,50,",","`,
    `Fan,east,2027-03-01,2027-03-01,100,50,",","`,
  ]
  readings = [
    "2027-03-01T10:00:00Z,east,0,Hall,M1,Ann",
    `2027-03-01T10:15:00Z,east,0,",","`,
    `2027-03-01T10:30:00Z,east,150,",","`,
  ]
  rows = [
    "east,Mon-Sun,00:00,24:00,0,Hall,LED,Ann",
    `east,Sat-Sun,10:00,18:00,30,",","`,
    `east,Mon-Fri,10:00,18:00,150,",","`,
  ]
  (text, operands) = each(
    (file_of("{artworks_header},room,medium,lender", artworks), "ditto.csv log.csv"),
    (file_of("{readings_header},room,meter,by", readings), "art.csv ditto.csv"),
    (
      file_of("{plan_header},room,lamp,by", rows),
      "art.csv log.csv --as-of 2027-02-28 --plan ditto.csv",
    ),
  )
  options = "--max-age 2h --zone UTC"
  with_command(() => {
    expect run_rows([print_until_noon], [], options).exit_code == 1
    write_file("ditto.csv", text)
    expect run_command("{operands} {options}") == refusal("ditto.csv:3: {line_break_message}")
  })
}

test "a real note of two lines is refused too" with scenarios {
  rows = [
    "east,Mon-Sun,00:00,24:00,0,closed",
    "east,Mon-Fri,10:00,18:00,150,\"new lamps\nfrom March\"",
  ]
  options = "--max-age 2h --zone UTC --as-of 2027-02-28 --plan plan.csv"
  with_command(() => {
    write_file("plan.csv", file_of("{plan_header},note", rows))
    expect run_rows([print_until_noon], [], options) == refusal("plan.csv:3: {line_break_message}")
  })
}

test "quoted commas, doubled quotes and Windows line endings work" with scenarios {
  artworks = [
    `Αθήνα,7,2027-03-01T10:00:00Z,2027-03-01T12:00:00Z,100,200,"Hall, north","ink, 12"" wide",Lee`,
    `Hall,hall,2027-03-01T10:00:00Z,2027-03-01T12:00:00Z,100,200,"""","""",""""`,
  ]
  readings = [
    "2027-03-01T10:00:00Z,7,0",
    "2027-03-01T10:30:00Z,7,150",
    "2027-03-01T10:00:00Z,hall,50",
  ]
  with_command(() => {
    write_file("art.csv", file_of("{artworks_header},room,medium,lender", artworks, "\r\n"))
    write_file("log.csv", file_of(readings_header, readings))
    outcome = run_command("art.csv log.csv --max-age 2h")
    expect outcome.exit_code == 1
    expect outcome.stdout == """
      Light exposure in lux-hours

      Artwork   Budget  Measured  Assumed  Remaining  Missing time  Status
      Αθήνα    100.000   225.000    0.000   -125.000          none  OVER
      Hall     100.000   100.000    0.000      0.000          none  ok

      Over budget: 1 of 2

      """
  })
}

test "columns may be in any order and case, with spaces, extra zeros and blank lines"
    with scenarios {
  header = "\u{feff}Sensor, Artwork,Worst_Case_Lux,to,from,budget_lux_hours"
  displays = ["east , Print,100.0000,2027-03-01T12:00:00Z,2027-03-01T10:00:00.000Z,1.5e2"]
  readings = ["1.5e1,low,east,2027-03-01T11:00:00Z", "", "40,ok, east,2027-03-01T09:30:00Z"]
  with_command(() => {
    write_file("art.csv", file_of(header, displays, "\r\n"))
    write_file("log.csv", file_of("LUX,battery,Sensor,Time", readings))
    write_file("empty.csv", "")
    outcome = run_command("art.csv log.csv empty.csv --max-age 1h")
    expect outcome.exit_code == 0
    expect outcome.stdout == """
      Light exposure in lux-hours

      Artwork   Budget  Measured  Assumed  Remaining  Missing time  Status
      Print    150.000    35.000   50.000     65.000           30m  ok

      Over budget: 0 of 1

      """
  })
}
