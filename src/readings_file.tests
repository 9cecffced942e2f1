import server/scenarios { run_command, write_file }
import ./harness { file_of, readings_header, refusal, with_example }
import ./sheet { InvalidInput }

// What a file means, or none if it's refused.
pub fn sensors_in(text: Str, museum_zone: Zone?) -> Sensors? {
  var log = ReadingLog.new(Names.new())
  log.add_file(text, museum_zone) catch _ { return none }
  log.into_sensors()
}

fn hall_readings(files: [Str]) -> List<(Int, Int)> {
  var log = ReadingLog.new(Names.new())
  for text in files { log.add_file(text, none) }
  sensors = log.into_sensors()
  hall = sensors.get("hall") else return []
  hall.readings.map(reading => (Int(reading.at), Int(reading.brightness)))
}

fn one_row(row: Str) -> List<(Int, Int)> { hall_readings(["time,sensor,lux\n{row}\n"]) }

test "readings from several files are sorted by sensor and time" {
  first = "time,sensor,lux\n1970-01-01T00:01:00Z,hall,50\n1970-01-01T00:00:30Z,attic,9\n"
  second = "time,sensor,lux\n1970-01-01T01:00:05+01:00,hall,0.001\n"
  expect hall_readings([first, second]) == [(5, 1), (60, 50_000)]
}

test "a sensor's name has to match exactly, apart from spaces around it" {
  expect one_row("1970-01-01T00:00:00Z,{each("Hall", "HALL", "ha ll", "hall2", "hal")},1") == []
  expect one_row("1970-01-01T00:00:00Z,\t hall\u{a0},1") == [(0, 1000)]
}

test "a spreadsheet's export is understood" {
  text =
    "\u{feff}Lux, Battery, Sensor, Time\r\n\r\n\"1.50\", low, hall , 1970-01-01 00:00:07.000Z\r\n"
  expect hall_readings([text]) == [(7, 1500)]
}

test "a logger that wrote nothing has no readings" {
  expect hall_readings([each("", "\n", "time,sensor,lux\n", "time,sensor,lux\r\n")]) == []
}

test "a file of nothing but spaces has no readings" {
  expect hall_readings([each(" ", " \n \n", "\t\r\n\t\r\n", "\u{feff}\n\u{a0}\n\u{200b}")]) == []
}

test "a brightness that can't be understood is refused, and never read as darkness" {
  lux = each("", "NaN", "ERR", "-1", "-0.001", "0.0004", "9223372036854775.808")
  expect one_row("1970-01-01T00:00:00Z,hall,{lux}") fails InvalidInput { line: 2, .. }
}

test "a time needs whole seconds, and a zone if the museum gives none" {
  at = each(
    "",
    "1970-01-01",
    "1970-01-01T00:00:00",
    "1970-01-01T00:00:00.5Z",
    "1970-02-30T00:00:00Z",
  )
  expect one_row("{at},hall,1") fails InvalidInput { line: 2, .. }
}

test "a damaged row is refused" {
  rest = each(",,1", ",hall", ",hall,1,5", ",\"hall,1")
  expect one_row("1970-01-01T00:00:00Z{rest}") fails InvalidInput { line: 2, .. }
}

test "a stray piece of a file is empty or refused, and never a reading" {
  pieces = ["", " ", "\n", "\r", ",", "\"", "\u{feff}", "time,sensor,lux\n"]
  for a in pieces {
    for b in pieces {
      for c in pieces {
        for d in pieces {
          expect (hall_readings([a + b + c + d]) catch _ { [] }) == []
        }
      }
    }
  }
}

test "a last line with no line ending is refused, after any earlier mistake" {
  row = "1970-01-01T00:00:00Z,hall,1"
  expect hall_readings(["time,sensor,lux"]) fails InvalidInput { line: 1, .. }
  expect hall_readings(["time,sensor,lux\n{row}\n\n{row}"]) fails InvalidInput { line: 4, .. }
  expect hall_readings(["time,sensor,lux\n{row}x\n{row}"]) fails InvalidInput { line: 2, .. }
}

test "a note of several lines is refused at its first line" {
  start = "time,sensor,lux,note\n1970-01-01T00:00:00Z,hall,1"
  expect hall_readings(["{start},\"a, b,\nc\"\n"]) fails InvalidInput { line: 2, .. }
  expect hall_readings(["{start},\"a, b,\nc, d\"\n"]) fails InvalidInput { line: 2, .. }
}

test "a header has to name each column once" {
  header = each("time,sensor", "time,sensor,lux,LUX", "1970-01-01T00:00:00Z,hall,1")
  expect hall_readings(["{header}\n"]) fails InvalidInput { line: 1, .. }
}

// The whole command.

test "a reading has to be valid even if no total needs it" with scenarios {
  row = each("2027-01-04T09:00:00Z,unused,-1", "2030-01-01T00:00:00Z,west,-1")
  with_example(() => {
    write_file("bad.csv", file_of(readings_header, ["{row}"]))
    expect run_command(
      "artworks.csv bad.csv readings.csv --max-age 2h --zone UTC --as-of 2027-01-04"
    )
      == refusal(
        `bad.csv:2: lux is "-1", but must be a number from 0 to about 9e15, with at most 3 decimal places`
      )
  })
}
