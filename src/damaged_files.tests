// Files that were damaged or cut short. The whole ones come from the slow model's museums.
import tasks
import server/scenarios { run_command, write_file }
import ./artworks_file { Catalog, artworks_in }
import ./harness { artworks_header, file_of, readings_header, refusal, run_rows, with_command }
import ./model { Museum, Sample }
import ./names { Names }
import ./readings_file { ReadingLog, sensors_in }

// Changes one byte of a text, or cuts it off there.
fn damage(text: Str, position: u16, new_byte: u8?) -> Text {
  var bytes = copy text.bytes
  index = Int(position) % bytes.size
  if new_byte is some(byte) { bytes[index] = byte } else { bytes.truncate(index) }
  bytes.utf8_lossy()
}

test "a damaged file is read or refused, with no panic or hang" (
  museum: Museum,
  position: u16,
  new_byte: u8?,
) {
  readings = damage(museum.readings_text(museum.samples), position, new_byte)
  rows = damage(museum.artworks_text(), position, new_byte)
  museum_zone = museum.time_zone()
  tasks.isolated(limits: tasks.Limits { cpu: :total(1s), memory: 1 << 28 }, () => {
    catalog = artworks_file.parse(rows, museum_zone) catch _ {
      Catalog { artworks: [], sensor_names: Names.new() }
    }

    var log = ReadingLog.new(catalog.sensor_names)
    log.add_file(readings, museum_zone) catch _ {}
    sensors = log.into_sensors()
    for artwork in catalog.artworks { _ = artwork.assess(sensors, 10) }
  })
}

// Moves each line's first `count` cells to its end.
fn rotate_columns(text: Str, count: Int) -> Text {
  var rotated = ""
  for line in text.lines() {
    cells = line.split(',').list()
    rotated.add((cells[count..] + cells[..count]).join(",") + "\n")
  }

  rotated
}

// Cuts a file at each byte of its last row. What's left has to be refused, or mean the same as the
// file does with all of that row or none of it.
fn check_cuts<T: Equal + Owned>(text: Str, meaning: fn(Str) -> T?) {
  start = (text.trim_end().find_last('\n') else panic("there's a header and a row")) + 1
  whole = meaning(text)
  without_row = meaning(text[..start])
  expect whole is not none
  for end in start..text.size {
    // A cut inside a character isn't UTF-8, so it's refused before it's parsed.
    left = meaning(text.bytes[..end].utf8() else continue)
    expect left is none or left == whole or left == without_row
  }
}

test "a file of readings that's cut short says nothing that the whole file didn't" (
  museum: Museum,
  last: Sample,
) {
  text = rotate_columns(museum.readings_text(museum.samples + [last]), each(0..3))
  check_cuts(text, cut => sensors_in(cut, museum.time_zone()))
}

test "a file of artworks that's cut short says nothing that the whole file didn't" (
  museum: Museum,
) {
  text = rotate_columns(museum.artworks_text(), each(0..6))
  check_cuts(text, cut => artworks_in(cut, museum.time_zone()))
}

test "a number that was cut short doesn't pass for a dim room" with scenarios {
  displays = ["Print,hall,2027-01-04,2027-01-04,1000,100"]
  readings = ["2027-01-04T00:00:00Z,hall,150"]
  options = "--max-age 24h --zone UTC"
  problem = "the last line has no line ending, so it may be cut short: check it, and add one"
  with_command(() => {
    expect run_rows(displays, readings, options).exit_code == 1
    expect run_rows(displays, [], options).exit_code == 1

    write_file("cut.csv", file_of(readings_header, readings).trim_suffix("50\n"))
    expect run_command("art.csv cut.csv {options}") == refusal("cut.csv:2: {problem}")
    write_file("cut.csv", file_of(artworks_header, displays).trim_suffix("00\n"))
    expect run_command("cut.csv log.csv {options}") == refusal("cut.csv:2: {problem}")
  })
}
