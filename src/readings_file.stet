// Reads files of sensor readings.
import ./budget { Sensors }
import ./sheet { Sheet }
import ./timeline { Reading, Timeline }

// The readings from all the files so far, in the order that they came.
pub type ReadingLog { by_sensor: Map<Text, List<Reading>> = Map() }

pub fn ReadingLog.new() -> ReadingLog { ReadingLog {} }

pub fn ReadingLog.add_file(edit self, text: Str) {
  var rows = Sheet.new(text, ["time", "sensor", "lux"])
  while rows.next() {
    reading = Reading { at: rows.timestamp("time"), brightness: rows.lux("lux") }
    @by_sensor.get_or_insert(rows.name("sensor"), []).push(reading)
  }
}

pub fn ReadingLog.into_sensors(take self) -> Sensors {
  var sensors = Sensors()
  for sensor, readings in take @by_sensor { sensors[sensor] = Timeline.new(readings) }
  sensors
}

// A logger that dies while it writes "150" leaves "1", which still looks like a reading. Some
// editors leave off the last line ending too, so this is no reason to refuse the file.
pub fn may_be_cut_short(text: Str) -> Bool { not text.is_blank() and not text.ends_with("\n") }
