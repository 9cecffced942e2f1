// Reads files of sensor readings.
import ./budget { Sensors }
import ./sheet { Sheet }
import ./timeline { Reading, Timeline }

// The readings from all the files so far, in the order that they came.
pub type ReadingLog { by_sensor: Map<Text, List<Reading>> = Map() }

pub fn ReadingLog.new() -> ReadingLog { ReadingLog {} }

pub fn ReadingLog.add_file(edit self, text: Str) {
  var rows = Sheet.new(text, ["time", "sensor", "lux"])
  while rows.next() {
    reading = Reading { at: rows.timestamp("time"), brightness: rows.lux("lux") }
    @by_sensor.get_or_insert(rows.name("sensor"), []).push(reading)
  }
}

pub fn ReadingLog.into_sensors(take self) -> Sensors {
  var sensors = Sensors()
  for sensor, readings in take @by_sensor { sensors[sensor] = Timeline.new(readings) }
  sensors
}
