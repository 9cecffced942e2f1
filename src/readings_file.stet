// Reads files of sensor readings.
part readings_file_spec

import zone { Zone }
import ./budget { Sensors, readings_of }
import ./names { Names }
import ./sheet { Row, Sheet, is_one_line, rows_of }
import ./timeline { Reading, Timeline, same_readings }

// The readings from all the files so far, in the order that they came.
pub type ReadingLog { by_sensor: Map<Text, List<Reading>> = Map(), sensor_names: Names }
  claim every _, readings in @by_sensor { readings.size > 0 }

// `sensor_names` has the sensors that the artworks name, which no reading may spell in another way.
pub fn ReadingLog.new(take sensor_names: Names) -> ReadingLog {
  claim every sensor: Text { result.filed_under(sensor).size == 0 }

  ReadingLog { sensor_names }
}

// Without a zone, each time has to give its own.
pub fn ReadingLog.add_file(edit self, text: Str, museum_zone: Zone?) {
  // No row is hidden in a cell of another.
  claim if succeeds {
    every row in rows_of(text) { is_one_line(row.cells) }
  }

  // No row is skipped: each has to hold a reading, or the file is refused.
  claim if succeeds {
    every row in rows_of(text) { is_reading(row, museum_zone) }
  }

  // Each row's reading is filed under that row's sensor, and nothing else is added or lost.
  claim if succeeds {
    every sensor: Text {
      @filed_under(sensor)
        == (old self).filed_under(sensor) + readings_in(rows_of(text), sensor, museum_zone)
    }
  }

  var rows = Sheet.new(text, ["time", "sensor", "lux"])
  spec var done = List<Row>()
  while rows.next() {
    invariant rows_of(text) == done + rows.rows_left()
    invariant every row in done { is_reading(row, museum_zone) }
    invariant every sensor: Text {
      @filed_under(sensor)
        == (old self).filed_under(sensor) + readings_in(done, sensor, museum_zone)
    }

    spec done = done + [rows.row()]
    reading = Reading { at: rows.reading_time("time", museum_zone), brightness: rows.lux("lux") }
    name = names.written_in(rows, "sensor")
    if edit @by_sensor.get(name) is some(readings) {
      readings.push(reading)
    } else {
      // A sensor with readings has been checked, so millions of rows need only the lookup above.
      @sensor_names.add(rows, "sensor")
      @by_sensor[name] = [reading]
    }
  }
}

pub fn ReadingLog.into_sensors(take self) -> Sensors {
  claim every sensor: Text {
    result.has(sensor) == ((old self).filed_under(sensor).size > 0)
  }

  claim every sensor: Text {
    same_readings(readings_of(result, sensor), (old self).filed_under(sensor))
  }

  claim result.keys().strictly_sorted((a, b) => a < b)

  // They're put in order by name, so that nothing can tell which sensor reported first.
  var entries = (take @by_sensor).into_list(), sensors = Sensors()
  entries.sort_by(((sensor, _)) => sensor[..])
  spec sorted = entries
  for index, (sensor, readings) in take entries {
    invariant sensors.keys() == sorted[..index].map(done => done.0)
    invariant every name, filed in sensors {
      same_readings(filed.readings, (old self).filed_under(name))
    }

    sensors[sensor] = Timeline.new(readings)
  }

  sensors
}
