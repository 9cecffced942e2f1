// What the claims about files of readings mean.
part of readings_file

spec fn is_reading(row: Row) -> Bool { row.text("sensor") != "" and reading_in(row) is not none }

spec fn reading_in(row: Row) -> Reading? {
  at = row.timestamp("time") else return none
  brightness = row.thousandths("lux") else return none
  Reading { at, brightness }
}

// The readings in the rows that name exactly this sensor.
spec fn readings_in(rows: [Row], sensor: Str) -> List<Reading> {
  rows.filter(row => row.text("sensor") == sensor).filter_map(row => reading_in(row))
}

spec fn ReadingLog.filed_under(self, sensor: Str) -> [Reading] { @by_sensor.get(sensor) else [] }
