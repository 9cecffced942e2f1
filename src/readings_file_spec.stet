// What the claims about files of readings mean.
part of readings_file

spec fn is_reading(row: Row, museum_zone: Zone?) -> Bool {
  row.text("sensor") != "" and reading_in(row, museum_zone) is not none
}

spec fn reading_in(row: Row, museum_zone: Zone?) -> Reading? {
  at = row.reading_time("time", museum_zone) else return none
  brightness = row.thousandths("lux") else return none
  Reading { at, brightness }
}

// The readings in the rows that name exactly this sensor.
spec fn readings_in(rows: [Row], sensor: Str, museum_zone: Zone?) -> List<Reading> {
  rows.filter(row => row.text("sensor") == sensor).filter_map(row => reading_in(row, museum_zone))
}

spec fn ReadingLog.filed_under(self, sensor: Str) -> [Reading] { @by_sensor.get(sensor) else [] }

// However the readings were shuffled, repeated or split between files, the rest of the program is
// given the very same value. So the warnings and the exit code can't change, any more than a total.
pub proof fn order_and_repeats_leave_no_trace(a: ReadingLog, b: ReadingLog) {
  require every sensor: Text { same_readings(a.filed_under(sensor), b.filed_under(sensor)) }
  claim identical(a.into_sensors(), b.into_sensors())

  maps_go_by_entries()
  spec first = a.into_sensors()
  spec second = b.into_sensors()
  same_members_sorted(first.keys(), second.keys(), (x, y) => x < y)
  prove every sensor, filed in first {
    second.get(sensor) is some(other) and identical(filed, other)
  } by {
    prove second.has(sensor)
    timeline.same_readings_make_one_timeline(filed, second[sensor])
  }
}
