// What the timeline's claims mean, and why they hold. The definitions take readings in any order,
// and look at one second at a time.
part of timeline

// A reading gives way to a later one, and to one in the same second that's at least as bright.
spec fn yields_to(a: Reading, b: Reading) -> Bool {
  a.at < b.at or (a.at == b.at and a.brightness <= b.brightness)
}

// The last reading to have arrived by `second`, or the brightest of them if there's a tie.
spec fn latest(readings: [Reading], second: Int) -> Reading? {
  claim (result is none) == every reading in readings { reading.at > second }
  claim if result is some(found) {
    readings.has(found) and found.at <= second and every reading in readings {
      if reading.at <= second { yields_to(reading, found) }
    }
  }

  last = readings.last() else return none
  earlier = latest(readings[..readings.size - 1], second)
  if last.at > second { return earlier }
  if earlier is some(other) and yields_to(last, other) { other } else { last }
}

// The measured brightness during `second`, or none if that second is missing.
pub spec fn brightness_at(readings: [Reading], second: Int, max_age: Int) -> Int? {
  reading = latest(readings, second) else return none
  if second - reading.at < max_age { reading.brightness } else { none }
}

pub spec fn covered_seconds(readings: [Reading], from: Int, until: Int, max_age: Int) -> Int {
  range_list(from, until).count(second => brightness_at(readings, second, max_age) is not none)
}

pub spec fn measured_light(readings: [Reading], from: Int, until: Int, max_age: Int) -> Int {
  range_list(from, until).sum(second => brightness_at(readings, second, max_age) else 0)
}

// A reading that was taken at `at` is the one that holds for some second of the period.
pub spec fn bears_on(readings: [Reading], at: Int, period: Period, max_age: Int) -> Bool {
  any second in period.from..period.until {
    latest(readings, second) is some(held) and held.at == at and second - at < max_age
  }
}

// The two lists differ only in their order, and in how often a reading is repeated.
pub spec fn same_readings(a: [Reading], b: [Reading]) -> Bool {
  (every reading in a { b.has(reading) }) and (every reading in b { a.has(reading) })
}

pub proof fn same_readings_make_one_timeline(a: Timeline, b: Timeline) {
  require same_readings(a.readings, b.readings)
  claim identical(a, b)
}

// The rest shows that a walk through ordered readings gives those totals. Each reading has a turn,
// which lasts until the next one arrives. It holds for the first part, and the rest is missing.

pub spec fn in_order(readings: [Reading]) -> Bool {
  every i in 0..readings.size {
    every j in i..readings.size { yields_to(readings[i], readings[j]) }
  }
}

spec fn turn_start(readings: [Reading], index: Int, period: Period) -> Int {
  reading = readings.get(index) else return period.until
  max(period.from, min(reading.at, period.until))
}

spec fn held_for(readings: [Reading], index: Int, period: Period, max_age: Int) -> Int {
  reading = readings.get(index) else return 0
  end = min(turn_start(readings, index + 1, period), reading.at + max_age)
  max(end - turn_start(readings, index, period), 0)
}

proof fn missing_stretch(readings: [Reading], from: Int, start: Int, end: Int, max_age: Int) {
  require from <= start <= end
  require every second in start..end { brightness_at(readings, second, max_age) is none }
  decreases end - start
  claim covered_seconds(readings, from, end, max_age)
    == covered_seconds(readings, from, start, max_age)
  claim measured_light(readings, from, end, max_age)
    == measured_light(readings, from, start, max_age)

  if start < end { missing_stretch(readings, from, start, end - 1, max_age) }
}

proof fn steady_stretch(
  readings: [Reading],
  from: Int,
  start: Int,
  end: Int,
  max_age: Int,
  brightness: Int,
) {
  require from <= start <= end
  require every second in start..end { brightness_at(readings, second, max_age) == brightness }
  decreases end - start
  claim covered_seconds(readings, from, end, max_age)
    == covered_seconds(readings, from, start, max_age) + (end - start)
  claim measured_light(readings, from, end, max_age)
    == measured_light(readings, from, start, max_age) + brightness * (end - start)

  if start < end {
    steady_stretch(readings, from, start, end - 1, max_age, brightness)
  }
}

proof fn nothing_holds_before(readings: [Reading], first: Int, period: Period, max_age: Int) {
  require in_order(readings)
  require first == 0 or (0 < first < readings.size and readings[first].at <= period.from)
  claim covered_seconds(readings, period.from, turn_start(readings, first, period), max_age) == 0
  claim measured_light(readings, period.from, turn_start(readings, first, period), max_age) == 0
}

proof fn one_turn(readings: [Reading], index: Int, period: Period, max_age: Int, held: Int) {
  require in_order(readings), 0 <= index < readings.size
  require held == held_for(readings, index, period, max_age)

  spec start = turn_start(readings, index, period)
  spec end = turn_start(readings, index + 1, period)
  claim covered_seconds(readings, period.from, end, max_age)
    == covered_seconds(readings, period.from, start, max_age) + held
  claim measured_light(readings, period.from, end, max_age)
    == measured_light(readings, period.from, start, max_age) + readings[index].brightness * held

  // The order puts the brightest reading of a second last, so only that one gets a turn.
  prove every second in start..end { latest(readings, second) == readings[index] }

  steady_stretch(readings, period.from, start, start + held, max_age, readings[index].brightness)
  missing_stretch(readings, period.from, start + held, end, max_age)
}
