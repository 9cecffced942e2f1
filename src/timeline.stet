// One sensor's readings, and how much light they account for in a period.
part timeline_spec

import ./units { Coverage, Instant, MaxAge, Millilux, MilliluxSeconds, Period }

pub data Reading { at: Instant, brightness: Millilux }

// The readings are ordered by time, and within a second by brightness. So all but the brightest
// reading of a second are replaced at once, and conflicts need no code of their own. Repeats are
// dropped, so that there's only one timeline for any set of readings.
pub type Timeline { pub readonly readings: List<Reading> }
  claim in_order(@readings)
  claim every i in 1..@readings.size { @readings[i - 1] != @readings[i] }

pub fn Timeline.new(take readings: List<Reading>) -> Timeline {
  claim same_readings(result.readings, old readings)

  readings.sort_by(reading => (reading.at, reading.brightness))
  readings.dedup()
  Timeline { readings }
}

pub fn Timeline.coverage(self, period: Period, max_age: MaxAge) -> Coverage {
  claim result.seconds == covered_seconds(@readings, period.from, period.until, max_age)
  claim result.light == measured_light(@readings, period.from, period.until, max_age)

  first = @first_to_hold(period)
  var seconds = 0, light: MilliluxSeconds = 0
  proof nothing_holds_before(@readings, first, period, max_age)
  for index in first..@readings.size {
    invariant seconds
      == covered_seconds(@readings, period.from, turn_start(@readings, index, period), max_age)
    invariant light
      == measured_light(@readings, period.from, turn_start(@readings, index, period), max_age)

    reading = @readings[index]
    if reading.at >= period.until { break }
    held = @seconds_held(index, period, max_age)
    proof one_turn(@readings, index, period, max_age, held)
    seconds += held
    light += i128(reading.brightness) * held
  }

  Coverage { seconds, light }
}

// The seconds for which one reading holds.
pub data Stretch { period: Period, brightness: Millilux }

// Returns the parts of the period in which a reading holds, in order. `coverage` takes the same
// steps, but doesn't add up this list: it runs over years of readings for every display, where
// building a list would cost more than the sum. This runs over one week for each sensor.
pub fn Timeline.stretches(self, period: Period, max_age: MaxAge) -> List<Stretch> {
  first = @first_to_hold(period)
  var stretches = List<Stretch>()
  for index in first..@readings.size {
    reading = @readings[index]
    if reading.at >= period.until { break }
    from = max(reading.at, period.from)
    until = from + @seconds_held(index, period, max_age)
    if from < until {
      stretches.push(Stretch { period: Period { from, until }, brightness: reading.brightness })
    }
  }

  stretches
}

// The last reading from before the period may still hold when it begins, but no earlier one can.
fn Timeline.first_to_hold(self, period: Period) -> Size {
  max(@readings.partition_point(reading => reading.at <= period.from) - 1, 0)
}

// Returns how many of the period's seconds the reading at `index` holds for.
fn Timeline.seconds_held(self, index: Size, period: Period, max_age: MaxAge) -> Int {
  require index < @readings.size
  claim result == held_for(@readings, index, period, max_age)

  at = @readings[index].at
  replaced = if @readings.get(index + 1) is some(next) {
    min(next.at, period.until)
  } else {
    period.until
  }

  end = at + min(replaced - at, max_age)
  max(end - max(at, period.from), 0)
}

// Returns the readings that hold for some of the period, and any others from the same seconds.
pub fn Timeline.bearing_on(self, period: Period, max_age: MaxAge) -> [Reading] {
  claim in_order(result)
  claim every reading in result {
    @readings.has(reading) and bears_on(@readings, reading.at, period, max_age)
  }

  claim every reading in @readings {
    if bears_on(@readings, reading.at, period, max_age) { result.has(reading) }
  }

  if period.seconds() == 0 { return [] }
  arrived = @readings[..@readings.partition_point(reading => reading.at <= period.from)]
  start = if arrived.last() is some(last) and period.from - last.at < max_age {
    last.at
  } else {
    period.from
  }

  first = @readings.partition_point(reading => reading.at < start)
  bearing = @readings[first..@readings.partition_point(reading => reading.at < period.until)]
  prove every reading in bearing { bears_on(@readings, reading.at, period, max_age) } by {
    prove @readings.has(reading) and start <= reading.at < period.until

    // A reading holds when it arrives, or else when the period begins.
    prove latest(@readings, max(reading.at, period.from)) is some(held) and held.at == reading.at
  }

  bearing
}
