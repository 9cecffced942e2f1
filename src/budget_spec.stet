// What the budget's claims mean, and the harms that they rule out.
part of budget

pub spec fn readings_of(sensors: Sensors, sensor: Str) -> [timeline.Reading] {
  if sensors.get(sensor) is some(found) { found.readings } else { [] }
}

spec fn Display.measured_light(self, sensors: Sensors, max_age: Int) -> Int {
  timeline.measured_light(readings_of(sensors, @sensor), @period.from, @period.until, max_age)
}

spec fn Display.missing_seconds(self, sensors: Sensors, max_age: Int) -> Int {
  range_list(@period.from, @period.until)
    .count(second => timeline.brightness_at(readings_of(sensors, @sensor), second, max_age) is none)
}

// All that an artwork's displays cost it, measured or not.
pub spec fn Artwork.charge(self, sensors: Sensors, max_age: Int) -> Int {
  @displays.sum(display => display.measured_light(sensors, max_age))
    + @displays.sum(display => display.worst_case * display.missing_seconds(sensors, max_age))
}

// If the real light never exceeded the reading that held, or the worst case when none did, the
// artwork is charged for at least the light that really fell on it.
pub proof fn real_light_is_never_undercharged(
  display: Display,
  sensors: Sensors,
  max_age: MaxAge,
  real: fn(Int) -> Int,
) {
  spec readings = readings_of(sensors, display.sensor)
  spec period = display.period

  require every second in period.from..period.until {
    real(second) <= (timeline.brightness_at(readings, second, max_age) else display.worst_case)
  }

  claim range_list(period.from, period.until).sum(real)
    <= display.exposure(sensors, max_age).total()

  charges_add_up(readings, period.from, period.until, max_age, display.worst_case, real)
}

proof fn charges_add_up(
  readings: [timeline.Reading],
  from: Int,
  until: Int,
  max_age: Int,
  worst_case: Int,
  real: fn(Int) -> Int,
) {
  require every second in from..until {
    real(second) <= (timeline.brightness_at(readings, second, max_age) else worst_case)
  }

  decreases until - from
  claim range_list(from, until).sum(real)
    <= timeline.measured_light(readings, from, until, max_age)
      + worst_case * range_list(from, until)
        .count(second => timeline.brightness_at(readings, second, max_age) is none)

  if from < until {
    charges_add_up(readings, from, until - 1, max_age, worst_case, real)
  }
}

// A sensor with no reading during a display, or just before it, costs the full worst case.
pub proof fn dead_sensor_is_not_a_dark_room(display: Display, sensors: Sensors, max_age: MaxAge) {
  require every reading in readings_of(sensors, display.sensor) {
    reading.at + max_age <= display.period.from or reading.at >= display.period.until
  }

  claim display.exposure(sensors, max_age).total()
    == display.worst_case * (display.period.until - display.period.from)
}

pub spec fn Display.charge_at(self, sensors: Sensors, max_age: Int, second: Int) -> Int {
  timeline.brightness_at(readings_of(sensors, @sensor), second, max_age) else @worst_case
}

// What the seconds on display before `cutoff` are charged.
pub spec fn Display.charge_before(self, sensors: Sensors, max_age: Int, cutoff: Int) -> Int {
  range_list(@period.from, min(@period.until, cutoff))
    .sum(second => @charge_at(sensors, max_age, second))
}

pub proof fn cutoff_charges_the_seconds_before_it(
  artwork: Artwork,
  sensors: Sensors,
  max_age: MaxAge,
  cutoff: Instant,
) {
  claim artwork.as_of(cutoff).charge(sensors, max_age)
    == artwork.displays.sum(display => display.charge_before(sensors, max_age, cutoff))

  spec cut = artwork.as_of(cutoff).displays
  prove every index in 0..cut.size {
    cut[index].measured_light(sensors, max_age)
        + cut[index].worst_case * cut[index].missing_seconds(sensors, max_age)
      == artwork.displays[index].charge_before(sensors, max_age, cutoff)
  } by {
    seconds_add_up(
      artwork.displays[index],
      sensors,
      max_age,
      cut[index].period.from,
      cut[index].period.until,
    )
  }
}

proof fn seconds_add_up(display: Display, sensors: Sensors, max_age: Int, from: Int, until: Int) {
  spec readings = readings_of(sensors, display.sensor)

  decreases until - from

  claim range_list(from, until).sum(second => display.charge_at(sensors, max_age, second))
    == timeline.measured_light(readings, from, until, max_age)
      + display.worst_case * range_list(from, until)
        .count(second => timeline.brightness_at(readings, second, max_age) is none)

  if from < until { seconds_add_up(display, sensors, max_age, from, until - 1) }
}
