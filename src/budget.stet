// Artworks, and what their time on display costs them.
part budget_spec

import ./timeline { Timeline }
import ./units { Coverage, Instant, MaxAge, MilliluxSeconds, Period, WorstCase, last_instant }

// One time on show, watched by one sensor.
pub data Display { sensor: Text, period: Period, worst_case: WorstCase }

pub type Artwork {
  pub readonly name: Text,
  pub readonly budget: MilliluxSeconds,
  pub readonly displays: List<Display> = [],
}
  // No second is on display twice, so none can be charged twice.
  claim every later in 0..@displays.size {
    every earlier in 0..later {
      not @displays[earlier].period.overlaps(@displays[later].period)
    }
  }

pub type AlreadyOnDisplay {}

pub fn Artwork.new(name: Str, budget: MilliluxSeconds) -> Artwork { Artwork { name, budget } }

pub fn Artwork.add_display(edit self, take display: Display) {
  claim fails == (old @displays).any(other => other.period.overlaps((old display).period))
  claim if succeeds { @displays == old @displays + [old display] }

  if @displays.any(other => other.period.overlaps(display.period)) { fail AlreadyOnDisplay {} }
  @displays.push(display)
}

// Returns the artwork with only the display time that came before `cutoff`.
pub fn Artwork.as_of(self, cutoff: Instant) -> Artwork {
  claim result.name == @name and result.budget == @budget
  claim result.displays.size == @displays.size
  claim if cutoff == last_instant { result.displays == @displays }
  claim every index, kept in result.displays {
    whole = @displays[index]
    kept.sensor == whole.sensor and kept.worst_case == whole.worst_case and every second: Int {
      kept.period.has(second) == (whole.period.has(second) and second < cutoff)
    }
  }

  displays = @displays.map(display => Display { ..display, period: display.period.before(cutoff) })
  Artwork { name: @name, budget: @budget, displays }
}

// The sensors that the artworks name, even in a display that has no time left.
pub fn sensors_of(artworks: [Artwork]) -> Set<Text> {
  claim every sensor in result {
    any artwork in artworks {
      any display in artwork.displays { display.sensor == sensor }
    }
  }

  var sensors = Set<Text>()
  for artwork in artworks {
    for display in artwork.displays { _ = sensors.add(display.sensor) }
  }

  sensors
}

// Each sensor's timeline, by the sensor's name. One that never reported has no entry.
pub type Sensors = Map<Text, Timeline>

pub data Exposure {
  measured: MilliluxSeconds = 0,
  assumed: MilliluxSeconds = 0,
  missing_seconds: Int = 0,
}

pub fn Exposure.total(self) -> MilliluxSeconds { @measured + @assumed }

pub fn Display.exposure(self, sensors: Sensors, max_age: MaxAge) -> Exposure {
  claim result.measured == @measured_light(sensors, max_age)
  claim result.missing_seconds == @missing_seconds(sensors, max_age)
  claim result.assumed == @worst_case * @missing_seconds(sensors, max_age)

  coverage = if sensors.get(@sensor) is some(found) {
    found.coverage(@period, max_age)
  } else {
    Coverage { seconds: 0, light: 0 }
  }

  missing_seconds = @period.seconds() - coverage.seconds
  Exposure {
    measured: coverage.light,
    assumed: i128(@worst_case) * missing_seconds,
    missing_seconds,
  }
}

pub data Assessment { name: Text, budget: MilliluxSeconds, exposure: Exposure }

// This is negative for a piece that's over budget.
pub fn Assessment.remaining(self) -> MilliluxSeconds {
  claim result == @budget - @exposure.measured - @exposure.assumed

  @budget - @exposure.total()
}

pub fn Assessment.is_over_budget(self) -> Bool {
  claim result == (@exposure.measured + @exposure.assumed > @budget)

  @exposure.total() > @budget
}

pub fn Artwork.assess(self, sensors: Sensors, max_age: MaxAge) -> Assessment {
  claim result.name == @name and result.budget == @budget
  claim result.exposure.measured
    == @displays.sum(display => display.measured_light(sensors, max_age))
  claim result.exposure.missing_seconds
    == @displays.sum(display => display.missing_seconds(sensors, max_age))
  claim result.exposure.assumed
    == @displays.sum(display => display.worst_case * display.missing_seconds(sensors, max_age))

  // Missing time never costs nothing: each second of it adds to what's assumed.
  claim result.exposure.assumed >= result.exposure.missing_seconds

  var exposure = Exposure {}
  for display in @displays {
    added = display.exposure(sensors, max_age)
    exposure.measured += added.measured
    exposure.assumed += added.assumed
    exposure.missing_seconds += added.missing_seconds
  }

  Assessment { name: @name, budget: @budget, exposure }
}
