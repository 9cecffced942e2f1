// Finds what a conservator should look into. None of it changes a total.
part warnings_spec

import ./budget { Artwork, Display, Sensors }
import ./instants
import ./timeline { Reading, Timeline, bears_on, in_order }
import ./units { Instant, MaxAge, Millilux, Thousandths }

// An artwork gets at most one warning of each kind for each of its sensors.
pub fn find(artwork: Artwork, sensors: Sensors, max_age: MaxAge) -> List<Text> {
  var problems = List<Text>()
  for sensor, displays in artwork.displays.group_by(display => display.sensor) {
    subject = "{artwork.name}: sensor {sensor}"
    if sensors.get(sensor) is some(timeline) {
      findings = Findings.of(timeline, displays, max_age)
      for finding in findings.describe() { problems.push("{subject} {finding}") }
    } else {
      problems.push("{subject} has no readings at all")
    }
  }

  problems
}

// Warns of each sensor that no display has, in the order of `sensors`.
pub fn find_unused(artworks: [Artwork], sensors: Sensors) -> List<Text> {
  claim every sensor, _ in sensors {
    is_used(sensor, artworks) or result.has("Sensor {sensor} has readings, but no artwork uses it")
  }

  used = budget.sensors_of(artworks)
  sensors.keys()
    .filter(sensor => not used.has(sensor))
    .map(sensor => "Sensor {sensor} has readings, but no artwork uses it")
}

// `too_bright` is the brightest reading that was above the worst case of its display.
type Findings { conflicts: Set<Instant> = Set(), too_bright: Reading? = none }

fn Findings.of(timeline: Timeline, displays: [Display], max_age: MaxAge) -> Findings {
  spec readings = timeline.readings

  // A conflict is found just when it bears on a display.
  claim every at: Instant {
    result.conflicts.has(at)
      == (disagree_at(readings, at)
        and any display in displays { bears_on(readings, at, display.period, max_age) })
  }

  // The reading that's named was too bright for a display, and no brighter one was.
  claim if result.too_bright is some(found) {
    readings.has(found)
      and any display in displays { is_too_bright(found, readings, display, max_age) }
  }

  claim every display in displays {
    every reading in readings {
      if is_too_bright(reading, readings, display, max_age) {
        result.too_bright is some(found) and found.brightness >= reading.brightness
      }
    }
  }

  var findings = Findings {}
  for index, display in displays {
    invariant every at: Instant {
      findings.conflicts.has(at)
        == (disagree_at(readings, at)
          and any done in displays[..index] { bears_on(readings, at, done.period, max_age) })
    }

    findings.add(timeline.bearing_on(display.period, max_age), display)
  }

  findings
}

fn Findings.add(edit self, readings: [Reading], display: Display) {
  proved require in_order(readings)
  claim every at: Instant {
    @conflicts.has(at) == ((old @conflicts).has(at) or disagree_at(readings, at))
  }

  claim @too_bright == old @too_bright
    or (@too_bright is some(found)
      and readings.has(found)
      and found.brightness > display.worst_case)
  claim if old @too_bright is some(earlier) {
    @too_bright is some(found) and found.brightness >= earlier.brightness
  }

  claim every reading in readings {
    if reading.brightness > display.worst_case {
      @too_bright is some(found) and found.brightness >= reading.brightness
    }
  }

  for index, reading in readings {
    invariant every at: Instant {
      @conflicts.has(at)
        == ((old @conflicts).has(at) or disagree_at(readings[..min(index + 1, readings.size)], at))
    }

    if readings.get(index + 1) is some(next) and next.at == reading.at and next != reading {
      _ = @conflicts.add(reading.at)
    }

    to_beat = max(display.worst_case, @too_bright?.brightness else 0)
    if reading.brightness > to_beat { @too_bright = reading }
  }
}

fn Findings.describe(self) -> List<Text> {
  var findings = List<Text>()
  if @conflicts.keys().min() is some(first) {
    how_often = if @conflicts.size == 1 { "once," } else { "{@conflicts.size} times, first" }
    findings.push(
      "gave conflicting readings {how_often} at {instants.format(first)}; the brightest was used"
    )
  }

  if @too_bright is some(reading) {
    findings.push(
      "read {format_lux(reading.brightness)} lux at {instants.format(reading.at)}, which is above the worst case"
    )
  }

  findings
}

fn format_lux(brightness: Millilux) -> Text {
  Thousandths.units(brightness).text().without_trailing_zeros()
}
