// Finds what a conservator should look into. None of it changes a total.
import ./budget { Artwork, Display, Sensors }
import ./instants
import ./timeline { Reading }
import ./units { Instant, MaxAge, Millilux, Thousandths }

// An artwork gets at most one warning of each kind for each of its sensors.
pub fn find(artwork: Artwork, sensors: Sensors, max_age: MaxAge) -> List<Text> {
  var problems = List<Text>()
  for sensor, displays in artwork.displays.group_by(display => display.sensor) {
    subject = "{artwork.name}: sensor {sensor}"
    if sensors.get(sensor) is some(timeline) {
      var findings = Findings {}
      for display in displays {
        findings.add(timeline.bearing_on(display.period, max_age), display)
      }

      for finding in findings.describe() { problems.push("{subject} {finding}") }
    } else {
      problems.push("{subject} has no readings at all")
    }
  }

  problems
}

// `too_bright` is the brightest reading that was above the worst case of its display.
type Findings { conflicts: Set<Instant> = Set(), too_bright: Reading? = none }

fn Findings.add(edit self, readings: [Reading], display: Display) {
  for index, reading in readings {
    if readings.get(index + 1) is some(next) and next.at == reading.at and next != reading {
      _ = @conflicts.add(reading.at)
    }

    to_beat = max(display.worst_case, @too_bright?.brightness else 0)
    if reading.brightness > to_beat { @too_bright = reading }
  }
}

fn Findings.describe(self) -> List<Text> {
  var findings = List<Text>()
  if @conflicts.keys().min() is some(first) {
    how_often = if @conflicts.size == 1 { "once," } else { "{@conflicts.size} times, first" }
    findings.push(
      "gave conflicting readings {how_often} at {instants.format(first)}; the brightest was used"
    )
  }

  if @too_bright is some(reading) {
    findings.push(
      "read {format_lux(reading.brightness)} lux at {instants.format(reading.at)}, which is above the worst case"
    )
  }

  findings
}

fn format_lux(brightness: Millilux) -> Text {
  Thousandths.units(brightness).text().without_trailing_zeros()
}
