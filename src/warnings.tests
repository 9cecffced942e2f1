import ./timeline { Timeline }
import ./units { Period }

// The print is shown from second 20 to 30 and from 32 to 40, with a worst case of 1 lux. A reading
// holds for 10 seconds.
fn warnings_for(pairs: [(Instant, Millilux)], sensor: Str = "hall") -> List<Text> {
  var artwork = Artwork.new("Print", 0), sensors = Sensors()
  for period in [Period { from: 20, until: 30 }, Period { from: 32, until: 40 }] {
    artwork.add_display(Display { sensor: "hall", period, worst_case: 1000 })
  }

  sensors[sensor] = Timeline.new(pairs.map(((at, brightness)) => Reading { at, brightness }))
  find(artwork, sensors, 10)
}

test "a sensor with no readings is pointed out once, however many displays it has" {
  expect warnings_for([(20, 5)], sensor: "halls") == ["Print: sensor hall has no readings at all"]
}

test "a conflict is counted once, and a repeat isn't one" {
  expect warnings_for([(25, 5), (25, 5)]) == []
  expect warnings_for([(29, 1), (29, 2), (29, 3), (29, 1), (11, 5), (11, 6)]) == [
    "Print: sensor hall gave conflicting readings 2 times, first at 1970-01-01T00:00:11Z; the brightest was used",
  ]
}

test "the brightest reading above the worst case is pointed out" {
  expect warnings_for([(25, 1000)]) == []
  expect warnings_for([(21, 1001), (25, 1500), (35, 1200)])
    == ["Print: sensor hall read 1.5 lux at 1970-01-01T00:00:25Z, which is above the worst case"]
}

test "of equally bright readings above the worst case, the first is named" {
  expect warnings_for([(35, 1500), (25, 1500), (21, 1500)])
    == ["Print: sensor hall read 1.5 lux at 1970-01-01T00:00:21Z, which is above the worst case"]
}

test "a warning can name the first and last seconds that can be written" {
  expect instants.format(-62_167_219_200) == "0000-01-01T00:00:00Z"
  expect instants.format(253_402_300_799) == "9999-12-31T23:59:59Z"
}

test "readings that never hold during a display are left out" {
  expect warnings_for([(10, 1), (10, 5000), (40, 1), (40, 5000)]) == []
  expect warnings_for([(19, 5000), (20, 1), (30, 5000), (32, 1)]) == []
}
