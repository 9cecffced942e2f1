import zone { Zone }
import ./budget { Display }
import ./day_plan { Hours }
import ./plan { Lighting }
import ./timeline { Reading }
import ./units { Millilux }

const week = 7 * seconds_per_day

// The count ends at second 50 of a day, and a reading holds for 10 seconds. The hall is planned at
// 5 for each day's first 100 seconds, and the print is there from second 40 of that day to `until`.
fn warnings_for(pairs: [(Instant, Millilux)], until: Int = 100) -> List<Text> {
  var artwork = Artwork.new("Print", 0), sensors = Sensors()
  period = Period { from: week + 40, until: week + until }
  artwork.add_display(Display { sensor: "hall", period, worst_case: 1000 })
  sensors["hall"] = Timeline.new(pairs.map(((at, brightness)) => Reading { at, brightness }))
  hours = Hours { from: 0, until: 100 }
  row = Lighting { sensor: "hall", days: :weekly(0, 6), hours, brightness: 5 }
  find([artwork], week + 50, Plan.new([row], Zone.new_utc()), sensors, 10, :millilux_seconds)
}

fn too_hopeful(amount: Int) -> Text {
  "Print: sensor hall measured {amount} more than planned in the last 7 days"
}

test "the last 7 days are counted to the second" {
  expect warnings_for([(40, 6), (week + 50, 6)]) == []
  expect warnings_for([(41, 6), (week + 49, 7)]) == [too_hopeful(1 + 2)]
}

test "only seconds with both a reading and a row are compared" {
  expect warnings_for([(97, 6), (200, 900)]) == [too_hopeful(3)]
}

test "a dim spell makes up for a bright one" {
  expect warnings_for([(60, 7), (70, 3)]) == []
  expect warnings_for([(60, 7), (70, 3), (79, 4)]) == []
  expect warnings_for([(60, 7), (70, 3), (79, 5)]) == [too_hopeful(2)]
}

test "of conflicting readings, the brightest is compared" {
  expect warnings_for([(60, 6), (60, 0)]) == [too_hopeful(10)]
}

test "unplanned time is warned of first, and nothing is once the display is over" {
  expect warnings_for([(60, 6)], until: 161)
    == ["Print: sensor hall has no plan for 1m 1s; the worst case was used", too_hopeful(10)]
  expect warnings_for([(60, 6)], until: 51) == [too_hopeful(10)]
  expect warnings_for([(60, 6)], until: 50) == []
}
