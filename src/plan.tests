import time
import tzdata
import ./instants
import ./zones { zone_named }

const every_day = Days.weekly(0, 6)

fn on(date: Str) -> Days {
  :date((time.Date.parse(date) else panic("it's a date")).day_number())
}

fn hall(days: Days, from_hour: Int, to_hour: Int, brightness: Millilux) -> Lighting {
  hours = Hours { from: from_hour * 3600, until: to_hour * 3600 }
  Lighting { sensor: "hall", days, hours, brightness }
}

// Returns the hall's planned time and light, in minutes, from the start of one date to the end of
// another.
fn minutes(rows: [Lighting], zone_name: Str, from: Str, to: Str) -> (Int, Int) {
  museum = zone_named(zone_name)
  period = Period {
    from: instants.parse_date_or_timestamp(from, :start, museum) else panic("it's a date"),
    until: instants.parse_date_or_timestamp(to, :end, museum) else panic("it's a date"),
  }

  coverage = Plan.new(rows, museum).coverage("hall", period)
  expect coverage.seconds % 60 == 0 and coverage.light % 60 == 0
  (coverage.seconds / 60, Int(coverage.light / 60))
}

// Names the days that a row covers in a week from Monday, before 1970 or after it.
fn covered(days: Days) -> Text {
  monday = time.Date.parse(each("2027-03-01", "1969-12-22")) else panic("it's a date")
  var letters = ""
  for index, letter in ["M", "T", "W", "T", "F", "S", "S"] {
    date = "{monday.plus_days(index) else panic("it's long before 9999")}"
    is_covered = minutes([hall(days, 0, 1, 1)], "Asia/Tokyo", date, date) == (60, 60)
    letters.add(if is_covered { letter } else { "-" })
  }

  letters
}

test "a range of days includes both ends, and may wrap" {
  (days, expected) = each(
    (Days.weekly(1, 6), "-TWTFSS"),
    (Days.weekly(4, 0), "M---FSS"),
    (Days.weekly(0, 0), "M------"),
    (Days.weekly(3, 2), "MTWTFSS"),
  )
  expect covered(days) == expected
}

test "a date can brighten its day but not dim it, whatever the order of the rows" {
  rows = [hall(on("2027-03-02"), 9, 11, 2), hall(every_day, 10, 12, 5)]
  ordered = if each(true, false) { rows.reversed() } else { copy rows[..] }
  expect minutes(ordered, "UTC", "2027-03-02", "2027-03-02") == (180, 120 + 600)
  expect minutes(ordered, "UTC", "2027-03-09", "2027-03-09") == (120, 600)
}

test "another sensor's rows cover nothing" {
  rows = [Lighting { ..hall(every_day, 0, 24, 5), sensor: "Hall" }]
  expect minutes(rows, "UTC", "2027-03-01", "2027-03-07") == (0, 0)
}

test "an hour that the clocks repeat counts twice, and a skipped one never" {
  night = [hall(every_day, 1, 3, 1)]
  expect minutes(night, "America/New_York", "2024-03-10", "2024-03-10") == (60, 60)
  expect minutes(night, "America/New_York", "2024-11-03", "2024-11-03") == (180, 180)
  expect minutes(night, "Australia/Lord_Howe", "2024-04-07", "2024-04-07") == (150, 150)

  // At 00:01 on Sunday, the clocks go back to 23:01 on Saturday.
  saturday = [hall(:weekly(5, 5), 23, 24, 1)]
  expect minutes(saturday, "America/St_Johns", "2010-11-06", "2010-11-07") == (119, 119)

  // Samoa left out a whole day.
  skipped = [hall(on("2011-12-30"), 0, 24, 1)]
  expect minutes(skipped, "Pacific/Apia", "2011-12-29", "2011-12-31") == (0, 0)
}

test "the first and last dates that can be written are planned in every zone" {
  for date in ["0000-01-01", "9999-12-31"] {
    rows = [hall(on(date), 0, 1, 1), hall(on(date), 23, 24, 2)]
    for name in tzdata.names() { expect minutes(rows, name, date, date) == (120, 180) }
  }
}
