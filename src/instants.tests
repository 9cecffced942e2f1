import tzdata
import ./units { seconds_per_day }
import ./zones { RecentYear, any_zone_name, clock_change, zone_named }

test "a fraction of a second is refused, however many zeros come first" {
  zeros = "0".repeat(each(0..20))
  offset = each("Z", "+01:00")
  expect parse_timestamp("2027-01-04T10:00:00.{zeros}1{offset}") is none
  expect parse_timestamp("2027-01-04T10:00:00.{zeros}90{offset}") is none
  expect parse_date_or_timestamp("2027-01-04T10:00:00.{zeros}1{offset}", :end, Zone.new_utc())
    is none
}

test "a fraction that's all zeros is a whole second" {
  zeros = "0".repeat(each(1..20))
  expect parse_timestamp("1970-01-01T00:00:07.{zeros}Z") == 7
  expect parse_timestamp("1970-01-01T01:11:07.{zeros}+01:11") == 7
}

// Returns when a date begins in a zone, and how many seconds it has.
fn day_in(zone_name: Str, date: Str) -> (Text, Int) {
  museum_zone = tzdata.load(zone_name)
  start = parse_date_or_timestamp(date, :start, museum_zone) else panic("it's a date")
  end = parse_date_or_timestamp(date, :end, museum_zone) else panic("it's a date")
  (format(start), end - start)
}

// These are past days, since a new database may have other rules for those to come.
test "a day runs from its first instant to the next day's, whatever the clocks do at midnight" {
  // Midnight is skipped, and then it comes twice.
  expect day_in("America/Havana", "2024-03-10") == ("2024-03-10T05:00:00Z", 23 * 3600)
  expect day_in("America/Havana", "2024-11-03") == ("2024-11-03T04:00:00Z", 25 * 3600)

  // At midnight, the clocks go back to 23:00.
  expect day_in("America/Santiago", "2024-04-06") == ("2024-04-06T03:00:00Z", 25 * 3600)

  // At 00:01, they go back to 23:01.
  expect day_in("America/St_Johns", "2010-11-07") == ("2010-11-07T02:30:00Z", 25 * 3600)

  // Samoa left out a whole day.
  expect day_in("Pacific/Apia", "2011-12-29") == ("2011-12-29T10:00:00Z", 24 * 3600)
  expect day_in("Pacific/Apia", "2011-12-30") == ("2011-12-30T10:00:00Z", 0)
}

test "the first and last dates that can be written are whole days in every zone" {
  for name in tzdata.names() {
    expect day_in(name, "0000-01-01").1 == seconds_per_day
    expect day_in(name, "9999-12-31").1 == seconds_per_day

    museum_zone = zone_named(name)
    expect museum_zone.next_change(time.Date { year: 9999, month: 12, day: 30 }.start_of_day())
      is none
  }
}

test "a time is written with the museum's offset, or in UTC if that can't be done" {
  (name, utc, written) = each(
    ("America/New_York", "2024-11-03T05:59:59Z", "2024-11-03T01:59:59-04:00"),
    ("America/New_York", "2024-11-03T06:00:00Z", "2024-11-03T01:00:00-05:00"),
    ("America/St_Johns", "2024-01-01T00:00:00Z", "2023-12-31T20:30:00-03:30"),
    ("Asia/Kathmandu", "2024-01-01T00:00:00Z", "2024-01-01T05:45:00+05:45"),
    ("Europe/London", "2024-01-01T00:00:00Z", "2024-01-01T00:00:00Z"),
    ("Africa/Monrovia", "1971-01-01T00:00:00Z", "1971-01-01T00:00:00Z"),
    ("Asia/Tokyo", "9999-12-31T15:00:00Z", "9999-12-31T15:00:00Z"),
    ("Etc/GMT+5", "0000-01-01T04:59:59Z", "0000-01-01T04:59:59Z"),
  )
  expect format_in(zone_named(name), parse_timestamp(utc) else panic("it's a time")) == written
}

test "the museum's last second can be written after UTC's has passed" {
  museum = zone_named("America/New_York")
  end = parse_date_or_timestamp("9999-12-31", :end, museum) else panic("it's a date")
  expect format_in(museum, end - 1) == "9999-12-31T23:59:59-05:00"
}

type UtcSecond = Int where -62_167_219_200 <= it <= 253_402_300_799

test "a time that's written in any zone reads back as the same second" (at: UtcSecond, pick: u16) {
  museum = zone_named(any_zone_name(pick))
  expect parse_date_or_timestamp(format_in(museum, at), :end, museum) == at
}

test "a time with no zone is on the museum's clock" {
  (name, clock, utc) = each(
    ("America/New_York", "2024-01-15 10:00:00", "2024-01-15T15:00:00Z"),
    ("America/New_York", "2024-07-15T10:00:00", "2024-07-15T14:00:00Z"),
    ("Asia/Kathmandu", "2024-01-01t00:00:00.000", "2023-12-31T18:15:00Z"),
    ("Africa/Monrovia", "1971-01-01 00:00:00", "1971-01-01T00:44:30Z"),
    ("America/New_York", "2016-12-31 18:59:60", "2017-01-01T00:00:00Z"),
    ("Asia/Tokyo", "2015-07-01 08:59:60.0", "2015-07-01T00:00:00Z"),
    ("Etc/GMT-5", "0000-01-01 05:00:00", "0000-01-01T00:00:00Z"),
    ("America/New_York", "9999-12-31 18:59:59", "9999-12-31T23:59:59Z"),
  )
  expect format(parse_reading_time(clock, zone_named(name))) == utc
  expect parse_reading_time(clock, none) fails :needs_zone
}

test "a time with no zone is refused wherever a timestamp would be" {
  (name, clock) = each(
    ("UTC", "2024-01-15"),
    ("UTC", "10:00"),
    ("UTC", "10:00:00.5"),
    ("UTC", "2024-01-15 10:00"),
    ("UTC", "2024-01-15 10:00:00.5"),
    ("UTC", "2024-01-15 10:00:00.0000000001"),
    ("UTC", "2024-01-15 24:00:00"),
    ("UTC", "2024-02-30 10:00:00"),
    ("UTC", "2024-01-15 10:00:00+01:"),
    ("UTC", "2024-01-15 10:00:00 EST"),
    ("UTC", "2024-01-15 10:00:6é"),
    ("UTC", "2016-12-31 23:59:60.5"),
    ("UTC", "2016-12-31 23:59:600"),
    ("UTC", "2016-03-31 23:59:60"),
    ("UTC", "2017-01-01 23:59:60"),
    ("UTC", "9999-12-31 23:59:60"),
    ("America/New_York", "2016-12-31 23:59:60"),
    ("America/New_York", "9999-12-31 19:00:00"),
    ("Etc/GMT-5", "0000-01-01 04:59:59"),
  )
  expect parse_reading_time(clock, zone_named(name)) fails :malformed
}

test "just the times that the clocks skip or repeat need an offset" {
  museum = zone_named("America/New_York")
  expect format(parse_reading_time("2024-03-10 01:59:59", museum)) == "2024-03-10T06:59:59Z"
  expect parse_reading_time("2024-03-10 {each("02:00:00", "02:59:59")}", museum) fails :skipped
  expect format(parse_reading_time("2024-03-10 03:00:00", museum)) == "2024-03-10T07:00:00Z"

  expect format(parse_reading_time("2024-11-03 00:59:59", museum)) == "2024-11-03T04:59:59Z"
  expect parse_reading_time("2024-11-03 {each("01:00:00", "01:59:59")}", museum) fails :repeated(..)
  expect format(parse_reading_time("2024-11-03 02:00:00", museum)) == "2024-11-03T07:00:00Z"

  expect format(parse_reading_time("2024-03-10 02:30:00-05:00", museum)) == "2024-03-10T07:30:00Z"
  expect format(parse_reading_time("2024-11-03 01:30:00-05:00", museum)) == "2024-11-03T06:30:00Z"
}

type NearbySecond = Int where -7200 <= it <= 7200

// The second is near the year's first or second change of the clocks, if the zone has any.
test "a logger's time is read as the second that it was written in, unless the clock repeats it" (
  pick: u16,
  year: RecentYear,
  is_second_change: Bool,
  shift: NearbySecond,
) {
  museum = zone_named(each("Europe/Dublin", "Australia/Lord_Howe", any_zone_name(pick)))
  change = clock_change(museum, year, is_second_change)
  at = change + 1s * shift
  written = museum.format("%F %T", at)

  // Looks at the clock every quarter of an hour, which is as fine as these offsets get.
  alike = List
    .filled_by(2 * 96 + 1, count => at - 24h + 15m * count)
    .filter(other => museum.to_local(other) == museum.to_local(at))
  if alike.size == 1 {
    expect parse_reading_time(written, museum) == at.seconds()
  } else {
    expect parse_reading_time(written, museum) fails :repeated(..)
  }
}
