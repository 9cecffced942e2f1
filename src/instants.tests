import tzdata
import ./units { seconds_per_day }

test "a fraction of a second is refused, however many zeros come first" {
  zeros = "0".repeat(each(0..20))
  offset = each("Z", "+01:00")
  expect parse_timestamp("2027-01-04T10:00:00.{zeros}1{offset}") is none
  expect parse_timestamp("2027-01-04T10:00:00.{zeros}90{offset}") is none
  expect parse_date_or_timestamp("2027-01-04T10:00:00.{zeros}1{offset}", :end, Zone.new_utc())
    is none
}

test "a fraction that's all zeros is a whole second" {
  zeros = "0".repeat(each(1..20))
  expect parse_timestamp("1970-01-01T00:00:07.{zeros}Z") == 7
  expect parse_timestamp("1970-01-01T01:11:07.{zeros}+01:11") == 7
}

// Returns when a date begins in a zone, and how many seconds it has.
fn day_in(zone_name: Str, date: Str) -> (Text, Int) {
  museum_zone = tzdata.load(zone_name)
  start = parse_date_or_timestamp(date, :start, museum_zone) else panic("it's a date")
  end = parse_date_or_timestamp(date, :end, museum_zone) else panic("it's a date")
  (format(start), end - start)
}

// These are past days, since a new database may have other rules for those to come.
test "a day runs from its first instant to the next day's, whatever the clocks do at midnight" {
  // Midnight is skipped, and then it comes twice.
  expect day_in("America/Havana", "2024-03-10") == ("2024-03-10T05:00:00Z", 23 * 3600)
  expect day_in("America/Havana", "2024-11-03") == ("2024-11-03T04:00:00Z", 25 * 3600)

  // At midnight, the clocks go back to 23:00.
  expect day_in("America/Santiago", "2024-04-06") == ("2024-04-06T03:00:00Z", 25 * 3600)

  // At 00:01, they go back to 23:01.
  expect day_in("America/St_Johns", "2010-11-07") == ("2010-11-07T02:30:00Z", 25 * 3600)

  // Samoa left out a whole day.
  expect day_in("Pacific/Apia", "2011-12-29") == ("2011-12-29T10:00:00Z", 24 * 3600)
  expect day_in("Pacific/Apia", "2011-12-30") == ("2011-12-30T10:00:00Z", 0)
}

test "the first and last dates that can be written are whole days in every zone" {
  for name in tzdata.names() {
    expect day_in(name, "0000-01-01").1 == seconds_per_day
    expect day_in(name, "9999-12-31").1 == seconds_per_day

    museum_zone = tzdata.load(name) else panic("it's in the database")
    expect museum_zone.next_change(time.Date { year: 9999, month: 12, day: 30 }.start_of_day())
      is none
  }
}
