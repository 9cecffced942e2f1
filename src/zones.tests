// What the tests that go by a real zone share.
import time
import tzdata
import zone { Zone }

pub fn zone_named(name: Str) -> Zone { tzdata.load(name) else panic("it's in the database") }

// Turns a generated number into a name from the whole database.
pub fn any_zone_name(pick: u16) -> Text {
  names = tzdata.names()
  names[Int(pick) % names.size]
}

pub type RecentYear = Int where 1980 <= it <= 2100

// From 2012 on, every zone's days begin on a quarter of an hour, and none is left out.
pub type RegularYear = RecentYear where it >= 2012

// The first or second change of the clocks from the start of a year. If the zone has too few, it's
// the last that there is, or else the start of the year.
pub fn clock_change(museum: Zone, year: RecentYear, is_second_change: Bool) -> Moment {
  var change = time.Date { year, month: 1, day: 1 }.start_of_day()
  for _ in 0..(if is_second_change { 2 } else { 1 }) {
    change = museum.next_change(change) else change
  }

  change
}
