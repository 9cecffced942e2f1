// The whole-number units in which everything is worked out.

pub const seconds_per_hour = 3600
pub const seconds_per_day = 24 * seconds_per_hour

// Seconds since the start of 1970 in UTC, from the start of the year 0 to the end of 9999. There's
// a day to spare at each end, since those years begin and end at other times in other zones.
pub type Instant = Int where first_instant <= it <= last_instant

pub const first_instant = -62_167_219_200 - seconds_per_day
pub const last_instant = 253_402_300_800 + seconds_per_day

// How many seconds a reading may hold.
pub type MaxAge = Int where it >= 1

pub type Millilux = Int where it >= 0

// What missing time is charged at. It's never 0, or a dead sensor would cost nothing.
pub type WorstCase = Millilux where it >= 1

// Lux and lux-hours as people write them.
pub type Thousandths = Decimal(3)

// Wide enough for any brightness to last through every Instant.
pub type MilliluxSeconds = i128

// The seconds from `from` up to, but not including, `until`.
pub data Period { from: Instant, until: Instant } where from <= until

pub fn Period.seconds(self) -> Int { @until - @from }

pub spec fn Period.has(self, second: Int) -> Bool { @from <= second < @until }

// This is empty if the period hadn't begun by then.
pub fn Period.before(self, cutoff: Instant) -> Period {
  Period { from: min(@from, cutoff), until: min(@until, cutoff) }
}

// If they don't overlap, this is empty, and at the nearer end of `outer`.
pub fn Period.within(self, outer: Period) -> Period {
  Period {
    from: @from.clamp(outer.from, outer.until),
    until: @until.clamp(outer.from, outer.until),
  }
}

pub fn Period.overlaps(self, other: Period) -> Bool {
  claim result == any second in @from..@until { other.from <= second < other.until }

  max(@from, other.from) < min(@until, other.until)
}

// Seconds since midnight.
pub type TimeOfDay = Int where 0 <= it <= seconds_per_day

// The same as a Period, but on the museum's clock. It's a type of its own, with its own `has` and
// `within`, because hours that were taken for a Period would quietly mean 1 January 1970 in UTC.
pub data Hours { from: TimeOfDay, until: TimeOfDay } where from <= until

pub spec fn Hours.has(self, second: Int) -> Bool { @from <= second < @until }

// If they don't overlap, this is empty, and at the nearer end of `outer`.
pub fn Hours.within(self, outer: Hours) -> Hours {
  Hours { from: @from.clamp(outer.from, outer.until), until: @until.clamp(outer.from, outer.until) }
}

// The part of a period that readings or a plan cover, and the light that they give it.
pub data Coverage { seconds: Int, light: MilliluxSeconds }

pub fn Coverage.plus(self, other: Coverage) -> Coverage {
  Coverage { seconds: @seconds + other.seconds, light: @light + other.light }
}
