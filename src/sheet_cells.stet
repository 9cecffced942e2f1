// Reads the cells of a sheet's current row, by column name. Nothing is rounded: a cell that isn't a
// whole number of seconds or thousandths is refused.
part of sheet

import zone { Zone }
import ./instants
import ./units { Instant, Millilux, MilliluxSeconds, Thousandths, WorstCase, seconds_per_hour }

pub fn Sheet.cell(self, column: Str) -> Str {
  claim result == @row().text(column)

  unicode.trim(@reader.get(column) else panic("the header was checked for this column"))
}

pub fn Sheet.expected(self, column: Str, form: Str) -> InvalidInput {
  @invalid("{column} is \"{@cell(column)}\", but must be {form}")
}

pub fn Sheet.lux(self, column: Str) -> Millilux {
  claim if succeeds {
    @row().thousandths(column) == result
  } else {
    @row().thousandths(column) is none
  }

  @thousandths(column)
}

pub fn Sheet.worst_case(self, column: Str) -> WorstCase {
  claim if @row().thousandths(column) is some(number) and number > 0 {
    succeeds and result == number
  } else {
    fails
  }

  @thousandths(column, least: 1)
}

pub fn Sheet.lux_hours(self, column: Str) -> MilliluxSeconds {
  claim if succeeds {
    @row().thousandths(column) is some(number) and result == number * 3600
  } else {
    @row().thousandths(column) is none
  }

  i128(@thousandths(column)) * seconds_per_hour
}

fn Sheet.thousandths(self, column: Str, least: Int = 0) -> Int {
  if Thousandths.read(@cell(column)) is some(number) and number.units >= least {
    return number.units
  }

  lowest = Thousandths.units(least).text().without_trailing_zeros()
  fail @expected(column, "a number from {lowest} to about 9e15, with at most 3 decimal places")
}

pub fn Sheet.reading_time(self, column: Str, museum_zone: Zone?) -> Instant {
  claim if succeeds {
    @row().reading_time(column, museum_zone) == result
  } else {
    @row().reading_time(column, museum_zone) is none
  }

  cell = @cell(column)
  instants.parse_reading_time(cell, museum_zone) catch e {
    problem = match e {
      :malformed =>
        "must be a time in whole seconds, such as 2027-03-01 09:30:00 or 2027-03-01T09:30:00Z"
      :needs_zone => "has no Z or offset, so give --zone"
      :skipped =>
        "the clocks skip that time in this --zone, so check the logger's clock, and add its offset"
      :repeated(first, second) => "the clocks show that time twice, so write {first} for the first, or {second} for the second"
    }

    fail @invalid("{column} is \"{cell}\", but {problem}")
  }
}

pub fn Sheet.date_or_timestamp(
  self,
  column: Str,
  edge: instants.DayEdge,
  museum_zone: Zone?,
) -> Instant {
  claim if succeeds {
    @row().date_or_timestamp(column, edge, museum_zone) == result
  } else {
    @row().date_or_timestamp(column, edge, museum_zone) is none
  }

  cell = @cell(column)
  if instants.parse_date_or_timestamp(cell, edge, museum_zone) is some(at) { return at }
  if instants.is_date(cell) {
    fail @invalid("{column} is \"{cell}\", but a date needs a time zone, so give --zone")
  }

  fail @expected(column, "a date, or {instants.timestamp_form}")
}
