// Reads a CSV file a row at a time, by column name. One row is one line. Nothing is rounded or
// skipped: a cell that isn't a whole number of seconds or thousandths is refused.
part sheet_spec

import csv
import unicode
import zone { Zone }
import ./instants
import ./units { Instant, Millilux, MilliluxSeconds, Thousandths, WorstCase, seconds_per_hour }

pub data InvalidInput { line: Int, message: Text }

// `unended_line` is the number of the last line, if it has no line ending.
pub type Sheet { text: Str, reader: csv.Reader, unended_line: Int? = none }
  claim @reader.separator_byte() == ',' and not @reader.is_exact()

// The header has to name all of `columns`, and may have others. A blank file has no rows.
pub fn Sheet.new(text: Str, columns: [Str]) -> Sheet {
  claim if succeeds { result.rows_left() == rows_of(text) }
  claim if succeeds and table_in(text).first() is some(header) { is_one_line(header) }

  if text.is_blank() { return Sheet { text, reader: csv.reader("", ',') } }
  var reader = csv.named_reader(text, ',') catch e { fail malformed(text, e) }
  refuse_line_breaks(reader.names, reader.line)
  reader.rename_columns(name => unicode.trim(name).lower_ascii()) catch e {
    fail malformed(text, e)
  }

  unended_line: Int? = if text.ends_with("\n") { none } else { text.count("\n") + 1 }
  sheet = Sheet { text, reader, unended_line }
  for column in columns {
    if not sheet.reader.names.any(name => name == column) {
      fail sheet.invalid("the header has no {column} column")
    }
  }

  sheet
}

// Moves to the next row, or returns false if there's none.
pub fn Sheet.next(edit self) -> Bool {
  claim if succeeds and result { (old self).rows_left() == [@row()] + @rows_left() }
  claim if succeeds and result { is_one_line(@row().cells) }
  claim if succeeds and not result { (old self).rows_left().size == 0 }

  has_row = @reader.next() catch e { fail malformed(@text, e) }
  if has_row { refuse_line_breaks(@reader.row, @reader.line) }

  // A logger that dies while it writes "150" leaves "1", and nothing else shows that it did. This
  // waits until the end, so that an earlier mistake is reported first.
  if not has_row and @unended_line is some(line) {
    fail InvalidInput {
      line,
      message: "the last line has no line ending, so it may be cut short: check it, and add one",
    }
  }

  has_row
}

// Makes a failure that points at the current row.
pub fn Sheet.invalid(self, message: Str) -> InvalidInput {
  InvalidInput { line: @reader.line, message }
}

pub fn Sheet.name(self, column: Str) -> Str {
  claim if @row().text(column) == "" { fails } else { succeeds and result == @row().text(column) }

  name = @cell(column)
  if name.is_empty() { fail @invalid("{column} is blank") }
  name
}

pub fn Sheet.lux(self, column: Str) -> Millilux {
  claim if succeeds {
    @row().thousandths(column) == result
  } else {
    @row().thousandths(column) is none
  }

  @thousandths(column)
}

pub fn Sheet.worst_case(self, column: Str) -> WorstCase {
  claim if @row().thousandths(column) is some(number) and number > 0 {
    succeeds and result == number
  } else {
    fails
  }

  @thousandths(column, least: 1)
}

pub fn Sheet.lux_hours(self, column: Str) -> MilliluxSeconds {
  claim if succeeds {
    @row().thousandths(column) is some(number) and result == number * 3600
  } else {
    @row().thousandths(column) is none
  }

  i128(@thousandths(column)) * seconds_per_hour
}

pub fn Sheet.reading_time(self, column: Str, museum_zone: Zone?) -> Instant {
  claim if succeeds {
    @row().reading_time(column, museum_zone) == result
  } else {
    @row().reading_time(column, museum_zone) is none
  }

  cell = @cell(column)
  instants.parse_reading_time(cell, museum_zone) catch e {
    problem = match e {
      :malformed =>
        "must be a time in whole seconds, such as 2027-03-01 09:30:00 or 2027-03-01T09:30:00Z"
      :needs_zone => "has no Z or offset, so give --zone"
      :skipped =>
        "the clocks skip that time in this --zone, so check the logger's clock, and add its offset"
      :repeated(first, second) => "the clocks show that time twice, so write {first} for the first, or {second} for the second"
    }

    fail @invalid("{column} is \"{cell}\", but {problem}")
  }
}

pub fn Sheet.date_or_timestamp(
  self,
  column: Str,
  edge: instants.DayEdge,
  museum_zone: Zone?,
) -> Instant {
  claim if succeeds {
    @row().date_or_timestamp(column, edge, museum_zone) == result
  } else {
    @row().date_or_timestamp(column, edge, museum_zone) is none
  }

  cell = @cell(column)
  if instants.parse_date_or_timestamp(cell, edge, museum_zone) is some(at) { return at }
  if instants.is_date(cell) {
    fail @invalid("{column} is \"{cell}\", but a date needs a time zone, so give --zone")
  }

  fail @expected(column, "a date, or {instants.timestamp_form}")
}

fn Sheet.thousandths(self, column: Str, least: Int = 0) -> Int {
  if Thousandths.read(@cell(column)) is some(number) and number.units >= least {
    return number.units
  }

  lowest = Thousandths.units(least).text().without_trailing_zeros()
  fail @expected(column, "a number from {lowest} to about 9e15, with at most 3 decimal places")
}

pub fn Sheet.cell(self, column: Str) -> Str {
  claim result == @row().text(column)

  unicode.trim(@reader.get(column) else panic("the header was checked for this column"))
}

pub fn Sheet.expected(self, column: Str, form: Str) -> InvalidInput {
  @invalid("{column} is \"{@cell(column)}\", but must be {form}")
}

// Stray quotes on two lines, such as ditto marks, make one cell of all that's between them, and
// nothing can tell that from a real note of two lines.
fn refuse_line_breaks(cells: [Text], line: Int) {
  if cells.any(cell => cell.has('\n') or cell.has('\r')) { fail line_break(line) }
}

fn line_break(line: Int) -> InvalidInput {
  InvalidInput {
    line,
    message: "a cell holds a line feed or a carriage return, so check the quotes, or put the cell on one line",
  }
}

// A row that has a line break may go wrong in some other way further on, where the csv library then
// stops. Each earlier row was one line, so it begins at the first line that isn't a whole row.
fn malformed(text: Str, problem: csv.ParseError) -> InvalidInput {
  for index, line in text.lines().first_items(problem.line) {
    is_never_closed = problem.kind is :unclosed_quote and problem.line == index + 1
    if line.has('\r') or (ends_inside_quotes(line) and not is_never_closed) {
      return line_break(index + 1)
    }
  }

  InvalidInput { line: problem.line, message: "{problem.kind.message()}" }
}

fn ends_inside_quotes(line: Str) -> Bool {
  _ = csv.rows(line, ',') catch e { return e.kind is :unclosed_quote }
  false
}
