// Reads a CSV file a row at a time. One row is one line, and none is skipped.
part sheet_cells, sheet_spec

import csv
import unicode

pub data InvalidInput { line: Int, message: Text }

// `unended_line` is the number of the last line, if it has no line ending.
pub type Sheet { text: Str, reader: csv.Reader, unended_line: Int? = none }
  claim @reader.separator_byte() == ',' and not @reader.is_exact()

// The header has to name all of `columns`, and may have others. A blank file has no rows.
pub fn Sheet.new(text: Str, columns: [Str]) -> Sheet {
  claim if succeeds { result.rows_left() == rows_of(text) }
  claim if succeeds and table_in(text).first() is some(header) { is_one_line(header) }

  if text.is_blank() { return Sheet { text, reader: csv.reader("", ',') } }
  var reader = csv.named_reader(text, ',') catch e { fail malformed(text, e) }
  refuse_line_breaks(reader.names, reader.line)
  reader.rename_columns(name => unicode.trim(name).lower_ascii()) catch e {
    fail malformed(text, e)
  }

  unended_line: Int? = if text.ends_with("\n") { none } else { text.count("\n") + 1 }
  sheet = Sheet { text, reader, unended_line }
  for column in columns {
    if not sheet.reader.names.any(name => name == column) {
      fail sheet.invalid("the header has no {column} column")
    }
  }

  sheet
}

// Makes a failure that points at the current row.
pub fn Sheet.invalid(self, message: Str) -> InvalidInput {
  InvalidInput { line: @reader.line, message }
}

// Moves to the next row, or returns false if there's none.
pub fn Sheet.next(edit self) -> Bool {
  claim if succeeds and result { (old self).rows_left() == [@row()] + @rows_left() }
  claim if succeeds and result { is_one_line(@row().cells) }
  claim if succeeds and not result { (old self).rows_left().size == 0 }

  has_row = @reader.next() catch e { fail malformed(@text, e) }
  if has_row { refuse_line_breaks(@reader.row, @reader.line) }

  // A logger that dies while it writes "150" leaves "1", and nothing else shows that it did. This
  // waits until the end, so that an earlier mistake is reported first.
  if not has_row and @unended_line is some(line) {
    fail InvalidInput {
      line,
      message: "the last line has no line ending, so it may be cut short: check it, and add one",
    }
  }

  has_row
}

// Stray quotes on two lines, such as ditto marks, make one cell of all that's between them, and
// nothing can tell that from a real note of two lines.
fn refuse_line_breaks(cells: [Text], line: Int) {
  if cells.any(cell => cell.has('\n') or cell.has('\r')) { fail line_break(line) }
}

fn line_break(line: Int) -> InvalidInput {
  InvalidInput {
    line,
    message: "a cell holds a line feed or a carriage return, so check the quotes, or put the cell on one line",
  }
}

// A row that has a line break may go wrong in some other way further on, where the csv library then
// stops. Each earlier row was one line, so it begins at the first line that isn't a whole row.
fn malformed(text: Str, problem: csv.ParseError) -> InvalidInput {
  for index, line in text.lines().first_items(problem.line) {
    // A quote that's still open at the end of the file has made no cell, of two lines or of one.
    // The library's message for that says more exactly what to mend, so it's kept.
    is_never_closed = problem.kind is :unclosed_quote and problem.line == index + 1
    if line.has('\r') or (ends_inside_quotes(line) and not is_never_closed) {
      return line_break(index + 1)
    }
  }

  InvalidInput { line: problem.line, message: "{problem.kind.message()}" }
}

fn ends_inside_quotes(line: Str) -> Bool {
  _ = csv.rows(line, ',') catch e { return e.kind is :unclosed_quote }
  false
}
