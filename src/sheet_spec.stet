// What a file's rows say, as the claims about reading it see them.
part of sheet

// A row's cells as they're written, and the name of the column that each is in.
pub spec data Row { columns: List<List<u8>>, cells: List<List<u8>> }

// The header and the rows. How text splits into rows and cells is defined by the csv library.
spec fn table_in(text: Str) -> List<List<List<u8>>> {
  if text.is_blank() { [] } else { csv.table_of(csv.without_bom(text, true), ',') }
}

// Every row below the header.
pub spec fn rows_of(text: Str) -> List<Row> {
  lines = table_in(text)
  if lines.size == 0 { return [] }
  columns = lines[0].map(name => trimmed(name).lower_ascii().bytes)
  lines[1..].map(cells => Row { columns, cells })
}

// Rows are only ever joined by a cell that runs over the end of a line.
pub spec fn is_one_line(cells: [List<u8>]) -> Bool {
  every cell in cells { not cell.has('\n') and not cell.has('\r') }
}

spec fn trimmed(cell: [u8]) -> Str {
  if cell.size <= 1 << 48 and cell.utf8() is some(text) { unicode.trim(text) } else { "" }
}

pub spec fn Row.text(self, column: Str) -> Str {
  index = @columns.find_where(name => name == column.bytes) else return ""
  if @cells.get(index) is some(cell) { trimmed(cell) } else { "" }
}

// These are none if the cell can't be understood.

pub spec fn Row.thousandths(self, column: Str) -> Int? {
  if Thousandths.read(@text(column)) is some(number) and number.units >= 0 {
    number.units
  } else {
    none
  }
}

pub spec fn Row.reading_time(self, column: Str, museum_zone: Zone?) -> Instant? {
  some(instants.parse_reading_time(@text(column), museum_zone)) catch _ { none }
}

pub spec fn Row.date_or_timestamp(
  self,
  column: Str,
  edge: instants.DayEdge,
  museum_zone: Zone?,
) -> Instant? {
  instants.parse_date_or_timestamp(@text(column), edge, museum_zone)
}

// The row that a sheet is at, and those that it hasn't reached.

pub spec fn Sheet.row(self) -> Row {
  Row { columns: @columns(), cells: @reader.row.map(cell => cell.bytes) }
}

pub spec fn Sheet.rows_left(self) -> List<Row> {
  csv.table_of(@reader.remaining(), ',').map(cells => Row { columns: @columns(), cells })
}

spec fn Sheet.columns(self) -> List<List<u8>> { @reader.names.map(name => name.bytes) }
