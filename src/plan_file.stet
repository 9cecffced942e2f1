// Reads the plan, which has a row for each time that a sensor's light is meant to be on, or off.
import time
import ./budget { Artwork }
import ./names
import ./plan { Days, Lighting, Weekday }
import ./sheet { Row, Sheet, is_one_line, rows_of }
import ./units { Hours, TimeOfDay }

const weekday_names: [Str; 7] = ["Mon", "Tue", "Wed", "Thu", "Fri", "Sat", "Sun"]

const days_form = "a day from Mon to Sun, a range such as Fri-Mon, or a date"
const time_form = "a time from 00:00 to 24:00, written as HH:MM"

pub fn parse(text: Str, artworks: [Artwork]) -> List<Lighting> {
  // No row is hidden in a cell of another.
  claim if succeeds {
    every row in rows_of(text) { is_one_line(row.cells) }
  }

  // No row is skipped, and each keeps its own cells.
  claim if succeeds {
    result.size == rows_of(text).size
      and every index, row in rows_of(text) { describes(row, result[index]) }
  }

  sensors = budget.sensors_of(artworks)
  var rows = Sheet.new(text, ["sensor", "days", "from", "to", "lux"]), lighting = List<Lighting>()
  spec var done = List<Row>()
  while rows.next() {
    invariant rows_of(text) == done + rows.rows_left()
    invariant lighting.size == done.size
      and every index, row in done { describes(row, lighting[index]) }

    spec done = done + [rows.row()]
    sensor = names.written_in(rows, "sensor")
    if not sensors.has(sensor) { fail rows.invalid("no artwork has the sensor \"{sensor}\"") }
    lighting.push(parse_lighting(rows))
  }

  lighting
}

spec fn describes(row: Row, lighting: Lighting) -> Bool {
  row.text("sensor") == lighting.sensor
    and parse_days(row.text("days")) == lighting.days
    and parse_time(row.text("from")) == lighting.hours.from
    and parse_time(row.text("to")) == lighting.hours.until
    and row.thousandths("lux") == lighting.brightness
}

fn parse_lighting(row: Sheet) -> Lighting {
  claim if succeeds { describes(row.row(), result) }

  days = parse_days(row.cell("days")) else fail row.expected("days", days_form)
  from = parse_time(row.cell("from")) else fail row.expected("from", time_form)
  until = parse_time(row.cell("to")) else fail row.expected("to", time_form)
  if until <= from {
    fail row.invalid("to has to be later than from, on the same day")
  }

  Lighting {
    sensor: names.written_in(row, "sensor"),
    days,
    hours: Hours { from, until },
    brightness: row.lux("lux"),
  }
}

fn parse_days(text: Str) -> Days? {
  if time.Date.parse(text) is some(date) { return Days.date(date.day_number()) }
  (first, last) = text.cut('-')
  Days.weekly(try parse_weekday(first), try parse_weekday(last else first))
}

fn parse_weekday(text: Str) -> Weekday? { try weekday_names.find(text) }

fn parse_time(text: Str) -> TimeOfDay? {
  (hour, some(minute)) = text.cut(':') else return none
  if hour.size != 2 or minute.size != 2 { return none }
  (hours, minutes) = (Int(try hour.parse_digits(10)), Int(try minute.parse_digits(10)))
  if minutes < 60 { TimeOfDay.of((hours * 60 + minutes) * 60) } else { none }
}
