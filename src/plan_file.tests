import tasks
import server/scenarios
import ./budget { Display }
import ./harness { print_until_noon, refusal, run_plan, run_rows, with_command }
import ./sheet { InvalidInput }
import ./units { Period }

const header = "sensor,days,from,to,lux\n"

// The only piece is shown under the sensor east, and then under west.
fn parse_text(text: Str) -> List<Lighting> {
  var artwork = Artwork.new("Print", 0)
  for from, sensor in ["east", "west"] {
    artwork.add_display(Display { sensor, period: Period { from, until: from + 1 }, worst_case: 1 })
  }

  parse(text, [artwork])
}

test "a row is converted to whole units" {
  expect parse_text("Lux,to,from,note,days,sensor\n50.5,24:00, 09:59 ,late,Fri-Mon, west\n") == [
    Lighting {
      sensor: "west",
      days: :weekly(4, 0),
      hours: Hours { from: 35_940, until: 86_400 },
      brightness: 50_500,
    },
  ]
}

test "days are a weekday, a range or a date" {
  (text, days) = each(
    ("Mon", Days.weekly(0, 0)),
    ("Mon-Mon", Days.weekly(0, 0)),
    ("Tue-Sun", Days.weekly(1, 6)),
    ("Wed-Thu", Days.weekly(2, 3)),
    ("Sat", Days.weekly(5, 5)),
    ("1970-01-03", Days.date(2)),
  )
  expect parse_text("{header}east,{text},00:00,00:01,0\n").map(row => row.days) == [days]
}

test "any other days are refused" {
  days = each("", "mon", "Monday", "Mon-", "-Mon", "Mon - Fri", "Mon-Wed-Fri", "2027-02-29", "Mo")
  expect parse_text("{header}east,{days},10:00,18:00,50\n") fails InvalidInput {
    line: 2,
    message: "days is \"{days}\", but must be {days_form}",
  }
}

test "a time has to be HH:MM" {
  bad = each("", "9:00", "09:0", "0900", "09:00:00", "09:60", "24:01", "25:00", "+9:00", "09:-0")
  (column, hours) = each(("from", "{bad},24:00"), ("to", "00:00,{bad}"))
  expect parse_text("{header}east,Mon,{hours},50\n") fails InvalidInput {
    line: 2,
    message: "{column} is \"{bad}\", but must be {time_form}",
  }
}

test "a row that makes no sense is refused" {
  row = each(
    "east,Fri,22:00,02:00,50",
    "east,Fri,22:00,00:00,50",
    "east,Fri,10:00,10:00,50",
    "east,Fri,24:00,24:00,50",
    "east,Fri,10:00,18:00,",
    "east,Fri,10:00,18:00,-1",
    "east,Fri,10:00,18:00,0.0001",
    "east,Fri,10:00,18:00",
    ",Fri,10:00,18:00,50",
  )
  expect parse_text("{header}east,Mon,00:00,24:00,0\n{row}\n") fails InvalidInput { line: 3, .. }
}

test "a sensor has to be spelled just as an artwork has it" {
  sensor = each("eats", "East", "ea\u{ad}st")
  expect parse_text("{header}{sensor},Mon,10:00,18:00,50\n") fails InvalidInput {
    line: 2,
    message: "no artwork has the sensor \"{sensor}\"",
  }
}

test "a plan may have no rows, but can't lack a column or be cut short" {
  expect parse_text("") == [] and parse_text(header) == []
  expect parse_text("sensor,days,from,to\n") fails InvalidInput { line: 1, .. }
  expect parse_text("{header}east,Mon,10:00,18:00,5") fails InvalidInput { line: 2, .. }
}

test "a damaged plan is read or refused, with no panic or hang" (position: u8, new_byte: u8) {
  var bytes = concat([header, "east,Fri-Mon,10:00,24:00,50\nwest,2027-04-09,18:00,23:00,0.5\n"])
  bytes[Int(position) % bytes.size] = new_byte
  tasks.isolated(limits: tasks.Limits { cpu: :total(1s) }, () => {
    _ = parse_text(bytes.utf8_lossy()) catch _ { [] }
  })
}

// The whole command.

test "a bad plan is named with its line, and there's no report" with scenarios {
  options = "--max-age 1h --zone UTC --as-of 2027-03-01"
  misspelled = ["east,Mon-Sun,00:00,24:00,0", "eats,Tue-Sun,10:00,18:00,50"]
  with_command(() => {
    expect run_plan([print_until_noon], [], misspelled, options)
      == refusal(`plan.csv:3: no artwork has the sensor "eats"`)
    expect run_plan([print_until_noon], [], ["east,Fri,22:00,02:00,50"], options)
      == refusal("plan.csv:2: to has to be later than from, on the same day")
    expect run_rows([print_until_noon], [], "{options} --plan gone.csv")
      == refusal("gone.csv: no such file or folder")
  })
}
