// Compares all that the real command prints with a slow model of the spec, which shares no code
// with it. Everything happens on a few ticks of a clock, at three sensors, so that readings often
// collide and straddle a display.
import random
import tzdata
import zone { Zone }
import server/scenarios { CommandResult, run_command, write_file }
import ./harness { with_command }

// Names that differ by an accent are different names. A display may also have a mistyped sensor,
// which gets none of the readings.
table Room      | label: Str {
  east          | "east"
  other_east    | "éast"
  mistyped_east | "eats"
  west          | "west"
}

type ReadRoom = Room where it != :mistyped_east

table Piece   | label: Str {
  print       | "Print"
  other_print | "Prínt"
  robe        | "Silk robe"
}

// How long a tick lasts. Four-hour ticks reach midnight, where a time can be written as a date.
table Pace   | seconds: Int {
  second     | 1
  odd        | 67
  four_hours | 14_400
}

// The museum's zone. None of these changes its clocks in the model's few days.
table Place   | zone_name: Str        | offset_hours: Int {
  greenwich   | "UTC"                 | 0
  los_angeles | "America/Los_Angeles" | -8
  shanghai    | "Asia/Shanghai"       | 8
}

// How a time is written. `date` is the same as `utc`, except at the museum's midnight where a date
// is allowed. So are `clock` and `export`, except in the readings of a museum that gives its zone.
table Style | offset_minutes: Int | suffix: Str {
  utc       | 0                   | "Z"
  date      | 0                   | "Z"
  clock     | 0                   | "Z"
  export    | 0                   | "Z"
  behind    | -300                | "-05:00"
  ahead     | 345                 | ".000+05:45"
}

type Tick = Int where 0 <= it <= 18
type Ticks = Int where 1 <= it <= 12
type Brightness = Int where 0 <= it <= 2500  // in millilux
type WorstCase = Brightness where it >= 1

// How far a budget is above what its piece uses, in thousandths of a lux-hour.
type Margin = Int where -2 <= it <= 2

pub data Sample { room: ReadRoom, at: Tick, brightness: Brightness, style: Style }

data Stay {
  piece: Piece,
  room: Room,
  from: Tick,
  length: Ticks,
  worst_case: WorstCase,
  style: Style,
}

data AsOf { at: Tick, style: Style }

type Weekday = Int where 0 <= it <= 6  // Monday is 0.
type Day = Int where 0 <= it <= 4      // 27 February 2027 is 0, and a Saturday.
type Mark = Int where 0 <= it <= 24
type Quarters = Int where 0 <= it <= 4

type LampDays = one(Weekday) | range(Weekday, Weekday) | date(Day)

// A row of the plan, between two marks on the clock.
data Lamp { room: Room, days: LampDays, marks: (Mark, Mark), brightness: Brightness }

// `allowances` is how much of its light to come each piece's budget has room for.
data Intent { lamps: List<Lamp>, allowances: [Quarters; 3] }

pub data Museum {
  place: Place?,
  pace: Pace,
  first_stay: Stay,
  more_stays: List<Stay>,
  margins: [Margin; 3],
  samples: List<Sample>,
  max_age: Ticks,
  as_of: AsOf?,
  is_exact: Bool,
  intent: Intent?,
}

// The rows of the artworks file, which leave out a stay that would put a piece in two places.
fn Museum.stays(self) -> List<Stay> {
  var stays: List<Stay> = [@first_stay]
  for stay in @more_stays {
    is_busy = stays.any(other => {
      other.piece == stay.piece
        and other.from < stay.from + stay.length
        and stay.from < other.from + other.length
    })

    if not is_busy { stays.push(stay) }
  }

  stays
}

// A museum can only give a plan along with a zone and --as-of.
fn Museum.plan(self) -> read Intent? {
  if @place is not none and @as_of is not none and @intent is some(intent) { intent } else { none }
}

// The rows of the plan, which leave out a lamp that the command would refuse.
fn Museum.lamps(self) -> List<Lamp> {
  intent = @plan() else return []
  rooms = @stays().map(stay => stay.room)
  intent.lamps.filter(lamp => lamp.marks.0 != lamp.marks.1 and rooms.has(lamp.room))
}

// In minutes since the museum's midnight. Marks are hours, or at a quick pace, minutes from tick 0.
fn Museum.lamp_times(self, lamp: Lamp) -> (Int, Int) {
  (from, to) = (min(lamp.marks.0, lamp.marks.1), max(lamp.marks.0, lamp.marks.1))
  if @pace == :four_hours { return (from * 60, to * 60) }
  start = @clock(@seconds_at(0)) % 86_400 / 60
  (start + from, start + to)
}

// Both are in seconds since the start of 27 February 2027, one in UTC and the other at the museum.
fn Museum.clock(self, seconds: Int) -> Int { seconds + (@place?.offset_hours else 0) * 3600 }

// What the command is given.

// Takes the seconds since the start of 27 February 2027.
fn date_text(seconds: Int) -> Text {
  day = 27 + seconds / 86_400
  if day <= 28 { "2027-02-{day}" } else { "2027-03-{(day - 28).zero_pad(2)}" }
}

// Tick 0 is at the start of 28 February in UTC.
fn Museum.seconds_at(self, tick: Int) -> Int { 86_400 + tick * @pace.seconds }

fn Museum.timestamp(self, tick: Int, style: Style) -> Text {
  local = @seconds_at(tick) + style.offset_minutes * 60
  clock = [local / 3600 % 24, local / 60 % 60, local % 60].map(part => part.zero_pad(2))
  "{date_text(local)}T{clock.join(":")}{style.suffix}"
}

// A logger writes what the museum's clock shows, with no zone.
fn Museum.reading_time(self, tick: Int, style: Style) -> Text {
  if @place is none or style is not :clock | :export { return @timestamp(tick, style) }
  clock = @clock(@seconds_at(tick))
  separator = if style == :export { " " } else { "T" }
  "{date_text(clock)}{separator}{hours_and_minutes(clock % 86_400 / 60)}:{(clock % 60).zero_pad(2)}"
}

// A date that ends something names the day before that midnight. A museum that gives no zone
// has to write timestamps.
fn Museum.boundary(self, tick: Int, style: Style, is_end: Bool) -> Text {
  place = @place else return @timestamp(tick, style)
  seconds = @seconds_at(tick) + place.offset_hours * 3600
  if style != :date or seconds % 86_400 != 0 { return @timestamp(tick, style) }
  date_text(if is_end { seconds - 1 } else { seconds })
}

fn decimal(thousandths: Int) -> Text {
  sign = if thousandths < 0 { "-" } else { "" }
  "{sign}{thousandths.abs() / 1000}.{(thousandths.abs() % 1000).zero_pad(3)}"
}

pub fn Museum.artworks_text(self) -> Text {
  var text = "artwork,sensor,from,to,budget_lux_hours,worst_case_lux\n"
  for stay in @stays() {
    from = @boundary(stay.from, stay.style, is_end: false)
    to = @boundary(stay.from + stay.length, stay.style, is_end: true)
    amounts = "{decimal(@budget(stay.piece) / 3600)},{decimal(stay.worst_case)}"
    text.add("{stay.piece.label},{stay.room.label},{from},{to},{amounts}\n")
  }

  text
}

pub fn Museum.readings_text(self, samples: [Sample]) -> Text {
  var text = "time,sensor,lux\n"
  for sample in samples {
    text.add(
      "{@reading_time(sample.at, sample.style)},{sample.room.label},{decimal(sample.brightness)}\n"
    )
  }

  text
}

fn hours_and_minutes(minutes: Int) -> Text {
  "{(minutes / 60).zero_pad(2)}:{(minutes % 60).zero_pad(2)}"
}

fn Museum.plan_text(self, lamps: [Lamp]) -> Text {
  names = ["Mon", "Tue", "Wed", "Thu", "Fri", "Sat", "Sun"]
  var text = "sensor,days,from,to,lux\n"
  for lamp in lamps {
    days = match lamp.days {
      :one(weekday) => "{names[weekday]}"
      :range(first, last) => "{names[first]}-{names[last]}"
      :date(day) => date_text(day * 86_400)
    }

    (from, to) = @lamp_times(lamp)
    times = "{hours_and_minutes(from)},{hours_and_minutes(to)}"
    text.add("{lamp.room.label},{days},{times},{decimal(lamp.brightness)}\n")
  }

  text
}

pub fn Museum.time_zone(self) -> Zone? { tzdata.load((try @place).zone_name) }

fn Museum.options(self) -> Text {
  var options = "--max-age {@max_age * @pace.seconds}s"
  if @place is some(place) { options.add(" --zone {place.zone_name}") }
  if @as_of is some(end) {
    options.add(" --as-of {@boundary(end.at, end.style, is_end: true)}")
  }

  if @plan() is not none { options.add(" --plan plan") }
  if @is_exact { options.add(" --exact") }
  options
}

// What it should work out.

// The first of the brightest.
fn brightest(samples: [Sample]) -> Sample? {
  samples.first_where(sample => samples.all(other => other.brightness <= sample.brightness))
}

// Looks back from `tick` for the newest reading that isn't too old.
fn Museum.holding(self, room: Room, tick: Int) -> Sample? {
  for age in 0..@max_age {
    arrived = @samples.filter(sample => sample.room == room and sample.at == tick - age)
    if not arrived.is_empty() { return brightest(arrived) }
  }

  none
}

// One tick of display time, and the reading that holds during it.
data Charge { stay: Stay, held: Sample? }

fn Museum.charges(self, piece: Piece) -> List<Charge> {
  var charges = List<Charge>()
  for stay in @stays().filter(stay => stay.piece == piece) {
    for tick in stay.from..stay.from + stay.length {
      if @as_of is some(end) and tick >= end.at { continue }
      charges.push(Charge { stay, held: @holding(stay.room, tick) })
    }
  }

  charges
}

fn Museum.measured(self, piece: Piece) -> Int {
  @charges(piece).sum(charge => charge.held?.brightness else 0) * @pace.seconds
}

fn Museum.missing(self, piece: Piece) -> List<Charge> {
  @charges(piece).filter(charge => charge.held is none)
}

fn Museum.assumed(self, piece: Piece) -> Int {
  @missing(piece).sum(charge => charge.stay.worst_case) * @pace.seconds
}

fn Museum.used(self, piece: Piece) -> Int { @measured(piece) + @assumed(piece) }

// Budgets are close to what's used, or will be, so that every verdict is a close call.
fn Museum.budget(self, piece: Piece) -> Int {
  allowance = if @plan() is some(intent) {
    @to_come(piece) * intent.allowances[Int(piece)] / 4
  } else {
    0
  }

  max((@used(piece) + allowance) / 3600 + @margins[Int(piece)], 0) * 3600
}

fn Museum.is_over(self, piece: Piece) -> Bool { @used(piece) > @budget(piece) }

// The forecast looks at a step at a time, during which no light changes.
fn Museum.step(self) -> Int {
  if @pace == :four_hours { 3600 } else { 1 }
}

fn is_on(days: LampDays, day: Int) -> Bool {
  today = (day + 5) % 7
  match days {
    :one(weekday) => today == weekday
    :range(first, last) if first <= last => first <= today <= last
    :range(first, last) => today >= first or today <= last
    :date(date) => day == date
  }
}

// The planned light in each step of a tick, along with when that step begins.
fn Museum.planned(self, room: Room, tick: Int) -> List<(Int, Int?)> {
  lamps = @lamps().filter(lamp => lamp.room == room)
  List.filled_by(@pace.seconds / @step(), count => {
    at = @seconds_at(tick) + count * @step()
    lit = lamps.filter(lamp => {
      (from, to) = @lamp_times(lamp)
      is_on(lamp.days, @clock(at) / 86_400) and from * 60 <= @clock(at) % 86_400 < to * 60
    })

    (at, lit.map(lamp => Int(lamp.brightness)).max())
  })
}

// One step of display time that --as-of leaves out.
data Prospect { at: Int, room: Room, is_planned: Bool, brightness: Int }

fn Museum.prospects(self, piece: Piece) -> List<Prospect> {
  end = @as_of else return []
  var prospects = List<Prospect>()
  for stay in @stays().filter(stay => stay.piece == piece).sorted_by(stay => stay.from) {
    for tick in max(stay.from, end.at)..stay.from + stay.length {
      for (at, planned) in @planned(stay.room, tick) {
        brightness = planned else stay.worst_case
        prospects.push(Prospect {
          at,
          room: stay.room,
          is_planned: planned is not none,
          brightness,
        })
      }
    }
  }

  prospects
}

fn Museum.to_come(self, piece: Piece) -> Int {
  @prospects(piece).sum(prospect => prospect.brightness) * @step()
}

fn Museum.left_at_end(self, piece: Piece) -> Int { @budget(piece) - @used(piece) - @to_come(piece) }

fn Museum.take_down(self, piece: Piece) -> Text {
  if @is_over(piece) { return "already over" }
  var left = @budget(piece) - @used(piece)
  for prospect in @prospects(piece) {
    for second in prospect.at..prospect.at + @step() {
      left -= prospect.brightness
      if left < 0 { return @museum_time(second) }
    }
  }

  "no need"
}

// Every tick is within 7 days of every other.
fn Museum.above_plan(self, room: Room) -> Int {
  var total = 0
  for tick in 0..(@as_of?.at else 0) {
    held = @holding(room, tick) else continue
    for (_, planned) in @planned(room, tick) {
      if planned is some(brightness) { total += (held.brightness - brightness) * @step() }
    }
  }

  total
}

// What it should print.

fn Museum.museum_time(self, seconds: Int) -> Text {
  clock = @clock(seconds)
  hours = (clock - seconds) / 3600
  offset = if hours == 0 { "Z" } else if hours < 0 { "-0{-hours}:00" } else { "+0{hours}:00" }
  "{date_text(clock)}T{hours_and_minutes(clock % 86_400 / 60)}:{(clock % 60).zero_pad(2)}{offset}"
}

// Every figure here is under 1,000 lux-hours, so only exact ones have commas.
fn Museum.figure(self, amount: Int, rounds_up: Bool) -> Text {
  if @is_exact { return amount.with_commas() }
  decimal(if rounds_up { amount.ceil_div(3600) } else { amount.floor_div(3600) })
}

fn length_text(seconds: Int) -> Text {
  parts = [
    "{seconds / 86_400}d",
    "{seconds / 3600 % 24}h",
    "{seconds / 60 % 60}m",
    "{seconds % 60}s",
  ]
  if seconds == 0 { "none" } else { parts.filter(part => not part.starts_with("0")).join(" ") }
}

fn Museum.row(self, piece: Piece) -> List<Text> {
  [
    piece.label,
    @figure(@budget(piece), rounds_up: false),
    @figure(@measured(piece), rounds_up: true),
    @figure(@assumed(piece), rounds_up: true),
    @figure(@budget(piece) - @used(piece), rounds_up: false),
    length_text(@missing(piece).size * @pace.seconds),
    if @is_over(piece) { "OVER" } else { "ok" },
  ]
}

fn line_up(rows: [List<Text>]) -> Text {
  last = rows[0].size - 1
  widths = List.filled_by(last, column => rows.map(row => row[column].char_count()).max() else 0)
  var text = ""
  for row in rows {
    text.add(row[0].pad_end(widths[0]))
    for column in 1..last { text.add("  {row[column].pad_start(widths[column])}") }
    text.add("  {row[last]}\n")
  }

  text
}

fn Museum.warnings(self, piece: Piece, room: Room) -> List<Text> {
  if not @samples.any(sample => sample.room == room) { return ["has no readings at all"] }
  var conflicts = List<Int>(), too_bright = List<Sample>(), warnings = List<Text>()
  for charge in @charges(piece).filter(charge => charge.stay.room == room) {
    held = charge.held else continue
    if held.brightness > charge.stay.worst_case { too_bright.push(held) }
    if @samples.any(
      other => other.room == room and other.at == held.at and other.brightness < held.brightness
    ) {
      conflicts.push_unique(held.at)
    }
  }

  if conflicts.min() is some(first) {
    how_often = if conflicts.size > 1 { "{conflicts.size} times, first" } else { "once," }
    warnings.push(
      "gave conflicting readings {how_often} at {@timestamp(first, :utc)}; the brightest was used"
    )
  }

  if brightest(too_bright) is some(sample) {
    lux = F64(sample.brightness) / 1000.0
    warnings.push("read {lux} lux at {@timestamp(sample.at, :utc)}, which is above the worst case")
  }

  warnings
}

fn Museum.forecast(self, pieces: [Piece]) -> Text {
  var rows: List<List<Text>> = [["Artwork", "To come", "Remaining at end", "Take down by"]]
  for piece in pieces {
    to_come = @figure(@to_come(piece), rounds_up: true)
    left = @figure(@left_at_end(piece), rounds_up: false)
    rows.push([piece.label, to_come, left, @take_down(piece)])
  }

  over = pieces.count(piece => @left_at_end(piece) < 0)
  "\nForecast\n\n{line_up(rows)}\nOver budget by the end: {over} of {pieces.size}\n"
}

fn Museum.plan_warnings(self, piece: Piece, room: Room) -> List<Text> {
  if @plan() is none { return [] }
  prospects = @prospects(piece).filter(prospect => prospect.room == room)
  unplanned = prospects.count(prospect => not prospect.is_planned) * @step()
  var warnings = List<Text>()
  if unplanned > 0 {
    warnings.push("has no plan for {length_text(unplanned)}; the worst case was used")
  }

  if not prospects.is_empty() and @above_plan(room) > 0 {
    amount = @figure(@above_plan(room), rounds_up: true)
    warnings.push("measured {amount} more than planned in the last 7 days")
  }

  warnings
}

fn Museum.expected(self) -> CommandResult {
  var pieces = List<Piece>(), warnings = "", plan_warnings = "", stdout = ""
  var rows: List<List<Text>> = [
    ["Artwork", "Budget", "Measured", "Assumed", "Remaining", "Missing time", "Status"],
  ]
  for stay in @stays() { pieces.push_unique(stay.piece) }
  for piece in pieces {
    rows.push(@row(piece))
    var rooms = List<Room>()
    for stay in @stays().filter(stay => stay.piece == piece) { rooms.push_unique(stay.room) }
    for room in rooms {
      for warning in @warnings(piece, room) {
        warnings.add("- {piece.label}: sensor {room.label} {warning}\n")
      }

      for warning in @plan_warnings(piece, room) {
        plan_warnings.add("- {piece.label}: sensor {room.label} {warning}\n")
      }
    }
  }

  if @as_of is some(end) {
    stdout.add(
      "As of {@boundary(end.at, end.style, is_end: true)}: later display time isn't counted.\n"
    )
  }

  unit = if @is_exact { "millilux-seconds" } else { "lux-hours" }
  over = pieces.count(piece => @is_over(piece))
  stdout.add("Light exposure in {unit}\n\n{line_up(rows)}\nOver budget: {over} of {pieces.size}\n")
  if @plan() is not none { stdout.add(@forecast(pieces)) }
  warnings.add(plan_warnings)
  for room in Room.all.sorted_by(room => room.label.char_list().map(char => Int(char))) {
    if @samples.any(sample => sample.room == room) and @stays().all(stay => stay.room != room) {
      warnings.add("- Sensor {room.label} has readings, but no artwork uses it\n")
    }
  }

  if warnings != "" { stdout.add("\nWarnings\n{warnings}") }
  will_be_over = @plan() is not none and pieces.any(piece => @left_at_end(piece) < 0)
  CommandResult { exit_code: if over > 0 { 1 } else if will_be_over { 4 } else { 0 }, stdout }
}

test "the report matches the model, however the readings are shuffled, repeated and split" (
  museum: Museum,
  seed: u8,
) with scenarios {
  expected = museum.expected()

  // A repeat may be written in another zone.
  repeats = museum.samples
    .filter(sample => sample.at % 2 == 0)
    .map(sample => Sample { ..sample, style: :behind })
  var rng = random.new(seed), mixed = museum.samples + repeats
  rng.shuffle(edit mixed)
  split = rng.below(mixed.size + 1)

  with_command(() => {
    write_file("art", museum.artworks_text())
    write_file("plan", museum.plan_text(museum.lamps()))
    write_file("all", museum.readings_text(museum.samples))
    write_file("some", museum.readings_text(mixed[..split]))
    write_file("rest", museum.readings_text(mixed[split..]))

    expect run_command("art all {museum.options()}") == expected
    expect run_command("art some rest {museum.options()}") == expected
  })
}

test "the forecast matches the model, whatever the order of the plan's rows" (
  drawn: Museum,
  place: Place,
  as_of: AsOf,
  intent: Intent,
  usual: [Lamp; 3],
  seed: u8,
) with scenarios {
  // The first stay's room gets more lamps and all the readings, so that they often overlap.
  room = drawn.first_stay.room
  var lamps = intent.lamps + usual.map(lamp => Lamp { ..lamp, room }), rng = random.new(seed)
  rng.shuffle(edit lamps)
  samples = drawn.samples.map(sample => Sample { ..sample, room: ReadRoom.of(room) else :west })
  museum = Museum { ..drawn, place, as_of, samples, intent: Intent { ..intent, lamps } }
  expected = museum.expected()

  with_command(() => {
    write_file("art", museum.artworks_text())
    write_file("all", museum.readings_text(museum.samples))
    for rows in [museum.lamps(), museum.lamps().reversed()] {
      write_file("plan", museum.plan_text(rows))
      expect run_command("art all {museum.options()}") == expected
    }
  })
}
