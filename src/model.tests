// Compares the real command with a slow model of the spec, which shares no code with it. Everything
// happens within one minute, at two sensors, so that readings often collide and straddle a display.
import random
import tasks
import server/scenarios { run_command, write_file }
import ./artworks_file
import ./main
import ./readings_file { ReadingLog }

type Room = east | west
type Second = Int where 0 <= it <= 29
type Brightness = Int where 0 <= it <= 2500  // in millilux
type Budget = Int where 0 <= it <= 20        // in thousandths of a lux-hour

data Sample { room: Room, at: Second, brightness: Brightness }

data Showing {
  room: Room,
  from: Second,
  extra_seconds: Second,
  worst_case: Brightness,
  budget: Budget,
}

fn timestamp(second: Int) -> Text { "2027-03-01T09:00:{second.zero_pad(2)}Z" }

fn decimal(thousandths: Int) -> Text { "{thousandths / 1000}.{(thousandths % 1000).zero_pad(3)}" }

fn artworks_text(showing: Showing) -> Text {
  period = "{timestamp(showing.from)},{timestamp(showing.from + showing.extra_seconds + 1)}"
  "artwork,sensor,from,to,budget_lux_hours,worst_case_lux\n"
    + "Print,{showing.room},{period},{decimal(showing.budget)},{decimal(showing.worst_case)}\n"
}

fn readings_text(samples: [Sample]) -> Text {
  var text = "time,sensor,lux\n"
  for sample in samples {
    text.add("{timestamp(sample.at)},{sample.room},{decimal(sample.brightness)}\n")
  }

  text
}

// Looks back from `second` for the newest reading that isn't too old.
fn model_brightness(samples: [Sample], room: Room, second: Int, max_age: Int) -> Int? {
  for age in 0..max_age {
    arrived = samples.filter(sample => sample.room == room and sample.at == second - age)
    if arrived.max_by(sample => sample.brightness) is some(brightest) {
      return brightest.brightness
    }
  }

  none
}

// Returns the words of the artwork's row in an exact report.
fn model_row(showing: Showing, samples: [Sample], max_age: Int) -> List<Text> {
  var measured = 0, assumed = 0, missing = 0
  for second in showing.from..=showing.from + showing.extra_seconds {
    if model_brightness(samples, showing.room, second, max_age) is some(brightness) {
      measured += brightness
    } else {
      assumed += showing.worst_case
      missing += 1
    }
  }

  budget = showing.budget * 3600
  [
    "Print",
    budget.with_commas(),
    measured.with_commas(),
    assumed.with_commas(),
    (budget - measured - assumed).with_commas(),
    if missing == 0 { "none" } else { "{missing}s" },
    if measured + assumed > budget { "OVER" } else { "ok" },
  ]
}

test "the report matches the model, however the readings are shuffled, repeated and split" (
  showing: Showing,
  samples: List<Sample>,
  extra_age: Second,
  seed: u8,
) with scenarios {
  max_age = extra_age + 1
  expected = model_row(showing, samples, max_age)

  var rng = random.new(seed), mixed = samples + samples.filter(sample => sample.at % 2 == 0)
  rng.shuffle(edit mixed)
  split = rng.below(mixed.size + 1)

  scenarios.run(main.main, autostart: false, () => {
    write_file("art", artworks_text(showing))
    write_file("all", readings_text(samples))
    write_file("some", readings_text(mixed[..split]))
    write_file("rest", readings_text(mixed[split..]))

    outcome = run_command("art all --exact --max-age {max_age}s")
    expect outcome.stdout.lines()[3].words().map(word => Text(word)) == expected
    expect outcome.exit_code == if expected.has("OVER") { 1 } else { 0 }
    expect run_command("art some rest --exact --max-age {max_age}s") == outcome
  })
}

// Changes one byte of a text, or cuts it off there.
fn damage(text: Str, position: u8, new_byte: u8?) -> Text {
  var bytes = copy text.bytes
  index = Int(position) % bytes.size
  if new_byte is some(byte) { bytes[index] = byte } else { bytes.truncate(index) }
  bytes.utf8_lossy()
}

test "a damaged file is read or refused, with no panic or hang" (
  showing: Showing,
  samples: [Sample; 3],
  position: u8,
  new_byte: u8?,
) {
  tasks.isolated(limits: tasks.Limits { cpu: :total(1s), memory: 1 << 28 }, () => {
    var log = ReadingLog.new()
    log.add_file(damage(readings_text(samples), position, new_byte)) catch _ {}
    sensors = log.into_sensors()
    artworks = artworks_file.parse(damage(artworks_text(showing), position, new_byte)) catch _ {
      []
    }

    for artwork in artworks { _ = artwork.assess(sensors, 10) }
  })
}
